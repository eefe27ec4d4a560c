import ./samples { hour, london, nights, tokyo, utc }

test "opening hours are local" {
  expect tokyo().open_seconds(utc("2027-01-04 00:00"), utc("2027-01-04 09:00")) == 8 * hour
  expect london().open_seconds(utc("2027-01-04 00:00"), utc("2027-01-04 09:00")) == 0
  expect london().open_seconds(utc("2027-07-05 00:00"), utc("2027-07-05 09:00")) == hour
}

test "the opening second is open, and the closing second isn't" {
  expect not london().is_open_at(utc("2027-01-04 08:59:59"))
  expect london().is_open_at(utc("2027-01-04 09:00:00"))
  expect london().is_open_at(utc("2027-01-04 16:59:59"))
  expect not london().is_open_at(utc("2027-01-04 17:00:00"))
}

test "a holiday closes its local date, from midnight to midnight" {
  expect london().open_seconds(utc("2027-03-25 17:00"), utc("2027-03-30 08:00")) == 0
  expect nights().is_open_at(utc("2027-03-28 22:59:59"))
  expect not nights().is_open_at(utc("2027-03-28 23:00:00"))
  expect not nights().is_open_at(utc("2027-03-29 22:59:59"))
  expect nights().is_open_at(utc("2027-03-29 23:00:00"))
}

test "a night is shorter when the clocks go forward, and longer when they go back" {
  expect nights().open_seconds(utc("2027-03-27 12:00"), utc("2027-03-28 12:00")) == 7 * hour
  expect nights().open_seconds(utc("2027-10-30 12:00"), utc("2027-10-31 12:00")) == 9 * hour
}

test "all ten thousand years can be counted" {
  // That's 521,775 weeks, less one holiday.
  expect tokyo().open_seconds(times.first_instant, last_instant) == (521_775 * 5 - 1) * 8 * hour
}

test "hours that run out at closing time don't wait for the next opening" {
  friday = utc("2027-01-08 09:00")
  expect london().moment_after(friday, 8 * hour) == utc("2027-01-08 17:00:00")
  expect london().moment_after(friday, 8 * hour + 1) == utc("2027-01-11 09:00:01")
}

test "the remainder waits out Easter, and follows the new offset" {
  expect london().moment_after(utc("2027-03-25 16:00"), 2 * hour) == utc("2027-03-30 09:00")
}

test "no time at all has passed at once, even on a Sunday" {
  expect london().moment_after(utc("2027-01-03 12:00"), 0) == utc("2027-01-03 12:00")
}

test "there's no moment after the year 9999" {
  expect london().moment_after(utc("9999-12-31 16:00"), hour) == utc("9999-12-31 17:00")
  expect london().moment_after(utc("9999-12-31 16:00"), hour + 1) is none
  expect london().moment_after(0, Int.max_value()) is none
}
