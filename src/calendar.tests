import ./samples { hour, london, nights, tokyo, utc }

test "opening hours are local" {
  expect tokyo().open_seconds(utc("2027-01-04 00:00"), utc("2027-01-04 09:00")) == 8 * hour
  expect london().open_seconds(utc("2027-01-04 00:00"), utc("2027-01-04 09:00")) == 0
  expect london().open_seconds(utc("2027-07-05 00:00"), utc("2027-07-05 09:00")) == hour
}

test "the opening second is open, and the closing second isn't" {
  expect not london().is_open_at(utc("2027-01-04 08:59:59"))
  expect london().is_open_at(utc("2027-01-04 09:00:00"))
  expect london().is_open_at(utc("2027-01-04 16:59:59"))
  expect not london().is_open_at(utc("2027-01-04 17:00:00"))
}

test "a holiday closes its local date, from midnight to midnight" {
  expect london().open_seconds(utc("2027-03-25 17:00"), utc("2027-03-30 08:00")) == 0
  expect nights().is_open_at(utc("2027-03-28 22:59:59"))
  expect not nights().is_open_at(utc("2027-03-28 23:00:00"))
  expect not nights().is_open_at(utc("2027-03-29 22:59:59"))
  expect nights().is_open_at(utc("2027-03-29 23:00:00"))
}

test "a night is shorter when the clocks go forward, and longer when they go back" {
  expect nights().open_seconds(utc("2027-03-27 12:00"), utc("2027-03-28 12:00")) == 7 * hour
  expect nights().open_seconds(utc("2027-10-30 12:00"), utc("2027-10-31 12:00")) == 9 * hour
}

test "all ten thousand years can be counted" {
  // That's 521,775 weeks, less one holiday.
  expect tokyo().open_seconds(times.first_instant, last_instant) == (521_775 * 5 - 1) * 8 * hour
}
