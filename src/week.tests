import ./samples { utc }

const monday_nine_to_five = Shift { start: 9 * 60, minutes: 8 * 60 }

test "only the seconds inside a shift are open" {
  hours = Week.new([monday_nine_to_five])
  expect hours.open_seconds(utc("2027-01-04 00:00"), utc("2027-01-04 09:00")) == 0
  expect hours.open_seconds(utc("2027-01-04 08:00"), utc("2027-01-04 09:00:01")) == 1
  expect hours.open_seconds(utc("2027-01-04 16:59:30"), utc("2027-01-11 09:00")) == 30
}

test "whole weeks add up, on both sides of 1970" {
  hours = Week.new([monday_nine_to_five])
  expect hours.open_seconds(utc("1969-12-22 10:00"), utc("1970-01-12 10:00")) == 3 * 8 * 3600
}

test "shifts that overlap count once" {
  hours = Week.new([monday_nine_to_five, Shift { start: 16 * 60, minutes: 2 * 60 }])
  expect hours.open_seconds(utc("2027-01-04 00:00"), utc("2027-01-05 00:00")) == 9 * 3600
}

test "Sunday's night shift runs into Monday" {
  hours = Week.new([Shift { start: (6 * 24 + 22) * 60, minutes: 8 * 60 }])
  expect hours.open_seconds(utc("2027-01-03 00:00"), utc("2027-01-04 00:00")) == 2 * 3600
  expect hours.open_seconds(utc("2027-01-04 00:00"), utc("2027-01-05 00:00")) == 6 * 3600
}
