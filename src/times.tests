test "a timestamp may have any offset, and needn't have seconds" {
  text = each(
    "1970-01-02T00:01:00Z",
    "1970-01-02T00:01Z",
    "1970-01-02 05:31+05:30",
    "1970-01-01T19:01:00.999-05:00",
  )
  expect parse_instant(text) == 86_460
}

test "a time with no offset is refused, and so is one that doesn't exist" {
  text = each("", "2027-01-06", "2027-01-06T09:30", "2027-01-06T09:30:00", "2027-02-29T09:30Z")
  expect parse_instant(text) is none
}

expect parse_instant("2027-01-06T09:30.5Z") is none

test "instants cover the years 0 to 9999" {
  expect parse_instant("0000-01-01T00:00:00Z") == first_instant
  expect parse_instant("9999-12-31T23:59:59Z") == last_instant
}

expect format_instant(0, -300) == "1969-12-31 19:00:00-05:00"

test "a printed instant reads back" (instant: Instant, offset: time.Offset) {
  expect parse_instant(format_instant(instant, offset)) == instant
}

test "lengths are hours, minutes and seconds" {
  expect parse_length("8h") == 28_800
  expect parse_length("90m") == 5400
  expect parse_length("1h2m3s") == 3723
  expect parse_length("0s") == 0
  expect format_length(3723) == "1:02:03"
  expect format_length(360_000) == "100:00:00"
}

test "anything else isn't a length" {
  text =
    each("", "8", "h", "2d", "1.5h", "-1h", "+1h", "30m1h", "1h1h", "1h30", "9999999999999999h")
  expect parse_length(text) is none
}
