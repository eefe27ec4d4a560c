import ./samples { london }

fn read_calendars(text: Str) -> Calendars {
  var calendars: Calendars = Map()
  add_calendars(edit calendars, "c", text)
  calendars
}

fn complaint(text: Str) -> Text {
  _ = read_calendars(text) catch mistake { return mistake.describe() }
  "accepted"
}

test "a calendar's lines may come in any order" {
  calendars = read_calendars("""
    \u{feff}# Europe
    calendar london\r
      offset +00:00 from 2027-10-31 02:00+01:00
      holiday 2027-03-29 2027-03-26  # Easter

      hours Mon-Thu,fri 09:00-17:00
      offset +01:00 from 2027-03-28T01:00Z
      offset +00:00
    calendar St John's
      offset -03:30
      hours sun 09:00-12:00 22:00-06:00
    """)
  expect calendars["london"] == Frozen.of(london())
  expect calendars["St John's"].first_offset == -210
  expect calendars["St John's"].week.shifts
    == [Shift { start: 9180, minutes: 180 }, Shift { start: 9960, minutes: 480 }]
}

expect parse_weekdays("sun-tue,thu") == [6, 0, 1, 3]
expect parse_span("00:00-24:00") == (0, 1440)
expect parse_span("18:00-00:00") == (1080, 360)

test "a span needs two different times of day" {
  span = each("09:00", "9-17", "09:00-09:00", "24:00-06:00", "09:60-17:00", "09:00-24:01", "09:00-")
  expect parse_span(span) is none
}

table BadLine | line: Str                                   | message: Str {
  unknown     | "open 9-5"                                  | "`open` isn't one of calendar, hours, holiday and offset"
  no_name     | "calendar"                                  | "the calendar needs a name"
  same_name   | "calendar a"                                | "there's already a calendar named `a`"
  no_hours    | "calendar b\noffset +00:00"                 | "`b` has no `hours` line"
  no_offset   | "calendar b\nhours mon 09:00-17:00"         | "`b` needs an offset to begin with"
  no_times    | "hours mon"                                 | "expected days and times"
  bad_day     | "hours mon- 09:00-17:00"                    | "`mon-` isn't a list of days"
  bad_span    | "hours mon 09:00-17:00 lunch"               | "`lunch` isn't a span of hours"
  no_date     | "holiday"                                   | "expected a date"
  bad_date    | "holiday 2027-02-29"                        | "`2027-02-29` isn't a date"
  date_range  | "holiday 2027-12-24 to 2027-12-31"          | "`to` isn't a date"
  no_sign     | "offset 01:00"                              | "`01:00` isn't an offset"
  whole_day   | "offset +24:00"                             | "`+24:00` isn't an offset"
  undated     | "offset +01:00"                             | "only one offset can be without"
  no_from     | "offset +01:00 2027-03-28T01:00Z"           | "expected `offset +01:00` or"
  bare_date   | "offset +01:00 from 2027-03-28"             | "`2027-03-28` isn't a time"
  lone_cr     | "# Easter\rholiday 2027-03-26"              | "a line has to end in LF or CR LF"
  same_moment | "offset +02:00 from 2027-03-28T02:00+01:00" | "there's already an offset from"
}

test "a mistake is reported with its line" {
  bad = each(BadLine.all)
  good = "calendar a\nhours mon 09:00-17:00\noffset +00:00\noffset +01:00 from 2027-03-28T01:00Z"
  expect complaint("{good}\n{bad.line}").starts_with("c:5: {bad.message}")
}

expect complaint("\nhours mon 09:00-17:00") == "c:2: expected `calendar NAME` first"
