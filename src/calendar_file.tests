import random
import ./exports { clock_text, offset_text }
import ./mistake { Mistake }
import ./samples { definitions_in, hour, london }

fn read_calendars(text: Str) -> Map<Text, Frozen<Calendar>> { definitions_in(text).calendars }

fn complaint(text: Str) -> Text {
  _ = read_calendars(text) catch mistake { return mistake.describe() }
  "accepted"
}

test "a calendar's lines may come in any order" {
  calendars = read_calendars("""
    \u{feff}# Europe
    calendar london\r
      offset +00:00 from 2027-10-31 02:00+01:00
      holiday 2027-03-29 2027-03-26  # Easter

      hours Mon-Thu,fri 09:00-17:00
      offset +01:00 from 2027-03-28T01:00Z
      offset +00:00
    calendar St John's
      offset -03:30
      hours sun 09:00-12:00 22:00-06:00
    """)
  expect calendars["london"] == Frozen.of(london())
  expect calendars["St John's"].first_offset == -210
  expect calendars["St John's"].week.shifts
    == [Shift { start: 9180, minutes: 180 }, Shift { start: 9960, minutes: 480 }]
}

expect parse_weekdays("sun-tue,thu") == [6, 0, 1, 3]
expect parse_span("00:00-24:00") == (0, 1440)
expect parse_span("18:00-00:00") == (1080, 360)

test "hours and minutes have two digits each" {
  expect parse_clock(each("9:00", "09:5", "009:00", "09:005", "+9:00", "09:00:00")) is none
}

test "a span needs two different times of day" {
  span = each("09:00", "9-17", "09:00-09:00", "24:00-06:00", "09:60-17:00", "09:00-24:01", "09:00-")
  expect parse_span(span) is none
}

table BadLine | line: Str                                   | message: Str {
  unknown     | "open 9-5"                                  | "`open` isn't one of calendar, hours, holiday, offset and priority"
  no_name     | "calendar"                                  | "the calendar needs a name"
  same_name   | "calendar a"                                | "there's already a calendar named `a`"
  no_hours    | "calendar b\noffset +00:00"                 | "`b` has no `hours` line"
  no_offset   | "calendar b\nhours mon 09:00-17:00"         | "`b` needs an offset to begin with"
  no_times    | "hours mon"                                 | "expected days and times"
  bad_day     | "hours mon- 09:00-17:00"                    | "`mon-` isn't a list of days"
  bad_span    | "hours mon 09:00-17:00 lunch"               | "`lunch` isn't a span of hours"
  no_date     | "holiday"                                   | "expected a date"
  bad_date    | "holiday 2027-02-29"                        | "`2027-02-29` isn't a date"
  date_range  | "holiday 2027-12-24 to 2027-12-31"          | "`to` isn't a date"
  no_sign     | "offset 01:00"                              | "`01:00` isn't an offset"
  whole_day   | "offset +24:00"                             | "`+24:00` isn't an offset"
  undated     | "offset +01:00"                             | "only one offset can be without"
  no_from     | "offset +01:00 2027-03-28T01:00Z"           | "expected `offset +01:00` or"
  bare_date   | "offset +01:00 from 2027-03-28"             | "`2027-03-28` isn't a time"
  lone_cr     | "# Easter\rholiday 2027-03-26"              | "a line has to end in LF or CR LF"
  same_moment | "offset +02:00 from 2027-03-28T02:00+01:00" | "there's already an offset from"
}

test "a mistake is reported with its line" {
  bad = each(BadLine.all)
  good = "calendar a\nhours mon 09:00-17:00\noffset +00:00\noffset +01:00 from 2027-03-28T01:00Z"
  expect complaint("{good}\n{bad.line}").starts_with("c:5: {bad.message}")
}

expect complaint("\nhours mon 09:00-17:00") == "c:2: expected `calendar NAME` first"

test "a calendar can't be defined again in another file" {
  text = "\ncalendar a\nhours mon 09:00-17:00\noffset +00:00"
  var files = CalendarFiles.new()
  files.add_file("c", text)
  expect files.add_file("d", text) fails Mistake { place: Place { file: "d", line: 2 }, .. }
}

test "a priority may stand on any line of any file, and belongs to no calendar" {
  plain: List<Text> = ["calendar a", "hours mon 09:00-17:00", "offset +00:00"]
  var files = [plain, ["calendar St John's", "hours sun 09:00-12:00", "offset -03:30"], plain]
  files[2][0] = "calendar b"
  calendars = read_calendars(files.flat_map(lines => lines).join("\n"))
  files[each(0..3)].insert(each(0..=3), "  priority Urgent 1h30m on St  John's  # all week")
  files[0].push("priority urgent 8h")

  var read = CalendarFiles.new()
  for lines in files { read.add_file("c", lines.join("\n")) }
  moving = Frozen.of(Priority { name: "Urgent", calendar: calendars["St John's"] })
  staying = Frozen.of(Priority { name: "urgent", calendar: none })
  priorities: Map<Text, Promise> = Map.of_pairs([
    ("Urgent", Promise { length: 5400, priority: moving }),
    ("urgent", Promise { length: 8 * hour, priority: staying }),
  ])
  expect read.definitions() == Definitions { calendars, priorities }
}

test "a priority's name is any word that isn't a length or a lone dash" {
  name = each("1", "2d", "8H", "on", "calendar", "priority", "dringend!", "p-1", "-1", "--")
  expect definitions_in("priority {name} 0s").priorities.keys() == [name]
}

table BadPriority | line: Str                  | message: Str {
  bare            | "priority"                 | "expected `priority NAME 4h`"
  no_length       | "priority low"             | "expected `priority NAME 4h`"
  two_words       | "priority very low 8h"     | "expected `priority NAME 4h`"
  no_on           | "priority low 8h in a"     | "expected `priority NAME 4h`"
  no_calendar     | "priority low 8h on # a"   | "expected `priority NAME 4h`"
  days            | "priority low 2d"          | "`2d` isn't a length"
  another_name    | "priority low high"        | "`high` isn't a length"
  named_as_length | "priority 90m 8h"          | "`90m` is a length"
  repeated        | "priority high 2h"         | "there's already a priority named `high`"
  unknown         | "priority low 8h on A"     | "there's no calendar named `A`"
  extra_word      | "priority low 8h on a too" | "there's no calendar named `a too`"
}

test "a wrong priority is reported with its file and line" {
  bad = each(BadPriority.all)
  var files = CalendarFiles.new()
  {
    files.add_file("c", "priority high 2h")
    files.add_file("d", "\n{bad.line}\n")
    files.add_file("e", "calendar a\nhours mon 09:00-17:00\noffset +00:00")
    _ = files.definitions()
  } catch found {
    expect found.describe().starts_with("d:2: {bad.message}")
    return
  }

  panic("it was accepted")
}

// One `hours` line. A range of days may wrap around the week, and a span may pass midnight.
data DayRange { first: DayOfWeek, more: DayOfWeek }

data Span { start: MinuteOfDay, minutes: ShiftLength }
  where start < minutes_per_day and (minutes < minutes_per_day or start == 0)

data Hours { days: List<DayRange>, spans: List<Span> } where days.size > 0 and spans.size > 0

fn Hours.line(self) -> Text {
  names = ["mon", "tue", "wed", "thu", "fri", "sat", "sun"]
  days = @days.map(range => {
    last = if range.more == 0 { "" } else { "-{names[(range.first + range.more) % 7]}" }
    "{names[range.first]}{last}"
  })

  spans = @spans.map(span => {
    end = span.start + span.minutes
    "{clock_text(60 * span.start)}-{clock_text(60 * if end > 1440 { end - 1440 } else { end })}"
  })

  "hours {days.join(",")} {spans.join(" ")}"
}

fn Hours.in_order(self) -> Hours {
  Hours { ..self, spans: @spans.sorted_by(span => span.start) }
}

// Returns each shift's start and length.
fn Hours.shifts(self) -> List<(Int, Int)> {
  var shifts = List<(Int, Int)>()
  for range in @days {
    for day in range.first..=range.first + range.more {
      for span in @spans { shifts.push((day % 7 * 1440 + span.start, span.minutes)) }
    }
  }

  shifts
}

type WeekOfHours = List<Hours> where 1 <= it.size <= 3

test "the first line with a span that starts before an earlier one is refused, and no other" (
  lines: WeekOfHours,
) {
  found = complaint("calendar a\noffset +00:00\n{lines.map(hours => hours.line()).join("\n")}")
  if lines.find_where(hours => not hours.spans.map(span => span.start).is_sorted()) is some(index) {
    expect found.starts_with("c:{3 + index}: ") and found.contains("24-hour clock")
  } else {
    expect found == "accepted"
  }
}

test "only the starts of a line's spans have to be in order" {
  (spans, is_accepted) = each(
    ("09:00-11:00 09:00-10:00", true),
    ("09:00-17:00 10:00-11:00", true),
    ("22:00-02:00 23:00-01:00", true),
    ("09:00-05:00", true),
    ("09:00-11:00 08:59-12:00", false),
    ("09:00-10:00 13:00-14:00 11:00-12:00", false),
    ("22:00-02:00 03:00-06:00", false),
    ("22:00-24:00 00:00-06:00", false),
  )
  found = complaint("calendar a\noffset +00:00\nhours mon 23:00-24:00\nhours mon {spans}")
  expect if is_accepted { found == "accepted" } else { found.starts_with("c:4: ") }
}

type Day = Int where -719_528 <= it <= 2_932_896  // the years 0 to 9999, in days since 1970

test "a calendar reads back to the minute, and its offsets to the second" (
  week_of_hours: WeekOfHours,
  holidays: List<Day>,
  first_offset: time.Offset,
  changes: Map<Instant, time.Offset>,
  seed: u64,
) {
  var lines = week_of_hours.map(hours => hours.in_order().line())
  lines.push("offset {offset_text(60 * first_offset)}")
  for day in holidays {
    lines.push("holiday {time.date(Moment.from_seconds(day * 86_400))}")
  }

  for from, offset in changes {
    lines.push("offset {offset_text(60 * offset)} from {Moment.from_seconds(from)}")
  }

  var rng = random.new(seed)
  rng.shuffle(edit lines)
  calendar = read_calendars("calendar a\n{lines.join("\n")}")["a"]

  expect calendar.week.shifts.map(shift => (Int(shift.start), Int(shift.minutes))).sorted()
    == week_of_hours.flat_map(hours => hours.shifts()).sorted()
  expect calendar.holidays.map(day => Int(day)) == holidays.map(day => Int(day)).sorted()
  expect calendar.first_offset == first_offset
  expect Map.of(calendar.offset_changes, change => (change.from, change.offset)) == changes
}
