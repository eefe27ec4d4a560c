// Reads files of calendars and priorities. README.md describes the format.
import time
import ./calendar { Calendar, OffsetChange }
import ./file_text
import ./mistake { Place }
import ./promise { Priority, PriorityName, Promise }
import ./times { Instant, Seconds }
import ./week { Shift, ShiftLength, Week, minutes_per_day }

// All that the calendar files define, by name.
pub data Definitions { calendars: Map<Text, Frozen<Calendar>>, priorities: Map<Text, Promise> }

// The files that have been read. A priority may name a calendar from one that's still to come.
pub type CalendarFiles {
  calendars: Map<Text, Frozen<Calendar>>,
  priority_lines: Map<PriorityName, PriorityLine>,
}

type PriorityLine { place: Place, length: Seconds, calendar_name: Text? }

type Weekday = mon | tue | wed | thu | fri | sat | sun
type DayOfWeek = Int where 0 <= it < 7
type MinuteOfDay = Int where 0 <= it <= minutes_per_day

// A calendar whose lines are still being read.
type Draft {
  name: Text,
  place: Place,
  shifts: List<Shift> = [],
  holidays: List<time.DayNumber> = [],
  first_offset: time.Offset? = none,
  offset_changes: Map<Instant, time.Offset> = Map(),
}

pub fn CalendarFiles.new() -> CalendarFiles {
  CalendarFiles { calendars: Map(), priority_lines: Map() }
}

pub fn CalendarFiles.add_file(edit self, file: Str, contents: [u8]) {
  claim terminates
  claim if succeeds { is_utf8(contents) }

  text = file_text.read_utf8(file, contents)
  var drafts = List<Draft>()
  for index, line in text.trim_prefix("\u{feff}").lines() {
    place = Place { file, line: index + 1 }

    // Trimming lets a form feed or a spare CR through at either end, where it can't hide anything.
    file_text.refuse_line_breaks(line.trim(), place)
    words = line.cut('#').0.words().list()
    if words.is_empty() { continue }
    if words[0] == "calendar" {
      if words.size == 1 { fail place.mistake("the calendar needs a name") }
      drafts.push(Draft { name: words[1..].join(" "), place })
    } else if words[0] == "priority" {
      @add_priority(words, place)
    } else {
      edit draft = drafts.last() else fail place.mistake("expected `calendar NAME` first")
      draft.add_line(words, place)
    }
  }

  for draft in drafts {
    if @calendars.has(draft.name) {
      fail draft.place.mistake("there's already a calendar named `{draft.name}`")
    }

    @calendars[draft.name] = Frozen.of(draft.finish())
  }
}

fn CalendarFiles.add_priority(edit self, words: [Str], place: Place) {
  calendar_name: Text? = match words {
    [_, _, _] => none
    [_, _, _, "on", _, ..] => words[4..].join(" ")
    else => fail place.mistake("expected `priority NAME 4h` or `priority NAME 4h on CALENDAR`")
  }

  name = PriorityName.of(words[1]) else fail place.mistake(
    "`{words[1]}` is what the report shows for no priority, so it can't be a priority's name"
  )
  if times.parse_length(name) is not none {
    fail place.mistake("`{name}` is a length, so it can't be a priority's name")
  }

  length = times.parse_length(words[2]) else fail place.mistake("`{words[2]}` {times.not_a_length}")
  if @priority_lines.has(name) {
    fail place.mistake("there's already a priority named `{name}`")
  }

  @priority_lines[name] = PriorityLine { place, length, calendar_name }
}

// Finds the priorities' calendars, once every file has been added.
pub fn CalendarFiles.definitions(self) -> Definitions {
  claim terminates

  var definitions = Definitions { calendars: @calendars, priorities: Map() }
  for name, line in @priority_lines {
    calendar = line.calendar_name.map(wanted => definitions.calendar(wanted, line.place))
    priority = Frozen.of(Priority { name, calendar })
    definitions.priorities[name] = Promise { length: line.length, priority }
  }

  definitions
}

pub fn Definitions.calendar(self, name: Str, place: Place) -> Frozen<Calendar> {
  @calendars.get(name) else fail place.mistake("there's no calendar named `{name}`")
}

fn Draft.add_line(edit self, words: [Str], place: Place) {
  require not words.is_empty()

  match words {
    ["hours", days, _, ..] => @add_hours(days, words[2..], place)
    ["hours", ..] =>
      fail place.mistake("expected days and times, as in `hours mon-fri 09:00-17:00`")
    ["holiday", _, ..] => @add_holidays(words[1..], place)
    ["holiday"] => fail place.mistake("expected a date, as in `holiday 2027-12-25`")
    ["offset", offset] => @set_first_offset(read_offset(offset, place), place)
    ["offset", offset, "from", _, ..] => {
      @add_offset_change(read_offset(offset, place), words[3..].join(" "), place)
    }
    ["offset", ..] => fail place.mistake("expected `offset +01:00` or `offset +01:00 from TIME`")
    else =>
      fail place.mistake("`{words[0]}` isn't one of calendar, hours, holiday, offset and priority")
  }
}

fn Draft.add_hours(edit self, days: Str, spans: [Str], place: Place) {
  weekdays = parse_weekdays(days)
    else fail place.mistake("`{days}` isn't a list of days, such as mon-fri or sat,sun")
  var previous_start = 0
  for span in spans {
    (start, minutes) = parse_span(span)
      else fail place.mistake("`{span}` isn't a span of hours, such as 09:00-17:00 or 00:00-24:00")
    if start < previous_start {
      fail place.mistake(
        "`{span}` starts earlier than the span before it, so use the 24-hour clock, or give it a line of its own"
      )
    }

    previous_start = start
    for day in weekdays {
      @shifts.push(Shift { start: day * minutes_per_day + start, minutes })
    }
  }
}

fn Draft.add_holidays(edit self, dates: [Str], place: Place) {
  for text in dates {
    date =
      time.Date.parse(text) else fail place.mistake("`{text}` isn't a date, such as 2027-12-25")
    @holidays.push(date.day_number())
  }
}

fn Draft.set_first_offset(edit self, offset: time.Offset, place: Place) {
  if @first_offset is not none {
    fail place.mistake("only one offset can be without `from TIME`")
  }

  @first_offset = offset
}

fn Draft.add_offset_change(edit self, offset: time.Offset, from: Str, place: Place) {
  instant = times.parse_instant(from) else fail place.mistake("`{from}` {times.not_a_time}")
  if @offset_changes.has(instant) { fail place.mistake("there's already an offset from {from}") }
  @offset_changes[instant] = offset
}

fn Draft.finish(self) -> Calendar {
  if @shifts.is_empty() { fail @place.mistake("`{@name}` has no `hours` line") }
  first_offset = @first_offset
    else fail @place.mistake("`{@name}` needs an offset to begin with, as in `offset +00:00`")
  changes = @offset_changes.map((from, offset) => OffsetChange { from, offset })
  Calendar {
    name: @name,
    week: Week.new(@shifts),
    holidays: @holidays.sorted(),
    first_offset,
    offset_changes: changes.sorted_by(change => change.from),
  }
}

// Returns the days, with Monday as 0. A range may pass the end of the week, as sun-thu does.
fn parse_weekdays(text: Str) -> List<DayOfWeek>? {
  var days = List<DayOfWeek>()
  for range in text.lower_ascii().split(',') {
    (first_name, last_name) = range.cut('-')
    first = Int(try Weekday.from_name(first_name))
    last = Int(try Weekday.from_name(last_name else first_name))
    for step in 0..=(last - first).floor_mod(7) { days.push((first + step) % 7) }
  }

  days
}

// A span that ends before it starts runs past midnight. One that ends when it starts is refused,
// since it could mean either no time or a whole day.
fn parse_span(text: Str) -> (MinuteOfDay, ShiftLength)? {
  (start_text, end_text) = text.cut('-')
  start = try parse_clock(start_text)
  end = try parse_clock(try end_text)
  if start == minutes_per_day or start == end { return none }
  (start, if start < end { end - start } else { end + minutes_per_day - start })
}

// Reads HH:MM, from 00:00 to 24:00.
fn parse_clock(text: Str) -> MinuteOfDay? {
  (hours, some(minutes)) = text.cut(':') else return none
  if hours.size != 2 or minutes.size != 2 { return none }
  minute = try minutes.parse_digits(10)
  if minute >= 60 { return none }
  MinuteOfDay.of((try hours.parse_digits(10)) * 60 + minute)
}

fn parse_offset(text: Str) -> time.Offset? {
  if text.strip_prefix("-") is some(west) { return time.Offset.of(-(try parse_clock(west))) }
  time.Offset.of(try parse_clock(try text.strip_prefix("+")))
}

fn read_offset(text: Str, place: Place) -> time.Offset {
  parse_offset(text) else fail place.mistake("`{text}` isn't an offset, such as +05:30 or -08:00")
}
