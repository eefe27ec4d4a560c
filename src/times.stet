// Moments and lengths of time, in whole seconds, and how people write them.
import time

pub const seconds_per_day = 86_400

// The first and last seconds of the years 0 to 9999, which are all that a timestamp can name.
pub const first_instant = -62_167_219_200
pub const last_instant = 253_402_300_799

// Seconds since 1970 began in universal time. As a span, an instant is the second that starts then.
pub type Instant = Int where first_instant <= it <= last_instant

// Seconds since 1970 began on a region's wall clock.
pub type LocalTime = Int
  where first_instant - seconds_per_day <= it <= last_instant + seconds_per_day

pub type Seconds = Int where it >= 0

// This is wide enough for a sum of any number of lengths.
pub type TotalSeconds = i128 where it >= 0

table Unit | letter: Ascii | seconds: Int {
  hour     | 'h'           | 3600
  minute   | 'm'           | 60
  second   | 's'           | 1
}

pub const not_a_time = "isn't a time with an offset, such as 2027-01-06T09:30:00+01:00"
pub const not_a_length = "isn't a length, such as 8h or 1h30m"

// Reads an RFC 3339 timestamp, whose seconds may be left out.
pub fn parse_timestamp(text: Str) -> time.Timestamp? {
  up_to_minutes = text.first_bytes("2027-01-06T09:30".size)
  rest = try text.strip_prefix(up_to_minutes)

  // A fraction of a minute would pass for one of a second.
  if rest.starts_with(".") { return none }
  seconds = if rest.starts_with(":") { "" } else { ":00" }
  time.Timestamp.parse("{up_to_minutes}{seconds}{rest}") catch _ { return none }
}

// Drops any fraction of a second.
pub fn instant_of(timestamp: time.Timestamp) -> Instant { timestamp.to_parts().0 }

pub fn parse_instant(text: Str) -> Instant? { instant_of(try parse_timestamp(text)) }

// Returns the year in universal time.
pub fn year_of(instant: Instant) -> time.Year { time.date(Moment.from_seconds(instant)).year }

pub fn format_instant(instant: Instant, offset: time.Offset) -> Text {
  time.Timestamp.of(Moment.from_seconds(instant)).format_with_offset(offset).replace("T", " ")
}

// Reads a length such as 8h or 1h30m. There are no days, since a working day has no fixed length.
pub fn parse_length(text: Str) -> Seconds? {
  if text.is_empty() { return none }
  var total = 0, rest = text
  for unit in Unit.all {
    (digits, some(after)) = rest.cut(unit.letter) else continue
    count = try digits.parse_digits(10)
    total = try total.checked_add(try count.checked_mul(unit.seconds))
    rest = after
  }

  if rest.is_empty() { total } else { none }
}

// Writes hours, minutes and seconds, as in 7:05:00.
pub fn format_length(length: TotalSeconds) -> Text {
  past_hour = Int(length % 3600)
  "{length / 3600}:{(past_hour / 60).zero_pad(2)}:{(past_hour % 60).zero_pad(2)}"
}
