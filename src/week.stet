// Weekly opening hours, on the wall clock. Holidays and offsets are left to the calendar.
import time
import ./times { LocalTime }

pub const minutes_per_day = 1440
const minutes_per_week = 7 * minutes_per_day

// 1970 began on a Thursday.
const minutes_from_monday_to_1970 = 3 * minutes_per_day

// Minutes since the midnight at which Monday begins.
pub type MinuteOfWeek = Int where 0 <= it < minutes_per_week
pub type ShiftLength = Int where 1 <= it <= minutes_per_day

// A shift may run past midnight, and from Sunday into Monday.
pub data Shift { start: MinuteOfWeek, minutes: ShiftLength }

fn Shift.covers(self, minute: MinuteOfWeek) -> Bool {
  claim result == ((minute - @start).floor_mod(minutes_per_week) < @minutes)

  @start <= minute < @start + @minutes or minute + minutes_per_week < @start + @minutes
}

type MinuteCount = Int where 0 <= it <= minutes_per_week

// For each minute, `open_before` has the number of open minutes earlier in the week, so that any
// span is measured in constant time. Its last item is the week's total.
pub type Week { pub readonly shifts: List<Shift>, open_before: List<MinuteCount> }
  where open_before.size == minutes_per_week + 1
  claim @open_before[0] == 0
  claim every minute in 0..minutes_per_week {
    @open_before[minute + 1] == @open_before[minute] + Int(is_covered(@shifts, minute))
  }

spec fn is_covered(shifts: [Shift], minute: Int) -> Bool {
  shifts.any(shift => (minute - shift.start).floor_mod(minutes_per_week) < shift.minutes)
}

pub spec fn Week.is_open(self, second: Int) -> Bool {
  minute = second.floor_div(60) + minutes_from_monday_to_1970
  is_covered(@shifts, minute.floor_mod(minutes_per_week))
}

// `is_open` shares its constants with the code, so this ties them to real dates. A shift opens at
// its own time of day, on each date that falls on its weekday.
pub proof fn weekdays_are_real(week: Week, date: time.Date, second_of_day: Int) {
  require 0 <= second_of_day < 86_400
  claim week.is_open(date.day_number() * 86_400 + second_of_day)
    == is_covered(week.shifts, (date.weekday() - 1) * 1440 + second_of_day / 60)
}

pub spec fn Week.open_count(self, from: Int, to: Int) -> Int {
  range_list(from, to).count(second => @is_open(second))
}

pub fn Week.new(take shifts: List<Shift>) -> Week {
  claim result.shifts == old shifts

  var open_before: List<MinuteCount> = [0]
  for minute in 0..minutes_per_week {
    open_before.push(open_before[minute] + Int(shifts.any(shift => shift.covers(minute))))
  }

  Week { shifts, open_before }
}

// Counts the open seconds in `from..to`.
pub fn Week.open_seconds(self, from: LocalTime, to: LocalTime) -> Int {
  require from <= to
  claim result == @open_count(from, to)

  proof readings_differ_by_open_seconds(self, from, to)
  @reading(to) - @reading(from)
}

// Returns the first moment by which `length` open seconds have passed, given that they have by
// `to`.
pub fn Week.moment_after(self, from: LocalTime, to: LocalTime, length: Int) -> LocalTime {
  require from <= to
  proved require 0 < length <= @open_count(from, to)
  claim from < result <= to
  claim @open_count(from, result) == length and @open_count(from, result - 1) < length

  from + (to - from).partition_point(passed => @open_seconds(from, from + passed) < length)
}

// Reads a clock that only runs during opening hours, and showed 0 on the Monday before 1970.
fn Week.reading(self, second: LocalTime) -> Int {
  minutes = second.floor_div(60) + minutes_from_monday_to_1970
  minute = minutes.floor_mod(minutes_per_week)
  in_whole_weeks = minutes.floor_div(minutes_per_week) * @open_before[minutes_per_week]
  is_open = @open_before[minute + 1] > @open_before[minute]
  (in_whole_weeks + @open_before[minute]) * 60 + if is_open { second.floor_mod(60) } else { 0 }
}

proof fn reading_ticks_when_open(week: Week, second: LocalTime, next: LocalTime) {
  require next == second + 1
  claim week.reading(next) == week.reading(second) + Int(week.is_open(second))
}

proof fn readings_differ_by_open_seconds(week: Week, from: LocalTime, to: LocalTime) {
  require from <= to
  decreases to - from
  claim week.reading(to) - week.reading(from) == week.open_count(from, to)

  if from < to {
    readings_differ_by_open_seconds(week, from, to - 1)
    reading_ticks_when_open(week, to - 1, to)
  }
}
