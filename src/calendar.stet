// A region's working calendar, which says what seconds of universal time are working time.
import time
import ./times { Instant, Seconds, last_instant, seconds_per_day }
import ./week { Week }

pub data OffsetChange { from: Instant, offset: time.Offset }

type OffsetChanges = List<OffsetChange>
  where every later in 1..it.size { it[later - 1].from < it[later].from }

type Holidays = List<time.DayNumber> where it.is_sorted()

pub data Calendar {
  name: Text,
  week: Week,
  holidays: Holidays,  // These are local dates.
  first_offset: time.Offset,
  offset_changes: OffsetChanges,
}

spec fn Calendar.offset_in_force(self, second: Int) -> Int {
  @offset_changes.last_where(change => change.from <= second)?.offset else @first_offset
}

// This defines working time, one second at a time.
pub spec fn Calendar.is_open(self, second: Int) -> Bool {
  local = second + 60 * @offset_in_force(second)
  @week.is_open(local) and not @holidays.any(day => day == local.floor_div(86_400))
}

pub spec fn Calendar.open_count(self, from: Int, to: Int) -> Int {
  range_list(from, to).count(second => @is_open(second))
}

// Whether `end` is the first moment by which `length` working seconds have passed since `from`.
pub spec fn Calendar.runs_out_at(self, from: Int, length: Int, end: Int) -> Bool {
  from <= end
    and @open_count(from, end) == length
    and (end == from or @open_count(from, end - 1) < length)
}

// Returns the offset at `start`, and the moment up to which it lasts.
fn Calendar.offset_span(self, start: Instant) -> (time.Offset, Instant) {
  claim start < result.1 or result.1 == last_instant
  claim result.0 == @offset_in_force(start)
  claim every second in start..result.1 { @offset_in_force(second) == result.0 }

  next = @offset_changes.partition_point(change => change.from <= start)
  offset = if next == 0 { @first_offset } else { @offset_changes[next - 1].offset }
  (offset, @offset_changes.get(next)?.from else last_instant)
}

pub fn Calendar.offset_at(self, instant: Instant) -> time.Offset { @offset_span(instant).0 }

pub fn Calendar.is_open_at(self, instant: Instant) -> Bool {
  claim result == @is_open(instant)

  local = instant + 60 * @offset_at(instant)
  @week.open_seconds(local, local + 1) == 1
    and not @holidays.any(day => day == local.floor_div(seconds_per_day))
}

// Returns the year of the latest holiday or offset change, or none if there are no dates.
pub fn Calendar.last_year(self) -> time.Year? {
  holiday_years = @holidays.map(day => time.Date.from_day_number(day).year)
  (holiday_years + @offset_changes.map(change => times.year_of(change.from))).max()
}

// A span of time in which the offset doesn't change, and no holiday begins or ends.
data Stretch { end: Instant, offset: time.Offset, is_holiday: Bool }

fn Calendar.stretch_from(self, start: Instant) -> Stretch {
  require start < last_instant
  claim start < result.end
  claim every second in start..result.end {
    @is_open(second) == (not result.is_holiday and @week.is_open(second + 60 * result.offset))
  }

  (offset, offset_end) = @offset_span(start)
  today = (start + 60 * offset).floor_div(seconds_per_day)
  holiday = @holidays.get(@holidays.partition_point(day => day < today))
    else return Stretch { end: offset_end, offset, is_holiday: false }
  is_holiday = holiday == today
  end_day = if is_holiday { today + 1 } else { holiday }
  Stretch { end: min(offset_end, end_day * seconds_per_day - 60 * offset), offset, is_holiday }
}

// Counts the working seconds in `from..to`.
pub fn Calendar.open_seconds(self, from: Instant, to: Instant) -> Seconds {
  require from <= to
  claim result == @open_count(from, to)
  claim terminates

  var start = from, total = 0
  while start < to {
    invariant from <= start <= to and total == @open_count(from, start)
    decreases to - start

    stretch = @stretch_from(start)
    end = min(stretch.end, to)
    shift = 60 * stretch.offset
    if not stretch.is_holiday { total += @week.open_seconds(start + shift, end + shift) }
    proof stretch_count(self, start, end, shift, stretch.is_holiday)
    start = end
  }

  total
}

// Returns the first moment by which `length` working seconds have passed since `from`, or none if
// that's after the year 9999.
pub fn Calendar.moment_after(self, from: Instant, length: Seconds) -> Instant? {
  claim match result {
    some(end) => @runs_out_at(from, length, end)
    none => @open_count(from, last_instant) < length
  }

  claim terminates

  if length == 0 { return from }
  var start = from, left = length
  while start < last_instant {
    invariant from <= start and left > 0 and left == length - @open_count(from, start)
    decreases last_instant - start

    stretch = @stretch_from(start)
    shift = 60 * stretch.offset

    // Within a stretch, the calendar is either closed or just the weekly hours, shifted.
    proof stretch_count(self, start, stretch.end, shift, stretch.is_holiday)
    if not stretch.is_holiday {
      available = @week.open_seconds(start + shift, stretch.end + shift)
      if left <= available {
        end = @week.moment_after(start + shift, stretch.end + shift, left) - shift
        proof stretch_count(self, start, end - 1, shift, false)
        return end
      }

      left -= available
    }

    start = stretch.end
  }

  none
}

proof fn stretch_count(calendar: Calendar, from: Int, to: Int, shift: Int, is_holiday: Bool) {
  require every second in from..to {
    calendar.is_open(second) == (not is_holiday and calendar.week.is_open(second + shift))
  }

  decreases to - from
  claim calendar.open_count(from, to)
    == if is_holiday { 0 } else { calendar.week.open_count(from + shift, to + shift) }

  if from < to { stretch_count(calendar, from, to - 1, shift, is_holiday) }
}

pub proof fn counts_add_up(calendar: Calendar, from: Int, middle: Int, to: Int) {
  require from <= middle <= to
  claim calendar.open_count(from, to)
    == calendar.open_count(from, middle) + calendar.open_count(middle, to)
}
