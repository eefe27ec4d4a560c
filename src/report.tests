// Compares the whole path, from the files' text to the report's, with a slow model of the spec.
// The model steps through time in ticks of half an hour, which it cuts short at any event. It calls
// none of the program's code.
import random
import ./exports {
  Action, History, OddSeconds, Sketch, TickOfDay, clock_text, grant_at, is_away, is_on, moment_of,
  offset_text, tick_length,
}
import ./listing
import ./samples

type Tick = Int where 0 <= it <= 500
type OffsetTicks = Int where -47 <= it <= 47
type DayOfWeek = Int where 0 <= it < 7
type DayOfMonth = Int where 3 <= it <= 20
type SpanTicks = Int where 1 <= it < 48

data Span { day: DayOfWeek, start: TickOfDay, length: SpanTicks }

data Region {
  first_span: Span,
  more_spans: List<Span>,
  holidays: List<DayOfMonth>,
  first_offset: OffsetTicks,
  changes: Map<Tick, OffsetTicks>,
}

fn length_text(seconds: Int) -> Text {
  (minutes, odd) = (seconds.abs() / 60, seconds.abs() % 60)
  "{if seconds < 0 { "-" } else { "" }}{minutes / 60}:{(minutes % 60).zero_pad(2)}:{odd.zero_pad(2)}"
}

fn Region.spans(self) -> List<Span> { @more_spans + [@first_span] }

fn Region.file_text(self, name: Str) -> Text {
  var text = "calendar {name}\noffset {offset_text(@first_offset * tick_length)}\n"
  for span in @spans() {
    day = ["mon", "tue", "wed", "thu", "fri", "sat", "sun"][span.day]
    (start, end) = (span.start * tick_length, (span.start + span.length) % 48 * tick_length)
    text.add("hours {day} {clock_text(start)}-{clock_text(end)}\n")
  }

  for day in @holidays { text.add("holiday 2027-01-{day.zero_pad(2)}\n") }
  for tick, offset in @changes {
    text.add("offset {offset_text(offset * tick_length)} from {moment_of(tick * tick_length)}\n")
  }

  text
}

fn Region.offset(self, tick: Int) -> Int {
  latest = @changes.keys().filter(from => from <= tick).max() else return @first_offset
  @changes[latest]
}

fn Region.is_working(self, second: Int) -> Bool {
  tick = second / tick_length
  local = tick + @offset(tick)
  if @holidays.any(day => day == 4 + local.floor_div(48)) { return false }
  weekday = local.floor_div(48).floor_mod(7)
  of_day = local.floor_mod(48)
  @spans().any(span => {
    is_same_day = span.day == weekday and span.start <= of_day < span.start + span.length
    is_same_day or ((span.day + 1) % 7 == weekday and of_day + 48 < span.start + span.length)
  })
}

fn Region.local_text(self, second: Int) -> Text {
  exports.time_text(second, @offset(second / tick_length) * tick_length)
}

fn allowance_at(history: History, second: Int) -> Int {
  extensions = history.amendments.filter(change => change.at <= second and change.is_extension)
  grant_at(history, second).length + extensions.sum(change => change.grant.length)
}

fn next_tick(second: Int) -> Int { (second / tick_length + 1) * tick_length }

// `late` is the Late cell, and `due` is the second in the Deadline cell, unless that says `met`.
data ExpectedRow { line: Text, late: Text, is_resolved: Bool, due: Int? }

fn expected_row(
  home: Region,
  away: Region,
  history: History,
  now: Int,
  has_priorities: Bool,
) -> ExpectedRow {
  allowance = allowance_at(history, now)
  var used = 0, runs_out = history.opened, second = history.opened, was_late = false
  while second < now {
    next_event = history.toggles.first_where(toggle => toggle.at > second)?.at else now
    next_change = history.amendments.first_where(change => change.at > second)?.at else now
    end = min(min(next_tick(second), now), min(next_event, next_change))
    region = if is_away(history, second) { away } else { home }
    is_stopped =
      [Action.customer, :supplier, :resolution].any(action => is_on(history, action, second))
    is_counted = region.is_working(second) and not is_stopped
    used_by_last_second = used + if is_counted { end - 1 - second } else { 0 }
    if used_by_last_second > allowance_at(history, second) { was_late = true }
    if is_counted {
      if used < allowance { runs_out = second + allowance - used }
      used += end - second
    }

    second = end
  }

  (name, region) = if is_away(history, now) { ("away", away) } else { ("home", home) }
  var left = allowance - used
  while left > 0 {
    if region.is_working(second) {
      runs_out = second + left
      left -= next_tick(second) - second
    }

    second = next_tick(second)
  }

  is_resolved = is_on(history, :resolution, now)
  holds = [Action.customer, :supplier].filter(action => is_on(history, action, now))
  var deadline = region.local_text(runs_out)
  if used < allowance and holds.size > 0 { deadline.add(" if resumed now") }
  if used < allowance and is_resolved { deadline = "met" }

  var clock: Text = if region.is_working(now) { "running" } else { "out of hours" }
  if holds.size > 0 {
    clock = "on hold: {holds.map(action => action.name).join("; ")}"
  }

  if is_resolved { clock = "resolved" }

  figures = "{length_text(used)} {length_text(allowance - used)}"
  late = if used > allowance { "LATE" } else if was_late { "earlier" } else { "no" }
  priority = if has_priorities { " {grant_at(history, now).level?.name else "-"}" } else { "" }
  ExpectedRow {
    line: "{history.id} {name}{priority} {figures} {late} {deadline} {clock}",
    late,
    is_resolved,
    due: if deadline == "met" { none } else { runs_out },
  }
}

fn is_left_out(row: ExpectedRow, window_end: Int) -> Bool {
  if row.late == "earlier" { return false }  // Rule 10 in NOTES.md
  (row.is_resolved and row.late != "LATE") or (row.due is some(second) and second > window_end)
}

fn rows_due_by(rows: [ExpectedRow], window_end: Int) -> List<ExpectedRow> {
  var listed = List<ExpectedRow>()
  for is_resolved in [false, true] {
    group = rows.filter(row => row.is_resolved == is_resolved and not is_left_out(row, window_end))
    for second in Set.of(group.filter_map(row => row.due)).keys().sorted() {
      listed += group.filter(row => row.due == second)
    }

    listed += group.filter(row => row.due is none)
  }

  listed
}

// The lines have one space between words.
fn expected_report(
  all_rows: [ExpectedRow],
  unopened: Int,
  now: Int,
  has_priorities: Bool,
  window: Int?,
) -> List<Text> {
  rows = if window is some(length) { rows_due_by(all_rows, now + length) } else { copy all_rows }
  listed = if rows.size == 1 { "1 ticket" } else { "{rows.size} tickets" }
  hidden = if rows.size == all_rows.size { "" } else { ", {all_rows.size - rows.size} not shown" }
  others = if unopened == 0 { "" } else { ", and {unopened} more not yet opened" }
  (late, earlier) =
    (rows.count(row => row.late == "LATE"), rows.count(row => row.late == "earlier"))
  marked = if earlier == 0 { "" } else { ", {earlier} late earlier" }
  summary = "At {exports.time_text(now, 0)}: {listed}, {late} late{marked}{hidden}{others}."
  priority = if has_priorities { " Priority" } else { "" }
  var lines: List<Text> = ["Ticket Calendar{priority} Used Left Late Deadline Clock"]
  lines + rows.map(row => row.line) + ["", summary]
}

// No window, an empty one, and those that end at each deadline that's ahead, or a second before it.
fn windows_to_try(rows: [ExpectedRow], now: Int) -> List<Seconds?> {
  var windows: List<Seconds?> = [none, 0]
  for second in rows.filter_map(row => row.due) {
    if second > now { windows += [second - now, second - now - 1] }
  }

  windows
}

type Sketches = List<Sketch> where 1 <= it.size <= 6

test "the report matches a model, for tickets that are mixed up in several files" (
  home: Region,
  away: Region,
  sketches: Sketches,
  elapsed: Tick,
  odd: OddSeconds,
  has_priorities: Bool,
  seed: u64,
) {
  has_odd_seconds = each(false, true)
  var rng = random.new(seed)
  histories = exports.histories_of(sketches, has_odd_seconds, has_priorities)
  records = exports.mixed_records(histories, edit rng)

  priorities = if has_priorities { exports.priority_lines() } else { "" }
  defined = samples.definitions_in(priorities + home.file_text("home") + away.file_text("away"))
  files = exports.export_files(records, edit rng)
  read = samples.histories_in(defined, files.map(file => file.named()))

  // Besides any moment at all, this tries the second of one event, and the second before it.
  event = records[rng.below(records.size)].at
  later = histories[0].opened + elapsed * tick_length + if has_odd_seconds { odd } else { 0 }
  for now in [later, event, max(event - 1, 0)] {
    counted = records.filter(record => record.at <= now or record.event is not "allow" | "extend")
    listed =
      histories.sorted_by(history => counted.find_where(record => record.id == history.id) else 0)
    rows = listed
      .filter(history => history.opened <= now)
      .map(history => expected_row(home, away, history, now, has_priorities))
    tickets = listing.listed_at(read, moment_of(now).seconds())
    for window in windows_to_try(rows, now) {
      lines = report(tickets, moment_of(now).seconds(), has_priorities, window).lines()
      expect lines.map(line => line.words().list().join(" "))
        == expected_report(rows, listed.size - rows.size, now, has_priorities, window)
    }
  }
}
