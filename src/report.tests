// Compares the whole path, from the files' text to the report's, with a slow model of the spec.
// The model steps through time in ticks of half an hour, and calls none of the program's code.
import time
import ./calendar_file { Calendars }
import ./ticket_file { Histories }

type Tick = Int where 0 <= it <= 500
type TickOfDay = Int where 0 <= it < 48
type OffsetTicks = Int where -47 <= it <= 47
type DayOfWeek = Int where 0 <= it < 7
type DayOfMonth = Int where 3 <= it <= 20
type SpanTicks = Int where 1 <= it < 48

data Span { day: DayOfWeek, start: TickOfDay, length: SpanTicks }

data Region {
  first_span: Span,
  more_spans: List<Span>,
  holidays: List<DayOfMonth>,
  first_offset: OffsetTicks,
  changes: Map<Tick, OffsetTicks>,
}

// Each step turns something on if it's off, and off if it's on.
type Action = customer | supplier | region | resolution
data Step { wait: TickOfDay, action: Action }

// Tick 0 is the start of Monday, January 4, 2027, in universal time.
fn moment_of(tick: Int) -> Moment { Moment.from_seconds(1_799_020_800 + tick * 1800) }

fn clock_text(ticks: Int) -> Text { "{(ticks / 2).zero_pad(2)}:{(ticks % 2 * 30).zero_pad(2)}" }

fn offset_text(ticks: Int) -> Text {
  "{if ticks < 0 { "-" } else { "+" }}{clock_text(ticks.abs())}"
}

fn length_text(ticks: Int) -> Text {
  "{if ticks < 0 { "-" } else { "" }}{ticks.abs() / 2}:{(ticks.abs() % 2 * 30).zero_pad(2)}:00"
}

fn Region.spans(self) -> List<Span> { @more_spans + [@first_span] }

fn Region.file_text(self, name: Str) -> Text {
  var text = "calendar {name}\noffset {offset_text(@first_offset)}\n"
  for span in @spans() {
    day = ["mon", "tue", "wed", "thu", "fri", "sat", "sun"][span.day]
    text.add("hours {day} {clock_text(span.start)}-{clock_text((span.start + span.length) % 48)}\n")
  }

  for day in @holidays { text.add("holiday 2027-01-{day.zero_pad(2)}\n") }
  for tick, offset in @changes {
    text.add("offset {offset_text(offset)} from {moment_of(tick)}\n")
  }

  text
}

fn Region.offset(self, tick: Int) -> Int {
  latest = @changes.keys().filter(from => from <= tick).max() else return @first_offset
  @changes[latest]
}

fn Region.is_working(self, tick: Int) -> Bool {
  local = tick + @offset(tick)
  if @holidays.any(day => day == 4 + local.floor_div(48)) { return false }
  weekday = local.floor_div(48).floor_mod(7)
  of_day = local.floor_mod(48)
  @spans().any(span => {
    is_same_day = span.day == weekday and span.start <= of_day < span.start + span.length
    is_same_day or ((span.day + 1) % 7 == weekday and of_day + 48 < span.start + span.length)
  })
}

fn Region.local_text(self, tick: Int) -> Text {
  offset = @offset(tick)
  suffix = if offset == 0 { "Z" } else { offset_text(offset) }
  "{time.date(moment_of(tick + offset))} {clock_text((tick + offset).floor_mod(48))}:00{suffix}"
}

fn history_text(opened: Int, allowance: Int, steps: [Step]) -> Text {
  var text = "ticket,time,event,calendar,allowance,reason\n", tick = opened
  text.add("T,{moment_of(opened)},open,home,{allowance * 30}m,\n")
  for index, step in steps {
    tick += step.wait
    turns_on = steps[..index].count(earlier => earlier.action == step.action) % 2 == 0
    details = match step.action {
      :customer | :supplier => "{if turns_on { "hold" } else { "release" }},,,{step.action.name}"
      :region => "move,{if turns_on { "away" } else { "home" }},,"
      :resolution => "{if turns_on { "resolve" } else { "reopen" }},,,"
    }

    text.add("T,{moment_of(tick)},{details}\n")
  }

  text
}

// `elapsed` counts from the ticket's opening.
fn is_on(steps: [Step], action: Action, elapsed: Int) -> Bool {
  var tick = 0, toggles = 0
  for step in steps {
    tick += step.wait
    if tick <= elapsed and step.action == action { toggles += 1 }
  }

  toggles % 2 == 1
}

fn expected_row(
  home: Region,
  away: Region,
  opened: Int,
  allowance: Int,
  steps: [Step],
  now: Int,
) -> Text {
  var counted = List<Int>()
  for tick in opened..now {
    region = if is_on(steps, :region, tick - opened) { away } else { home }
    is_stopped =
      [Action.customer, :supplier, :resolution].any(action => is_on(steps, action, tick - opened))
    if region.is_working(tick) and not is_stopped { counted.push(tick) }
  }

  used = counted.size
  (name, region) = if is_on(steps, :region, now - opened) { ("away", away) } else { ("home", home) }
  var future = now
  while counted.size < allowance {
    if region.is_working(future) { counted.push(future) }
    future += 1
  }

  is_resolved = is_on(steps, :resolution, now - opened)
  holds = [Action.customer, :supplier].filter(action => is_on(steps, action, now - opened))
  var deadline = region.local_text(if allowance == 0 { opened } else { counted[allowance - 1] + 1 })
  if used < allowance and holds.size > 0 { deadline.add(" if resumed now") }
  if used < allowance and is_resolved { deadline = "met" }

  var clock: Text = if region.is_working(now) { "running" } else { "out of hours" }
  if holds.size > 0 {
    clock = "on hold: {holds.map(action => action.name).join("; ")}"
  }

  if is_resolved { clock = "resolved" }

  late = if used > allowance { "LATE" } else { "no" }
  "T {name} {length_text(used)} {length_text(allowance - used)} {late} {deadline} {clock}"
}

test "the report matches a model that looks at every half hour" (
  home: Region,
  away: Region,
  opened: TickOfDay,
  allowance: TickOfDay,
  steps: List<Step>,
  elapsed: Tick,
) {
  var calendars: Calendars = Map(), histories = Histories.new()
  calendar_file.add_calendars(edit calendars, "c", home.file_text("home") + away.file_text("away"))
  histories.add_file(calendars, "t", history_text(opened, allowance, steps))
  now = opened + elapsed
  row = report(histories.tickets(), moment_of(now).seconds()).lines()[1].words().list().join(" ")
  expect row == expected_row(home, away, opened, allowance, steps, now)
}
