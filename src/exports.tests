// Generated ticket histories, and the untidy files that a help desk might export them to. Nothing
// here calls the program's code. Times are seconds since Monday, January 4, 2027 began.
import random { Rng }
import time

pub const tick_length = 1800

pub type TickOfDay = Int where 0 <= it < 48
pub type OddSeconds = Int where 0 <= it < tick_length

pub data Delay { ticks: TickOfDay, odd: OddSeconds }

// Each step turns something on if it's off, and off if it's on. If a resolution has ended a hold
// that has no release yet, `holds_again` chooses between a new hold and that late release.
pub type Action = customer | supplier | region | resolution
pub data Step { wait: Delay, action: Action, holds_again: Bool }

// The priorities that a ticket may have.
pub table Level | hours: Int | calendar: Str? {
  low           | 12         | none
  high          | 1          | none
  local         | 3          | "home"
  remote        | 2          | "away"
}

pub fn priority_lines() -> Text {
  Level.all
    .map(level => {
      on = if level.calendar is some(name) { " on {name}" } else { "" }
      "priority {level.name} {level.hours}h{on}\n"
    })
    .join("")
}

// An `allow` or an `extend`. An `allow` gives the level if there is one, and otherwise the length.
pub data AmendingStep { wait: Delay, is_extension: Bool, length: Delay, level: Level? }

// What's generated for a ticket.
pub data Sketch {
  opened: Delay,
  allowance: Delay,
  level: Level?,
  steps: List<Step>,
  amending_steps: List<AmendingStep>,
}

// What an allowance cell holds.
pub data Grant { length: Int, level: Level? = none }

pub data Amendment { at: Int, is_extension: Bool, grant: Grant }
pub data Toggle { at: Int, action: Action, turns_on: Bool }

pub data History {
  id: Text,
  opened: Int,
  grant: Grant,
  toggles: List<Toggle>,
  amendments: List<Amendment>,
}

pub fn is_on_after(toggles: [Toggle], action: Action) -> Bool {
  last = toggles.find_last_where(toggle => toggle.action == action) else return false
  was_resolved = toggles[last..].any(toggle => toggle.action == :resolution and toggle.turns_on)
  toggles[last].turns_on and not (action is :customer | :supplier and was_resolved)
}

pub fn is_on(history: History, action: Action, second: Int) -> Bool {
  is_on_after(history.toggles.filter(toggle => toggle.at <= second), action)
}

pub fn grant_at(history: History, second: Int) -> Grant {
  latest = history.amendments.last_where(change => change.at <= second and not change.is_extension)
  latest?.grant else history.grant
}

pub fn is_away(history: History, second: Int) -> Bool {
  name = grant_at(history, second).level?.calendar else return is_on(history, :region, second)
  name == "away"
}

// Without odd seconds, events often fall together, or just as a calendar opens or closes.
pub fn Delay.seconds(self, has_odd_seconds: Bool) -> Int {
  @ticks * tick_length + if has_odd_seconds { @odd } else { 0 }
}

fn grant_of(length: Int, level: Level?, uses_level: Bool) -> Grant {
  if uses_level and level is some(named) { return Grant { length: named.hours * 3600, level } }
  Grant { length }
}

fn Grant.cell(self) -> Text {
  if @level is some(named) { return named.name }
  "{@length / 3600}h{@length / 60 % 60}m{@length % 60}s"
}

fn Sketch.history(self, id: Str, has_odd_seconds: Bool, has_priorities: Bool) -> History {
  opened = @opened.seconds(has_odd_seconds)
  var at = opened, toggles = List<Toggle>()
  for step in @steps {
    at += step.wait.seconds(has_odd_seconds)
    was_turned_on = toggles.last_where(toggle => toggle.action == step.action)?.turns_on else false
    turns_on = not was_turned_on or (step.holds_again and not is_on_after(toggles, step.action))
    toggles.push(Toggle { at, action: step.action, turns_on })
  }

  var amendments = List<Amendment>()
  for step in @amending_steps {
    length = step.length.seconds(has_odd_seconds)
    amendments.push(Amendment {
      at: (amendments.last()?.at else opened) + step.wait.seconds(has_odd_seconds),
      is_extension: step.is_extension,
      grant: grant_of(length, step.level, has_priorities and not step.is_extension),
    })
  }

  grant = grant_of(@allowance.seconds(has_odd_seconds), @level, has_priorities)
  History { id, opened, grant, toggles, amendments }
}

// Names the tickets T0, T1 and so on.
pub fn histories_of(
  sketches: [Sketch],
  has_odd_seconds: Bool = true,
  has_priorities: Bool = true,
) -> List<History> {
  List.filled_by(sketches.size, n => sketches[n].history("T{n}", has_odd_seconds, has_priorities))
}

pub fn moment_of(second: Int) -> Moment { Moment.from_seconds(1_799_020_800 + second) }

// Writes HH:MM.
pub fn clock_text(seconds: Int) -> Text {
  "{(seconds / 3600).zero_pad(2)}:{(seconds / 60 % 60).zero_pad(2)}"
}

pub fn offset_text(seconds: Int) -> Text {
  "{if seconds < 0 { "-" } else { "+" }}{clock_text(seconds.abs())}"
}

// Writes what a clock with this offset shows, with a space after the date.
pub fn time_text(second: Int, offset: Int, fraction: Str = "") -> Text {
  local = second + offset
  clock = "{clock_text(local.floor_mod(86_400))}:{local.floor_mod(60).zero_pad(2)}{fraction}"
  "{time.date(moment_of(local))} {clock}{if offset == 0 { "Z" } else { offset_text(offset) }}"
}

pub data Record {
  id: Text,
  at: Int,
  fraction: Text = "",
  event: Text,
  calendar: Text = "",
  allowance: Text = "",
  reason: Text = "",
}

fn History.records(self, has_fractions: Bool) -> List<Record> {
  var records: List<Record> = [
    Record { id: @id, at: @opened, event: "open", calendar: "home", allowance: @grant.cell() },
  ]
  for index, toggle in @toggles {
    turns_on = toggle.turns_on
    fraction = if has_fractions { ".{index.zero_pad(6)}" } else { "" }
    blank = Record { id: @id, at: toggle.at, fraction, event: "" }
    records.push(match toggle.action {
      :customer | :supplier => Record {
        ..blank,
        event: if turns_on { "hold" } else { "release" },
        reason: toggle.action.name,
      }
      :region => Record { ..blank, event: "move", calendar: if turns_on { "away" } else { "home" } }
      :resolution => Record { ..blank, event: if turns_on { "resolve" } else { "reopen" } }
    })
  }

  for index, amendment in @amendments {
    records.push(Record {
      id: @id,
      at: amendment.at,
      fraction: if has_fractions { ".{index.zero_pad(6)}" } else { "" },
      event: if amendment.is_extension { "extend" } else { "allow" },
      allowance: amendment.grant.cell(),
    })
  }

  records
}

// Two extensions with the same second and length are a mistake, unless fractions tell them apart.
fn History.needs_fractions(self) -> Bool {
  extensions = @amendments.filter(amendment => amendment.is_extension)
  extensions.any(one => extensions.count(other => other == one) > 1)
}

// Whether only the order of the rows can say which of the two happened first.
fn Record.ties_with(self, other: Record) -> Bool {
  (@id, @at, @fraction, @event == "open")
    == (other.id, other.at, other.fraction, other.event == "open")
}

// Returns all the tickets' records in any order, except that those which tie keep theirs.
pub fn mixed_records(histories: [History], edit rng: Rng) -> List<Record> {
  var left = List<Record>(), mixed = List<Record>()
  for history in histories {
    left.append(history.records(rng.below(2) == 0 or history.needs_fractions()))
  }

  while not left.is_empty() {
    chosen = left[rng.below(left.size)]
    first = left.find_where(record => record.ties_with(chosen)) else panic("it ties with itself")
    mixed.push(left.remove(first))
  }

  mixed
}

fn Record.cell(self, column: Str, edit rng: Rng) -> Text {
  match column {
    "ticket" => @id
    "time" => {
      text = time_text(@at, (rng.below(2879) - 1439) * 60, @fraction)
      if rng.below(2) == 0 { text.replace(" ", "T") } else { text }
    }
    "event" => @event
    "calendar" => @calendar
    "allowance" => @allowance
    "reason" => @reason
    else => ["", "café", "\"one, \"\"two\"\"\nthree\""][rng.below(3)]
  }
}

// `lines` has the line on which each of the file's records starts.
pub data File { name: Text, text: Text, lines: List<Int> }

pub fn File.named(self) -> (Str, [u8]) { (@name, @text) }

fn export_file(name: Str, records: [Record], edit rng: Rng) -> File {
  var columns = ["ticket", "time", "event", "calendar", "allowance", "reason", "note"]
  rng.shuffle(edit columns)
  line_end = ["\n", "\r\n"][rng.below(2)]
  var text = "{["", "\u{feff}", "\n"][rng.below(3)]}{columns.join(",")}", lines = List<Int>()
  for record in records {
    text.add(line_end.repeat(1 + rng.below(2)))
    lines.push(1 + text.count("\n"))
    text.add(columns.map(column => record.cell(column, edit rng)).join(","))
  }

  File { name, text: text + line_end.repeat(rng.below(2)), lines }
}

// Cuts the records into three files, any of which may have none. Each has its own layout.
pub fn export_files(records: [Record], edit rng: Rng) -> List<File> {
  cuts = [0, rng.below(records.size + 1), rng.below(records.size + 1), records.size].sorted()
  List.filled_by(3, n => export_file("t{n}", records[cuts[n]..cuts[n + 1]], edit rng))
}
