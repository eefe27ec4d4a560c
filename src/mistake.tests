// Puts one mistake into good files, and expects its very line to be named.
import csv
import random
import tasks
import ./exports { Delay, Record, Sketch }
import ./report
import ./samples { NamedFile, definitions_in, example_calendars, example_tickets, tickets_in }
import ./times { Instant }

// Names and reasons can be any text, so each is written as _, which the test leaves alone.
const good_calendars = """
  calendar _
  hours mon-fri,sun 09:00-12:30 22:00-06:00
  holiday 2027-03-26 2027-03-29
  offset -03:30
  priority _ 1h30m on _
  offset +01:00 from 2027-03-28T01:00:30Z
  """

const good_tickets = """
  ticket,time,event,calendar,allowance,reason
  _,2027-03-24T09:00Z,open,_,7h30m15s,
  _,2027-03-24 20:00:05+05:45,move,_,,
  _,2027-03-25T09:00:00.25-08:00,hold,,,_
  _,2027-03-26T09:00Z,release,,,_
  _,2027-03-27T09:00Z,resolve,,,
  _,2027-03-28T09:00Z,reopen,,,
  _,2027-03-29T09:00Z,allow,,_,
  _,2027-03-30T09:00Z,extend,,2h,
  """

fn mistake_in(calendars: [u8], files: [NamedFile]) -> Mistake? {
  _ = tickets_in(calendars, files) catch found { return found }
  none
}

fn place_of_mistake(calendars: [u8], files: [NamedFile]) -> Place? {
  mistake_in(calendars, files)?.place
}

expect place_of_mistake(good_calendars, [("t", good_tickets)]) is none

test "a stray byte anywhere outside a name is refused, on its own line" {
  stray: u8 = each('?', '"', 0, 0xe9)
  file = each("c", "t")
  original = if file == "c" { good_calendars } else { good_tickets }
  for index, byte in original.bytes {
    if byte == '_' { continue }
    var damaged = copy original.bytes
    damaged[index] = stray
    found = if file == "c" {
      place_of_mistake(damaged, [("t", good_tickets)])
    } else {
      place_of_mistake(good_calendars, [("t", damaged)])
    }

    expect found == Place { file, line: 1 + original.bytes[..index].count(b => b == '\n') }
  }
}

type Slip =
  | no_ticket
  | unknown_event
  | unknown_calendar
  | unknown_priority
  | extended_by_priority
  | unused_cell
  | extra_cell
  | latin_1
  | two_lines
  | never_opened
  | before_opening
  | second_opening
  | never_held

// Makes a record that's wrong, for the ticket with this opening.
fn Slip.record(self, opening: Record) -> Record {
  later = Record { id: opening.id, at: opening.at + 1, event: "move", calendar: "home" }
  match self {
    :no_ticket => Record { ..later, id: "" }
    :unknown_event => Record { ..later, event: "transfer" }
    :unknown_calendar => Record { ..later, calendar: "Home" }
    :unknown_priority => Record { ..later, event: "allow", calendar: "", allowance: "High" }
    :extended_by_priority => Record { ..later, event: "extend", calendar: "", allowance: "high" }
    :unused_cell => Record { ..later, allowance: "1h" }
    :extra_cell => Record { ..later, calendar: "home," }
    :latin_1 => Record { ..later, event: "hold", calendar: "", reason: "caf~" }
    :two_lines => Record { ..later, event: "hold", calendar: "", reason: "\"two\nlines\"" }
    :never_opened => Record { ..later, id: "other" }
    :before_opening => Record { ..later, at: opening.at - 1 }
    :second_opening => Record { ..opening, at: later.at }
    :never_held => Record { ..later, event: "release", calendar: "", reason: "Customer" }
  }
}

fn home_and_away() -> Text {
  hours = "hours mon 09:00-17:00\noffset +00:00"
  "calendar home\n{hours}\ncalendar away\n{hours}\n{exports.priority_lines()}"
}

type Sketches = List<Sketch> where 1 <= it.size <= 4

test "one wrong row among many is named by its file and line" (
  sketches: Sketches,
  slip: Slip,
  seed: u64,
) {
  var rng = random.new(seed)
  histories = exports.histories_of(sketches)
  var records = exports.mixed_records(histories, edit rng)
  opening = records.first_where(record => record.event == "open") else panic("there's a ticket")
  wrong = slip.record(opening)
  position = rng.below(records.size + 1)
  records.insert(position, wrong)

  files = exports.export_files(records, edit rng)
  places = files.flat_map(file => file.lines.map(line => Place { file: file.name, line }))
  contents = files.map(file => file.text.bytes.replace("~", [0xe9]))
  named: List<NamedFile> = List.filled_by(files.size, n => (files[n].name, contents[n]))
  found = place_of_mistake(home_and_away(), named)

  // A byte that isn't UTF-8 is named by the line that it's on, even in a row of several lines.
  expected = if slip == :latin_1 {
    file = files.first_where(file => file.text.has('~')) else panic("the row was written")
    Place { file: file.name, line: 1 + file.text.cut('~').0.count("\n") }
  } else {
    places[position]
  }

  expect found == expected
}

type Difference = only_spelling | nanosecond | second | length | ticket

test "of two extensions among many rows, the later read is refused just if they're the same" (
  sketches: Sketches,
  wait: Delay,
  minutes: u8,
  seed: u64,
) {
  var rng = random.new(seed)
  histories = exports.histories_of(sketches)
  var records = exports.mixed_records(histories, edit rng)
  records.push(Record { id: "other", at: 0, event: "open", calendar: "home", allowance: "1h" })

  // Each row's time is written in an offset of its own.
  at = histories[0].opened + wait.seconds(has_odd_seconds: true)
  one = Record { id: "T0", at, fraction: ".5", event: "extend", allowance: "{minutes}m" }
  same = Record { ..one, fraction: ".500", allowance: "0h{Int(minutes) * 60}s" }
  difference = each(Difference.all)
  another = match difference {
    :only_spelling => same
    :nanosecond => Record { ..same, fraction: ".500000001" }
    :second => Record { ..same, at: at + 1 }
    :length => Record { ..same, allowance: "{minutes}m1s" }
    :ticket => Record { ..same, id: "other" }
  }

  for record in [one, another] { records.insert(rng.below(records.size + 1), record) }
  files = exports.export_files(records, edit rng)
  found = mistake_in(home_and_away(), files.map(file => file.named()))
  if difference != :only_spelling {
    expect found is none
    return
  }

  places = files.flat_map(file => file.lines.map(line => Place { file: file.name, line }))
  rows = [one, another].filter_map(record => records.find(record)).sorted()
  expect found
    == places[rows[1]].mistake("T0 already has this extension at {places[rows[0]].describe()}")
}

// Unicode's line endings: LF, CR LF, CR, VT, FF, NEL, and the line and paragraph separators.
const line_endings: List<Text> = [
  "\n",
  "\r\n",
  "\r",
  "\u{b}",
  "\u{c}",
  "\u{85}",
  "\u{2028}",
  "\u{2029}",
]

// Ends the lines in `from..to` with `ending`, and the others with LF.
fn ended(lines: [Text], from: Int, to: Int, ending: Str) -> Text {
  List.filled_by(lines.size, n => lines[n] + if from <= n < to { ending } else { "\n" }).join("")
}

test "however a calendar's lines end, it's read whole or refused" {
  ending = each(line_endings)
  lines = good_calendars.lines().map(line => "{line} # note")
  from = each(0..lines.size)
  text = ended(lines, from, each(from + 1..=lines.size), ending)

  // A ticket holds its calendars, so comparing tickets compares those too.
  whole = tickets_in(good_calendars, [("t", good_tickets)])
  found = tickets_in(text, [("t", good_tickets)]) catch _ {
    expect not ending.has('\n')
    return
  }

  expect found == whole
}

test "however a ticket file's lines end, it's read whole or refused" {
  ending = each(line_endings)
  used = good_tickets.lines().first_items(each(2..=4))

  // An unused column at either end could take in what's beside it.
  (before, after) = each(("", ""), ("", ",note"), ("note,", ""), (",", ""), (",", ","))
  lines = used.map(line => "{before}{line}{after}")
  from = each(0..lines.size)
  text = ended(lines, from, each(from + 1..=lines.size), ending)
  whole = tickets_in(good_calendars, [("t", used.join("\n"))])
  found = tickets_in(good_calendars, [("t", text)]) catch _ {
    expect not ending.has('\n')
    return
  }

  expect found == whole
}

// Puts text before and after one of the line's cells.
fn around_cell(line: Str, column: Int, before: Str, after: Str) -> Text {
  var cells = line.split(',').map(cell => "{cell}")
  cells[column] = "{before}{cells[column]}{after}"
  cells.join(",")
}

test "two stray quotes in a column that's used are refused, at the first one's row" {
  ending = each(line_endings)
  var lines = good_tickets.lines().map(line => "note,{line}")
  column = each(1..=6)
  first = each(0..lines.size - 1)
  second = each(first + 1..lines.size)
  lines[first] = around_cell(lines[first], column, "\"", "")
  lines[second] = around_cell(lines[second], column, "", "\"")
  text = ended(lines, first, second, ending)
  expect place_of_mistake(good_calendars, [("t", text)]) == Place { file: "t", line: 1 + first }
}

test "a stray quote is named by its own row, though a later quote is what breaks the CSV" {
  var lines = good_tickets.lines().map(line => "{line}")
  first = each(1..lines.size - 1)
  second = each(first + 1..lines.size)
  lines[first] = around_cell(lines[first], each(0..6), "\"", "")
  lines[second] = around_cell(lines[second], each(0..6), "\"", "\"")
  expect place_of_mistake(good_calendars, [("t", lines.join("\n"))])
    == Place { file: "t", line: 1 + first }
}

// Returns the line on which the last row begins. Only a line break outside quotes ends a row.
fn last_row_line(text: Str) -> Int {
  var begins = 1, quotes = 0
  for index, line in text.split('\n').list() {
    if quotes % 2 == 0 { begins = index + 1 }
    quotes += line.count("\"")
  }

  begins
}

test "one quote too many, anywhere, is named by the line on which its row begins" (
  sketch: Sketch,
  seed: u64,
) {
  var rng = random.new(seed)
  records = exports.mixed_records(exports.histories_of([sketch]), edit rng)
  defined = definitions_in(home_and_away())
  for file in exports.export_files(records, edit rng) {
    for _ in 0..10 {
      before = file.text.first_bytes(rng.below(file.text.size + 1))
      after = file.text[before.size..]

      // Inside a CR LF, it makes a lone CR. At the end of a note's line, it's a good closing quote.
      if before.ends_with("\r") or after.trim_chars("\"").starts_with("\nthree") { continue }

      text = "{before}\"{after}"
      _ = samples.histories_in(defined, [("t", text)]) catch found {
        expect found.place.line == last_row_line(before)

        // Unless a used cell is plainly at fault, the message also says where reading stopped.
        _ = csv.rows(text, ',') catch stop {
          if stop.line > found.place.line and not found.message.contains("cell runs over") {
            expect found.message.contains("line {stop.line},")
          }
        }

        continue
      }

      panic("it was accepted")
    }
  }
}

test "a line break at the edge of a used cell is refused, even in the header or a blank row" {
  var lines = good_tickets.lines().map(line => "{line}") + [",,,,,"]
  row = each(0..lines.size)
  ending = each("\n", "\r\n")
  (before, after) = each((ending, ""), ("", ending))
  lines[row] = around_cell(lines[row], each(0..6), "\"{before}", "{after}\"")
  expect place_of_mistake(good_calendars, [("t", lines.join("\n"))])
    == Place { file: "t", line: 1 + row }
}

// Changes one byte, or cuts the file off there.
fn damaged(original: [u8], index: Size, new_byte: u8?) -> List<u8> {
  var bytes = copy original
  if new_byte is some(byte) { bytes[index] = byte } else { bytes.truncate(index) }
  bytes
}

test "damaged input gets a report or a line of the file, and never a crash or a hang" (
  in_calendars: Bool,
  position: u16,
  new_byte: u8?,
  now: Instant,
) {
  original = if in_calendars { example_calendars } else { example_tickets }
  index = Int(position) % original.size
  changed = damaged(original, index, new_byte)
  calendars = if in_calendars { changed[..] } else { example_calendars }
  tickets = if in_calendars { example_tickets } else { changed[..] }

  limits = tasks.Limits { cpu: :total(1s), memory: 1 << 28 }
  outcome: Mistake? = tasks.isolated(limits: limits, () => {
    read = tickets_in(calendars, [("t", tickets)]) catch found { return some(found) }
    _ = report.report(read, now, shows_priorities: true)
    none
  })

  if outcome is some(found) {
    named = if found.place.file == "c" { calendars } else { tickets }
    expect 1 <= found.place.line <= named.split('\n').count()
  }

  // The examples are ASCII, so one byte from outside it is never UTF-8.
  if new_byte is some(byte) and byte >= 0x80 {
    expect outcome?.place.file == if in_calendars { "c" } else { "t" }
    expect outcome?.place.line == original[..index].split('\n').count()
  }
}
