import ./samples { header, hour, london, tokyo, utc }
import ./ticket { Event, Ticket }

pub const opening = "A,2027-01-04T09:00Z,open,london,8h,"

pub fn read_tickets(files: [Str]) -> List<Ticket> {
  calendars = Map.of([london(), tokyo()], region => (region.name, Frozen.of(region)))
  defined = Definitions { calendars, priorities: Map() }
  samples.histories_in(defined, files.map(text => ("t", text))).tickets()
}

pub fn complaint(text: Str) -> Text {
  _ = read_tickets([text]) catch mistake { return mistake.describe() }
  "accepted"
}

test "rows are put in time order, across files, with columns found by name" {
  later = """
    \u{feff}Reason,Agent, Ticket ,Time,Event,Calendar,Allowance\r
    ,Ann,A,2027-01-04 21:00+09:00,Move, tokyo ,\r
    ,,,,,,\r
    "parts, late",Bo,A,2027-01-04T09:00Z,hold,,\r
    """
  expected = Ticket {
    id: "A",
    opened: utc("2027-01-04 09:00"),
    first_calendar: Frozen.of(london()),
    first_promise: Promise { length: 8 * hour },
    events: [
      Event { at: utc("2027-01-04 09:00"), change: :hold("parts, late") },
      Event { at: utc("2027-01-04 12:00"), change: :move(Frozen.of(tokyo())) },
    ],
  }

  expect read_tickets(["{later}\n", "{header}\n{opening}"]) == [expected]
}

table BadRow | row: Str                              | message: Str {
  short      | "A,2027-01-05T09:00Z,resolve"         | "a row"
  no_id      | ",2027-01-05T09:00Z,resolve,,,"       | "the row names no ticket"
  no_offset  | "A,2027-01-05T09:00,resolve,,,"       | "`2027-01-05T09:00` isn't a time"
  unknown    | "A,2027-01-05T09:00Z,pause,,,"        | "`pause` isn't one of"
  no_reason  | "A,2027-01-05T09:00Z,hold,,,"         | "for `hold`, the reason has to be filled in"
  extra      | "A,2027-01-05T09:00Z,move,tokyo,4h,"  | "for `move`, the allowance has to be empty"
  nowhere    | "A,2027-01-05T09:00Z,move,paris,,"    | "there's no calendar named `paris`"
  days       | "B,2027-01-05T09:00Z,open,tokyo,2d,"  | "`2d` isn't an allowance"
  unopened   | "B,2027-01-05T09:00Z,resolve,,,"      | "B hasn't been opened by then"
  early      | "A,2027-01-04T08:59Z,hold,,,parts"    | "A hasn't been opened by then"
  second     | "A,2027-01-05T09:00Z,open,tokyo,1h,"  | "A was already opened at t:2"
  held       | "A,2027-01-05T09:00Z,hold,,,customer" | "A is already on hold for `customer`"
  unheld     | "A,2027-01-05T09:00Z,release,,,parts" | "A isn't on hold for `parts`"
  resolved   | "A,2027-01-07T09:00Z,resolve,,,"      | "A is already resolved"
  live       | "A,2027-01-05T09:00Z,reopen,,,"       | "A isn't resolved"
}

test "a mistake is reported with its line" {
  bad = each(BadRow.all)
  good = "{opening}\nA,2027-01-04T10:00Z,hold,,,customer\nA,2027-01-06T10:00Z,resolve,,,"
  expected = "t:5: {bad.message}"
  expect complaint("{header}\n{good}\n{bad.row}").first_bytes(expected.size) == expected
}

expect complaint("") == "t:1: the header has no `ticket` column"
expect complaint("ticket,time,event,calendar,reason") == "t:1: the header has no `allowance` column"

test "blank lines and line breaks in a cell count toward a mistake's line" {
  expect complaint("\n\r\nticket,time") == "t:3: the header has no `event` column"
  expect complaint("\n\r\n{header},Time") == "t:3: the header has more than one `time` column"

  hold = "A,2027-01-04T10:00Z,hold,,,parts,\"two\nlines\""
  before = "\n{header},note\n\n{opening},\n{hold}\n,,,,,,"
  expect complaint("{before}\nB,2027-01-05T09:00Z,reopen,,,,")
    == "t:8: B hasn't been opened by then"
  expect complaint("{before}\nA,\"\n{opening}\n") == "t:8: a quote isn't closed"
}

test "a mistake of quoting is at its row's first line, and a lone CR is at its own" {
  advice = "on line 3, so look for a stray quote from here to there"
  (rest, expected) = each(
    ("!,", "t:2: there's text after a cell's closing quote {advice}"),
    (",24\"", "t:2: an unquoted cell contains a quote {advice}"),
    (",\"see\n", "t:2: a quote isn't closed {advice}"),
    (",a\rb", "t:3: a CR isn't followed by an LF, in the row that begins on line 2"),
  )
  expect complaint("{header},note,note\n{opening},\"two\nlines\"{rest}") == expected
}

test "each event takes just its own cells" {
  (event, own_cells) = each(
    ("open", "tokyo,1h,"),
    ("hold", ",,parts"),
    ("release", ",,parts"),
    ("move", "tokyo,,"),
    ("resolve", ",,"),
    ("reopen", ",,"),
    ("allow", ",1h,"),
    ("extend", ",1h,"),
  )
  cells = "{each("", "tokyo")},{each("", "1h")},{each("", "parts")}"
  found = complaint("{header}\nA,2027-01-05T09:00Z,{event},{cells}")
  expect found.starts_with("t:2: for `{event}`") == (cells != own_cells)
}

test "names and reasons keep their case, and lose any kind of space around them" {
  tickets = read_tickets([
    """
      {header}
      {opening}
      a,2027-01-04T09:00Z,open,tokyo,1h,
       , ,,\t,,
      \u{a0}A\u{3000},2027-01-04T10:00Z,hold,,,Parts\u{a0}
      A,2027-01-04T11:00Z,hold,,,parts
      """,
  ])
  expect tickets.map(ticket => ticket.id) == ["A", "a"]
  expect tickets[0].events.map(event => event.change) == [:hold("Parts"), :hold("parts")]
}

test "columns that aren't used may have the same name" {
  expect complaint("{header},Comment,Comment\n{opening},first,second") == "accepted"
  expect complaint("{header},note,Note") == "accepted"
  expect complaint("{header},,") == "accepted"
}

test "a column that's used can't be repeated" {
  name = each(header.split(',').list())
  expect complaint("{header}, {name.upper_ascii()}")
    == "t:1: the header has more than one `{name}` column"
}

test "an unused column's heading may have two lines, and its cells any line break" {
  expect complaint("{header},\"last\r\nnote\"\n{opening},one\u{2028}two\u{b}three") == "accepted"
}

test "a used cell may hold an unusual line break, if it has too few commas to hide a row" {
  reason = "a,b,c,d,e{each("\r", "\u{b}", "\u{c}", "\u{85}", "\u{2028}", "\u{2029}")}f"
  hold = "{header}\n{opening}\nA,2027-01-04T10:00Z,hold,,,"
  expect read_tickets(["{hold}\"{reason}\""])[0].events[0].change == :hold(reason)
  expect complaint("{hold}\"{reason},\"").starts_with("t:3: the `reason` cell runs over")
  expect complaint("{hold}\"a,b,c,d,e,f,g\"") == "accepted"
}

// A column that's put in among the six. Its names are few, so that they often repeat.
type ExtraName = Int where 0 <= it < extra_names.size
data Extra { position: u8, name: ExtraName, cell: Text }

const extra_names: List<Text> = ["", " ", "comment", "Comment", " comment", "time spent", "tickets"]

fn with_extras(line: Str, extras: [Extra], content: fn(Extra) -> Text) -> Text {
  var cells = line.split(',').map(cell => "{cell}")
  for extra in extras {
    cells.insert(
      Int(extra.position) % (cells.size + 1),
      "\"{content(extra).replace("\"", "\"\"")}\"",
    )
  }

  cells.join(",")
}

test "other columns change nothing, whatever their names, places and contents" (
  extras: List<Extra>,
) {
  rows = [opening, "A,2027-01-04T10:00Z,hold,,,customer"]
  wide_header = with_extras(header, extras, extra => extra_names[extra.name])
  wide_rows = rows.map(row => with_extras(row, extras, extra => extra.cell))
  expect read_tickets(["{wide_header}\n{wide_rows.join("\n")}"])
    == read_tickets(["{header}\n{rows.join("\n")}"])
}
