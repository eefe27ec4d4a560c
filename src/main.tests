// These tests run the real main on a simulated machine.
import random
import server/scenarios { CommandResult, run_command, start_command, write_file }
import ./exports { Sketch }
import ./samples { NamedFile, example_calendars, example_tickets, header }

const example_priorities: [u8] = embed "../examples/priorities.txt"
const example_escalation: [u8] = embed "../examples/escalation.csv"

const example_files: [NamedFile] = [("calendars", example_calendars), ("tickets", example_tickets)]

const london = """
  calendar london
    hours mon-fri 09:00-17:00
    offset +00:00
  """

const desks = """
  {london}
  calendar tokyo
    hours mon-fri 09:00-18:00
    offset +09:00
  calendar boston
    hours mon-fri 09:00-17:00
    offset -05:00
  calendar always
    hours mon-sun 00:00-24:00
    offset +00:00
  """

const priority_lines = """
  priority low 24h
  priority normal 8h
  priority high 2h
  priority urgent 4h on always
  """

// Runs main on a new machine. It has these files, and the examples as `calendars` and `tickets`.
fn run_tool(arguments: Str, files: [NamedFile] = []) -> CommandResult {
  var outcome = CommandResult {}
  scenarios.run(main, autostart: false, files: example_files, () => {
    for (name, contents) in files { write_file(name, contents) }
    outcome = run_command(arguments)
  })

  outcome
}

// Reports on the rows, which are in t.csv, with the calendars in c.txt. Any priorities are in a
// file of their own, which is read first.
fn run_report(
  at: Str,
  rows: Str,
  calendars: Str = london,
  priorities: Str = "",
  columns: Str = header,
  due_within: Str? = none,
) -> CommandResult {
  first = if priorities.is_empty() { "" } else { "-c p.txt " }
  window = if due_within is some(length) { " --due-within {length}" } else { "" }
  run_tool("{first}-c c.txt t.csv --at {at}{window}", [
    ("p.txt", priorities),
    ("c.txt", "{calendars}\n"),
    ("t.csv", "{columns}\n{rows}\n"),
  ])
}

fn printed(report_text: Str) -> CommandResult { CommandResult { stdout: "{report_text}\n" } }

// A run that stops at a mistake in a file.
fn refused(message: Str) -> CommandResult {
  CommandResult { exit_code: 1, stderr: "ticket-timer: {message}\n" }
}

test "the README's example" with scenarios {
  expected = """
    Ticket  Calendar     Used      Left  Late  Deadline                                  Clock
    T-1     london    2:00:00   6:00:00  no    2027-03-30 13:00:00+01:00                 running
    T-2     london    1:00:00   7:00:00  no    2027-03-30 14:00:00+01:00 if resumed now  on hold: supplier
    T-3     tokyo     3:00:00   5:00:00  no    2027-03-26 15:00:00+09:00                 out of hours
    T-4     london    8:00:00  -4:00:00  LATE  2027-03-25 11:00:00Z                      running
    T-5     tokyo     4:00:00   0:30:00  no    met                                       resolved

    At 2027-03-25 15:00:00Z: 5 tickets, 1 late.
    """
  expect run_tool("-c calendars tickets --at 2027-03-25T15:00Z") == printed(expected)
}

test "the README's handover" with scenarios {
  expected = """
    Ticket  Calendar     Used      Left  Late  Deadline                   Clock
    T-4     london    8:00:00  -4:00:00  LATE  2027-03-25 11:00:00Z       running
    T-3     tokyo     3:00:00   5:00:00  no    2027-03-26 15:00:00+09:00  out of hours

    At 2027-03-25 15:00:00Z: 2 tickets, 1 late, 3 not shown.
    """
  expect run_tool("-c calendars tickets --at 2027-03-25T15:00Z --due-within 16h")
    == printed(expected)
}

test "the README's escalation" with scenarios {
  expected = """
    Ticket  Calendar  Priority     Used     Left  Late     Deadline              Clock
    T-6     always    urgent    5:30:00  0:30:00  earlier  2027-03-20 15:00:00Z  running

    At 2027-03-20 14:30:00Z: 1 ticket, 0 late, 1 late earlier.
    """
  files = [("priorities", example_priorities), ("escalation", example_escalation)]
  expect run_tool("-c calendars -c priorities escalation --at 2027-03-20T14:30Z", files)
    == printed(expected)
}

test "a ticket is listed from the second at which it's opened" with scenarios {
  before = run_tool("-c calendars tickets --at 2027-03-22T23:59:59Z").stdout
  expect before.ends_with(": 0 tickets, 0 late, and 5 more not yet opened.\n")
  after = run_tool("-c calendars tickets --at 2027-03-23T00:00:00Z").stdout
  expect after.ends_with(": 1 ticket, 0 late, and 4 more not yet opened.\n")
}

test "several files of each kind are read together" with scenarios {
  always = "calendar always\nhours mon-sun 00:00-24:00\noffset -05:00"
  more = "{header}\nT-1,2027-03-25T14:00Z,move,always,,"
  output = run_tool("-c calendars -c always more tickets --at 2027-03-25T15:00Z", [
    ("always", always),
    ("more", more),
  ]).stdout
  expect output.lines()[1].words().list()
    == ["T-1", "always", "2:00:00", "6:00:00", "no", "2027-03-25", "16:00:00-05:00", "running"]
}

test "events at the same time apply in the order of the files" with scenarios {
  files: [NamedFile] = [
    ("london", "{header}\nT-1,2027-03-25T14:00Z,move,london,,"),
    ("tokyo", "{header}\nT-1,2027-03-25T14:00Z,move,tokyo,,"),
  ]
  for (first, last) in [("london", "tokyo"), ("tokyo", "london")] {
    output = run_tool("-c calendars tickets {first} {last} --at 2027-03-25T15:00Z", files).stdout
    expect output.lines()[1].words().get(1) == last
  }
}

const reopened = """
  A,2027-03-01T09:00Z,open,london,8h,
  A,2027-03-01T10:00Z,hold,,,customer
  A,2027-03-04T10:00Z,resolve,,,
  A,2027-03-05T10:00Z,reopen,,,
  """

test "a ticket that was resolved on hold runs once it's reopened, and can be late" with scenarios {
  expected = """
    Ticket  Calendar      Used      Left  Late  Deadline              Clock
    A       london    11:00:00  -3:00:00  LATE  2027-03-05 17:00:00Z  running

    At 2027-03-08 12:00:00Z: 1 ticket, 1 late.
    """
  expect run_report("2027-03-08T12:00Z", reopened) == printed(expected)
}

test "a reopened ticket can be held for the same reason, and then released once" with scenarios {
  hold = "A,2027-03-05T12:00Z,hold,,,customer"
  releases = "A,2027-03-05T13:00Z,release,,,customer\nA,2027-03-05T14:00Z,release,,,customer"
  expected = """
    Ticket  Calendar     Used     Left  Late  Deadline                             Clock
    A       london    3:00:00  5:00:00  no    2027-03-08 17:00:00Z if resumed now  on hold: customer

    At 2027-03-08 12:00:00Z: 1 ticket, 0 late.
    """
  expect run_report("2027-03-08T12:00Z", "{reopened}\n{hold}") == printed(expected)
  expect run_report("2027-03-08T12:00Z", "{reopened}\n{hold}\n{releases}")
    == refused("t.csv:8: A isn't on hold for `customer`")
}

test "a release that's recorded after the resolution changes nothing" with scenarios {
  rows = """
    A,2027-03-01T09:00Z,open,london,8h,
    A,2027-03-01T10:00Z,hold,,,customer
    A,2027-03-01T10:30Z,hold,,,supplier
    A,2027-03-01T11:00Z,resolve,,,
    A,2027-03-01T11:01Z,release,,,customer
    A,2027-03-01T13:00Z,reopen,,,
    A,2027-03-01T14:00Z,hold,,,parts
    A,2027-03-01T15:00Z,release,,,supplier
    """
  expected = """
    Ticket  Calendar     Used     Left  Late  Deadline                             Clock
    A       london    2:00:00  6:00:00  no    2027-03-02 14:00:00Z if resumed now  on hold: parts

    At 2027-03-01 16:00:00Z: 1 ticket, 0 late.
    """
  expect run_report("2027-03-01T16:00Z", rows) == printed(expected)
}

test "the order of the rows says whether a resolution ends a hold at the same time" with scenarios {
  rows = """
    A,2027-03-01T09:00Z,open,london,8h,
    A,2027-03-01T10:00Z,hold,,,customer
    A,2027-03-01T10:00Z,resolve,,,
    A,2027-03-01T12:00Z,reopen,,,
    B,2027-03-01T09:00Z,open,london,8h,
    B,2027-03-01T10:00Z,resolve,,,
    B,2027-03-01T10:00Z,hold,,,customer
    B,2027-03-01T12:00Z,reopen,,,
    """
  expected = """
    Ticket  Calendar     Used     Left  Late  Deadline                             Clock
    A       london    5:00:00  3:00:00  no    2027-03-02 11:00:00Z                 running
    B       london    1:00:00  7:00:00  no    2027-03-02 15:00:00Z if resumed now  on hold: customer

    At 2027-03-01 16:00:00Z: 2 tickets, 0 late.
    """
  expect run_report("2027-03-01T16:00Z", rows) == printed(expected)
}

test "two stray quotes can't swallow a ticket" with scenarios {
  in_reason = """
    A,2027-03-01T09:00Z,open,london,8h,
    A,2027-03-01T10:00Z,hold,,,"customer
    B,2027-03-01T09:00Z,open,london,1h,
    A,2027-03-01T11:00Z,release,,,customer"
    """
  in_ticket = """
    "A,2027-03-01T09:00Z,open,london,8h,
    B,2027-03-01T09:00Z,open,london,1h,
    C",2027-03-01T09:00Z,open,london,8h,
    """
  (rows, line, column) = each((in_reason, 3, "reason"), (in_ticket, 2, "ticket"))
  message = "the `{column}` cell runs over more than one line, so look for a stray quote"
  expect run_report("2027-03-01T16:00Z", rows) == refused("t.csv:{line}: {message}")
}

fn stray_quote(line: Int, noticed: Int) -> CommandResult {
  message = "there's text after a cell's closing quote on line {noticed}, so look for a stray quote from here to there"
  refused("t.csv:{line}: {message}")
}

test "a stray quote in the header isn't blamed on a good row" with scenarios {
  columns = `ticket,time,event,calendar,allowance,"reason`
  rows = """
    A,2027-03-01T09:00Z,open,london,2h,
    A,2027-03-01T10:00Z,hold,,,"parts, supplier"
    """
  expect run_report("2027-03-01T12:00Z", rows, columns: columns) == stray_quote(1, noticed: 3)
}

test "a stray quote in a note isn't blamed on a good row" with scenarios {
  first = "A,2027-03-01T09:00Z,open,london,8h,,\"see"
  good_rows = each(1, 497)
  between = List.filled_by(good_rows, n => "B{n},2027-03-01T09:00Z,open,london,1h,,").join("\n")
  last = "C,2027-03-01T09:00Z,open,london,8h,,\"a, b\""
  expect run_report("2027-03-01T12:00Z", "{first}\n{between}\n{last}", columns: "{header},note")
    == stray_quote(2, noticed: 3 + good_rows)
}

test "a note may span lines, and a reason may be quoted" with scenarios {
  rows = """
    A,2027-03-01T09:00Z,open,london,8h,,"Printer is down.
    Second floor."
    A,2027-03-01T10:00Z,hold,,,"parts, from Leeds",
    """
  expected = """
    Ticket  Calendar     Used     Left  Late  Deadline                             Clock
    A       london    1:00:00  7:00:00  no    2027-03-02 15:00:00Z if resumed now  on hold: parts, from Leeds

    At 2027-03-01 16:00:00Z: 1 ticket, 0 late.
    """
  expect run_report("2027-03-01T16:00Z", rows, columns: "{header},note") == printed(expected)
}

test "a priority gives its length and calendar, and a `priority` column doesn't" with scenarios {
  rows = """
    A,2027-03-05T16:00Z,open,london,normal,,urgent
    B,2027-03-05T16:00Z,open,london,urgent,,low
    B,2027-03-05T17:30Z,move,tokyo,,,low
    C,2027-03-05T16:00Z,open,london,2h,,urgent
    """
  expected = """
    Ticket  Calendar  Priority     Used     Left  Late  Deadline              Clock
    A       london    normal    1:00:00  7:00:00  no    2027-03-08 16:00:00Z  out of hours
    B       always    urgent    3:00:00  1:00:00  no    2027-03-05 20:00:00Z  running
    C       london    -         1:00:00  1:00:00  no    2027-03-08 10:00:00Z  out of hours

    At 2027-03-05 19:00:00Z: 3 tickets, 0 late.
    """
  expect run_report("2027-03-05T19:00Z", rows, desks, priority_lines, columns: "{header},priority")
    == printed(expected)
}

test "the Priority column is there even if no ticket has a priority" with scenarios {
  row = "A,2027-03-01T09:00Z,open,london,8h,"
  output = run_report("2027-03-01T10:00Z", row, desks, priority_lines).stdout
  expect output.starts_with("Ticket  Calendar  Priority  ")
}

test "`allow` replaces the length, and extensions add up and outlast it" with scenarios {
  rows = """
    A,2027-03-01T09:00Z,open,london,normal,
    A,2027-03-01T12:00Z,allow,,high,
    B,2027-03-01T09:00Z,open,london,normal,
    B,2027-03-01T10:00Z,extend,,1h,
    B,2027-03-01T10:30Z,extend,,30m,
    B,2027-03-01T11:00Z,allow,,high,
    C,2027-03-01T09:00Z,open,london,high,
    C,2027-03-01T10:00Z,allow,,6h,
    D,2027-03-01T09:00Z,open,london,normal,
    D,2027-03-01T12:00:01Z,allow,,urgent,
    """
  expected = """
    Ticket  Calendar  Priority     Used      Left  Late  Deadline              Clock
    A       london    high      3:00:00  -1:00:00  LATE  2027-03-01 11:00:00Z  running
    B       london    high      3:00:00   0:30:00  no    2027-03-01 12:30:00Z  running
    C       london    -         3:00:00   3:00:00  no    2027-03-01 15:00:00Z  running
    D       london    normal    3:00:00   5:00:00  no    2027-03-01 17:00:00Z  running

    At 2027-03-01 12:00:00Z: 4 tickets, 1 late.
    """
  expect run_report("2027-03-01T12:00Z", rows, desks, priority_lines) == printed(expected)
}

test "a ticket goes back to its own calendar, even if it has moved meanwhile" with scenarios {
  rows = """
    A,2027-03-05T16:00Z,open,london,normal,
    A,2027-03-06T10:00Z,allow,,urgent,
    B,2027-03-05T16:00Z,open,london,urgent,
    B,2027-03-05T17:30Z,move,tokyo,,
    B,2027-03-05T19:00Z,allow,,normal,
    C,2027-03-06T09:00Z,open,london,urgent,
    C,2027-03-06T10:00Z,hold,,,customer
    C,2027-03-06T11:00Z,move,tokyo,,
    C,2027-03-06T11:30Z,extend,,1h,
    """
  expected = """
    Ticket  Calendar  Priority     Used     Left  Late  Deadline                             Clock
    A       always    urgent    3:00:00  1:00:00  no    2027-03-06 13:00:00Z                 running
    B       tokyo     normal    3:00:00  5:00:00  no    2027-03-08 14:00:00+09:00            out of hours
    C       always    urgent    1:00:00  4:00:00  no    2027-03-06 16:00:00Z if resumed now  on hold: customer

    At 2027-03-06 12:00:00Z: 3 tickets, 0 late.
    """
  expect run_report("2027-03-06T12:00Z", rows, desks, priority_lines) == printed(expected)
}

test "a cut on hold or after a resolution can put the deadline in the past" with scenarios {
  rows = """
    A,2027-03-01T09:00Z,open,london,normal,
    A,2027-03-01T11:00Z,hold,,,customer
    A,2027-03-01T14:00Z,allow,,high,
    B,2027-03-01T16:00Z,open,london,normal,
    B,2027-03-02T11:00Z,resolve,,,
    B,2027-03-02T12:00Z,allow,,high,
    C,2027-03-01T09:00Z,open,london,normal,
    C,2027-03-01T10:00Z,allow,,normal,
    C,2027-03-02T08:00Z,extend,,8h,
    """
  expected = """
    Ticket  Calendar  Priority      Used      Left  Late  Deadline              Clock
    A       london    high       2:00:00   0:00:00  no    2027-03-01 11:00:00Z  on hold: customer
    B       london    high       3:00:00  -1:00:00  LATE  2027-03-02 10:00:00Z  resolved
    C       london    normal    12:00:00   4:00:00  no    2027-03-02 17:00:00Z  running

    At 2027-03-02 13:00:00Z: 3 tickets, 1 late.
    """
  expect run_report("2027-03-02T13:00Z", rows, desks, priority_lines) == printed(expected)
}

test "a rise doesn't hide a missed deadline" with scenarios {
  rows = """
    A,2027-03-01T09:00Z,open,london,high,
    A,2027-03-01T12:00Z,allow,,low,
    B,2027-03-01T09:00Z,open,london,high,
    B,2027-03-01T12:00Z,resolve,,,
    B,2027-03-01T13:00Z,allow,,normal,
    C,2027-03-01T09:00Z,open,london,high,
    C,2027-03-01T12:00Z,extend,,2h,
    D,2027-03-02T09:00Z,open,london,low,
    """
  expected = """
    Ticket  Calendar  Priority     Used      Left  Late     Deadline              Clock
    A       london    low       7:00:00  17:00:00  earlier  2027-03-03 17:00:00Z  running
    B       london    normal    3:00:00   5:00:00  earlier  met                   resolved
    C       london    high      7:00:00  -3:00:00  LATE     2027-03-01 13:00:00Z  running

    At 2027-03-01 16:00:00Z: 3 tickets, 1 late, 2 late earlier, and 1 more not yet opened.
    """
  expect run_report("2027-03-01T16:00Z", rows, desks, priority_lines) == printed(expected)
}

test "only a second whose report said LATE leaves a mark" with scenarios {
  rows = """
    A,2027-03-01T09:00Z,open,london,2h,
    A,2027-03-01T11:00Z,extend,,6h,
    B,2027-03-01T09:00Z,open,london,2h,
    B,2027-03-01T11:00:02Z,extend,,6h,
    C,2027-03-01T09:00Z,open,london,8h,
    C,2027-03-01T12:00Z,allow,,1h,
    C,2027-03-01T12:00Z,allow,,8h,
    D,2027-03-01T09:00Z,open,london,8h,
    D,2027-03-01T12:00Z,allow,,1h,
    D,2027-03-01T12:00:01Z,allow,,8h,
    """
  expected = """
    Ticket  Calendar     Used     Left  Late     Deadline              Clock
    A       london    7:00:00  1:00:00  no       2027-03-01 17:00:00Z  running
    B       london    7:00:00  1:00:00  earlier  2027-03-01 17:00:00Z  running
    C       london    7:00:00  1:00:00  no       2027-03-01 17:00:00Z  running
    D       london    7:00:00  1:00:00  earlier  2027-03-01 17:00:00Z  running

    At 2027-03-01 16:00:00Z: 4 tickets, 0 late, 2 late earlier.
    """
  expect run_report("2027-03-01T16:00Z", rows) == printed(expected)
}

test "a later change alters nothing, not even the order, wherever its row is" with scenarios {
  rows: List<Str> = [
    "A,2027-03-01T09:00Z,open,london,high,", "B,2027-03-01T09:00Z,open,london,high,",
  ]
  var changed = copy rows
  change = each("B,2027-03-01T12:00:01Z,allow,,urgent,", "B,2027-03-01T12:00:01Z,extend,,8h,")
  changed.insert(each(0..=2), change)
  expect run_report("2027-03-01T12:00Z", changed.join("\n"), desks, priority_lines)
    == run_report("2027-03-01T12:00Z", rows.join("\n"), desks, priority_lines)

  // Once the change has happened, its row counts like any other.
  after = run_report("2027-03-01T12:00:01Z", changed.join("\n"), desks, priority_lines)
  expect after.stdout.lines()[1][0] == changed[0][0]
}

test "an unknown priority is a mistake, and so is any priority in `extend`" with scenarios {
  unknown = "`High` isn't an allowance, such as 8h or 1h30m, or a priority's name"
  (row, message) = each(
    ("A,2027-03-01T10:00Z,extend,,high,", "`high` isn't a length, such as 8h or 1h30m"),
    ("A,2027-03-02T10:00Z,allow,,High,", unknown),
    ("B,2027-03-01T10:00Z,open,london,High,", unknown),
  )
  rows = "A,2027-03-01T09:00Z,open,london,high,\n{row}"
  expect run_report("2027-03-01T16:00Z", rows, desks, priority_lines)
    == refused("t.csv:3: {message}")
}

test "a priority's calendar has to be defined" with scenarios {
  calendars = "priority high 2h on london\n{london}\npriority urgent 4h on always"
  row = "A,2027-03-01T09:00Z,open,london,8h,"
  expect run_report("2027-03-01T16:00Z", row, calendars)
    == refused("c.txt:5: there's no calendar named `always`")
}

test "a priority can't be named `-`, which the report shows for none" with scenarios {
  calendars = "{london}\npriority - 2h"
  message = "`-` is what the report shows for no priority, so it can't be a priority's name"
  row = "A,2027-03-01T09:00Z,open,london,2h,"
  expect run_report("2027-03-01T12:00Z", row, calendars) == refused("c.txt:4: {message}")
}

test "a deadline at the window's very end is inside it, and one a second later isn't"
    with scenarios {
  rows = """
    A,2027-03-01T09:00Z,open,london,8h,
    B,2027-03-01T09:00Z,open,london,7h,
    C,2027-03-01T09:00Z,open,london,7h1s,
    D,2027-03-01T09:00Z,open,london,2h,
    E,2027-03-01T09:00Z,open,london,4h,
    F,2027-03-01T09:00Z,open,london,4h,
    F,2027-03-01T10:00Z,resolve,,,
    G,2027-03-01T13:00Z,open,london,1h,
    """
  expected = """
    Ticket  Calendar     Used      Left  Late  Deadline              Clock
    D       london    3:00:00  -1:00:00  LATE  2027-03-01 11:00:00Z  running
    E       london    3:00:00   1:00:00  no    2027-03-01 13:00:00Z  running
    B       london    3:00:00   4:00:00  no    2027-03-01 16:00:00Z  running

    At 2027-03-01 12:00:00Z: 3 tickets, 1 late, 3 not shown, and 1 more not yet opened.
    """
  expect run_report("2027-03-01T12:00Z", rows, due_within: "4h") == printed(expected)
}

test "deadlines are compared as moments, and ties keep the full report's order" with scenarios {
  rows = """
    Z,2027-03-01T06:00Z,open,boston,1h,
    Y,2027-03-01T06:00Z,open,london,3h,
    A,2027-03-01T05:00Z,open,london,6h,
    X,2027-03-01T06:00Z,open,tokyo,2h30m,
    """
  expected = """
    Ticket  Calendar     Used     Left  Late  Deadline                   Clock
    X       tokyo     1:00:00  1:30:00  no    2027-03-01 17:30:00+09:00  running
    Y       london    0:00:00  3:00:00  no    2027-03-01 12:00:00Z       out of hours
    Z       boston    0:00:00  1:00:00  no    2027-03-01 10:00:00-05:00  out of hours
    A       london    0:00:00  6:00:00  no    2027-03-01 15:00:00Z       out of hours

    At 2027-03-01 07:00:00Z: 4 tickets, 0 late.
    """
  expect run_report("2027-03-01T07:00Z", rows, desks, due_within: "8h") == printed(expected)
}

test "the window is in ordinary time, and goes by the allowance in force" with scenarios {
  rows = """
    A,2027-03-05T09:30Z,open,london,normal,
    B,2027-03-05T15:00Z,open,london,urgent,
    C,2027-03-05T14:00Z,open,london,urgent,
    C,2027-03-05T15:00Z,extend,,12h,
    D,2027-03-05T14:00Z,open,london,normal,
    D,2027-03-05T15:30Z,allow,,urgent,
    """
  expected = """
    Ticket  Calendar  Priority     Used     Left  Late  Deadline              Clock
    D       always    urgent    2:00:00  2:00:00  no    2027-03-05 18:00:00Z  running
    B       always    urgent    1:00:00  3:00:00  no    2027-03-05 19:00:00Z  running

    At 2027-03-05 16:00:00Z: 2 tickets, 0 late, 2 not shown.
    """
  expect run_report("2027-03-05T16:00Z", rows, desks, priority_lines, due_within: "8h")
    == printed(expected)
}

test "a ticket on hold goes by the deadline that it shows" with scenarios {
  rows = """
    A,2027-03-01T09:00Z,open,london,2h,
    A,2027-03-01T10:00Z,hold,,,customer
    B,2027-03-01T09:00Z,open,london,4h,
    B,2027-03-01T10:00Z,hold,,,supplier
    C,2027-03-01T09:00Z,open,london,30m,
    C,2027-03-01T10:00Z,hold,,,customer
    D,2027-03-01T09:00Z,open,london,99999999h,
    """
  expected = """
    Ticket  Calendar     Used      Left  Late  Deadline                             Clock
    C       london    1:00:00  -0:30:00  LATE  2027-03-01 09:30:00Z                 on hold: customer
    A       london    1:00:00   1:00:00  no    2027-03-01 13:00:00Z if resumed now  on hold: customer

    At 2027-03-01 12:00:00Z: 2 tickets, 1 late, 2 not shown.
    """
  expect run_report("2027-03-01T12:00Z", rows, due_within: "1h30m") == printed(expected)
}

test "resolved tickets come last, and one that used just its allowance is left out" with scenarios {
  rows = """
    A,2027-03-01T09:00Z,open,london,1h,
    A,2027-03-01T11:00Z,resolve,,,
    B,2027-03-01T09:00Z,open,london,2h,
    B,2027-03-01T11:00Z,resolve,,,
    C,2027-03-01T09:00Z,open,london,3h,
    D,2027-03-01T09:00Z,open,london,2h,
    D,2027-03-01T10:00Z,resolve,,,
    D,2027-03-01T10:30Z,reopen,,,
    E,2027-03-01T09:00Z,open,london,30m,
    E,2027-03-01T11:30Z,resolve,,,
    """
  expected = """
    Ticket  Calendar     Used      Left  Late  Deadline              Clock
    D       london    2:30:00  -0:30:00  LATE  2027-03-01 11:30:00Z  running
    C       london    3:00:00   0:00:00  no    2027-03-01 12:00:00Z  running
    E       london    2:30:00  -2:00:00  LATE  2027-03-01 09:30:00Z  resolved
    A       london    2:00:00  -1:00:00  LATE  2027-03-01 10:00:00Z  resolved

    At 2027-03-01 12:00:00Z: 4 tickets, 3 late, 1 not shown.
    """
  expect run_report("2027-03-01T12:00Z", rows, due_within: "0h") == printed(expected)
}

test "with nothing due, the headings stand alone" with scenarios {
  expected = """
    Ticket  Calendar  Used  Left  Late  Deadline  Clock

    At 2027-03-01 12:00:00Z: 0 tickets, 0 late, 1 not shown.
    """
  row = "A,2027-03-01T09:00Z,open,london,8h,"
  expect run_report("2027-03-01T12:00Z", row, due_within: "1h") == printed(expected)
}

test "even the longest window leaves out a deadline after the year 9999" with scenarios {
  rows = """
    A,2027-03-01T09:00Z,open,london,99999999h,
    B,2027-03-01T09:00Z,open,london,8h,
    C,2027-03-01T13:00Z,open,london,8h,
    """
  expected = """
    Ticket  Calendar     Used     Left  Late  Deadline              Clock
    B       london    3:00:00  5:00:00  no    2027-03-01 17:00:00Z  running

    At 2027-03-01 12:00:00Z: 1 ticket, 0 late, 1 not shown, and 1 more not yet opened.
    """
  expect run_report("2027-03-01T12:00Z", rows, due_within: "{Int.max_value()}s")
    == printed(expected)
}

test "a rise doesn't hide a missed deadline by moving it out of the window" with scenarios {
  rows = """
    A,2027-03-01T09:00Z,open,london,1h,
    A,2027-03-01T11:00Z,extend,,7h,
    B,2027-03-01T09:00Z,open,london,1h,
    B,2027-03-01T11:00Z,resolve,,,
    B,2027-03-01T11:30Z,allow,,8h,
    C,2027-03-01T09:00Z,open,london,1h,
    C,2027-03-01T10:00Z,extend,,7h,
    """
  expected = """
    Ticket  Calendar     Used     Left  Late     Deadline              Clock
    A       london    3:00:00  5:00:00  earlier  2027-03-01 17:00:00Z  running
    B       london    2:00:00  6:00:00  earlier  met                   resolved

    At 2027-03-01 12:00:00Z: 2 tickets, 0 late, 2 late earlier, 1 not shown.
    """
  expect run_report("2027-03-01T12:00Z", rows, due_within: "1h") == printed(expected)
}

test "a deadline that isn't a moment comes last in its group" with scenarios {
  rows = """
    A,2027-03-01T09:00Z,open,london,1h,
    A,2027-03-01T11:00Z,resolve,,,
    A,2027-03-01T11:00Z,extend,,8h,
    B,2027-03-01T09:00Z,open,london,1h,
    B,2027-03-01T11:00Z,resolve,,,
    C,2027-03-01T09:00Z,open,london,1h,
    C,2027-03-01T11:00Z,extend,,99999999h,
    D,2027-03-01T09:00Z,open,london,4h,
    """
  lines = run_report("2027-03-01T12:00Z", rows, due_within: "1h").stdout.lines()
  expect lines[1..5].map(line => line.first_bytes(1)).join("") == "DCBA"
}

test "a window has to be a length, and can't be a priority" with scenarios {
  row = "A,2027-03-01T09:00Z,open,london,normal,"
  for length in ["urgent", "8", "1d", "1.5h", "500ms", "30m1h", "-1h", "9999999999999999h", ""] {
    outcome = run_report("2027-03-01T12:00Z", row, desks, priority_lines, due_within: length)
    expect outcome.exit_code == 2 and outcome.stdout == ""
    expect outcome.stderr.lines()[0].contains("--due-within")
  }
}

const extension = "A,2027-03-01T09:30Z,extend,,1h,"

test "an extension in a file that's named twice can't hide a late ticket" with scenarios {
  message = "A already has this extension at e.csv:2, so is that file named twice?"
  files: [NamedFile] = [
    ("c.txt", london),
    ("t.csv", "{header}\nA,2027-03-01T09:00Z,open,london,1h,\n"),
    ("e.csv", "{header}\n{extension}\n"),
  ]
  once = run_tool("-c c.txt t.csv e.csv --at 2027-03-01T12:00Z", files)
  expect once.stdout.ends_with("1 ticket, 1 late.\n")
  expect run_tool("-c c.txt t.csv e.csv e.csv --at 2027-03-01T12:00Z", files)
    == refused("e.csv:2: {message}")
}

test "a repeated extension is a mistake, however it's written and whenever it is" with scenarios {
  rows = """
    A,2027-03-01T09:00Z,open,london,1h,
    {extension}
    A,2027-03-01T09:30Z,extend,,5m,
    A,2027-03-01T10:30:00+01:00,extend,,60m,
    """
  moment = each("2027-03-01T12:00Z", "2027-03-01T09:15Z")
  expect run_report(moment, rows) == refused("t.csv:5: A already has this extension at t.csv:3")
}

test "afternoon hours on the 12-hour clock aren't taken for night hours" with scenarios {
  message = "`01:30-05:00` starts earlier than the span before it, so use the 24-hour clock, or give it a line of its own"
  calendars = "calendar london\n  hours mon-fri 09:00-12:30 01:30-05:00\n  offset +00:00"
  row = "A,2027-03-01T09:00Z,open,london,4h,"
  expect run_report("2027-03-01T16:00Z", row, calendars) == refused("c.txt:2: {message}")
}

test "files that only come close to a mistake give their report" with scenarios {
  calendars = """
    calendar london
      hours mon-fri 13:30-17:00
      hours mon-fri 09:00-11:00 09:00-10:00 10:30-12:30
      offset +00:00
    priority p-1 1h
    """
  rows = """
    A,2027-03-01T09:00Z,open,london,p-1,
    A,2027-03-01T09:30Z,extend,,1h,
    A,2027-03-01T09:30Z,extend,,30m,
    A,2027-03-01T09:30:00.5Z,extend,,1h,
    B,2027-03-01T09:00Z,open,london,2h,
    B,2027-03-01T09:30Z,extend,,1h,
    B,2027-03-01T09:30:01Z,extend,,1h,
    """
  expected = """
    Ticket  Calendar  Priority     Used     Left  Late  Deadline              Clock
    A       london    p-1       3:00:00  0:30:00  no    2027-03-01 12:30:00Z  running
    B       london    -         3:00:00  1:00:00  no    2027-03-01 14:00:00Z  running

    At 2027-03-01 12:00:00Z: 2 tickets, 0 late.
    """
  expect run_report("2027-03-01T12:00Z", rows, calendars) == printed(expected)
}

const london_until_2027 = """
  {london}
    holiday 2027-03-26
    offset +01:00 from 2027-03-28T01:00Z
    offset +00:00 from 2027-10-31T01:00Z
  """

fn warning(calendar: Str, year: Int) -> Text {
  "ticket-timer: warning: calendar `{calendar}` has no holiday or offset change after {year}\n"
}

test "a calendar that has run out gets a warning, and the report is the same" with scenarios {
  expected = """
    Ticket  Calendar     Used     Left  Late  Deadline              Clock
    A       london    0:30:00  0:30:00  no    2028-07-03 10:00:00Z  running

    At 2028-07-03 09:30:00Z: 1 ticket, 0 late.
    """
  row = "A,2028-07-03T08:00Z,open,london,1h,"
  expect run_report("2028-07-03T09:30Z", row, london_until_2027)
    == CommandResult { ..printed(expected), stderr: warning("london", 2027) }
}

type NearbyYear = Int where 2025 <= it <= 2028

data YearEdge { year: NearbyYear, is_end: Bool }

// Offset changes in the first or last second of a year, or with no offset, holidays on that day.
type Dates = Map<YearEdge, time.Offset?> where it.size <= 3

fn YearEdge.line(self, new_offset: time.Offset?) -> Text {
  (date, clock) = if @is_end { ("12-31", "23:59:59") } else { ("01-01", "00:00:00") }
  minutes = new_offset else return "holiday {@year}-{date}"

  // The change is written in its own offset, by which it may be in another year.
  second = samples.utc("{@year}-{date} {clock}") - exports.moment_of(0).seconds()
  "offset {exports.offset_text(minutes * 60)} from {exports.time_text(second, minutes * 60)}"
}

type Sketches = List<Sketch> where 1 <= it.size <= 3

test "each calendar that has run out under an unresolved ticket gets one warning, and no other" (
  home: Dates,
  away: Dates,
  sketches: Sketches,
  seed: u64,
) with scenarios {
  var rng = random.new(seed)
  histories = exports.histories_of(sketches)
  records = exports.mixed_records(histories, edit rng)
  now = records[rng.below(records.size)].at - rng.below(2)  // This is in 2027.

  var calendars = exports.priority_lines(), expected = List<Text>()
  for (name, dates) in [("away", away), ("home", home)] {
    calendars.add("calendar {name}\nhours mon-fri 09:00-17:00\noffset +00:00\n")
    for edge, offset in dates { calendars.add("{edge.line(offset)}\n") }
    is_followed = histories.any(history => {
      history.opened <= now
        and not exports.is_on(history, :resolution, now)
        and exports.is_away(history, now) == (name == "away")
    })

    last_year = dates.keys().map(edge => edge.year).max() else continue
    if is_followed and last_year < 2027 { expected.push(warning(name, last_year)) }
  }

  exported = exports.export_files(records, edit rng)
  files = exported.map(file => file.named()) + [("c", calendars)]
  for window in ["", " --due-within 0h"] {
    outcome = run_tool("-c c t0 t1 t2 --at {exports.moment_of(now)}{window}", files)
    expect outcome.exit_code == 0
    expect outcome.stderr.lines().sorted().map(line => "{line}\n") == expected
  }
}

test "a calendar runs out at New Year in universal time, whatever its offset" with scenarios {
  (at, has_run_out) = each(
    ("2027-12-31T23:59:59Z", false),
    ("2028-01-01T08:59:59+09:00", false),
    ("2028-01-01T00:00:00Z", true),
    ("2027-12-31T19:00:00-05:00", true),
  )
  tickets = "{header}\nA,2027-12-01T09:00Z,open,tokyo,1h,\n"
  expect run_tool("-c calendars t.csv --at {at}", [("t.csv", tickets)]).stderr
    == if has_run_out { warning("tokyo", 2027) } else { "" }
}

test "a ticket's name can't forge a line of the report" with scenarios {
  odd = "{header}\n\"A\rB\u{1b}[2J\",2027-03-25T14:00Z,open,tokyo,99999999h,"
  lines = run_tool("-c calendars odd --at 2027-03-25T15:00Z", [("odd", odd)]).stdout.lines()
  expect lines.size == 4 and lines[1].starts_with("A\u{fffd}B\u{fffd}[2J")
  expect lines[1].contains("after the year 9999")
}

test "a mistake in a file ends with 1, and no report" with scenarios {
  more = "{header}\nT-1,2027-03-25T14:00Z,release,,,parts"
  expect run_tool("-c calendars tickets more", [("more", more)])
    == refused("more:2: T-1 isn't on hold for `parts`")
}

test "a letter that isn't UTF-8 is a mistake, with its line" with scenarios {
  latin_1_e_acute: [u8] = [0xe9]
  message = "the line isn't UTF-8 text, so save the file as UTF-8"
  hold = "T-1,2027-03-25T14:00Z,hold,,,caf"
  more = concat(["{header}\r\n{hold}é\r\n{hold}", latin_1_e_acute, "\r\n"])
  expect run_tool("-c calendars tickets more", [("more", more)]) == refused("more:3: {message}")

  other = concat(["\n# F", latin_1_e_acute, "ri", latin_1_e_acute, "s"])
  expect run_tool("-c calendars -c other tickets", [("other", other)])
    == refused("other:2: {message}")
}

test "a Unicode line separator can't hide a holiday in a comment" with scenarios {
  hours = "calendar desk\nhours mon-fri 09:00-17:00\noffset +00:00"
  desk = "{hours}\n# Founders' Day\u{2028}holiday 2027-03-25\n"
  more = "{header}\nA,2027-03-25T09:00Z,open,desk,4h,\n"
  expect run_tool("-c desk more --at 2027-03-25T15:00Z", [("desk", desk), ("more", more)])
    == refused("desk:4: a line has to end in LF or CR LF, and not U+2028")
}

test "a file whose lines end in NEL doesn't pass for a header with no tickets" with scenarios {
  more = "{header},note\u{85}A,2027-03-25T09:00Z,open,london,4h,,\u{85}"
  expect run_tool("-c calendars more --at 2027-03-25T15:00Z", [("more", more)])
    == refused("more:1: a line has to end in LF or CR LF, and not U+0085")
}

test "a wrong command line or a missing file ends with 2" with scenarios {
  expect run_tool("-c calendars x")
    == CommandResult { exit_code: 2, stderr: "ticket-timer: \"x\": no such file or folder\n" }
  for arguments in ["tickets", "-c calendars", "-c calendars tickets --at 2027-03-25T15:00"] {
    outcome = run_tool(arguments)
    expect outcome.exit_code == 2 and outcome.stdout == ""
  }
}

test "a reader that goes away ends the tool with 141" with scenarios {
  scenarios.run(main, autostart: false, files: example_files, () => {
    process = start_command("-c calendars tickets")
    process.close_output()
    expect process.wait_for_exit(1m) == 141
  })
}
