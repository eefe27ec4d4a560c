// Which rows the full report has, and what the order of the files and their rows decides.
import server/scenarios
import ../main { desks, london, printed, priority_lines, run_report, run_tool }
import ../samples { NamedFile, header }

test "a ticket is listed from the second at which it's opened" with scenarios {
  before = run_tool("-c calendars tickets --at 2027-03-22T23:59:59Z").stdout
  expect before.ends_with(": 0 tickets, 0 late, and 5 more not yet opened.\n")
  after = run_tool("-c calendars tickets --at 2027-03-23T00:00:00Z").stdout
  expect after.ends_with(": 1 ticket, 0 late, and 4 more not yet opened.\n")
}

test "a ticket's name can't forge a line of the report" with scenarios {
  odd = "{header}\n\"A\rB\u{1b}[2J\",2027-03-25T14:00Z,open,tokyo,99999999h,"
  lines = run_tool("-c calendars odd --at 2027-03-25T15:00Z", [("odd", odd)]).stdout.lines()
  expect lines.size == 4 and lines[1].starts_with("A\u{fffd}B\u{fffd}[2J")
  expect lines[1].contains("after the year 9999")
}

test "several files of each kind are read together" with scenarios {
  always = "calendar always\nhours mon-sun 00:00-24:00\noffset -05:00"
  more = "{header}\nT-1,2027-03-25T14:00Z,move,always,,"
  output = run_tool("-c calendars -c always more tickets --at 2027-03-25T15:00Z", [
    ("always", always),
    ("more", more),
  ]).stdout
  expect output.lines()[1].words().list()
    == ["T-1", "always", "2:00:00", "6:00:00", "no", "2027-03-25", "16:00:00-05:00", "running"]
}

test "events at the same time apply in the order of the files" with scenarios {
  files: [NamedFile] = [
    ("london", "{header}\nT-1,2027-03-25T14:00Z,move,london,,"),
    ("tokyo", "{header}\nT-1,2027-03-25T14:00Z,move,tokyo,,"),
  ]
  for (first, last) in [("london", "tokyo"), ("tokyo", "london")] {
    output = run_tool("-c calendars tickets {first} {last} --at 2027-03-25T15:00Z", files).stdout
    expect output.lines()[1].words().get(1) == last
  }
}

test "a later change alters nothing, not even the order, wherever its row is" with scenarios {
  rows: List<Str> = [
    "A,2027-03-01T09:00Z,open,london,high,", "B,2027-03-01T09:00Z,open,london,high,",
  ]
  var changed = copy rows
  change = each("B,2027-03-01T12:00:01Z,allow,,urgent,", "B,2027-03-01T12:00:01Z,extend,,8h,")
  changed.insert(each(0..=2), change)
  expect run_report("2027-03-01T12:00Z", changed.join("\n"), desks, priority_lines)
    == run_report("2027-03-01T12:00Z", rows.join("\n"), desks, priority_lines)

  // Once the change has happened, its row counts like any other.
  after = run_report("2027-03-01T12:00:01Z", changed.join("\n"), desks, priority_lines)
  expect after.stdout.lines()[1][0] == changed[0][0]
}

test "a first row may be in any file, and may be a later hold but not a later extension"
    with scenarios {
  changes = """
    \u{feff}Agent,Reason,Allowance,Calendar,Event,Time,Ticket\r
    Ann,,1h,,Extend,2027-03-01T12:00:01Z,A\r
    Bo,parts,,,Hold,2027-03-01T15:00Z,C\r
    Bo,,4h,,Allow,2027-03-01 13:00+01:00,D\r
    """
  openings = """
    {header}
    B,2027-03-01T09:00Z,open,london,2h,
    A,2027-03-01T09:00Z,open,london,2h,
    D,2027-03-01T09:00Z,open,london,2h,
    C,2027-03-01T09:00Z,open,london,2h,
    """
  expected = """
    Ticket  Calendar     Used      Left  Late     Deadline              Clock
    C       london    3:00:00  -1:00:00  LATE     2027-03-01 11:00:00Z  running
    D       london    3:00:00   1:00:00  earlier  2027-03-01 13:00:00Z  running
    B       london    3:00:00  -1:00:00  LATE     2027-03-01 11:00:00Z  running
    A       london    3:00:00  -1:00:00  LATE     2027-03-01 11:00:00Z  running

    At 2027-03-01 12:00:00Z: 4 tickets, 3 late, 1 late earlier.
    """
  files: [NamedFile] = [("c.txt", london), ("e.csv", "{changes}\n"), ("t.csv", openings)]
  expect run_tool("-c c.txt e.csv t.csv --at 2027-03-01T12:00Z", files) == printed(expected)
}
