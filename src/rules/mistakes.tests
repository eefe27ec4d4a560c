// Files that are refused for what they say. text.tests has those that are refused for how they're
// written.
import server/scenarios
import ../main { desks, london, printed, priority_lines, refused, run_report, run_tool }
import ../samples { NamedFile, header }

test "afternoon hours on the 12-hour clock aren't taken for night hours" with scenarios {
  message = "`01:30-05:00` starts earlier than the span before it, so use the 24-hour clock, or give it a line of its own"
  calendars = "calendar london\n  hours mon-fri 09:00-12:30 01:30-05:00\n  offset +00:00"
  row = "A,2027-03-01T09:00Z,open,london,4h,"
  expect run_report("2027-03-01T16:00Z", row, calendars) == refused("c.txt:2: {message}")
}

test "a priority's calendar has to be defined" with scenarios {
  calendars = "priority high 2h on london\n{london}\npriority urgent 4h on always"
  row = "A,2027-03-01T09:00Z,open,london,8h,"
  expect run_report("2027-03-01T16:00Z", row, calendars)
    == refused("c.txt:5: there's no calendar named `always`")
}

test "a priority can't be named `-`, which the report shows for none" with scenarios {
  calendars = "{london}\npriority - 2h"
  message = "`-` is what the report shows for no priority, so it can't be a priority's name"
  row = "A,2027-03-01T09:00Z,open,london,2h,"
  expect run_report("2027-03-01T12:00Z", row, calendars) == refused("c.txt:4: {message}")
}

test "an unknown priority is a mistake, and so is any priority in `extend`" with scenarios {
  unknown = "`High` isn't an allowance, such as 8h or 1h30m, or a priority's name"
  (row, message) = each(
    ("A,2027-03-01T10:00Z,extend,,high,", "`high` isn't a length, such as 8h or 1h30m"),
    ("A,2027-03-02T10:00Z,allow,,High,", unknown),
    ("B,2027-03-01T10:00Z,open,london,High,", unknown),
  )
  rows = "A,2027-03-01T09:00Z,open,london,high,\n{row}"
  expect run_report("2027-03-01T16:00Z", rows, desks, priority_lines)
    == refused("t.csv:3: {message}")
}

test "of two rows that make no sense, the earlier in time is named" with scenarios {
  later = """
    {header}
    A,2027-03-03T09:00Z,release,,,parts
    A,2027-03-02T09:00Z,open,london,4h,
    """
  opening = "{header}\nA,2027-03-01T09:00Z,open,london,4h,\n"
  files: [NamedFile] = [("c.txt", london), ("e.csv", later), ("t.csv", opening)]
  expect run_tool("-c c.txt e.csv t.csv --at 2027-03-01T12:00Z", files)
    == refused("e.csv:3: A was already opened at t.csv:2")
}

const extension = "A,2027-03-01T09:30Z,extend,,1h,"

test "an extension in a file that's named twice can't hide a late ticket" with scenarios {
  message = "A already has this extension at e.csv:2, so is that file named twice?"
  files: [NamedFile] = [
    ("c.txt", london),
    ("t.csv", "{header}\nA,2027-03-01T09:00Z,open,london,1h,\n"),
    ("e.csv", "{header}\n{extension}\n"),
  ]
  once = run_tool("-c c.txt t.csv e.csv --at 2027-03-01T12:00Z", files)
  expect once.stdout.ends_with("1 ticket, 1 late.\n")
  expect run_tool("-c c.txt t.csv e.csv e.csv --at 2027-03-01T12:00Z", files)
    == refused("e.csv:2: {message}")
}

test "a repeated extension is a mistake, however it's written and whenever it is" with scenarios {
  rows = """
    A,2027-03-01T09:00Z,open,london,1h,
    {extension}
    A,2027-03-01T09:30Z,extend,,5m,
    A,2027-03-01T10:30:00+01:00,extend,,60m,
    """
  moment = each("2027-03-01T12:00Z", "2027-03-01T09:15Z")
  expect run_report(moment, rows) == refused("t.csv:5: A already has this extension at t.csv:3")
}

test "files that only come close to a mistake give their report" with scenarios {
  calendars = """
    calendar london
      hours mon-fri 13:30-17:00
      hours mon-fri 09:00-11:00 09:00-10:00 10:30-12:30
      offset +00:00
    priority p-1 1h
    """
  rows = """
    A,2027-03-01T09:00Z,open,london,p-1,
    A,2027-03-01T09:30Z,extend,,1h,
    A,2027-03-01T09:30Z,extend,,30m,
    A,2027-03-01T09:30:00.5Z,extend,,1h,
    B,2027-03-01T09:00Z,open,london,2h,
    B,2027-03-01T09:30Z,extend,,1h,
    B,2027-03-01T09:30:01Z,extend,,1h,
    """
  expected = """
    Ticket  Calendar  Priority     Used     Left  Late  Deadline              Clock
    A       london    p-1       3:00:00  0:30:00  no    2027-03-01 12:30:00Z  running
    B       london    -         3:00:00  1:00:00  no    2027-03-01 14:00:00Z  running

    At 2027-03-01 12:00:00Z: 2 tickets, 0 late.
    """
  expect run_report("2027-03-01T12:00Z", rows, calendars) == printed(expected)
}
