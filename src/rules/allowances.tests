// Priorities, changes of allowance, and the mark that a missed deadline leaves.
import server/scenarios
import ../main { desks, printed, priority_lines, run_report }
import ../samples { header }

test "a priority gives its length and calendar, and a `priority` column doesn't" with scenarios {
  rows = """
    A,2027-03-05T16:00Z,open,london,normal,,urgent
    B,2027-03-05T16:00Z,open,london,urgent,,low
    B,2027-03-05T17:30Z,move,tokyo,,,low
    C,2027-03-05T16:00Z,open,london,2h,,urgent
    """
  expected = """
    Ticket  Calendar  Priority     Used     Left  Late  Deadline              Clock
    A       london    normal    1:00:00  7:00:00  no    2027-03-08 16:00:00Z  out of hours
    B       always    urgent    3:00:00  1:00:00  no    2027-03-05 20:00:00Z  running
    C       london    -         1:00:00  1:00:00  no    2027-03-08 10:00:00Z  out of hours

    At 2027-03-05 19:00:00Z: 3 tickets, 0 late.
    """
  expect run_report("2027-03-05T19:00Z", rows, desks, priority_lines, columns: "{header},priority")
    == printed(expected)
}

test "the Priority column is there even if no ticket has a priority" with scenarios {
  row = "A,2027-03-01T09:00Z,open,london,8h,"
  output = run_report("2027-03-01T10:00Z", row, desks, priority_lines).stdout
  expect output.starts_with("Ticket  Calendar  Priority  ")
}

test "`allow` replaces the length, and extensions add up and outlast it" with scenarios {
  rows = """
    A,2027-03-01T09:00Z,open,london,normal,
    A,2027-03-01T12:00Z,allow,,high,
    B,2027-03-01T09:00Z,open,london,normal,
    B,2027-03-01T10:00Z,extend,,1h,
    B,2027-03-01T10:30Z,extend,,30m,
    B,2027-03-01T11:00Z,allow,,high,
    C,2027-03-01T09:00Z,open,london,high,
    C,2027-03-01T10:00Z,allow,,6h,
    D,2027-03-01T09:00Z,open,london,normal,
    D,2027-03-01T12:00:01Z,allow,,urgent,
    """
  expected = """
    Ticket  Calendar  Priority     Used      Left  Late  Deadline              Clock
    A       london    high      3:00:00  -1:00:00  LATE  2027-03-01 11:00:00Z  running
    B       london    high      3:00:00   0:30:00  no    2027-03-01 12:30:00Z  running
    C       london    -         3:00:00   3:00:00  no    2027-03-01 15:00:00Z  running
    D       london    normal    3:00:00   5:00:00  no    2027-03-01 17:00:00Z  running

    At 2027-03-01 12:00:00Z: 4 tickets, 1 late.
    """
  expect run_report("2027-03-01T12:00Z", rows, desks, priority_lines) == printed(expected)
}

test "a ticket goes back to its own calendar, even if it has moved meanwhile" with scenarios {
  rows = """
    A,2027-03-05T16:00Z,open,london,normal,
    A,2027-03-06T10:00Z,allow,,urgent,
    B,2027-03-05T16:00Z,open,london,urgent,
    B,2027-03-05T17:30Z,move,tokyo,,
    B,2027-03-05T19:00Z,allow,,normal,
    C,2027-03-06T09:00Z,open,london,urgent,
    C,2027-03-06T10:00Z,hold,,,customer
    C,2027-03-06T11:00Z,move,tokyo,,
    C,2027-03-06T11:30Z,extend,,1h,
    """
  expected = """
    Ticket  Calendar  Priority     Used     Left  Late  Deadline                             Clock
    A       always    urgent    3:00:00  1:00:00  no    2027-03-06 13:00:00Z                 running
    B       tokyo     normal    3:00:00  5:00:00  no    2027-03-08 14:00:00+09:00            out of hours
    C       always    urgent    1:00:00  4:00:00  no    2027-03-06 16:00:00Z if resumed now  on hold: customer

    At 2027-03-06 12:00:00Z: 3 tickets, 0 late.
    """
  expect run_report("2027-03-06T12:00Z", rows, desks, priority_lines) == printed(expected)
}

test "a cut on hold or after a resolution can put the deadline in the past" with scenarios {
  rows = """
    A,2027-03-01T09:00Z,open,london,normal,
    A,2027-03-01T11:00Z,hold,,,customer
    A,2027-03-01T14:00Z,allow,,high,
    B,2027-03-01T16:00Z,open,london,normal,
    B,2027-03-02T11:00Z,resolve,,,
    B,2027-03-02T12:00Z,allow,,high,
    C,2027-03-01T09:00Z,open,london,normal,
    C,2027-03-01T10:00Z,allow,,normal,
    C,2027-03-02T08:00Z,extend,,8h,
    """
  expected = """
    Ticket  Calendar  Priority      Used      Left  Late  Deadline              Clock
    A       london    high       2:00:00   0:00:00  no    2027-03-01 11:00:00Z  on hold: customer
    B       london    high       3:00:00  -1:00:00  LATE  2027-03-02 10:00:00Z  resolved
    C       london    normal    12:00:00   4:00:00  no    2027-03-02 17:00:00Z  running

    At 2027-03-02 13:00:00Z: 3 tickets, 1 late.
    """
  expect run_report("2027-03-02T13:00Z", rows, desks, priority_lines) == printed(expected)
}

test "a rise doesn't hide a missed deadline" with scenarios {
  rows = """
    A,2027-03-01T09:00Z,open,london,high,
    A,2027-03-01T12:00Z,allow,,low,
    B,2027-03-01T09:00Z,open,london,high,
    B,2027-03-01T12:00Z,resolve,,,
    B,2027-03-01T13:00Z,allow,,normal,
    C,2027-03-01T09:00Z,open,london,high,
    C,2027-03-01T12:00Z,extend,,2h,
    D,2027-03-02T09:00Z,open,london,low,
    """
  expected = """
    Ticket  Calendar  Priority     Used      Left  Late     Deadline              Clock
    A       london    low       7:00:00  17:00:00  earlier  2027-03-03 17:00:00Z  running
    B       london    normal    3:00:00   5:00:00  earlier  met                   resolved
    C       london    high      7:00:00  -3:00:00  LATE     2027-03-01 13:00:00Z  running

    At 2027-03-01 16:00:00Z: 3 tickets, 1 late, 2 late earlier, and 1 more not yet opened.
    """
  expect run_report("2027-03-01T16:00Z", rows, desks, priority_lines) == printed(expected)
}

test "only a second whose report said LATE leaves a mark" with scenarios {
  rows = """
    A,2027-03-01T09:00Z,open,london,2h,
    A,2027-03-01T11:00Z,extend,,6h,
    B,2027-03-01T09:00Z,open,london,2h,
    B,2027-03-01T11:00:02Z,extend,,6h,
    C,2027-03-01T09:00Z,open,london,8h,
    C,2027-03-01T12:00Z,allow,,1h,
    C,2027-03-01T12:00Z,allow,,8h,
    D,2027-03-01T09:00Z,open,london,8h,
    D,2027-03-01T12:00Z,allow,,1h,
    D,2027-03-01T12:00:01Z,allow,,8h,
    """
  expected = """
    Ticket  Calendar     Used     Left  Late     Deadline              Clock
    A       london    7:00:00  1:00:00  no       2027-03-01 17:00:00Z  running
    B       london    7:00:00  1:00:00  earlier  2027-03-01 17:00:00Z  running
    C       london    7:00:00  1:00:00  no       2027-03-01 17:00:00Z  running
    D       london    7:00:00  1:00:00  earlier  2027-03-01 17:00:00Z  running

    At 2027-03-01 16:00:00Z: 4 tickets, 0 late, 2 late earlier.
    """
  expect run_report("2027-03-01T16:00Z", rows) == printed(expected)
}
