// Which tickets `--due-within` lists, and in what order.
import server/scenarios
import ../main { desks, printed, priority_lines, run_report }

test "a deadline at the window's very end is inside it, and one a second later isn't"
    with scenarios {
  rows = """
    A,2027-03-01T09:00Z,open,london,8h,
    B,2027-03-01T09:00Z,open,london,7h,
    C,2027-03-01T09:00Z,open,london,7h1s,
    D,2027-03-01T09:00Z,open,london,2h,
    E,2027-03-01T09:00Z,open,london,4h,
    F,2027-03-01T09:00Z,open,london,4h,
    F,2027-03-01T10:00Z,resolve,,,
    G,2027-03-01T13:00Z,open,london,1h,
    """
  expected = """
    Ticket  Calendar     Used      Left  Late  Deadline              Clock
    D       london    3:00:00  -1:00:00  LATE  2027-03-01 11:00:00Z  running
    E       london    3:00:00   1:00:00  no    2027-03-01 13:00:00Z  running
    B       london    3:00:00   4:00:00  no    2027-03-01 16:00:00Z  running

    At 2027-03-01 12:00:00Z: 3 tickets, 1 late, 3 not shown, and 1 more not yet opened.
    """
  expect run_report("2027-03-01T12:00Z", rows, due_within: "4h") == printed(expected)
}

test "the window is in ordinary time, and goes by the allowance in force" with scenarios {
  rows = """
    A,2027-03-05T09:30Z,open,london,normal,
    B,2027-03-05T15:00Z,open,london,urgent,
    C,2027-03-05T14:00Z,open,london,urgent,
    C,2027-03-05T15:00Z,extend,,12h,
    D,2027-03-05T14:00Z,open,london,normal,
    D,2027-03-05T15:30Z,allow,,urgent,
    """
  expected = """
    Ticket  Calendar  Priority     Used     Left  Late  Deadline              Clock
    D       always    urgent    2:00:00  2:00:00  no    2027-03-05 18:00:00Z  running
    B       always    urgent    1:00:00  3:00:00  no    2027-03-05 19:00:00Z  running

    At 2027-03-05 16:00:00Z: 2 tickets, 0 late, 2 not shown.
    """
  expect run_report("2027-03-05T16:00Z", rows, desks, priority_lines, due_within: "8h")
    == printed(expected)
}

test "a ticket on hold goes by the deadline that it shows" with scenarios {
  rows = """
    A,2027-03-01T09:00Z,open,london,2h,
    A,2027-03-01T10:00Z,hold,,,customer
    B,2027-03-01T09:00Z,open,london,4h,
    B,2027-03-01T10:00Z,hold,,,supplier
    C,2027-03-01T09:00Z,open,london,30m,
    C,2027-03-01T10:00Z,hold,,,customer
    D,2027-03-01T09:00Z,open,london,99999999h,
    """
  expected = """
    Ticket  Calendar     Used      Left  Late  Deadline                             Clock
    C       london    1:00:00  -0:30:00  LATE  2027-03-01 09:30:00Z                 on hold: customer
    A       london    1:00:00   1:00:00  no    2027-03-01 13:00:00Z if resumed now  on hold: customer

    At 2027-03-01 12:00:00Z: 2 tickets, 1 late, 2 not shown.
    """
  expect run_report("2027-03-01T12:00Z", rows, due_within: "1h30m") == printed(expected)
}

test "even the longest window leaves out a deadline after the year 9999" with scenarios {
  rows = """
    A,2027-03-01T09:00Z,open,london,99999999h,
    B,2027-03-01T09:00Z,open,london,8h,
    C,2027-03-01T13:00Z,open,london,8h,
    """
  expected = """
    Ticket  Calendar     Used     Left  Late  Deadline              Clock
    B       london    3:00:00  5:00:00  no    2027-03-01 17:00:00Z  running

    At 2027-03-01 12:00:00Z: 1 ticket, 0 late, 1 not shown, and 1 more not yet opened.
    """
  expect run_report("2027-03-01T12:00Z", rows, due_within: "{Int.max_value()}s")
    == printed(expected)
}

test "a rise doesn't hide a missed deadline by moving it out of the window" with scenarios {
  rows = """
    A,2027-03-01T09:00Z,open,london,1h,
    A,2027-03-01T11:00Z,extend,,7h,
    B,2027-03-01T09:00Z,open,london,1h,
    B,2027-03-01T11:00Z,resolve,,,
    B,2027-03-01T11:30Z,allow,,8h,
    C,2027-03-01T09:00Z,open,london,1h,
    C,2027-03-01T10:00Z,extend,,7h,
    """
  expected = """
    Ticket  Calendar     Used     Left  Late     Deadline              Clock
    A       london    3:00:00  5:00:00  earlier  2027-03-01 17:00:00Z  running
    B       london    2:00:00  6:00:00  earlier  met                   resolved

    At 2027-03-01 12:00:00Z: 2 tickets, 0 late, 2 late earlier, 1 not shown.
    """
  expect run_report("2027-03-01T12:00Z", rows, due_within: "1h") == printed(expected)
}

test "with nothing due, the headings stand alone" with scenarios {
  expected = """
    Ticket  Calendar  Used  Left  Late  Deadline  Clock

    At 2027-03-01 12:00:00Z: 0 tickets, 0 late, 1 not shown.
    """
  row = "A,2027-03-01T09:00Z,open,london,8h,"
  expect run_report("2027-03-01T12:00Z", row, due_within: "1h") == printed(expected)
}

test "deadlines are compared as moments, and ties keep the full report's order" with scenarios {
  rows = """
    Z,2027-03-01T06:00Z,open,boston,1h,
    Y,2027-03-01T06:00Z,open,london,3h,
    A,2027-03-01T05:00Z,open,london,6h,
    X,2027-03-01T06:00Z,open,tokyo,2h30m,
    """
  expected = """
    Ticket  Calendar     Used     Left  Late  Deadline                   Clock
    X       tokyo     1:00:00  1:30:00  no    2027-03-01 17:30:00+09:00  running
    Y       london    0:00:00  3:00:00  no    2027-03-01 12:00:00Z       out of hours
    Z       boston    0:00:00  1:00:00  no    2027-03-01 10:00:00-05:00  out of hours
    A       london    0:00:00  6:00:00  no    2027-03-01 15:00:00Z       out of hours

    At 2027-03-01 07:00:00Z: 4 tickets, 0 late.
    """
  expect run_report("2027-03-01T07:00Z", rows, desks, due_within: "8h") == printed(expected)
}

test "resolved tickets come last, and one that used just its allowance is left out" with scenarios {
  rows = """
    A,2027-03-01T09:00Z,open,london,1h,
    A,2027-03-01T11:00Z,resolve,,,
    B,2027-03-01T09:00Z,open,london,2h,
    B,2027-03-01T11:00Z,resolve,,,
    C,2027-03-01T09:00Z,open,london,3h,
    D,2027-03-01T09:00Z,open,london,2h,
    D,2027-03-01T10:00Z,resolve,,,
    D,2027-03-01T10:30Z,reopen,,,
    E,2027-03-01T09:00Z,open,london,30m,
    E,2027-03-01T11:30Z,resolve,,,
    """
  expected = """
    Ticket  Calendar     Used      Left  Late  Deadline              Clock
    D       london    2:30:00  -0:30:00  LATE  2027-03-01 11:30:00Z  running
    C       london    3:00:00   0:00:00  no    2027-03-01 12:00:00Z  running
    E       london    2:30:00  -2:00:00  LATE  2027-03-01 09:30:00Z  resolved
    A       london    2:00:00  -1:00:00  LATE  2027-03-01 10:00:00Z  resolved

    At 2027-03-01 12:00:00Z: 4 tickets, 3 late, 1 not shown.
    """
  expect run_report("2027-03-01T12:00Z", rows, due_within: "0h") == printed(expected)
}

test "a deadline that isn't a moment comes last in its group" with scenarios {
  rows = """
    A,2027-03-01T09:00Z,open,london,1h,
    A,2027-03-01T11:00Z,resolve,,,
    A,2027-03-01T11:00Z,extend,,8h,
    B,2027-03-01T09:00Z,open,london,1h,
    B,2027-03-01T11:00Z,resolve,,,
    C,2027-03-01T09:00Z,open,london,1h,
    C,2027-03-01T11:00Z,extend,,99999999h,
    D,2027-03-01T09:00Z,open,london,4h,
    """
  lines = run_report("2027-03-01T12:00Z", rows, due_within: "1h").stdout.lines()
  expect lines[1..5].map(line => line.first_bytes(1)).join("") == "DCBA"
}

test "tickets that were late earlier take their places among the others" with scenarios {
  rows = """
    A,2027-03-01T09:00Z,open,london,1h,
    A,2027-03-01T11:00Z,resolve,,,
    A,2027-03-01T11:30Z,extend,,8h,
    B,2027-03-01T09:00Z,open,london,1h,
    B,2027-03-01T10:30Z,resolve,,,
    C,2027-03-01T09:00Z,open,london,1h,
    C,2027-03-01T11:00Z,extend,,99999999h,
    D,2027-03-01T09:00Z,open,london,1h,
    D,2027-03-01T11:00Z,allow,,16h,
    E,2027-03-01T09:00Z,open,london,4h,
    F,2027-03-01T09:00Z,open,london,8h,
    """
  expected = """
    Ticket  Calendar     Used            Left  Late     Deadline              Clock
    E       london    3:00:00         1:00:00  no       2027-03-01 13:00:00Z  running
    D       london    3:00:00        13:00:00  earlier  2027-03-02 17:00:00Z  running
    C       london    3:00:00  99999997:00:00  earlier  after the year 9999   running
    B       london    1:30:00        -0:30:00  LATE     2027-03-01 10:00:00Z  resolved
    A       london    2:00:00         7:00:00  earlier  met                   resolved

    At 2027-03-01 12:00:00Z: 5 tickets, 1 late, 3 late earlier, 1 not shown.
    """
  expect run_report("2027-03-01T12:00Z", rows, due_within: "1h") == printed(expected)
}

test "a window has to be a length, and can't be a priority" with scenarios {
  row = "A,2027-03-01T09:00Z,open,london,normal,"
  for length in ["urgent", "8", "1d", "1.5h", "500ms", "30m1h", "-1h", "9999999999999999h", ""] {
    outcome = run_report("2027-03-01T12:00Z", row, desks, priority_lines, due_within: length)
    expect outcome.exit_code == 2 and outcome.stdout == ""
    expect outcome.stderr.lines()[0].contains("--due-within")
  }
}
