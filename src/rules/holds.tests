// Holds, and how a resolution ends them.
import server/scenarios
import ../main { london, printed, refused, run_report }

test "holds overlap and outlast a move, and deadlines wait out Easter" with scenarios {
  calendars = """
    {london}
      holiday 2027-03-26 2027-03-29
      offset +01:00 from 2027-03-28T01:00Z
      offset +00:00 from 2027-10-31T01:00Z
    calendar tokyo
      hours mon-fri 09:00-12:00 13:00-18:00
      offset +09:00
    """
  rows = """
    A,2027-03-25T14:00Z,open,london,8h,
    B,2027-03-25T09:00Z,open,london,8h,
    B,2027-03-25T10:00Z,hold,,,supplier
    B,2027-03-25T11:00Z,hold,,,customer
    C,2027-03-25T09:00Z,open,london,8h,
    C,2027-03-25T10:00Z,hold,,,supplier
    C,2027-03-25T11:00Z,hold,,,customer
    C,2027-03-25T12:00Z,release,,,supplier
    C,2027-03-25T13:00Z,move,tokyo,,
    C,2027-03-26T02:00Z,release,,,customer
    """
  expected = """
    Ticket  Calendar     Used     Left  Late  Deadline                                  Clock
    A       london    3:00:00  5:00:00  no    2027-03-30 14:00:00+01:00                 out of hours
    B       london    1:00:00  7:00:00  no    2027-03-30 16:00:00+01:00 if resumed now  on hold: customer; supplier
    C       tokyo     3:00:00  5:00:00  no    2027-03-29 10:00:00+09:00                 running

    At 2027-03-26 05:00:00Z: 3 tickets, 0 late.
    """
  expect run_report("2027-03-26T05:00Z", rows, calendars) == printed(expected)
}

const reopened = """
  A,2027-03-01T09:00Z,open,london,8h,
  A,2027-03-01T10:00Z,hold,,,customer
  A,2027-03-04T10:00Z,resolve,,,
  A,2027-03-05T10:00Z,reopen,,,
  """

test "a ticket that was resolved on hold runs once it's reopened, and can be late" with scenarios {
  expected = """
    Ticket  Calendar      Used      Left  Late  Deadline              Clock
    A       london    11:00:00  -3:00:00  LATE  2027-03-05 17:00:00Z  running

    At 2027-03-08 12:00:00Z: 1 ticket, 1 late.
    """
  expect run_report("2027-03-08T12:00Z", reopened) == printed(expected)
}

test "a reopened ticket can be held for the same reason, and then released once" with scenarios {
  hold = "A,2027-03-05T12:00Z,hold,,,customer"
  releases = "A,2027-03-05T13:00Z,release,,,customer\nA,2027-03-05T14:00Z,release,,,customer"
  expected = """
    Ticket  Calendar     Used     Left  Late  Deadline                             Clock
    A       london    3:00:00  5:00:00  no    2027-03-08 17:00:00Z if resumed now  on hold: customer

    At 2027-03-08 12:00:00Z: 1 ticket, 0 late.
    """
  expect run_report("2027-03-08T12:00Z", "{reopened}\n{hold}") == printed(expected)
  expect run_report("2027-03-08T12:00Z", "{reopened}\n{hold}\n{releases}")
    == refused("t.csv:8: A isn't on hold for `customer`")
}

test "a release that's recorded after the resolution changes nothing" with scenarios {
  rows = """
    A,2027-03-01T09:00Z,open,london,8h,
    A,2027-03-01T10:00Z,hold,,,customer
    A,2027-03-01T10:30Z,hold,,,supplier
    A,2027-03-01T11:00Z,resolve,,,
    A,2027-03-01T11:01Z,release,,,customer
    A,2027-03-01T13:00Z,reopen,,,
    A,2027-03-01T14:00Z,hold,,,parts
    A,2027-03-01T15:00Z,release,,,supplier
    """
  expected = """
    Ticket  Calendar     Used     Left  Late  Deadline                             Clock
    A       london    2:00:00  6:00:00  no    2027-03-02 14:00:00Z if resumed now  on hold: parts

    At 2027-03-01 16:00:00Z: 1 ticket, 0 late.
    """
  expect run_report("2027-03-01T16:00Z", rows) == printed(expected)
}

test "the order of the rows says whether a resolution ends a hold at the same time" with scenarios {
  rows = """
    A,2027-03-01T09:00Z,open,london,8h,
    A,2027-03-01T10:00Z,hold,,,customer
    A,2027-03-01T10:00Z,resolve,,,
    A,2027-03-01T12:00Z,reopen,,,
    B,2027-03-01T09:00Z,open,london,8h,
    B,2027-03-01T10:00Z,resolve,,,
    B,2027-03-01T10:00Z,hold,,,customer
    B,2027-03-01T12:00Z,reopen,,,
    """
  expected = """
    Ticket  Calendar     Used     Left  Late  Deadline                             Clock
    A       london    5:00:00  3:00:00  no    2027-03-02 11:00:00Z                 running
    B       london    1:00:00  7:00:00  no    2027-03-02 15:00:00Z if resumed now  on hold: customer

    At 2027-03-01 16:00:00Z: 2 tickets, 0 late.
    """
  expect run_report("2027-03-01T16:00Z", rows) == printed(expected)
}
