// Working hours, and the warning that a calendar has run out.
import random
import time
import server/scenarios { CommandResult }
import ../exports { Sketch }
import ../main { london, printed, run_report, run_tool }
import ../samples { header }

test "a night shift follows the clock changes, and stops for a holiday at midnight" with scenarios {
  calendars = """
    calendar nights
      hours mon-sun 22:00-06:00
      holiday 2027-11-01
      offset +00:00
      offset +01:00 from 2027-03-28T01:00Z
      offset +00:00 from 2027-10-31T01:00Z
    """
  rows = """
    A,2027-03-27T12:00Z,open,nights,7h,
    A,2027-03-28T12:00Z,resolve,,,
    B,2027-10-30T12:00Z,open,nights,8h,
    C,2027-10-31T12:00Z,open,nights,3h,
    """
  expected = """
    Ticket  Calendar      Used      Left  Late  Deadline                   Clock
    A       nights     7:00:00   0:00:00  no    2027-03-28 06:00:00+01:00  resolved
    B       nights    11:00:00  -3:00:00  LATE  2027-10-31 05:00:00Z       out of hours
    C       nights     2:00:00   1:00:00  no    2027-11-02 01:00:00Z       out of hours

    At 2027-11-01 03:00:00Z: 3 tickets, 1 late.
    """
  expect run_report("2027-11-01T03:00Z", rows, calendars) == printed(expected)
}

const london_until_2027 = """
  {london}
    holiday 2027-03-26
    offset +01:00 from 2027-03-28T01:00Z
    offset +00:00 from 2027-10-31T01:00Z
  """

fn warning(calendar: Str, year: Int) -> Text {
  "ticket-timer: warning: calendar `{calendar}` has no holiday or offset change after {year}\n"
}

test "a calendar that has run out gets a warning, and the report is the same" with scenarios {
  expected = """
    Ticket  Calendar     Used     Left  Late  Deadline              Clock
    A       london    0:30:00  0:30:00  no    2028-07-03 10:00:00Z  running

    At 2028-07-03 09:30:00Z: 1 ticket, 0 late.
    """
  row = "A,2028-07-03T08:00Z,open,london,1h,"
  expect run_report("2028-07-03T09:30Z", row, london_until_2027)
    == CommandResult { ..printed(expected), stderr: warning("london", 2027) }
}

test "a priority's calendar gets its warning, even if its ticket is on hold and not shown"
    with scenarios {
  calendars = """
    {london}
    calendar always
      hours mon-sun 00:00-24:00
      holiday 2026-12-25
      offset +00:00
    priority urgent 8h on always
    """
  rows = """
    A,2027-03-01T09:00Z,open,london,urgent,
    A,2027-03-01T10:00Z,hold,,,customer
    B,2027-03-01T09:00Z,open,london,4h,
    """
  expected = """
    Ticket  Calendar  Priority     Used     Left  Late  Deadline              Clock
    B       london    -         3:00:00  1:00:00  no    2027-03-01 13:00:00Z  running

    At 2027-03-01 12:00:00Z: 1 ticket, 0 late, 1 not shown.
    """
  expect run_report("2027-03-01T12:00Z", rows, calendars, due_within: "1h")
    == CommandResult { ..printed(expected), stderr: warning("always", 2026) }
}

test "a calendar runs out at New Year in universal time, whatever its offset" with scenarios {
  (at, has_run_out) = each(
    ("2027-12-31T23:59:59Z", false),
    ("2028-01-01T08:59:59+09:00", false),
    ("2028-01-01T00:00:00Z", true),
    ("2027-12-31T19:00:00-05:00", true),
  )
  tickets = "{header}\nA,2027-12-01T09:00Z,open,tokyo,1h,\n"
  expect run_tool("-c calendars t.csv --at {at}", [("t.csv", tickets)]).stderr
    == if has_run_out { warning("tokyo", 2027) } else { "" }
}

type NearbyYear = Int where 2025 <= it <= 2028

data YearEdge { year: NearbyYear, is_end: Bool }

// Offset changes in the first or last second of a year, or with no offset, holidays on that day.
type Dates = Map<YearEdge, time.Offset?> where it.size <= 3

fn YearEdge.line(self, new_offset: time.Offset?) -> Text {
  (date, clock) = if @is_end { ("12-31", "23:59:59") } else { ("01-01", "00:00:00") }
  minutes = new_offset else return "holiday {@year}-{date}"

  // The change is written in its own offset, by which it may be in another year.
  second = samples.utc("{@year}-{date} {clock}") - exports.moment_of(0).seconds()
  "offset {exports.offset_text(minutes * 60)} from {exports.time_text(second, minutes * 60)}"
}

type Sketches = List<Sketch> where 1 <= it.size <= 3

test "each calendar that has run out under an unresolved ticket gets one warning, and no other" (
  home: Dates,
  away: Dates,
  sketches: Sketches,
  seed: u64,
) with scenarios {
  var rng = random.new(seed)
  histories = exports.histories_of(sketches)
  records = exports.mixed_records(histories, edit rng)
  now = records[rng.below(records.size)].at - rng.below(2)  // This is in 2027.

  var calendars = exports.priority_lines(), expected = List<Text>()
  for (name, dates) in [("away", away), ("home", home)] {
    calendars.add("calendar {name}\nhours mon-fri 09:00-17:00\noffset +00:00\n")
    for edge, offset in dates { calendars.add("{edge.line(offset)}\n") }
    is_followed = histories.any(history => {
      history.opened <= now
        and not exports.is_on(history, :resolution, now)
        and exports.is_away(history, now) == (name == "away")
    })

    last_year = dates.keys().map(edge => edge.year).max() else continue
    if is_followed and last_year < 2027 { expected.push(warning(name, last_year)) }
  }

  exported = exports.export_files(records, edit rng)
  files = exported.map(file => file.named()) + [("c", calendars)]
  for window in ["", " --due-within 0h"] {
    outcome = run_tool("-c c t0 t1 t2 --at {exports.moment_of(now)}{window}", files)
    expect outcome.exit_code == 0
    expect outcome.stderr.lines().sorted().map(line => "{line}\n") == expected
  }
}
