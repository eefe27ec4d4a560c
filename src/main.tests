// Runs the real main on a simulated machine. This file has the helpers for that, and tests the
// README's examples and the exit codes. The files in rules/ use them to test one subject each.
import server/scenarios { CommandResult, run_command, start_command, write_file }
import ./samples { NamedFile, example_calendars, example_tickets, header }

const example_priorities: [u8] = embed "../examples/priorities.txt"
const example_escalation: [u8] = embed "../examples/escalation.csv"

const example_files: [NamedFile] = [("calendars", example_calendars), ("tickets", example_tickets)]

pub const london = """
  calendar london
    hours mon-fri 09:00-17:00
    offset +00:00
  """

pub const desks = """
  {london}
  calendar tokyo
    hours mon-fri 09:00-18:00
    offset +09:00
  calendar boston
    hours mon-fri 09:00-17:00
    offset -05:00
  calendar always
    hours mon-sun 00:00-24:00
    offset +00:00
  """

pub const priority_lines = """
  priority low 24h
  priority normal 8h
  priority high 2h
  priority urgent 4h on always
  """

// Runs main on a new machine. It has these files, and the examples as `calendars` and `tickets`.
pub fn run_tool(arguments: Str, files: [NamedFile] = []) -> CommandResult {
  var outcome = CommandResult {}
  scenarios.run(main, autostart: false, files: example_files, () => {
    for (name, contents) in files { write_file(name, contents) }
    outcome = run_command(arguments)
  })

  outcome
}

// Reports on the rows, which are in t.csv, with the calendars in c.txt. Any priorities are in a
// file of their own, which is read first.
pub fn run_report(
  at: Str,
  rows: Str,
  calendars: Str = london,
  priorities: Str = "",
  columns: Str = header,
  due_within: Str? = none,
) -> CommandResult {
  first = if priorities.is_empty() { "" } else { "-c p.txt " }
  window = if due_within is some(length) { " --due-within {length}" } else { "" }
  run_tool("{first}-c c.txt t.csv --at {at}{window}", [
    ("p.txt", priorities),
    ("c.txt", "{calendars}\n"),
    ("t.csv", "{columns}\n{rows}\n"),
  ])
}

pub fn printed(report_text: Str) -> CommandResult { CommandResult { stdout: "{report_text}\n" } }

// A run that stops at a mistake in a file.
pub fn refused(message: Str) -> CommandResult {
  CommandResult { exit_code: 1, stderr: "ticket-timer: {message}\n" }
}

test "the README's example" with scenarios {
  expected = """
    Ticket  Calendar     Used      Left  Late  Deadline                                  Clock
    T-1     london    2:00:00   6:00:00  no    2027-03-30 13:00:00+01:00                 running
    T-2     london    1:00:00   7:00:00  no    2027-03-30 14:00:00+01:00 if resumed now  on hold: supplier
    T-3     tokyo     3:00:00   5:00:00  no    2027-03-26 15:00:00+09:00                 out of hours
    T-4     london    8:00:00  -4:00:00  LATE  2027-03-25 11:00:00Z                      running
    T-5     tokyo     4:00:00   0:30:00  no    met                                       resolved

    At 2027-03-25 15:00:00Z: 5 tickets, 1 late.
    """
  expect run_tool("-c calendars tickets --at 2027-03-25T15:00Z") == printed(expected)
}

test "the README's handover" with scenarios {
  expected = """
    Ticket  Calendar     Used      Left  Late  Deadline                   Clock
    T-4     london    8:00:00  -4:00:00  LATE  2027-03-25 11:00:00Z       running
    T-3     tokyo     3:00:00   5:00:00  no    2027-03-26 15:00:00+09:00  out of hours

    At 2027-03-25 15:00:00Z: 2 tickets, 1 late, 3 not shown.
    """
  expect run_tool("-c calendars tickets --at 2027-03-25T15:00Z --due-within 16h")
    == printed(expected)
}

test "the README's escalation" with scenarios {
  expected = """
    Ticket  Calendar  Priority     Used     Left  Late     Deadline              Clock
    T-6     always    urgent    5:30:00  0:30:00  earlier  2027-03-20 15:00:00Z  running

    At 2027-03-20 14:30:00Z: 1 ticket, 0 late, 1 late earlier.
    """
  files = [("priorities", example_priorities), ("escalation", example_escalation)]
  expect run_tool("-c calendars -c priorities escalation --at 2027-03-20T14:30Z", files)
    == printed(expected)
}

test "a mistake in a file ends with 1, and no report" with scenarios {
  more = "{header}\nT-1,2027-03-25T14:00Z,release,,,parts"
  expect run_tool("-c calendars tickets more", [("more", more)])
    == refused("more:2: T-1 isn't on hold for `parts`")
}

test "a wrong command line or a missing file ends with 2" with scenarios {
  expect run_tool("-c calendars x")
    == CommandResult { exit_code: 2, stderr: "ticket-timer: \"x\": no such file or folder\n" }
  for arguments in ["tickets", "-c calendars", "-c calendars tickets --at 2027-03-25T15:00"] {
    outcome = run_tool(arguments)
    expect outcome.exit_code == 2 and outcome.stdout == ""
  }
}

test "a reader that goes away ends the tool with 141" with scenarios {
  scenarios.run(main, autostart: false, files: example_files, () => {
    process = start_command("-c calendars tickets")
    process.close_output()
    expect process.wait_for_exit(1m) == 141
  })
}
