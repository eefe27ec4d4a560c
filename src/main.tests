// These tests run the real main on a simulated machine.
import tasks
import server/scenarios { CommandResult, run_command, start_command, write_file }

const example_calendars: [u8] = embed "../examples/calendars.txt"
const example_tickets: [u8] = embed "../examples/tickets.csv"
const header = "ticket,time,event,calendar,allowance,reason"

fn with_tool(scene: fn()) {
  files = [("calendars", example_calendars), ("tickets", example_tickets)]
  scenarios.run(main, autostart: false, files: files, scene)
}

test "the README's example" with scenarios {
  expected = """
    Ticket  Calendar     Used      Left  Late  Deadline                                  Clock
    T-1     london    2:00:00   6:00:00  no    2027-03-30 13:00:00+01:00                 running
    T-2     london    1:00:00   7:00:00  no    2027-03-30 14:00:00+01:00 if resumed now  on hold: supplier
    T-3     tokyo     3:00:00   5:00:00  no    2027-03-26 15:00:00+09:00                 out of hours
    T-4     london    8:00:00  -4:00:00  LATE  2027-03-25 11:00:00Z                      running
    T-5     tokyo     4:00:00   0:30:00  no    met                                       resolved

    At 2027-03-25 15:00:00Z: 5 tickets, 1 late.

    """
  with_tool(() => {
    expect run_command("-c calendars tickets --at 2027-03-25T15:00Z")
      == CommandResult { stdout: expected }
  })
}

test "a ticket is listed from the second at which it's opened" with scenarios {
  with_tool(() => {
    before = run_command("-c calendars tickets --at 2027-03-22T23:59:59Z").stdout
    expect before.ends_with(": 0 tickets, 0 late, and 5 more not yet opened.\n")
    after = run_command("-c calendars tickets --at 2027-03-23T00:00:00Z").stdout
    expect after.ends_with(": 1 ticket, 0 late, and 4 more not yet opened.\n")
  })
}

test "several files of each kind are read together" with scenarios {
  with_tool(() => {
    write_file("always", "calendar always\nhours mon-sun 00:00-24:00\noffset -05:00")
    write_file("more", "{header}\nT-1,2027-03-25T14:00Z,move,always,,")
    output = run_command("-c calendars -c always more tickets --at 2027-03-25T15:00Z").stdout
    expect output.lines()[1].words().list()
      == ["T-1", "always", "2:00:00", "6:00:00", "no", "2027-03-25", "16:00:00-05:00", "running"]
  })
}

test "events at the same time apply in the order of the files" with scenarios {
  with_tool(() => {
    for name in ["london", "tokyo"] {
      write_file(name, "{header}\nT-1,2027-03-25T14:00Z,move,{name},,")
    }

    for (first, last) in [("london", "tokyo"), ("tokyo", "london")] {
      output = run_command("-c calendars tickets {first} {last} --at 2027-03-25T15:00Z").stdout
      expect output.lines()[1].words().get(1) == last
    }
  })
}

test "a ticket's name can't forge a line of the report" with scenarios {
  with_tool(() => {
    write_file("odd", "{header}\n\"A\nB\u{1b}[2J\",2027-03-25T14:00Z,open,tokyo,99999999h,")
    lines = run_command("-c calendars odd --at 2027-03-25T15:00Z").stdout.lines()
    expect lines.size == 4 and lines[1].starts_with("A\u{fffd}B\u{fffd}[2J")
    expect lines[1].contains("after the year 9999")
  })
}

test "a mistake in a file ends with 1, and no report" with scenarios {
  with_tool(() => {
    write_file("more", "{header}\nT-1,2027-03-25T14:00Z,release,,,parts")
    expect run_command("-c calendars tickets more") == CommandResult {
      exit_code: 1,
      stderr: "ticket-timer: more:2: T-1 isn't on hold for `parts`\n",
    }
  })
}

test "a letter that isn't UTF-8 is a mistake, with its line" with scenarios {
  latin_1_e_acute: [u8] = [0xe9]
  message = "the line isn't UTF-8 text, so save the file as UTF-8"
  with_tool(() => {
    hold = "T-1,2027-03-25T14:00Z,hold,,,caf"
    write_file("more", concat(["{header}\r\n{hold}é\r\n{hold}", latin_1_e_acute, "\r\n"]))
    expect run_command("-c calendars tickets more")
      == CommandResult { exit_code: 1, stderr: "ticket-timer: more:3: {message}\n" }

    write_file("other", concat(["\n# F", latin_1_e_acute, "ri", latin_1_e_acute, "s"]))
    expect run_command("-c calendars -c other tickets")
      == CommandResult { exit_code: 1, stderr: "ticket-timer: other:2: {message}\n" }
  })
}

test "a Unicode line separator can't hide a holiday in a comment" with scenarios {
  with_tool(() => {
    hours = "calendar desk\nhours mon-fri 09:00-17:00\noffset +00:00"
    write_file("desk", "{hours}\n# Founders' Day\u{2028}holiday 2027-03-25\n")
    write_file("more", "{header}\nA,2027-03-25T09:00Z,open,desk,4h,\n")
    expect run_command("-c desk more --at 2027-03-25T15:00Z") == CommandResult {
      exit_code: 1,
      stderr: "ticket-timer: desk:4: a line has to end in LF or CR LF, and not U+2028\n",
    }
  })
}

test "a file whose lines end in NEL doesn't pass for a header with no tickets" with scenarios {
  with_tool(() => {
    write_file("more", "{header},note\u{85}A,2027-03-25T09:00Z,open,london,4h,,\u{85}")
    expect run_command("-c calendars more --at 2027-03-25T15:00Z") == CommandResult {
      exit_code: 1,
      stderr: "ticket-timer: more:1: a line has to end in LF or CR LF, and not U+0085\n",
    }
  })
}

test "a wrong command line or a missing file ends with 2" with scenarios {
  with_tool(() => {
    expect run_command("-c calendars x")
      == CommandResult { exit_code: 2, stderr: "ticket-timer: \"x\": no such file or folder\n" }
    for arguments in ["tickets", "-c calendars", "-c calendars tickets --at 2027-03-25T15:00"] {
      outcome = run_command(arguments)
      expect outcome.exit_code == 2 and outcome.stdout == ""
    }
  })
}

test "a reader that goes away ends the tool with 141" with scenarios {
  with_tool(() => {
    process = start_command("-c calendars tickets")
    process.close_output()
    expect process.wait_for_exit(1m) == 141
  })
}

// Changes one byte, or cuts the file off there.
fn damaged(original: [u8], index: Size, new_byte: u8?) -> List<u8> {
  var bytes = copy original
  if new_byte is some(byte) { bytes[index] = byte } else { bytes.truncate(index) }
  bytes
}

fn report_or_mistake(calendar_bytes: [u8], ticket_bytes: [u8], now: Instant) -> Mistake? {
  var calendars: Calendars = Map(), histories = Histories.new()
  {
    calendar_file.add_calendars(edit calendars, "c", calendar_bytes)
    histories.add_file(calendars, "t", ticket_bytes)
    _ = report.report(histories.tickets(), now)
  } catch found {
    return found
  }

  none
}

test "damaged input gets a report or a line of the file, and never a crash or a hang" (
  in_calendars: Bool,
  position: u16,
  new_byte: u8?,
  now: Instant,
) {
  original = if in_calendars { example_calendars } else { example_tickets }
  index = Int(position) % original.size
  changed = damaged(original, index, new_byte)
  calendars = if in_calendars { changed[..] } else { example_calendars }
  tickets = if in_calendars { example_tickets } else { changed[..] }

  outcome = tasks.isolated(
    limits: tasks.Limits { cpu: :total(1s), memory: 1 << 28 },
    () => report_or_mistake(calendars, tickets, now),
  )
  if outcome is some(found) {
    named = if found.place.file == "c" { calendars } else { tickets }
    expect 1 <= found.place.line <= named.split('\n').count()
  }

  // The examples are ASCII, so one byte from outside it is never UTF-8.
  if new_byte is some(byte) and byte >= 0x80 {
    expect outcome?.place.file == if in_calendars { "c" } else { "t" }
    expect outcome?.place.line == original[..index].split('\n').count()
  }
}
