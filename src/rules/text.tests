// Quotes, line breaks and encodings, which must never hide a row or a line.
import server/scenarios { CommandResult }
import ../main { london, printed, refused, run_report, run_tool }
import ../samples { header }

test "a note may span lines, and a reason may be quoted" with scenarios {
  rows = """
    A,2027-03-01T09:00Z,open,london,8h,,"Printer is down.
    Second floor."
    A,2027-03-01T10:00Z,hold,,,"parts, from Leeds",
    """
  expected = """
    Ticket  Calendar     Used     Left  Late  Deadline                             Clock
    A       london    1:00:00  7:00:00  no    2027-03-02 15:00:00Z if resumed now  on hold: parts, from Leeds

    At 2027-03-01 16:00:00Z: 1 ticket, 0 late.
    """
  expect run_report("2027-03-01T16:00Z", rows, columns: "{header},note") == printed(expected)
}

test "two stray quotes can't swallow a ticket" with scenarios {
  in_reason = """
    A,2027-03-01T09:00Z,open,london,8h,
    A,2027-03-01T10:00Z,hold,,,"customer
    B,2027-03-01T09:00Z,open,london,1h,
    A,2027-03-01T11:00Z,release,,,customer"
    """
  in_ticket = """
    "A,2027-03-01T09:00Z,open,london,8h,
    B,2027-03-01T09:00Z,open,london,1h,
    C",2027-03-01T09:00Z,open,london,8h,
    """
  (rows, line, column) = each((in_reason, 3, "reason"), (in_ticket, 2, "ticket"))
  message = "the `{column}` cell runs over more than one line, so look for a stray quote"
  expect run_report("2027-03-01T16:00Z", rows) == refused("t.csv:{line}: {message}")
}

fn stray_quote(line: Int, noticed: Int) -> CommandResult {
  message = "there's text after a cell's closing quote on line {noticed}, so look for a stray quote from here to there"
  refused("t.csv:{line}: {message}")
}

test "a stray quote in the header isn't blamed on a good row" with scenarios {
  columns = `ticket,time,event,calendar,allowance,"reason`
  rows = """
    A,2027-03-01T09:00Z,open,london,2h,
    A,2027-03-01T10:00Z,hold,,,"parts, supplier"
    """
  expect run_report("2027-03-01T12:00Z", rows, columns: columns) == stray_quote(1, noticed: 3)
}

test "a stray quote in a note isn't blamed on a good row" with scenarios {
  first = "A,2027-03-01T09:00Z,open,london,8h,,\"see"
  good_rows = each(1, 497)
  between = List.filled_by(good_rows, n => "B{n},2027-03-01T09:00Z,open,london,1h,,").join("\n")
  last = "C,2027-03-01T09:00Z,open,london,8h,,\"a, b\""
  expect run_report("2027-03-01T12:00Z", "{first}\n{between}\n{last}", columns: "{header},note")
    == stray_quote(2, noticed: 3 + good_rows)
}

test "a letter that isn't UTF-8 is a mistake, with its line" with scenarios {
  latin_1_e_acute: [u8] = [0xe9]
  message = "the line isn't UTF-8 text, so save the file as UTF-8"
  hold = "T-1,2027-03-25T14:00Z,hold,,,caf"
  more = concat(["{header}\r\n{hold}é\r\n{hold}", latin_1_e_acute, "\r\n"])
  expect run_tool("-c calendars tickets more", [("more", more)]) == refused("more:3: {message}")

  other = concat(["\n# F", latin_1_e_acute, "ri", latin_1_e_acute, "s"])
  expect run_tool("-c calendars -c other tickets", [("other", other)])
    == refused("other:2: {message}")
}

test "a form feed or a spare CR is accepted at either end of a calendar's line" with scenarios {
  calendars = "calendar london\r\r\n  hours mon-fri 09:00-17:00\u{c}\n\u{c}  offset +00:00"
  row = "A,2027-03-01T09:00Z,open,london,4h,"
  expected = """
    Ticket  Calendar     Used     Left  Late  Deadline              Clock
    A       london    3:00:00  1:00:00  no    2027-03-01 13:00:00Z  running

    At 2027-03-01 12:00:00Z: 1 ticket, 0 late.
    """
  expect run_report("2027-03-01T12:00Z", row, calendars) == printed(expected)
}

test "a form feed can't hide a holiday in a comment" with scenarios {
  calendars = "{london}\n  # Closed\u{c}holiday 2027-03-01"
  row = "A,2027-03-01T09:00Z,open,london,4h,"
  expect run_report("2027-03-01T12:00Z", row, calendars)
    == refused("c.txt:4: a line has to end in LF or CR LF, and not U+000C")
}

test "a Unicode line separator can't hide a holiday in a comment" with scenarios {
  hours = "calendar desk\nhours mon-fri 09:00-17:00\noffset +00:00"
  desk = "{hours}\n# Founders' Day\u{2028}holiday 2027-03-25\n"
  more = "{header}\nA,2027-03-25T09:00Z,open,desk,4h,\n"
  expect run_tool("-c desk more --at 2027-03-25T15:00Z", [("desk", desk), ("more", more)])
    == refused("desk:4: a line has to end in LF or CR LF, and not U+2028")
}

test "a file whose lines end in NEL doesn't pass for a header with no tickets" with scenarios {
  more = "{header},note\u{85}A,2027-03-25T09:00Z,open,london,4h,,\u{85}"
  expect run_tool("-c calendars more --at 2027-03-25T15:00Z", [("more", more)])
    == refused("more:1: a line has to end in LF or CR LF, and not U+0085")
}
