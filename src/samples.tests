// The calendars, times and files that several modules' tests use, and how they load them.
import time
import ./calendar { Calendar, OffsetChange }
import ./calendar_file { CalendarFiles, Definitions }
import ./history { Histories }
import ./ticket { Ticket }
import ./ticket_file
import ./times { Instant }
import ./week { Shift, Week }

pub const hour = 3600
pub const header = "ticket,time,event,calendar,allowance,reason"

pub const example_calendars: [u8] = embed "../examples/calendars.txt"
pub const example_tickets: [u8] = embed "../examples/tickets.csv"

// A file's name and contents.
pub type NamedFile = (Str, [u8])

pub fn utc(text: Str) -> Instant { times.parse_instant("{text}Z") else panic("that's a time") }

fn day(text: Str) -> time.DayNumber {
  (time.Date.parse(text) else panic("that's a date")).day_number()
}

fn daily(days: Int, opening_hour: Int, hours: Int) -> Week {
  Week.new(List.filled_by(days, index => Shift {
    start: (index * 24 + opening_hour) * 60,
    minutes: hours * 60,
  }))
}

// Open from 9 to 5 on weekdays, with the summer time and the Easter holidays of 2027.
pub fn london() -> Calendar {
  Calendar {
    name: "london",
    week: daily(5, 9, 8),
    holidays: [day("2027-03-26"), day("2027-03-29")],
    first_offset: 0,
    offset_changes: [
      OffsetChange { from: utc("2027-03-28 01:00"), offset: 60 },
      OffsetChange { from: utc("2027-10-31 01:00"), offset: 0 },
    ],
  }
}

// Open from 22:00 to 06:00 every night, on London's clock and with its holidays.
pub fn nights() -> Calendar {
  Calendar { ..london(), name: "nights", week: daily(7, 22, 8) }
}

// Open from 9 to 5 on weekdays, which is from 00:00 to 08:00 in universal time.
pub fn tokyo() -> Calendar {
  Calendar {
    name: "tokyo",
    week: daily(5, 9, 8),
    holidays: [day("2027-01-11")],
    first_offset: 9 * 60,
    offset_changes: [],
  }
}

// Reads one calendar file, which is named c.
pub fn definitions_in(contents: [u8]) -> Definitions {
  var files = CalendarFiles.new()
  files.add_file("c", contents)
  files.definitions()
}

// Reads ticket files, but doesn't yet check that each ticket's history makes sense.
pub fn histories_in(defined: Definitions, files: [NamedFile]) -> Histories {
  var histories = Histories.new()
  for number, (name, contents) in files {
    ticket_file.read_into(edit histories, defined, number, name, contents)
  }

  histories
}

pub fn tickets_in(calendars: [u8], files: [NamedFile]) -> List<Ticket> {
  histories_in(definitions_in(calendars), files).tickets()
}
