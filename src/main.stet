// The command: it reads the files that it's given, and prints the report.
must not panic

import cli
import io
import system
import time
import ./calendar_file { CalendarFiles, Definitions }
import ./history { Histories }
import ./listing
import ./mistake { Mistake }
import ./report
import ./ticket { Ticket }
import ./ticket_file
import ./times { Instant, Seconds }
import ./warning

// Reports each support ticket's working time used, time left and deadline.
data Options {
  tickets: Files,  // CSV files with the columns ticket, time, event, calendar, allowance and reason
  calendars: Files,  // a file of calendars and priorities
  at: Text?,  // the moment to report on, such as 2027-01-06T09:30+01:00 (default: now)
  // list only what's due within this much ordinary time, such as 8h, or was ever late
  due_within: Text?,
}

type Files = List<cli.File> where it.size > 0, "needs at least one file"

Options is cli.Cli {
  tickets as "TICKETS",
  calendars as "-c --calendars FILE",
  at as "--at TIME",
  due_within as "--due-within LENGTH"
}

fn read_definitions(files: Files) -> Definitions {
  var calendar_files = CalendarFiles.new()
  for file in files { calendar_files.add_file(file.text(), io.read(file.path())) }
  calendar_files.definitions()
}

fn read_tickets(files: Files, defined: Definitions, now: Instant) -> List<Ticket> {
  var histories = Histories.new()
  for number, file in files {
    ticket_file.read_into(edit histories, defined, number, file.text(), io.read(file.path()))
  }

  listing.listed_at(histories, now)
}

fn report_on_files(options: Options, now: Instant, window: Seconds?) -> Text {
  defined = read_definitions(options.calendars)
  tickets = read_tickets(options.tickets, defined, now)

  // These come first, so that they aren't lost if the report's reader goes away.
  for message in warning.warnings(tickets, now) {
    Log.line("ticket-timer: warning: {system.unquoted_line(message)}")
  }

  report.report(tickets, now, shows_priorities: not defined.priorities.is_empty(), window: window)
}

fn chosen_moment(at: Text?) -> Instant? {
  if at is some(text) {
    times.parse_instant(text)
  } else {
    times.instant_of(time.Timestamp.of(Clock.now()))
  }
}

// Prints the message on standard error, with any control characters escaped, and returns the code.
fn report_error(exit_code: u8, message: Str) -> u8 {
  io.report(exit_code, "ticket-timer: {system.unquoted_line(message)}")
}

fn main() -> u8 {
  options = cli.read<Options>("ticket-timer") catch e { return cli.report(e) }
  now = chosen_moment(options.at) else return report_error(2, "--at {times.not_a_time}")
  var window: Seconds? = none
  if options.due_within is some(length) {
    window = times.parse_length(length)
    if window is none { return report_error(2, "--due-within {times.not_a_length}") }
  }

  text = report_on_files(options, now, window) catch failure {
    return match failure {
      Mistake(found) => report_error(1, found.describe())
      io.Error(e) => report_error(2, "{e}")
    }
  }

  io.with_stdout(add => add(text)) catch e {
    return report_error(3, "the report is incomplete: {e}")
  }

  0
}
