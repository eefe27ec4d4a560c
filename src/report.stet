// Lays out the tickets' timers as a table.
import unicode
import ./calendar { Calendar }
import ./ticket { Standing, Ticket }
import ./timer { Deadline, Reading }
import ./times { Instant, format_length }

const headings: List<Text> = ["Ticket", "Calendar", "Used", "Left", "Late", "Deadline", "Clock"]

pub fn report(tickets: [Ticket], now: Instant) -> Text {
  var rows: List<List<Text>> = [headings], late = 0
  for ticket in tickets {
    if ticket.opened > now { continue }
    reading = timer.read_timer(ticket, now)
    if reading.is_late { late += 1 }
    rows.push(cells(ticket, reading, now))
  }

  shown = rows.size - 1
  var summary = "At {times.format_instant(now, 0)}: {shown.with_noun("ticket", "tickets")}, {late.with_commas()} late"
  if shown < tickets.size {
    summary.add(", and {(tickets.size - shown).with_commas()} more not yet opened")
  }

  "{unicode.format_table(rows, [:left, :left, :right, :right])}\n{summary}.\n"
}

fn cells(ticket: Ticket, reading: Reading, now: Instant) -> List<Text> {
  [
    ticket.id,
    reading.standing.calendar.name,
    format_length(reading.used),
    if reading.left < 0 { "-{format_length(-reading.left)}" } else { format_length(reading.left) },
    if reading.is_late { "LATE" } else { "no" },
    describe_deadline(reading.deadline, reading.standing.calendar),
    describe_clock(reading.standing, now),
  ]
}

fn describe_deadline(deadline: Deadline, calendar: Calendar) -> Text {
  match deadline {
    :reached(moment) | :ahead(moment) => local_time(moment, calendar)
    :if_resumed(moment) => "{local_time(moment, calendar)} if resumed now"
    :after_year_9999 => "after the year 9999"
    :met => "met"
  }
}

fn local_time(moment: Instant, calendar: Calendar) -> Text {
  times.format_instant(moment, calendar.offset_at(moment))
}

fn describe_clock(standing: Standing, now: Instant) -> Text {
  if standing.is_resolved { return "resolved" }
  if not standing.holds.is_empty() {
    return "on hold: {standing.holds.keys().sorted().join("; ")}"
  }

  if standing.calendar.is_open_at(now) { "running" } else { "out of hours" }
}
