// Lays out the tickets' timers as a table.
import unicode
import ./calendar { Calendar }
import ./due
import ./promise { no_priority }
import ./ticket { Standing, Ticket }
import ./timer { Deadline, Reading }
import ./times { Instant, Seconds, format_length }

// The report's columns, from left to right.
table Column | heading: Str | alignment: unicode.Align {
  ticket     | "Ticket"     | :left
  calendar   | "Calendar"   | :left
  priority   | "Priority"   | :left
  used       | "Used"       | :right
  left       | "Left"       | :right
  late       | "Late"       | :left
  deadline   | "Deadline"   | :left
  clock      | "Clock"      | :left
}

// A ticket's cells, with one for each column that's shown.
type Cells = List<Text>

// `late_earlier` counts the tickets that were late once, but aren't now.
data Table { rows: List<Cells>, late: Size, late_earlier: Size }

// With no window, this is the full report.
pub fn report(
  tickets: [Ticket],
  now: Instant,
  shows_priorities: Bool,
  window: Seconds? = none,
) -> Text {
  claim terminates

  columns = Column.all.filter(column => shows_priorities or column != :priority)
  Table { rows, late, late_earlier } = match window {
    some(length) => tabulate(due.due_within(tickets, now, length), now, columns)
    none => tabulate(tickets, now, columns)
  }

  shown = rows.size
  opened = tickets.count(ticket => ticket.opened <= now)
  var summary = "At {times.format_instant(now, 0)}: {shown.with_noun("ticket", "tickets")}, {late.with_commas()} late"
  if late_earlier > 0 { summary.add(", {late_earlier.with_commas()} late earlier") }
  if shown < opened { summary.add(", {(opened - shown).with_commas()} not shown") }
  if opened < tickets.size {
    summary.add(", and {(tickets.size - opened).with_commas()} more not yet opened")
  }

  "{lay_out(rows, columns)}\n{summary}.\n"
}

fn lay_out(take rows: List<Cells>, columns: [Column]) -> Text {
  proved require every row in rows { row.size == columns.size }

  unicode.format_table(under_headings(rows, columns), columns.map(column => column.alignment))
}

fn under_headings(take rows: List<Cells>, columns: [Column]) -> List<List<Text>> {
  claim result.size == 1 + (old rows).size and result[1..] == old rows
  claim result[0].size == columns.size
  claim every place, column in columns { result[0][place] == column.heading }

  rows.insert(0, columns.map(column => column.heading))
  rows
}

spec fn opened_by(tickets: [Ticket], now: Int) -> [Ticket] {
  tickets.filter(ticket => ticket.opened <= now)
}

spec fn was_only_late_earlier(ticket: Ticket, now: Int) -> Bool {
  ticket.was_late_before(now) and not ticket.is_late_at(now)
}

// What a cell has to say, in terms of the ticket's history.
spec fn is_right_cell(text: Text, column: Column, ticket: Ticket, now: Int) -> Bool {
  used = ticket.used_by(now)
  match column {
    :ticket => text == ticket.id
    :calendar => text == ticket.calendar_at(now).name
    :priority => text == (ticket.priority_at(now)?.name else "-")
    :used => text == format_length(used)
    :left if ticket.is_late_at(now) => text == "-{format_length(used - ticket.allowance_at(now))}"
    :left => text == format_length(ticket.allowance_at(now) - used)
    :late if ticket.is_late_at(now) => text == "LATE"
    :late if ticket.was_late_before(now) => text == "earlier"
    :late => text == "no"
    :deadline | :clock => true  // These are only tested.
  }
}

fn tabulate(tickets: [Ticket], now: Instant, columns: [Column]) -> Table {
  spec listed = opened_by(tickets, now)
  claim result.rows.size == listed.size
  claim every index, ticket in listed {
    result.rows[index] == cells(ticket.id, timer.read_timer(ticket, now), now, columns)
  }

  // The figures that are shown are the ticket's own, each in its column. No ticket is called late
  // unless it is, and no late ticket is missed.
  claim every index, ticket in listed {
    result.rows[index].size == columns.size and every place, column in columns {
      is_right_cell(result.rows[index][place], column, ticket, now)
    }
  }

  claim result.late == listed.count(ticket => ticket.is_late_at(now))
  claim result.late_earlier == listed.count(ticket => was_only_late_earlier(ticket, now))

  var rows = List<Cells>(), late = 0, late_earlier = 0
  for done, ticket in tickets {
    spec so_far = opened_by(tickets[..done], now)

    invariant rows.size == so_far.size
    invariant late == so_far.count(earlier => earlier.is_late_at(now))
    invariant late_earlier == so_far.count(earlier => was_only_late_earlier(earlier, now))
    invariant every index, earlier in so_far {
      rows[index] == cells(earlier.id, timer.read_timer(earlier, now), now, columns)
    }

    if ticket.opened > now { continue }
    reading = timer.read_timer(ticket, now)
    if reading.is_late { late += 1 } else if reading.was_late { late_earlier += 1 }
    rows.push(cells(ticket.id, reading, now, columns))
  }

  Table { rows, late, late_earlier }
}

fn cells(id: Str, reading: Reading, now: Instant, columns: [Column]) -> Cells {
  columns.map(column => cell(column, id, reading, now))
}

fn cell(column: Column, id: Str, reading: Reading, now: Instant) -> Text {
  match column {
    :ticket => id
    :calendar => reading.standing.calendar().name
    :priority => reading.standing.priority?.name else no_priority
    :used => format_length(reading.used)
    :left if reading.left < 0 => "-{format_length(-reading.left)}"
    :left => format_length(reading.left)
    :late => if reading.is_late { "LATE" } else if reading.was_late { "earlier" } else { "no" }
    :deadline => describe_deadline(reading.deadline, reading.standing.calendar())
    :clock => describe_clock(reading.standing, now)
  }
}

fn describe_deadline(deadline: Deadline, calendar: Calendar) -> Text {
  match deadline {
    :reached(moment) | :ahead(moment) => local_time(moment, calendar)
    :if_resumed(moment) => "{local_time(moment, calendar)} if resumed now"
    :after_year_9999 => "after the year 9999"
    :met => "met"
  }
}

fn local_time(moment: Instant, calendar: Calendar) -> Text {
  times.format_instant(moment, calendar.offset_at(moment))
}

fn describe_clock(standing: Standing, now: Instant) -> Text {
  if standing.is_resolved { return "resolved" }
  if not standing.holds.is_empty() {
    return "on hold: {standing.holds.keys().sorted().join("; ")}"
  }

  if standing.calendar().is_open_at(now) { "running" } else { "out of hours" }
}

// No change of allowance hides a missed deadline.
pub proof fn late_stays_marked(ticket: Ticket, past: Instant, now: Instant) {
  require ticket.opened <= past < now
  claim if cell(:late, ticket.id, timer.read_timer(ticket, past), past) == "LATE" {
    cell(:late, ticket.id, timer.read_timer(ticket, now), now) is "LATE" | "earlier"
  }
}

// A ticket that has a priority never looks like one that has none.
pub proof fn dash_means_no_priority(ticket: Ticket, now: Instant) {
  require ticket.opened <= now
  claim (cell(:priority, ticket.id, timer.read_timer(ticket, now), now) == "-")
    == (ticket.priority_at(now) is none)
}

// A listed ticket has the same cells as in the full report.
pub proof fn window_keeps_cells(
  tickets: [Ticket],
  now: Instant,
  window: Seconds,
  columns: [Column],
) {
  claim every row in tabulate(due.due_within(tickets, now, window), now, columns).rows {
    tabulate(tickets, now, columns).rows.has(row)
  }

  if due.due_within(tickets, now, window) returns listed
      and tabulate(listed, now, columns) returns handover
      and tabulate(tickets, now, columns) returns full {
    prove every ticket in opened_by(listed, now) { opened_by(tickets, now).count_of(ticket) > 0 }
    prove every index, ticket in opened_by(listed, now) {
      any place, other in opened_by(tickets, now) {
        identical(other, ticket) and full.rows[place] == handover.rows[index]
      }
    }
  }
}

// What happens after `now` changes no cell of a ticket's row.
pub proof fn later_events_keep_row(a: Ticket, b: Ticket, now: Instant, column: Column) {
  require a.opened <= now and a.agrees_until(b, now)
  claim cell(column, a.id, timer.read_timer(a, now), now)
    == cell(column, b.id, timer.read_timer(b, now), now)

  timer.later_events_keep_reading(a, b, now)
  same_clock(timer.read_timer(a, now).standing, timer.read_timer(b, now).standing, now)
}

// Equal sets may keep their items in different orders, but the reasons are shown sorted.
proof fn same_clock(a: Standing, b: Standing, now: Instant) {
  require a == b
  claim describe_clock(a, now) == describe_clock(b, now)

  (first, second) = (a.holds.keys().sorted(), b.holds.keys().sorted())
  prove first.all_distinct(x => x) and second.all_distinct(x => x)
  prove every reason in first { b.holds.keys().has(reason) }
  prove every reason in second { a.holds.keys().has(reason) }
  same_members_sorted(first, second, (x, y) => x < y)
}
