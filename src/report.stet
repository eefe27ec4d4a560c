// Lays out the tickets' timers as a table.
import unicode
import ./calendar { Calendar }
import ./due
import ./promise { no_priority }
import ./ticket { Standing, Ticket }
import ./timer { Deadline, Reading }
import ./times { Instant, Seconds, format_length }

const headings: List<Text> = [
  "Ticket", "Calendar", "Priority", "Used", "Left", "Late", "Deadline", "Clock",
]

const priority_column = 2

// With no window, this is the full report.
pub fn report(
  tickets: [Ticket],
  now: Instant,
  shows_priorities: Bool,
  window: Seconds? = none,
) -> Text {
  claim terminates

  (rows, late, late_earlier) = match window {
    some(length) => tabulate(due.due_within(tickets, now, length), now)
    none => tabulate(tickets, now)
  }

  shown = rows.size - 1
  opened = tickets.count(ticket => ticket.opened <= now)
  var summary = "At {times.format_instant(now, 0)}: {shown.with_noun("ticket", "tickets")}, {late.with_commas()} late"
  if late_earlier > 0 { summary.add(", {late_earlier.with_commas()} late earlier") }
  if shown < opened { summary.add(", {(opened - shown).with_commas()} not shown") }
  if opened < tickets.size {
    summary.add(", and {(tickets.size - opened).with_commas()} more not yet opened")
  }

  "{lay_out(rows, shows_priorities)}\n{summary}.\n"
}

fn lay_out(take rows: List<List<Text>>, shows_priorities: Bool) -> Text {
  proved require every row in rows { row.size == headings.size }

  if shows_priorities {
    return unicode.format_table(rows, [:left, :left, :left, :right, :right])
  }

  for edit row in rows { row.remove(priority_column) }
  unicode.format_table(rows, [:left, :left, :right, :right])
}

spec fn opened_by(tickets: [Ticket], now: Int) -> [Ticket] {
  tickets.filter(ticket => ticket.opened <= now)
}

spec fn was_only_late_earlier(ticket: Ticket, now: Int) -> Bool {
  ticket.was_late_before(now) and not ticket.is_late_at(now)
}

spec fn shows_figures(row: [Text], ticket: Ticket, now: Int) -> Bool {
  [_, calendar_name, priority, used, left, _, _, _] = row else return false
  seconds = ticket.used_by(now)
  calendar_name == ticket.calendar_at(now).name
    and priority == (ticket.priority_at(now)?.name else "-")
    and used == format_length(seconds)
    and left
      == if ticket.is_late_at(now) {
        "-{format_length(seconds - ticket.allowance_at(now))}"
      } else {
        format_length(ticket.allowance_at(now) - seconds)
      }
}

// Returns the table's rows, headings first, the number of late tickets, and the number of others
// that were late earlier.
fn tabulate(tickets: [Ticket], now: Instant) -> (List<List<Text>>, Size, Size) {
  spec listed = opened_by(tickets, now)
  claim result.0.size == 1 + listed.size
  claim result.0[0] == headings
  claim every index, ticket in listed {
    result.0[1 + index] == cells(ticket.id, timer.read_timer(ticket, now), now)
  }

  // No ticket is called late unless it is, and no late ticket is missed.
  claim every index, ticket in listed {
    result.0[1 + index] is [id, _, _, _, _, verdict, _, _]
      and id == ticket.id
      and verdict
        == if ticket.is_late_at(now) {
          "LATE"
        } else if ticket.was_late_before(now) {
          "earlier"
        } else {
          "no"
        }
  }

  // The figures that are shown are the ticket's own, each in its column.
  claim every index, ticket in listed { shows_figures(result.0[1 + index], ticket, now) }

  claim result.1 == listed.count(ticket => ticket.is_late_at(now))
  claim result.2 == listed.count(ticket => was_only_late_earlier(ticket, now))

  var rows: List<List<Text>> = [headings], late = 0, late_earlier = 0
  for done, ticket in tickets {
    spec so_far = opened_by(tickets[..done], now)

    invariant rows.size == 1 + so_far.size and rows[0] == headings
    invariant late == so_far.count(earlier => earlier.is_late_at(now))
    invariant late_earlier == so_far.count(earlier => was_only_late_earlier(earlier, now))
    invariant every index, earlier in so_far {
      rows[1 + index] == cells(earlier.id, timer.read_timer(earlier, now), now)
    }

    if ticket.opened > now { continue }
    reading = timer.read_timer(ticket, now)
    if reading.is_late { late += 1 } else if reading.was_late { late_earlier += 1 }
    rows.push(cells(ticket.id, reading, now))
  }

  (rows, late, late_earlier)
}

fn cells(id: Str, reading: Reading, now: Instant) -> List<Text> {
  [
    id,
    reading.standing.calendar().name,
    reading.standing.priority?.name else no_priority,
    format_length(reading.used),
    if reading.left < 0 { "-{format_length(-reading.left)}" } else { format_length(reading.left) },
    if reading.is_late { "LATE" } else if reading.was_late { "earlier" } else { "no" },
    describe_deadline(reading.deadline, reading.standing.calendar()),
    describe_clock(reading.standing, now),
  ]
}

fn describe_deadline(deadline: Deadline, calendar: Calendar) -> Text {
  match deadline {
    :reached(moment) | :ahead(moment) => local_time(moment, calendar)
    :if_resumed(moment) => "{local_time(moment, calendar)} if resumed now"
    :after_year_9999 => "after the year 9999"
    :met => "met"
  }
}

fn local_time(moment: Instant, calendar: Calendar) -> Text {
  times.format_instant(moment, calendar.offset_at(moment))
}

fn describe_clock(standing: Standing, now: Instant) -> Text {
  if standing.is_resolved { return "resolved" }
  if not standing.holds.is_empty() {
    return "on hold: {standing.holds.keys().sorted().join("; ")}"
  }

  if standing.calendar().is_open_at(now) { "running" } else { "out of hours" }
}

// No change of allowance hides a missed deadline.
pub proof fn late_stays_marked(ticket: Ticket, past: Instant, now: Instant) {
  require ticket.opened <= past < now
  claim if cells(ticket.id, timer.read_timer(ticket, past), past) is [_, _, _, _, _, "LATE", _, _] {
    cells(ticket.id, timer.read_timer(ticket, now), now)
      is [_, _, _, _, _, "LATE" | "earlier", _, _]
  }
}

// A ticket that has a priority never looks like one that has none.
pub proof fn dash_means_no_priority(ticket: Ticket, now: Instant) {
  require ticket.opened <= now
  claim (cells(ticket.id, timer.read_timer(ticket, now), now) is [_, _, "-", _, _, _, _, _])
    == (ticket.priority_at(now) is none)
}

// A listed ticket has the same cells as in the full report.
pub proof fn window_keeps_cells(tickets: [Ticket], now: Instant, window: Seconds) {
  claim every row in tabulate(due.due_within(tickets, now, window), now).0 {
    tabulate(tickets, now).0.has(row)
  }

  if due.due_within(tickets, now, window) returns listed
      and tabulate(listed, now) returns (rows, _, _)
      and tabulate(tickets, now) returns (all_rows, _, _) {
    prove every ticket in opened_by(listed, now) { opened_by(tickets, now).count_of(ticket) > 0 }
    prove every index, ticket in opened_by(listed, now) {
      any place, other in opened_by(tickets, now) {
        identical(other, ticket) and all_rows[1 + place] == rows[1 + index]
      }
    }
  }
}

// What happens after `now` changes no cell of a ticket's row.
pub proof fn later_events_keep_row(a: Ticket, b: Ticket, now: Instant) {
  require a.opened <= now and a.agrees_until(b, now)
  claim cells(a.id, timer.read_timer(a, now), now) == cells(b.id, timer.read_timer(b, now), now)

  timer.later_events_keep_reading(a, b, now)
  same_clock(timer.read_timer(a, now).standing, timer.read_timer(b, now).standing, now)
}

// Equal sets may keep their items in different orders, but the reasons are shown sorted.
proof fn same_clock(a: Standing, b: Standing, now: Instant) {
  require a == b
  claim describe_clock(a, now) == describe_clock(b, now)

  (first, second) = (a.holds.keys().sorted(), b.holds.keys().sorted())
  prove first.all_distinct(x => x) and second.all_distinct(x => x)
  prove every reason in first { b.holds.keys().has(reason) }
  prove every reason in second { a.holds.keys().has(reason) }
  same_members_sorted(first, second, (x, y) => x < y)
}
