// Chooses the tickets that `--due-within` lists, and their order.
import ./ticket { Ticket }
import ./timer { Reading, no_deadline }
import ./times { Instant, Seconds }

type Rank = (Bool, Int)

spec fn is_listed(ticket: Ticket, now: Int, window: Int) -> Bool {
  is_due = ticket.due_at(now) is some(moment) and moment <= now + window
  ticket.opened <= now
    and (ticket.is_late_at(now)
      or ticket.was_late_before(now)
      or (is_due and not ticket.is_resolved_at(now)))
}

spec fn comes_before(a: Ticket, b: Ticket, now: Int) -> Bool {
  if a.is_resolved_at(now) != b.is_resolved_at(now) { return b.is_resolved_at(now) }
  first = a.due_at(now) else return false
  second = b.due_at(now) else return true
  first < second
}

// Returns the opened tickets that need attention, the most pressing first. The window is in
// ordinary time, from `now`.
pub fn due_within(tickets: [Ticket], now: Instant, window: Seconds) -> List<Ticket> {
  spec listed = tickets.filter(ticket => is_listed(ticket, now, window))
  claim is_permutation(result, listed)
  claim result.sorted((a, b) => comes_before(a, b, now))

  // Ties keep the full report's order.
  claim every j in 0..result.size {
    every i in 0..j {
      comes_before(result[i], result[j], now) or appears_before(listed, result[i], result[j])
    }
  }

  var chosen = List<(Rank, Ticket)>()
  for done, ticket in tickets {
    invariant identical(
      chosen.map(pair => pair.1),
      tickets[..done].filter(earlier => is_listed(earlier, now, window)),
    )
    invariant every pair in chosen {
      pair.0 == (pair.1.is_resolved_at(now), pair.1.due_at(now) else no_deadline)
    }

    if ticket.opened > now { continue }
    reading = timer.read_timer(ticket, now)
    proof timer.deadline_is_due_at(ticket, now, reading)
    if needs_attention(reading, now, window) { chosen.push((rank(reading), ticket)) }
  }

  chosen.sort_by(pair => pair.0)
  chosen.map(pair => pair.1)
}

fn needs_attention(reading: Reading, now: Instant, window: Seconds) -> Bool {
  // A ticket that was ever late stays, or a rise in its allowance would hide a missed deadline.
  if reading.is_late or reading.was_late { return true }
  if reading.standing.is_resolved { return false }
  reading.deadline.moment() is some(moment) and moment - now <= window
}

// Unresolved tickets come first, and then earlier deadlines. One that isn't a moment comes last.
fn rank(reading: Reading) -> Rank {
  (reading.standing.is_resolved, reading.deadline.moment() else no_deadline)
}

// No unresolved ticket is left out if its time could run out by the window's end.
pub proof fn nothing_due_is_left_out(
  tickets: [Ticket],
  index: Int,
  now: Instant,
  window: Seconds,
  moment: Instant,
) {
  require 0 <= index < tickets.size and moment <= now + window

  spec ticket = tickets[index]

  require ticket.opened <= min(now, moment) and not ticket.is_resolved_at(now)
  require ticket.forecast_used_by(moment, now) >= ticket.allowance_at(now)

  claim due_within(tickets, now, window).count_of(ticket) > 0
}

// No window hides a missed deadline, whatever has happened to the ticket since.
pub proof fn late_stays_listed(
  tickets: [Ticket],
  index: Int,
  past: Instant,
  now: Instant,
  window: Seconds,
) {
  require 0 <= index < tickets.size
  require tickets[index].opened <= past <= now and tickets[index].is_late_at(past)
  claim due_within(tickets, now, window).count_of(tickets[index]) > 0
}
