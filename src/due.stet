// Chooses the tickets that `--due-within` lists, and their order.
import ./ticket { Ticket }
import ./timer { Reading }
import ./times { Instant, Seconds, last_instant }

type Rank = (Bool, Int)

// Returns the opened tickets that need attention, the most pressing first. The window is in
// ordinary time, from `now`.
pub fn due_within(tickets: [Ticket], now: Instant, window: Seconds) -> List<Ticket> {
  var chosen = List<(Rank, Ticket)>()
  for ticket in tickets {
    if ticket.opened > now { continue }
    reading = timer.read_timer(ticket, now)
    if needs_attention(reading, now, window) { chosen.push((rank(reading), ticket)) }
  }

  chosen.sort_by(pair => pair.0)
  chosen.map(pair => pair.1)
}

fn needs_attention(reading: Reading, now: Instant, window: Seconds) -> Bool {
  // A ticket that was ever late stays, or a rise in its allowance would hide a missed deadline.
  if reading.is_late or reading.was_late { return true }
  if reading.standing.is_resolved { return false }
  reading.deadline.moment() is some(moment) and moment - now <= window
}

// Unresolved tickets come first, and then earlier deadlines. One that isn't a moment comes last.
fn rank(reading: Reading) -> Rank {
  (reading.standing.is_resolved, reading.deadline.moment() else (last_instant + 1))
}
