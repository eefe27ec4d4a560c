// Chooses the tickets that `--due-within` lists.
import ./ticket { Ticket }
import ./timer { Reading }
import ./times { Instant, Seconds }

// Returns the opened tickets that need attention. The window is in ordinary time, from `now`.
pub fn due_within(tickets: [Ticket], now: Instant, window: Seconds) -> List<Ticket> {
  tickets.filter(ticket => {
    ticket.opened <= now and needs_attention(timer.read_timer(ticket, now), now, window)
  })
}

fn needs_attention(reading: Reading, now: Instant, window: Seconds) -> Bool {
  // A ticket that was ever late stays, or a rise in its allowance would hide a missed deadline.
  if reading.is_late or reading.was_late { return true }
  if reading.standing.is_resolved { return false }
  reading.deadline.moment() is some(moment) and moment - now <= window
}
