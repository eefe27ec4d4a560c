// Finds the calendars that seem to have run out, so that a report may miss a holiday or an offset.
import ./calendar { Calendar }
import ./ticket { Ticket }
import ./times { Instant }

// Returns a message for each one that an unresolved ticket follows at `now`.
pub fn warnings(tickets: [Ticket], now: Instant) -> List<Text> {
  claim terminates

  calendars_in_use(tickets, now).filter_map((name, calendar) => {
    year = try calendar.last_year()
    if year >= times.year_of(now) { return none }
    "calendar `{name}` has no holiday or offset change after {year.zero_pad(4)}"
  })
}

spec fn is_unresolved(ticket: Ticket, now: Int) -> Bool {
  ticket.opened <= now and not ticket.is_resolved_at(now)
}

// Returns the calendars that unresolved tickets follow, by name.
fn calendars_in_use(tickets: [Ticket], now: Instant) -> Map<Text, Frozen<Calendar>> {
  claim every ticket in tickets {
    if is_unresolved(ticket, now) { result.has(ticket.calendar_at(now).name) }
  }

  claim every name, calendar in result {
    name == calendar.name and any ticket in tickets {
      is_unresolved(ticket, now) and ticket.calendar_at(now) == calendar
    }
  }

  var in_use = Map<Text, Frozen<Calendar>>()
  for ticket in tickets {
    if ticket.opened > now { continue }
    standing = ticket.standing_at(now)
    if not standing.is_resolved { in_use[standing.calendar().name] = standing.calendar() }
  }

  in_use
}
