// Replays a ticket's history, to find the time that it has used by some moment.
import ./calendar
import ./ticket { Event, Standing, Ticket, calendar_after, is_stopped_after }
import ./times { Instant, Seconds }

pub data Reading { standing: Standing, used: Seconds }

// Reads the ticket's timer at `now`. Events at that very second have happened.
pub fn read_timer(ticket: Ticket, now: Instant) -> Reading {
  require ticket.opened <= now
  claim result.used == ticket.used_by(now)
  claim result.standing.follows(ticket.first_calendar, ticket.events_by(now))

  var reading = Reading { standing: Standing { calendar: ticket.first_calendar }, used: 0 }
  var since = ticket.opened
  past = ticket.events.partition_point(event => event.at <= now)
  for index, event in ticket.events[..past] {
    invariant since == if index == 0 { ticket.opened } else { ticket.events[index - 1].at }
    invariant reading.used == ticket.used_by(since)
    invariant reading.standing.follows(ticket.first_calendar, ticket.events[..index])

    proof used_between_events(ticket, index, reading.standing, since, event.at)
    reading.run(since, event.at)
    reading.standing.apply(event.change)
    since = event.at
  }

  proof used_between_events(ticket, past, reading.standing, since, now)
  proof events_by_is_prefix(ticket, past, now)
  reading.run(since, now)
  reading
}

// Lets a span pass in which nothing happens to the ticket.
fn Reading.run(edit self, from: Instant, to: Instant) {
  require from <= to

  if not @standing.is_stopped() { @used += @standing.calendar.open_seconds(from, to) }
}

// Whether all of `from..to` comes after the first `count` events, and before the others.
spec fn is_between_events(ticket: Ticket, count: Int, from: Int, to: Int) -> Bool {
  0 <= count <= ticket.events.size
    and (count == 0 or ticket.events[count - 1].at <= from)
    and (count == ticket.events.size or to <= ticket.events[count].at)
}

proof fn events_by_is_prefix(ticket: Ticket, count: Int, second: Int) {
  require is_between_events(ticket, count, second, second + 1)
  claim ticket.events_by(second) == ticket.events[..count]

  prove every index, event in ticket.events { (event.at <= second) == (index < count) }

  filter_is_prefix(ticket.events, count, second)
}

proof fn filter_is_prefix(events: [Event], count: Int, second: Int) {
  require 0 <= count <= events.size
  require every index, event in events { (event.at <= second) == (index < count) }
  claim events.filter(event => event.at <= second) == events[..count]

  if count < events.size { filter_is_prefix(events[..events.size - 1], count, second) }
}

proof fn used_between_events(ticket: Ticket, count: Int, standing: Standing, from: Int, to: Int) {
  require ticket.opened <= from <= to and is_between_events(ticket, count, from, to)
  require standing.follows(ticket.first_calendar, ticket.events[..count])
  decreases to - from
  claim ticket.used_by(to)
    == ticket.used_by(from)
      + if standing.is_stopped() { 0 } else { standing.calendar.open_count(from, to) }

  if from < to {
    used_between_events(ticket, count, standing, from, to - 1)
    events_by_is_prefix(ticket, count, to - 1)
    prove standing.is_stopped() == is_stopped_after(ticket.events[..count])
  }
}
