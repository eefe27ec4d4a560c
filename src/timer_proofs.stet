// The rules that compare two readings of a timer, and then the lemmas that the proofs use.
part of timer

// No move, change of priority or allowance, or other event rewrites the seconds already used,
// wherever in a history it is. They depend only on what happened before `now`, and not even on that
// second's own events.
pub proof fn events_keep_time_used(a: Ticket, b: Ticket, now: Instant) {
  require a.opened <= now and a.agrees_until(b, now - 1)
  claim read_timer(a, now).used == read_timer(b, now).used

  used_by_agrees(a, b, now - 1, now - 1)
  prove a.counts(now - 1) == b.counts(now - 1)
}

// What happens after `now` changes nothing in the reading, not even the deadline.
pub proof fn later_events_keep_reading(a: Ticket, b: Ticket, now: Instant) {
  require a.opened <= now and a.agrees_until(b, now)
  claim read_timer(a, now) == read_timer(b, now)

  // Both readings meet `read_timer`'s claims, and only one reading can.
  (first, second) = (read_timer(a, now), read_timer(b, now))
  used_by_agrees(a, b, now, now)
  prove every past in a.opened..now { a.is_late_at(past) == b.is_late_at(past) } by {
    lateness_agrees(a, b, now, past)
  }

  prove first.standing == second.standing
  if first.deadline is :reached(x) and second.deadline is :reached(y) {
    used_by_agrees(a, b, now, y)
    used_by_agrees(a, b, now, y - 1)
    ticket_runs_out_once(a, a.allowance_at(now), x, y)
  }

  if first.deadline is :ahead(x) | :if_resumed(x) {
    calendar.counts_add_up(first.standing.calendar(), now, x, last_instant)
    if second.deadline is :ahead(y) | :if_resumed(y) {
      calendar_runs_out_once(first.standing.calendar(), now, first.left, x, y)
    }
  }

  if second.deadline is :ahead(y) | :if_resumed(y) {
    calendar.counts_add_up(first.standing.calendar(), now, y, last_instant)
  }
}

pub proof fn deadline_is_due_at(ticket: Ticket, now: Instant, reading: Reading) {
  require ticket.opened <= now and reading.standing.follows(ticket, ticket.events_by(now))
  require reading.left == ticket.allowance_at(now) - ticket.used_by(now)
  require is_right_deadline(reading, ticket, now)
  claim reading.deadline.moment() == ticket.due_at(now)

  // The forecast only grows, so the allowance isn't used up at any earlier moment.
  end = reading.deadline.moment() else no_deadline
  prove every moment in ticket.opened..end {
    ticket.forecast_used_by(moment, now) < ticket.allowance_at(now)
  } by {
    forecast_grows(ticket, now, moment, end - 1)
  }
}

proof fn forecast_grows(ticket: Ticket, now: Int, from: Int, to: Int) {
  require ticket.opened <= now and ticket.opened <= from <= to
  claim ticket.forecast_used_by(from, now) <= ticket.forecast_used_by(to, now)
}

proof fn used_by_agrees(a: Ticket, b: Ticket, now: Int, moment: Int) {
  require a.agrees_until(b, now) and moment <= now
  decreases moment - a.opened
  claim a.used_by(moment) == b.used_by(moment)

  if a.opened < moment {
    used_by_agrees(a, b, now, moment - 1)
    filter_twice(a.events, moment - 1, now)
    filter_twice(b.events, moment - 1, now)
  }
}

proof fn lateness_agrees(a: Ticket, b: Ticket, now: Int, moment: Int) {
  require a.agrees_until(b, now) and moment <= now
  claim a.is_late_at(moment) == b.is_late_at(moment)

  used_by_agrees(a, b, now, moment)
  filter_twice(a.events, moment, now)
  filter_twice(b.events, moment, now)
}

proof fn filter_twice(events: [Event], second: Int, now: Int) {
  require second <= now
  claim events.filter(event => event.at <= second)
    == events.filter(event => event.at <= now).filter(event => event.at <= second)
}

proof fn ticket_runs_out_once(ticket: Ticket, allowance: Int, x: Int, y: Int) {
  require ticket.runs_out_at(allowance, x) and ticket.runs_out_at(allowance, y)
  claim x == y

  // The allowance would already be used up in the second before the later one.
  if x != y { used_by_grows(ticket, min(x, y), max(x, y) - 1) }
}

proof fn used_by_grows(ticket: Ticket, from: Int, to: Int) {
  require ticket.opened <= from <= to
  claim ticket.used_by(from) <= ticket.used_by(to)
}

proof fn calendar_runs_out_once(hours: calendar.Calendar, from: Int, length: Int, x: Int, y: Int) {
  require hours.runs_out_at(from, length, x) and hours.runs_out_at(from, length, y)
  claim x == y

  if x != y {
    calendar.counts_add_up(hours, from, min(x, y), max(x, y) - 1)
  }
}

proof fn forecast_comes_true(ticket: Ticket, standing: Standing, now: Int, moment: Int) {
  require ticket.opened <= now < moment and not standing.is_stopped()
  require standing.follows(ticket, ticket.events_by(now))
  require standing.calendar()
    .runs_out_at(now, ticket.allowance_at(now) - ticket.used_by(now), moment)
  claim if ticket.events.all(event => event.at <= now) {
    ticket.runs_out_at(ticket.allowance_at(now), moment)
  }

  if ticket.events.all(event => event.at <= now) {
    events_by_is_prefix(ticket, ticket.events.size, now)
    used_between_events(ticket, ticket.events.size, standing, now, moment)
    used_between_events(ticket, ticket.events.size, standing, now, moment - 1)
  }
}

proof fn events_by_is_prefix(ticket: Ticket, count: Int, second: Int) {
  require is_between_events(ticket, count, second, second + 1)
  claim ticket.events_by(second) == ticket.events[..count]

  filter_is_prefix(ticket.events, count, second)
}

proof fn filter_is_prefix(events: [Event], count: Int, second: Int) {
  require 0 <= count <= events.size
  require every index, event in events { (event.at <= second) == (index < count) }
  claim events.filter(event => event.at <= second) == events[..count]

  if count < events.size { filter_is_prefix(events[..events.size - 1], count, second) }
}

proof fn used_between_events(ticket: Ticket, count: Int, standing: Standing, from: Int, to: Int) {
  require ticket.opened <= from <= to and is_between_events(ticket, count, from, to)
  require standing.follows(ticket, ticket.events[..count])
  decreases to - from
  claim ticket.used_by(to)
    == ticket.used_by(from)
      + if standing.is_stopped() { 0 } else { standing.calendar().open_count(from, to) }

  if from < to {
    used_between_events(ticket, count, standing, from, to - 1)
    events_by_is_prefix(ticket, count, to - 1)
    prove standing.is_stopped() == is_stopped_after(ticket.events[..count])
  }
}

proof fn late_between_events(ticket: Ticket, count: Int, from: Int, to: Int) {
  require ticket.opened <= from <= to and is_between_events(ticket, count, from, to)

  spec allowance = allowance_after(ticket.first_promise, ticket.events[..count])

  decreases to - from

  claim ticket.was_late_before(to)
    == (ticket.was_late_before(from) or (from < to and ticket.used_by(to - 1) > allowance))

  if from < to {
    late_between_events(ticket, count, from, to - 1)
    events_by_is_prefix(ticket, count, to - 1)
  }
}
