// Replays a ticket's history, to find the time that it has used by some moment, and its deadline.
import ./calendar
import ./ticket { Event, Standing, Ticket, allowance_after, is_stopped_after }
import ./times { Instant, Seconds, TotalSeconds, first_instant, last_instant }

pub type Deadline =
  | reached(Instant)
  | ahead(Instant)       // if nothing more happens to the ticket
  | if_resumed(Instant)  // if every hold were to end now
  | after_year_9999
  | met  // The ticket was resolved with time to spare.

pub fn Deadline.moment(self) -> Instant? {
  match self {
    :reached(moment) | :ahead(moment) | :if_resumed(moment) => moment
    :after_year_9999 | :met => none
  }
}

type TimeLeft = i128 where it >= first_instant - last_instant

pub data Reading {
  standing: Standing,
  used: Seconds,
  left: TimeLeft,  // This is negative once the ticket is late.
  is_late: Bool,
  was_late: Bool,  // at any earlier second
  deadline: Deadline,
}

// Reads the ticket's timer at `now`. Events at that very second have happened.
pub fn read_timer(ticket: Ticket, now: Instant) -> Reading {
  require ticket.opened <= now
  claim never panics
  claim terminates
  claim result.standing.follows(ticket, ticket.events_by(now))
  claim result.used == ticket.used_by(now) and result.used + result.left == ticket.allowance_at(now)
  claim result.is_late == (ticket.used_by(now) > ticket.allowance_at(now))
  claim result.was_late == ticket.was_late_before(now)
  claim is_right_deadline(result, ticket, now)

  // Nobody is charged for more time than has passed, or called late before the deadline shown.
  claim result.used <= now - ticket.opened
  claim if result.is_late { result.deadline is :reached(moment) and moment < now }

  // A deadline that lies ahead comes true, unless something more happens to the ticket.
  claim if result.deadline is :ahead(moment) and ticket.events.all(event => event.at <= now) {
    now < moment and ticket.runs_out_at(ticket.allowance_at(now), moment)
  }

  timer = replay(ticket, now)
  left = timer.allowance - timer.used
  deadline = timer.deadline(left, now)
  if deadline is :ahead(moment) {
    proof forecast_comes_true(ticket, timer.standing, now, moment)
  }

  Reading {
    standing: timer.standing,
    used: timer.used,
    left,
    is_late: left < 0,
    was_late: timer.was_late,
    deadline,
  }
}

spec fn is_right_deadline(reading: Reading, ticket: Ticket, now: Int) -> Bool {
  Reading { standing, left, .. } = reading
  is_waiting = left > 0 and not standing.is_resolved
  match reading.deadline {
    :reached(moment) =>
      left <= 0 and moment <= now and ticket.runs_out_at(ticket.allowance_at(now), moment)
    :ahead(moment) => is_waiting
      and standing.holds.is_empty()
      and standing.calendar().runs_out_at(now, left, moment)
    :if_resumed(moment) => is_waiting
      and not standing.holds.is_empty()
      and standing.calendar().runs_out_at(now, left, moment)
    :after_year_9999 => is_waiting and standing.calendar().open_count(now, last_instant) < left
    :met => left > 0 and standing.is_resolved
  }
}

// The allowance is the one at the named moment, since a cut can put the deadline before its own
// row.
type Timer {
  allowance: TotalSeconds,
  standing: Standing,
  used: Seconds,
  ran_out: Instant?,
  was_late: Bool = false,
}

spec fn Timer.is_right_at(self, ticket: Ticket, now: Int) -> Bool {
  @used == ticket.used_by(now) and @was_late == ticket.was_late_before(now) and match @ran_out {
    some(moment) => @used >= @allowance and moment <= now and ticket.runs_out_at(@allowance, moment)
    none => @used < @allowance
  }
}

fn replay(ticket: Ticket, now: Instant) -> Timer {
  require ticket.opened <= now
  claim result.allowance == ticket.allowance_at(now) and result.is_right_at(ticket, now)
  claim result.standing.follows(ticket, ticket.events_by(now))

  past = ticket.events.partition_point(event => event.at <= now)
  allowances = ticket.allowances()
  var since = ticket.opened
  var timer = Timer {
    allowance: allowances[past],
    standing: Standing {
      own_calendar: ticket.first_calendar,
      priority: ticket.first_promise.priority,
    },
    used: 0,
    ran_out: if allowances[past] == 0 { since } else { none },
  }

  for index, event in ticket.events[..past] {
    invariant since == if index == 0 { ticket.opened } else { ticket.events[index - 1].at }
    invariant timer.standing.follows(ticket, ticket.events[..index])

    // The figures are right up to the last event that has been replayed.
    invariant timer.allowance == allowances[past] and timer.is_right_at(ticket, since)

    timer.run(ticket, index, allowances[index], since, event.at)
    timer.standing.apply(event.change)
    since = event.at
  }

  proof events_by_is_prefix(ticket, past, now)
  timer.run(ticket, past, allowances[past], since, now)
  timer
}

// Lets a span pass in which nothing happens to the ticket, after its first `count` events.
// `in_force` is the allowance during that span.
fn Timer.run(
  edit self,
  ticket: Ticket,
  count: Size,
  in_force: TotalSeconds,
  from: Instant,
  to: Instant,
) {
  require from <= to
  proved require ticket.opened <= from and is_between_events(ticket, count, from, to)
  proved require @standing.follows(ticket, ticket.events[..count])
  proved require in_force == allowance_after(ticket.first_promise, ticket.events[..count])
  proved require @is_right_at(ticket, from)
  claim @is_right_at(ticket, to)
    and identical(@standing, old @standing)
    and @allowance == old @allowance

  // Between two events, the time used grows by the calendar's working time, or not at all.
  proof used_between_events(ticket, count, @standing, from, to)
  left = @allowance - @used
  @used += @standing.counted_seconds(from, to)
  if left > 0 and @used >= @allowance {
    moment =
      @standing.calendar().moment_after(from, Int(left)) else panic("that much time has passed")
    if to < moment {
      proof calendar.counts_add_up(@standing.calendar(), from, to, moment - 1)
    }

    proof used_between_events(ticket, count, @standing, from, moment)
    proof used_between_events(ticket, count, @standing, from, moment - 1)
    @ran_out = moment
  }

  // The time used only grows, so a ticket that's late in any second of the span is late in the
  // last. That one starts at `to - 1`, and a report for it doesn't count the second itself.
  proof late_between_events(ticket, count, from, to)
  if from < to {
    proof used_between_events(ticket, count, @standing, to - 1, to)
  }

  if from < to and not @was_late and @used > in_force {
    @was_late = @used - @standing.counted_seconds(to - 1, to) > in_force
  }
}

fn Timer.deadline(self, left: TimeLeft, now: Instant) -> Deadline {
  if @ran_out is some(moment) { return :reached(moment) }
  if @standing.is_resolved { return :met }
  if left > last_instant - now { return :after_year_9999 }
  moment = @standing.calendar().moment_after(now, Int(left)) else return :after_year_9999
  if @standing.holds.is_empty() { :ahead(moment) } else { :if_resumed(moment) }
}

// A move, a change of priority or allowance, or any other event, leaves alone the time that was
// used up to it.
pub proof fn events_keep_time_used(before: Ticket, after: Ticket, event: Event, moment: Int) {
  require after.opened == before.opened and after.first_calendar == before.first_calendar
  require after.first_promise == before.first_promise
  require after.events == before.events + [event] and moment <= event.at
  decreases moment - before.opened
  claim after.used_by(moment) == before.used_by(moment)

  if before.opened < moment {
    events_keep_time_used(before, after, event, moment - 1)
    prove after.events_by(moment - 1) == before.events_by(moment - 1)
  }
}

// No change of priority or allowance rewrites the seconds already used, wherever in a history it
// is. They depend only on what happened before `now`, and not even on that second's own events.
pub proof fn changes_keep_time_used(a: Ticket, b: Ticket, now: Instant) {
  require a.opened <= now and a.agrees_until(b, now - 1)
  claim read_timer(a, now).used == read_timer(b, now).used

  used_by_agrees(a, b, now - 1, now - 1)
  prove a.counts(now - 1) == b.counts(now - 1)
}

// What happens after `now` changes nothing in the reading, not even the deadline.
pub proof fn later_events_keep_reading(a: Ticket, b: Ticket, now: Instant) {
  require a.opened <= now and a.agrees_until(b, now)
  claim read_timer(a, now) == read_timer(b, now)

  // Both readings meet `read_timer`'s claims, and only one reading can.
  (first, second) = (read_timer(a, now), read_timer(b, now))
  used_by_agrees(a, b, now, now)
  prove every past in a.opened..now { a.is_late_at(past) == b.is_late_at(past) } by {
    lateness_agrees(a, b, now, past)
  }

  prove first.standing == second.standing
  if first.deadline is :reached(x) and second.deadline is :reached(y) {
    used_by_agrees(a, b, now, y)
    used_by_agrees(a, b, now, y - 1)
    ticket_runs_out_once(a, a.allowance_at(now), x, y)
  }

  if first.deadline is :ahead(x) | :if_resumed(x) {
    calendar.counts_add_up(first.standing.calendar(), now, x, last_instant)
    if second.deadline is :ahead(y) | :if_resumed(y) {
      calendar_runs_out_once(first.standing.calendar(), now, first.left, x, y)
    }
  }

  if second.deadline is :ahead(y) | :if_resumed(y) {
    calendar.counts_add_up(first.standing.calendar(), now, y, last_instant)
  }
}

pub proof fn deadline_is_due_at(ticket: Ticket, now: Instant, reading: Reading) {
  require ticket.opened <= now and reading.standing.follows(ticket, ticket.events_by(now))
  require reading.left == ticket.allowance_at(now) - ticket.used_by(now)
  require is_right_deadline(reading, ticket, now)
  claim reading.deadline.moment() == ticket.due_at(now)

  // The forecast only grows, so the allowance isn't used up at any earlier moment.
  end = reading.deadline.moment() else (last_instant + 1)
  prove every moment in ticket.opened..end {
    ticket.forecast_used_by(moment, now) < ticket.allowance_at(now)
  } by {
    forecast_grows(ticket, now, moment, end - 1)
  }
}

proof fn forecast_grows(ticket: Ticket, now: Int, from: Int, to: Int) {
  require ticket.opened <= now and ticket.opened <= from <= to
  claim ticket.forecast_used_by(from, now) <= ticket.forecast_used_by(to, now)
}

proof fn used_by_agrees(a: Ticket, b: Ticket, now: Int, moment: Int) {
  require a.agrees_until(b, now) and moment <= now
  decreases moment - a.opened
  claim a.used_by(moment) == b.used_by(moment)

  if a.opened < moment {
    used_by_agrees(a, b, now, moment - 1)
    filter_twice(a.events, moment - 1, now)
    filter_twice(b.events, moment - 1, now)
  }
}

proof fn lateness_agrees(a: Ticket, b: Ticket, now: Int, moment: Int) {
  require a.agrees_until(b, now) and moment <= now
  claim a.is_late_at(moment) == b.is_late_at(moment)

  used_by_agrees(a, b, now, moment)
  filter_twice(a.events, moment, now)
  filter_twice(b.events, moment, now)
}

proof fn filter_twice(events: [Event], second: Int, now: Int) {
  require second <= now
  claim events.filter(event => event.at <= second)
    == events.filter(event => event.at <= now).filter(event => event.at <= second)
}

proof fn ticket_runs_out_once(ticket: Ticket, allowance: Int, x: Int, y: Int) {
  require ticket.runs_out_at(allowance, x) and ticket.runs_out_at(allowance, y)
  claim x == y

  // The allowance would already be used up in the second before the later one.
  if x != y { used_by_grows(ticket, min(x, y), max(x, y) - 1) }
}

proof fn used_by_grows(ticket: Ticket, from: Int, to: Int) {
  require ticket.opened <= from <= to
  claim ticket.used_by(from) <= ticket.used_by(to)
}

proof fn calendar_runs_out_once(hours: calendar.Calendar, from: Int, length: Int, x: Int, y: Int) {
  require hours.runs_out_at(from, length, x) and hours.runs_out_at(from, length, y)
  claim x == y

  if x != y {
    calendar.counts_add_up(hours, from, min(x, y), max(x, y) - 1)
  }
}

proof fn forecast_comes_true(ticket: Ticket, standing: Standing, now: Int, moment: Int) {
  require ticket.opened <= now < moment and not standing.is_stopped()
  require standing.follows(ticket, ticket.events_by(now))
  require standing.calendar()
    .runs_out_at(now, ticket.allowance_at(now) - ticket.used_by(now), moment)
  claim if ticket.events.all(event => event.at <= now) {
    ticket.runs_out_at(ticket.allowance_at(now), moment)
  }

  if ticket.events.all(event => event.at <= now) {
    events_by_is_prefix(ticket, ticket.events.size, now)
    used_between_events(ticket, ticket.events.size, standing, now, moment)
    used_between_events(ticket, ticket.events.size, standing, now, moment - 1)
  }
}

// Whether all of `from..to` comes after the first `count` events, and before the others.
spec fn is_between_events(ticket: Ticket, count: Int, from: Int, to: Int) -> Bool {
  0 <= count <= ticket.events.size
    and (count == 0 or ticket.events[count - 1].at <= from)
    and (count == ticket.events.size or to <= ticket.events[count].at)
}

proof fn events_by_is_prefix(ticket: Ticket, count: Int, second: Int) {
  require is_between_events(ticket, count, second, second + 1)
  claim ticket.events_by(second) == ticket.events[..count]

  filter_is_prefix(ticket.events, count, second)
}

proof fn filter_is_prefix(events: [Event], count: Int, second: Int) {
  require 0 <= count <= events.size
  require every index, event in events { (event.at <= second) == (index < count) }
  claim events.filter(event => event.at <= second) == events[..count]

  if count < events.size { filter_is_prefix(events[..events.size - 1], count, second) }
}

proof fn used_between_events(ticket: Ticket, count: Int, standing: Standing, from: Int, to: Int) {
  require ticket.opened <= from <= to and is_between_events(ticket, count, from, to)
  require standing.follows(ticket, ticket.events[..count])
  decreases to - from
  claim ticket.used_by(to)
    == ticket.used_by(from)
      + if standing.is_stopped() { 0 } else { standing.calendar().open_count(from, to) }

  if from < to {
    used_between_events(ticket, count, standing, from, to - 1)
    events_by_is_prefix(ticket, count, to - 1)
    prove standing.is_stopped() == is_stopped_after(ticket.events[..count])
  }
}

proof fn late_between_events(ticket: Ticket, count: Int, from: Int, to: Int) {
  require ticket.opened <= from <= to and is_between_events(ticket, count, from, to)

  spec allowance = allowance_after(ticket.first_promise, ticket.events[..count])

  decreases to - from

  claim ticket.was_late_before(to)
    == (ticket.was_late_before(from) or (from < to and ticket.used_by(to - 1) > allowance))

  if from < to {
    late_between_events(ticket, count, from, to - 1)
    events_by_is_prefix(ticket, count, to - 1)
  }
}
