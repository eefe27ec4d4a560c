// Replays a ticket's history, to find the time that it has used by some moment, and its deadline.
part timer_proofs

import ./calendar
import ./ticket { Event, Standing, Ticket, allowance_after, is_stopped_after }
import ./times { Instant, Seconds, TotalSeconds, first_instant, last_instant }

pub type Deadline =
  | reached(Instant)
  | ahead(Instant)       // if nothing more happens to the ticket
  | if_resumed(Instant)  // if every hold were to end now
  | after_year_9999
  | met  // The ticket was resolved with time to spare.

pub fn Deadline.moment(self) -> Instant? {
  match self {
    :reached(moment) | :ahead(moment) | :if_resumed(moment) => moment
    :after_year_9999 | :met => none
  }
}

// This stands in for a deadline that isn't a moment, and comes after every one that is.
pub const no_deadline = last_instant + 1

type TimeLeft = i128 where it >= first_instant - last_instant

pub data Reading {
  standing: Standing,
  used: Seconds,
  left: TimeLeft,  // This is negative once the ticket is late.
  is_late: Bool,
  was_late: Bool,  // at any earlier second
  deadline: Deadline,
}

// Reads the ticket's timer at `now`. Events at that very second have happened.
pub fn read_timer(ticket: Ticket, now: Instant) -> Reading {
  require ticket.opened <= now
  claim never panics
  claim terminates
  claim result.standing.follows(ticket, ticket.events_by(now))
  claim result.used == ticket.used_by(now) and result.used + result.left == ticket.allowance_at(now)
  claim result.is_late == (ticket.used_by(now) > ticket.allowance_at(now))
  claim result.was_late == ticket.was_late_before(now)
  claim is_right_deadline(result, ticket, now)

  // Nobody is charged for more time than has passed, or called late before the deadline shown.
  claim result.used <= now - ticket.opened
  claim if result.is_late { result.deadline is :reached(moment) and moment < now }

  // A deadline that lies ahead comes true, unless something more happens to the ticket.
  claim if result.deadline is :ahead(moment) and ticket.events.all(event => event.at <= now) {
    now < moment and ticket.runs_out_at(ticket.allowance_at(now), moment)
  }

  timer = replay(ticket, now)
  left = timer.allowance - timer.used
  deadline = timer.deadline(left, now)
  if deadline is :ahead(moment) {
    proof forecast_comes_true(ticket, timer.standing, now, moment)
  }

  Reading {
    standing: timer.standing,
    used: timer.used,
    left,
    is_late: left < 0,
    was_late: timer.was_late,
    deadline,
  }
}

spec fn is_right_deadline(reading: Reading, ticket: Ticket, now: Int) -> Bool {
  Reading { standing, left, .. } = reading
  is_waiting = left > 0 and not standing.is_resolved
  match reading.deadline {
    :reached(moment) =>
      left <= 0 and moment <= now and ticket.runs_out_at(ticket.allowance_at(now), moment)
    :ahead(moment) => is_waiting
      and standing.holds.is_empty()
      and standing.calendar().runs_out_at(now, left, moment)
    :if_resumed(moment) => is_waiting
      and not standing.holds.is_empty()
      and standing.calendar().runs_out_at(now, left, moment)
    :after_year_9999 => is_waiting and standing.calendar().open_count(now, last_instant) < left
    :met => left > 0 and standing.is_resolved
  }
}

// `allowance` is the one at the named moment, since a cut can put the deadline before its own row.
type Timer {
  allowance: TotalSeconds,
  standing: Standing,
  used: Seconds,
  ran_out: Instant?,
  was_late: Bool = false,
}

spec fn Timer.is_right_at(self, ticket: Ticket, now: Int) -> Bool {
  @used == ticket.used_by(now) and @was_late == ticket.was_late_before(now) and match @ran_out {
    some(moment) => @used >= @allowance and moment <= now and ticket.runs_out_at(@allowance, moment)
    none => @used < @allowance
  }
}

fn replay(ticket: Ticket, now: Instant) -> Timer {
  require ticket.opened <= now
  claim result.allowance == ticket.allowance_at(now) and result.is_right_at(ticket, now)
  claim result.standing.follows(ticket, ticket.events_by(now))

  past = ticket.events.partition_point(event => event.at <= now)
  allowances = ticket.allowances()
  var since = ticket.opened
  var timer = Timer {
    allowance: allowances[past],
    standing: Standing.at_opening(ticket.first_calendar, ticket.first_promise),
    used: 0,
    ran_out: if allowances[past] == 0 { since } else { none },
  }

  for index, event in ticket.events[..past] {
    invariant since == if index == 0 { ticket.opened } else { ticket.events[index - 1].at }
    invariant timer.standing.follows(ticket, ticket.events[..index])

    // The figures are right up to the last event that has been replayed.
    invariant timer.allowance == allowances[past] and timer.is_right_at(ticket, since)

    timer.run(Span {
      from: since,
      to: event.at,
      in_force: allowances[index],
      ticket: proof_only(ticket),
      count: proof_only(index),
    })

    timer.standing.apply(event.change)
    since = event.at
  }

  proof events_by_is_prefix(ticket, past, now)
  timer.run(Span {
    from: since,
    to: now,
    in_force: allowances[past],
    ticket: proof_only(ticket),
    count: proof_only(past),
  })

  timer
}

// A span of time in which nothing happens to a ticket, and the allowance that's in force during it.
// Only the proofs use `ticket`, and the `count` of its events that come before the span.
data Span {
  from: Instant,
  to: Instant,
  in_force: TotalSeconds,
  ticket: ProofOnly<Ticket>,
  count: ProofOnly<Size>,
} where from <= to

// Whether all of `from..to` comes after the first `count` events, and before the others.
spec fn is_between_events(ticket: Ticket, count: Int, from: Int, to: Int) -> Bool {
  0 <= count <= ticket.events.size
    and (count == 0 or ticket.events[count - 1].at <= from)
    and (count == ticket.events.size or to <= ticket.events[count].at)
}

spec fn Timer.is_at_start_of(self, span: Span) -> Bool {
  Span { from, to, in_force, ticket, count } = span
  ticket.opened <= from
    and is_between_events(ticket, count, from, to)
    and in_force == allowance_after(ticket.first_promise, ticket.events[..count])
    and @standing.follows(ticket, ticket.events[..count])
    and @is_right_at(ticket, from)
}

// Lets the span pass.
fn Timer.run(edit self, span: Span) {
  proved require @is_at_start_of(span)
  claim @is_right_at(span.ticket, span.to)
    and identical(@standing, old @standing)
    and @allowance == old @allowance

  // Between two events, the time used grows by the calendar's working time, or not at all.
  proof used_between_events(span.ticket, span.count, @standing, span.from, span.to)
  used = @used + @standing.counted_seconds(span.from, span.to)
  ran_out = if @used < @allowance <= used { @running_out_in(span) } else { @ran_out }
  @was_late = @was_late or @is_late_in(span, used)
  @ran_out = ran_out
  @used = used
}

// Returns the moment in the span at which the named moment's allowance is used up.
fn Timer.running_out_in(self, span: Span) -> Instant {
  proved require @is_at_start_of(span) and @used < @allowance <= span.ticket.used_by(span.to)
  claim result <= span.to and span.ticket.runs_out_at(@allowance, result)

  proof used_between_events(span.ticket, span.count, @standing, span.from, span.to)
  left = Int(@allowance - @used)
  moment =
    @standing.calendar().moment_after(span.from, left) else panic("that much time has passed")
  if span.to < moment {
    proof calendar.counts_add_up(@standing.calendar(), span.from, span.to, moment - 1)
  }

  proof used_between_events(span.ticket, span.count, @standing, span.from, moment)
  proof used_between_events(span.ticket, span.count, @standing, span.from, moment - 1)
  moment
}

// Whether the report for any second of the span would have said `LATE`. That goes by the allowance
// that was in force then. `used` is the time that's used by the span's end.
fn Timer.is_late_in(self, span: Span, used: Seconds) -> Bool {
  proved require @is_at_start_of(span) and used == span.ticket.used_by(span.to)
  claim span.ticket.was_late_before(span.to) == (@was_late or result)

  // The time used only grows, so a ticket that's late in any second of the span is late in the
  // last. That one starts at `to - 1`, and a report for it doesn't count the second itself.
  proof late_between_events(span.ticket, span.count, span.from, span.to)
  if span.from == span.to { return false }
  proof used_between_events(span.ticket, span.count, @standing, span.to - 1, span.to)
  used > span.in_force and used - @standing.counted_seconds(span.to - 1, span.to) > span.in_force
}

fn Timer.deadline(self, left: TimeLeft, now: Instant) -> Deadline {
  if @ran_out is some(moment) { return :reached(moment) }
  if @standing.is_resolved { return :met }
  if left > last_instant - now { return :after_year_9999 }
  moment = @standing.calendar().moment_after(now, Int(left)) else return :after_year_9999
  if @standing.holds.is_empty() { :ahead(moment) } else { :if_resumed(moment) }
}
