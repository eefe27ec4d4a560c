// A ticket's history, and where its events leave it.
import ./calendar { Calendar }
import ./promise { Priority, Promise }
import ./times { Instant, Seconds, TotalSeconds, last_instant }

// A hold and its release name the same reason. A resolution ends every hold that the ticket has.
pub type Change =
  | hold(Text)
  | release(Text)
  | move(Frozen<Calendar>)
  | resolve
  | reopen
  | allow(Promise)
  | extend(Seconds)

pub data Event { at: Instant, change: Change }

pub data Ticket {
  id: Text,
  opened: Instant,
  first_calendar: Frozen<Calendar>,
  first_promise: Promise,
  events: List<Event>,
}
  where every event in events { opened <= event.at },
    every later in 1..events.size { events[later - 1].at <= events[later].at }

// These say what a history means, one second at a time. The claims are stated in their terms.

pub spec fn is_held_for(events: [Event], reason: Text) -> Bool {
  last = events.last() else return false
  match last.change {
    :hold(held) if held == reason => true
    :release(released) if released == reason => false
    :resolve => false
    else => is_held_for(events[..events.size - 1], reason)
  }
}

// Whether the reason's last hold has had no release, even if a resolution has ended it.
pub spec fn is_unreleased(events: [Event], reason: Text) -> Bool {
  last = events.last() else return false
  match last.change {
    :hold(held) if held == reason => true
    :release(released) if released == reason => false
    else => is_unreleased(events[..events.size - 1], reason)
  }
}

pub spec fn is_resolved_after(events: [Event]) -> Bool {
  last = events.last() else return false
  match last.change {
    :resolve => true
    :reopen => false
    else => is_resolved_after(events[..events.size - 1])
  }
}

pub spec fn own_calendar_after(first: Frozen<Calendar>, events: [Event]) -> Frozen<Calendar> {
  last = events.last() else return first
  if last.change is :move(to) { to } else { own_calendar_after(first, events[..events.size - 1]) }
}

pub spec fn promise_after(first: Promise, events: [Event]) -> Promise {
  last = events.last() else return first
  if last.change is :allow(latest) { return latest }
  promise_after(first, events[..events.size - 1])
}

pub spec fn extensions_in(events: [Event]) -> Int {
  events.sum(event => if event.change is :extend(length) { length } else { 0 })
}

pub spec fn allowance_after(first: Promise, events: [Event]) -> Int {
  promise_after(first, events).length + extensions_in(events)
}

pub spec fn is_stopped_after(events: [Event]) -> Bool {
  is_resolved_after(events) or any reason: Text { is_held_for(events, reason) }
}

// A hold that was placed before a resolution never stops the clock after it: the events before
// that resolution might as well not have happened.
pub proof fn resolution_ends_holds(events: [Event], resolution: Int) {
  require 0 <= resolution < events.size and events[resolution].change is :resolve
  decreases events.size
  claim is_stopped_after(events) == is_stopped_after(events[resolution..])
  claim is_resolved_after(events) == is_resolved_after(events[resolution..])
  claim every reason: Text {
    is_held_for(events, reason) == is_held_for(events[resolution..], reason)
  }

  if resolution < events.size - 1 { resolution_ends_holds(events[..events.size - 1], resolution) }
}

// If no resolution finds a hold in force, each hold lasts just until its release.
pub proof fn holds_last_until_released(events: [Event], reason: Text) {
  require every index, event in events {
    if event.change is :resolve { not is_held_for(events[..index], reason) }
  }

  decreases events.size
  claim is_held_for(events, reason) == is_unreleased(events, reason)

  if not events.is_empty() { holds_last_until_released(events[..events.size - 1], reason) }
}

pub spec fn Ticket.events_by(self, second: Int) -> [Event] {
  @events.filter(event => event.at <= second)
}

pub spec fn Ticket.allowance_at(self, second: Int) -> Int {
  allowance_after(@first_promise, @events_by(second))
}

pub spec fn Ticket.priority_at(self, second: Int) -> Frozen<Priority>? {
  promise_after(@first_promise, @events_by(second)).priority
}

// The calendar that the clock follows.
pub spec fn Ticket.calendar_at(self, second: Int) -> Frozen<Calendar> {
  @priority_at(second)?.calendar else own_calendar_after(@first_calendar, @events_by(second))
}

pub spec fn Ticket.counts(self, second: Int) -> Bool {
  not is_stopped_after(@events_by(second)) and @calendar_at(second).is_open(second)
}

pub spec fn Ticket.used_by(self, moment: Int) -> Int {
  range_list(@opened, moment).count(second => @counts(second))
}

pub spec fn Ticket.is_late_at(self, moment: Int) -> Bool {
  @used_by(moment) > @allowance_at(moment)
}

pub spec fn Ticket.was_late_before(self, moment: Int) -> Bool {
  any second in @opened..moment { @is_late_at(second) }
}

// Whether this is the first moment by which the whole of an allowance has been used.
pub spec fn Ticket.runs_out_at(self, allowance: Int, moment: Int) -> Bool {
  @opened <= moment
    and @used_by(moment) == allowance
    and (moment == @opened or @used_by(moment - 1) < allowance)
}

pub spec fn Ticket.is_resolved_at(self, second: Int) -> Bool {
  is_resolved_after(@events_by(second))
}

// The time that would be used by a moment, if every hold ended at `now` and nothing more happened.
pub spec fn Ticket.forecast_used_by(self, moment: Int, now: Int) -> Int {
  if moment <= now { return @used_by(moment) }
  @used_by(now) + if @is_resolved_at(now) { 0 } else { @calendar_at(now).open_count(now, moment) }
}

// The deadline as it stands at `now`, unless it's met or after the year 9999.
pub spec fn Ticket.due_at(self, now: Int) -> Int? { @due_before(last_instant + 1, now) }

spec fn Ticket.due_before(self, end: Int, now: Int) -> Int? {
  decreases end - @opened
  claim if result is some(due) {
    @opened <= due < end and @forecast_used_by(due, now) >= @allowance_at(now)
  }

  claim every moment in @opened..(result else end) {
    @forecast_used_by(moment, now) < @allowance_at(now)
  }

  if end <= @opened { return none }
  if @due_before(end - 1, now) is some(earlier) { return earlier }
  if @forecast_used_by(end - 1, now) >= @allowance_at(now) { end - 1 } else { none }
}

// Whether the two histories are the same up to `now`. After it, each may have any events, or none.
pub spec fn Ticket.agrees_until(self, other: Ticket, now: Int) -> Bool {
  @id == other.id
    and @opened == other.opened
    and @first_calendar == other.first_calendar
    and @first_promise == other.first_promise
    and @events_by(now) == other.events_by(now)
}

// Returns the allowance at the opening, and after each event.
pub fn Ticket.allowances(self) -> List<TotalSeconds> {
  claim result.size == @events.size + 1
  claim every count, allowance in result {
    allowance == allowance_after(@first_promise, @events[..count])
  }

  var length = @first_promise.length, extensions: TotalSeconds = 0
  var allowances: List<TotalSeconds> = List.filled(@events.size + 1, length)
  for index, event in @events {
    invariant length == promise_after(@first_promise, @events[..index]).length
    invariant extensions == extensions_in(@events[..index])

    // No list has enough events for the total to overflow.
    invariant extensions <= index * Int.max_value()

    if event.change is :allow(latest) { length = latest.length }
    if event.change is :extend(added) { extensions += added }
    allowances[index + 1] = extensions + length
  }

  allowances
}

// This is much cheaper than reading the ticket's timer.
pub fn Ticket.standing_at(self, now: Instant) -> Standing {
  claim result.follows(self, @events_by(now))

  var standing = Standing.at_opening(@first_calendar, @first_promise)
  for index, event in @events {
    invariant standing.follows(self, @events[..index].filter(earlier => earlier.at <= now))

    if event.at <= now { standing.apply(event.change) }
  }

  standing
}

// Where a ticket stands between two events.
pub data Standing {
  own_calendar: Frozen<Calendar>,
  priority: Frozen<Priority>?,
  holds: Set<Text> = Set(),
  is_resolved: Bool = false,
}

pub fn Standing.at_opening(calendar: Frozen<Calendar>, promise: Promise) -> Standing {
  Standing { own_calendar: calendar, priority: promise.priority }
}

pub spec fn Standing.follows(self, ticket: Ticket, events: [Event]) -> Bool {
  @own_calendar == own_calendar_after(ticket.first_calendar, events)
    and @priority == promise_after(ticket.first_promise, events).priority
    and @has_stops_of(events)
}

pub spec fn Standing.has_stops_of(self, events: [Event]) -> Bool {
  @is_resolved == is_resolved_after(events)
    and every reason: Text { @holds.has(reason) == is_held_for(events, reason) }
}

// The calendar that the clock follows.
pub fn Standing.calendar(self) -> Frozen<Calendar> { @priority?.calendar else @own_calendar }

pub fn Standing.is_stopped(self) -> Bool { @is_resolved or not @holds.is_empty() }

pub fn Standing.counted_seconds(self, from: Instant, to: Instant) -> Seconds {
  require from <= to
  claim result == if @is_stopped() { 0 } else { @calendar().open_count(from, to) }

  if @is_stopped() { 0 } else { @calendar().open_seconds(from, to) }
}

pub fn Standing.apply(edit self, change: Change) {
  match change {
    :hold(reason) => _ = @holds.add(reason)
    :release(reason) => _ = @holds.swap_remove(reason)
    :move(calendar) => @own_calendar = calendar
    :resolve => {
      @is_resolved = true
      @holds = Set()
    }
    :reopen => @is_resolved = false
    :allow(latest) => @priority = latest.priority
    :extend(_) => {}
  }
}
