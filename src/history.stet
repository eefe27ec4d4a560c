// Checks that each ticket's rows make sense in time order, and makes a ticket of them.
import time
import ./calendar { Calendar }
import ./mistake { Mistake, Place }
import ./promise { Promise }
import ./ticket { Change, Event, Standing, Ticket, is_held_for, is_resolved_after, is_unreleased }
import ./times { Seconds }

pub type Entry = opening(calendar: Frozen<Calendar>, promise: Promise) | change(Change)
pub data Row { file_number: Size, place: Place, at: time.Timestamp, entry: Entry }

// The rows that have been read, by ticket. One ticket's rows may be spread over several files.
pub type Histories { pub readonly rows: Map<Text, List<Row>> }
  claim every _, rows in @rows { not rows.is_empty() }

pub fn Histories.new() -> Histories { Histories { rows: Map() } }

pub fn Histories.add(edit self, id: Str, take row: Row) { @rows.get_or_insert(id, []).push(row) }

// Returns the tickets in the order of their first rows.
pub fn Histories.tickets(self) -> List<Ticket> {
  claim terminates
  claim succeeds == every _, rows in @rows { makes_sense(in_time_order(rows)) }
  claim if succeeds {
    result.size == @rows.size and every index, entry in @rows.entry_list() {
      is_ticket_of(result[index], entry.key, in_time_order(entry.value))
    }
  }

  // No extension is counted twice because its row was read twice.
  claim if succeeds {
    every _, rows in @rows { has_each_extension_once(in_time_order(rows)) }
  }

  @rows.map((id, rows) => assemble(id, rows))
}

// A history is one ticket's rows, in time order. Each row but the opening is an event.
spec fn events_of(history: [Row]) -> [Event] {
  last = history.last() else return []
  earlier = events_of(history[..history.size - 1])
  :change(change) = last.entry else return earlier
  earlier + [Event { at: last.at.to_parts().0, change }]
}

spec fn is_extended_at(history: [Row], at: time.Timestamp, length: Int) -> Bool {
  any row in history {
    row.at == at and row.entry is :change(:extend(added)) and added == length
  }
}

spec fn can_follow(row: Row, earlier: [Row]) -> Bool {
  :change(change) = row.entry else return earlier.is_empty()
  events = events_of(earlier)
  not earlier.is_empty() and match change {
    :hold(reason) => not is_held_for(events, reason)
    :release(reason) => is_unreleased(events, reason)
    :move(_) | :allow(_) => true
    :extend(length) => not is_extended_at(earlier, row.at, length)
    :resolve => not is_resolved_after(events)
    :reopen => is_resolved_after(events)
  }
}

pub spec fn makes_sense(history: [Row]) -> Bool {
  every index, row in history { can_follow(row, history[..index]) }
}

spec fn has_each_extension_once(history: [Row]) -> Bool {
  every index, row in history {
    if row.entry is :change(:extend(_)) {
      every other in history[..index] { other.at != row.at or other.entry != row.entry }
    }
  }
}

spec fn is_ticket_of(ticket: Ticket, id: Str, history: [Row]) -> Bool {
  first = history.first() else return false
  :opening(calendar, promise) = first.entry else return false
  ticket.id == id
    and ticket.opened == first.at.to_parts().0
    and ticket.first_calendar == calendar
    and ticket.first_promise == promise
    and ticket.events == events_of(history)
}

spec fn comes_before(a: Row, b: Row) -> Bool {
  (a_seconds, a_nanos) = a.at.to_parts()
  (b_seconds, b_nanos) = b.at.to_parts()
  gap = (b_seconds - a_seconds) * 1_000_000_000 + b_nanos - a_nanos
  gap > 0 or (gap == 0 and a.entry is :opening(_, _) and b.entry is :change(_))
}

// Rows with the same time stay in the order in which they were read, after the opening.
pub fn in_time_order(rows: [Row]) -> List<Row> {
  claim is_permutation(result, rows)
  claim result.sorted((a, b) => comes_before(a, b))
  claim keeps_ties(result, rows, (a, b) => comes_before(a, b))

  rows.sorted_by(row => (row.at, row.entry is :change(_)))
}

fn assemble(id: Str, rows: [Row]) -> Ticket {
  require not rows.is_empty()
  spec history = in_time_order(rows)
  claim succeeds == makes_sense(history)
  claim if succeeds { is_ticket_of(result, id, history) }

  // No row is lost, and none is counted twice.
  claim if succeeds { 1 + result.events.size == rows.size }

  // The mistake names the first row that makes no sense.
  claim if fails Mistake { place, .. } {
    any index, row in history {
      row.place == place and makes_sense(history[..index]) and not can_follow(row, history[..index])
    }
  }

  in_order = in_time_order(rows)
  first = in_order[0]
  :opening(first_calendar, first_promise) =
    first.entry else fail first.place.mistake("{id} hasn't been opened by then")

  var checker = Checker { standing: Standing.at_opening(first_calendar, first_promise) }
  var events = List<Event>()
  for index in 1..in_order.size {
    invariant makes_sense(in_order[..index]) and events == events_of(in_order[..index])
    invariant events.size == index - 1
    invariant checker.has_seen(in_order[..index])

    row = in_order[index]
    :change(change) =
      row.entry else fail row.place.mistake("{id} was already opened at {first.place.describe()}")
    if checker.objection(change, row) is some(why) { fail row.place.mistake("{id} {why}") }
    checker.accept(change, row)
    events.push(Event { at: times.instant_of(row.at), change })
  }

  Ticket { id, opened: times.instant_of(first.at), first_calendar, first_promise, events }
}

// Two extensions are the same if their lengths are, and their times are to the nanosecond.
data Extension { at: time.Timestamp, length: Seconds }

// What has to be remembered of a ticket's earlier rows, to judge the next one.
type Checker {
  standing: Standing,
  ended_holds: Set<Text> = Set(),  // A resolution ended these, and their releases may still come.
  extensions: Map<Extension, Place> = Map(),
}

spec fn Checker.has_seen(self, history: [Row]) -> Bool {
  events = events_of(history)
  @standing.has_stops_of(events)
    and every reason: Text { is_unreleased(events, reason) == @awaits_release(reason) }
    and every extension: Extension {
      @extensions.has(extension) == is_extended_at(history, extension.at, extension.length)
    }
}

fn Checker.awaits_release(self, reason: Str) -> Bool {
  @standing.holds.has(reason) or @ended_holds.has(reason)
}

// Says why a row's change makes no sense, which suggests that a row is missing, repeated or
// mistyped.
fn Checker.objection(self, change: Change, row: Row) -> Text? {
  match change {
    :hold(reason) if @standing.holds.has(reason) => "is already on hold for `{reason}`"
    :release(reason) if not @awaits_release(reason) => "isn't on hold for `{reason}`"
    :resolve if @standing.is_resolved => "is already resolved"
    :reopen if not @standing.is_resolved => "isn't resolved, so it can't be reopened"
    :extend(length) if @extensions.get(Extension { at: row.at, length }) is some(other) => {
      hint = if row.place == other { ", so is that file named twice?" } else { "" }
      "already has this extension at {other.describe()}{hint}"
    }
    else => none
  }
}

fn Checker.accept(edit self, change: Change, row: Row) {
  match change {
    :resolve => @ended_holds.add_all(@standing.holds)
    :release(reason) => _ = @ended_holds.swap_remove(reason)
    :extend(length) => @extensions[Extension { at: row.at, length }] = row.place
    :hold(_) | :move(_) | :reopen | :allow(_) => {}
  }

  @standing.apply(change)
}
