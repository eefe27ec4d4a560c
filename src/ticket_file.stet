// Reads CSV files of ticket histories. README.md describes the format.
import csv
import time
import unicode
import ./calendar { Calendar }
import ./calendar_file { Definitions }
import ./mistake { Mistake, Place }
import ./promise { Promise }
import ./ticket { Change, Event, Standing, Ticket, is_held_for, is_resolved_after, is_unreleased }
import ./times { Instant, Seconds }

type Column = ticket | time | event | calendar | allowance | reason

// Which of the last three columns each kind of row fills. It has to leave the others empty, so that
// a new allowance on a move, say, isn't silently ignored.
table Kind | has_calendar: Bool | has_allowance: Bool | has_reason: Bool {
  open     | true               | true                | false
  hold     | false              | false               | true
  release  | false              | false               | true
  move     | true               | false               | false
  resolve  | false              | false               | false
  reopen   | false              | false               | false
  allow    | false              | true                | false
  extend   | false              | true                | false
}

type Entry = opening(calendar: Frozen<Calendar>, promise: Promise) | change(Change)
type Row { file_number: Size, place: Place, at: time.Timestamp, entry: Entry }

// The rows that have been read, by ticket. One ticket's rows may be spread over several files.
pub type Histories { files: List<Text>, rows: Map<Text, List<Row>> }
  claim every _, rows in @rows { not rows.is_empty() }

pub fn Histories.new() -> Histories { Histories { files: [], rows: Map() } }

pub fn Histories.add_file(edit self, defined: Definitions, file: Str, contents: [u8]) {
  claim terminates
  claim if succeeds { is_utf8(contents) }

  text = mistake.read_utf8(file, contents)
  @files.push(file)

  // `named_reader` would refuse any repeated name, even of a column that isn't used.
  var reader = csv.reader(text, ','), names = List<Text>()
  {
    _ = reader.next()
    names = read_header(reader.row, Place { file, line: reader.line })
    while reader.next() {
      place = Place { file, line: reader.line }
      if reader.row.size != names.size {
        fail place.mistake("a row has a different number of cells than the header")
      }

      refuse_hidden_rows(names, reader.row, place)
      if reader.row.all(content => content.is_blank()) { continue }
      cells = Cells { names, row: reader.row }
      id = cells.get(:ticket)
      if id.is_empty() { fail place.mistake("the row names no ticket") }
      row = read_row(cells, defined, @files.size, place)
      @rows.get_or_insert(id, []).push(row)
    }
  } catch csv.ParseError(e) {
    place = Place { file, line: reader.line }
    if e.line > place.line { refuse_hidden_rows(names, reader.row, place) }
    fail csv_mistake(e, place)
  }
}

// A stray quote's cell runs on to the next quote, which may be in a good row far below. So the
// mistake is where the row begins, and not where the reader stopped.
fn csv_mistake(error: csv.ParseError, row: Place) -> Mistake {
  what = "{error.kind.message()}"
  if error.line == row.line { return row.mistake(what) }

  // A lone CR is a mistake on its own line, with or without a stray quote.
  if error.kind == :bare_cr {
    stop = Place { ..row, line: error.line }
    return stop.mistake("{what}, in the row that begins on line {row.line}")
  }

  row.mistake("{what} on line {error.line}, so look for a stray quote from here to there")
}

// Returns the columns' names, in lower case. Each one that's used has to be there just once.
fn read_header(headings: [Text], place: Place) -> List<Text> {
  claim if succeeds {
    every column in Column.all { result.has(column.name) }
  }

  // Only the header needs this, since two rows that run together have too many cells.
  for line in headings.join(",").lines() { mistake.refuse_line_breaks(line, place) }

  names = headings.map(heading => unicode.trim(heading).lower_ascii())
  for column in Column.all {
    if not names.has(column.name) {
      fail place.mistake("the header has no `{column.name}` column")
    }

    if names.count(name => name == column.name) > 1 {
      fail place.mistake("the header has more than one `{column.name}` column")
    }
  }

  refuse_hidden_rows(names, headings, place)
  names
}

// Two stray quotes in a column make one cell of the rows between them. Only a column that isn't
// used may span lines, as notes do. The row may be one that was only partly read.
fn refuse_hidden_rows(names: [Text], row: [Text], place: Place) {
  claim if succeeds { are_used_cells_on_one_line(names, row) }

  for index, cell in row.first_items(names.size) {
    column = Column.from_name(names[index]) else continue

    // Pasted text often has an unusual break, which hides no row unless a row's commas are there.
    has_room_for_row = cell.bytes.count(byte => byte == ',') >= names.size - 1
    if cell.has('\n') or (has_room_for_row and cell.chars.any(mistake.is_unusual_break)) {
      fail place.mistake(
        "the `{column.name}` cell runs over more than one line, so look for a stray quote"
      )
    }
  }
}

// A row of a file whose header has every column.
type Cells { names: [Text], row: [Text] }
  where row.size == names.size, every column in Column.all { names.has(column.name) }
  claim are_used_cells_on_one_line(@names, @row)

spec fn are_used_cells_on_one_line(names: [Text], row: [Text]) -> Bool {
  every index in 0..min(names.size, row.size) {
    every column in Column.all {
      if names[index] == column.name { not row[index].has('\n') }
    }
  }
}

fn Cells.get(self, column: Column) -> Str {
  unicode.trim(@row[@names.find(column.name) else never])
}

fn read_row(cells: Cells, defined: Definitions, file_number: Size, place: Place) -> Row {
  at = times.parse_timestamp(cells.get(:time))
    else fail place.mistake("`{cells.get(:time)}` {times.not_a_time}")
  kind = read_kind(cells, place)
  entry: Entry = match kind {
    :open =>
      :opening(defined.calendar(cells.get(:calendar), place), read_promise(cells, defined, place))
    :hold => :change(:hold(cells.get(:reason)))
    :release => :change(:release(cells.get(:reason)))
    :move => :change(:move(defined.calendar(cells.get(:calendar), place)))
    :resolve => :change(:resolve)
    :reopen => :change(:reopen)
    :allow => :change(:allow(read_promise(cells, defined, place)))
    :extend => :change(:extend(read_length(cells, place)))
  }

  Row { file_number, place, at, entry }
}

fn read_kind(cells: Cells, place: Place) -> Kind {
  word = cells.get(:event)
  kind = Kind.from_name(word.lower_ascii()) else fail place.mistake(
    "`{word}` isn't one of open, hold, release, move, resolve, reopen, allow and extend"
  )
  details = [
    (Column.calendar, kind.has_calendar),
    (Column.allowance, kind.has_allowance),
    (Column.reason, kind.has_reason),
  ]
  for (column, is_needed) in details {
    if cells.get(column).is_empty() == is_needed {
      state = if is_needed { "filled in" } else { "empty" }
      fail place.mistake("for `{kind.name}`, the {column.name} has to be {state}")
    }
  }

  kind
}

fn read_length(cells: Cells, place: Place) -> Seconds {
  text = cells.get(:allowance)
  times.parse_length(text) else fail place.mistake("`{text}` {times.not_a_length}")
}

fn read_promise(cells: Cells, defined: Definitions, place: Place) -> Promise {
  text = cells.get(:allowance)
  if times.parse_length(text) is some(length) { return Promise { length } }
  defined.priorities.get(text) else fail place.mistake(
    "`{text}` isn't an allowance, such as 8h or 1h30m, or a priority's name"
  )
}

// Returns the tickets in the order of their first rows.
pub fn Histories.tickets(self) -> List<Ticket> {
  claim terminates
  claim succeeds == every _, rows in @rows { makes_sense(in_time_order(rows)) }
  claim if succeeds {
    result.size == @rows.size and every index, entry in @rows.entry_list() {
      is_ticket_of(result[index], entry.key, in_time_order(entry.value))
    }
  }

  // No extension is counted twice because its row was read twice.
  claim if succeeds {
    every _, rows in @rows { has_each_extension_once(in_time_order(rows)) }
  }

  @rows.map((id, rows) => assemble(id, rows))
}

// Returns the tickets in the order in which the report for `now` lists them. That's the order of
// their first rows, but a later change of allowance isn't counted, since it has to alter nothing.
pub fn Histories.listed_at(self, now: Instant) -> List<Ticket> {
  claim terminates
  claim succeeds == every _, rows in @rows { makes_sense(in_time_order(rows)) }
  claim if succeeds { is_permutation(result, @tickets()) }

  tickets = @tickets()
  if not @rows.any((_, rows) => rows[0].changes_allowance_after(now)) { return tickets }
  in_order_of(@rows.map((_, rows) => position(rows, now)), tickets)
}

fn in_order_of(positions: [(Size, Int)], tickets: [Ticket]) -> List<Ticket> {
  require positions.size == tickets.size
  claim is_permutation(result, tickets)

  var pairs = List.filled_by(tickets.size, index => (positions[index], tickets[index]))
  spec unsorted = pairs
  prove identical(unsorted.map(pair => pair.1), tickets)
  pairs.sort_by(pair => pair.0)
  pairs.map(pair => pair.1)
}

// Says where a ticket's first row is, among those that count toward the order.
fn position(rows: [Row], now: Instant) -> (Size, Int) {
  proved require not rows.is_empty() and makes_sense(in_time_order(rows))

  // The opening always counts.
  prove in_time_order(rows)[0].entry is :opening(_, _) and rows.has(in_time_order(rows)[0])
  first = rows.first_where(row => not row.changes_allowance_after(now)) else never
  (first.file_number, first.place.line)
}

fn Row.changes_allowance_after(self, now: Instant) -> Bool {
  @entry is :change(:allow(_) | :extend(_)) and times.instant_of(@at) > now
}

// A history is one ticket's rows, in time order. Each row but the opening is an event.
spec fn events_of(history: [Row]) -> [Event] {
  last = history.last() else return []
  earlier = events_of(history[..history.size - 1])
  :change(change) = last.entry else return earlier
  earlier + [Event { at: last.at.to_parts().0, change }]
}

spec fn is_extended_at(history: [Row], at: (Int, Int), length: Int) -> Bool {
  any row in history {
    row.at.to_parts() == at and row.entry is :change(:extend(added)) and added == length
  }
}

spec fn can_follow(row: Row, earlier: [Row]) -> Bool {
  :change(change) = row.entry else return earlier.is_empty()
  events = events_of(earlier)
  not earlier.is_empty() and match change {
    :hold(reason) => not is_held_for(events, reason)
    :release(reason) => is_unreleased(events, reason)
    :move(_) | :allow(_) => true
    :extend(length) => not is_extended_at(earlier, row.at.to_parts(), length)
    :resolve => not is_resolved_after(events)
    :reopen => is_resolved_after(events)
  }
}

spec fn makes_sense(history: [Row]) -> Bool {
  every index, row in history { can_follow(row, history[..index]) }
}

spec fn has_each_extension_once(history: [Row]) -> Bool {
  every index, row in history {
    if row.entry is :change(:extend(_)) {
      every other in history[..index] {
        other.at.to_parts() != row.at.to_parts() or other.entry != row.entry
      }
    }
  }
}

spec fn is_ticket_of(ticket: Ticket, id: Str, history: [Row]) -> Bool {
  first = history.first() else return false
  :opening(calendar, promise) = first.entry else return false
  ticket.id == id
    and ticket.opened == first.at.to_parts().0
    and ticket.first_calendar == calendar
    and ticket.first_promise == promise
    and ticket.events == events_of(history)
}

spec fn comes_before(a: Row, b: Row) -> Bool {
  (a_seconds, a_nanos) = a.at.to_parts()
  (b_seconds, b_nanos) = b.at.to_parts()
  gap = (b_seconds - a_seconds) * 1_000_000_000 + b_nanos - a_nanos
  gap > 0 or (gap == 0 and a.entry is :opening(_, _) and b.entry is :change(_))
}

// Rows with the same time stay in the order in which they were read, after the opening.
fn in_time_order(rows: [Row]) -> List<Row> {
  claim is_permutation(result, rows)
  claim result.sorted((a, b) => comes_before(a, b))
  claim keeps_ties(result, rows, (a, b) => comes_before(a, b))

  rows.sorted_by(row => (row.at.to_parts(), row.entry is :change(_)))
}

fn assemble(id: Str, rows: [Row]) -> Ticket {
  require not rows.is_empty()
  spec history = in_time_order(rows)
  claim succeeds == makes_sense(history)
  claim if succeeds { is_ticket_of(result, id, history) }

  // No row is lost, and none is counted twice.
  claim if succeeds { 1 + result.events.size == rows.size }

  // The mistake names the first row that makes no sense.
  claim if fails Mistake { place, .. } {
    any index, row in history {
      row.place == place and makes_sense(history[..index]) and not can_follow(row, history[..index])
    }
  }

  in_order = in_time_order(rows)
  first = in_order[0]
  :opening(first_calendar, first_promise) =
    first.entry else fail first.place.mistake("{id} hasn't been opened by then")

  var standing = Standing { own_calendar: first_calendar, priority: first_promise.priority }
  var events = List<Event>()
  var ended = Set<Text>()  // The reasons of holds that a resolution ended, until they're released.
  var extensions = Map<((Int, Int), Seconds), Place>()  // These go by their exact time and length.
  for index in 1..in_order.size {
    invariant makes_sense(in_order[..index]) and events == events_of(in_order[..index])
    invariant events.size == index - 1
    invariant standing.has_stops_of(events)
    invariant every reason: Text {
      is_unreleased(events, reason) == (standing.holds.has(reason) or ended.has(reason))
    }

    invariant every at: (Int, Int), length: Seconds {
      extensions.has((at, length)) == is_extended_at(in_order[..index], at, length)
    }

    row = in_order[index]
    :change(change) =
      row.entry else fail row.place.mistake("{id} was already opened at {first.place.describe()}")
    if objection(standing, ended, change) is some(why) { fail row.place.mistake("{id} {why}") }
    if change is :extend(length) {
      key = (row.at.to_parts(), length)
      if extensions.get(key) is some(other) { fail repeated_extension(id, row.place, other) }
      extensions[key] = row.place
    }

    if change is :resolve { ended.add_all(standing.holds) }
    if change is :release(reason) { ended.swap_remove(reason) }
    standing.apply(change)
    events.push(Event { at: times.instant_of(row.at), change })
  }

  Ticket { id, opened: times.instant_of(first.at), first_calendar, first_promise, events }
}

fn repeated_extension(id: Str, place: Place, other: Place) -> Mistake {
  hint = if place == other { ", so is that file named twice?" } else { "" }
  place.mistake("{id} already has this extension at {other.describe()}{hint}")
}

// Says why a change makes no sense, which suggests that a row is missing, repeated or mistyped.
fn objection(standing: Standing, ended: Set<Text>, change: Change) -> Text? {
  match change {
    :hold(reason) if standing.holds.has(reason) => "is already on hold for `{reason}`"
    :release(reason) if not standing.holds.has(reason) and not ended.has(reason) =>
      "isn't on hold for `{reason}`"
    :resolve if standing.is_resolved => "is already resolved"
    :reopen if not standing.is_resolved => "isn't resolved, so it can't be reopened"
    else => none
  }
}
