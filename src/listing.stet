// Puts the tickets in the order in which the full report lists them.
import ./history { Histories, Row, in_time_order, makes_sense }
import ./ticket { Ticket }
import ./times { Instant }

// Where a row comes in all that was read.
data Position { file_number: Size, line: Int }

Position is Ordered

// Returns the tickets in the order in which the report for `now` lists them. That's the order of
// their first rows, but a later change of allowance isn't counted, since it has to alter nothing.
pub fn listed_at(histories: Histories, now: Instant) -> List<Ticket> {
  claim terminates
  claim succeeds == every _, rows in histories.rows { makes_sense(in_time_order(rows)) }
  claim if succeeds { is_permutation(result, histories.tickets()) }

  tickets = histories.tickets()

  // They're already in the order of their first rows. Nearly always those all count, and this saves
  // copying and sorting every ticket.
  if not histories.rows.any((_, rows) => changes_allowance_after(rows[0], now)) { return tickets }
  in_order_of(histories.rows.map((_, rows) => position(rows, now)), tickets)
}

fn in_order_of(positions: [Position], tickets: [Ticket]) -> List<Ticket> {
  require positions.size == tickets.size
  claim is_permutation(result, tickets)

  var pairs = List.filled_by(tickets.size, index => (positions[index], tickets[index]))
  spec unsorted = pairs
  prove identical(unsorted.map(pair => pair.1), tickets)
  pairs.sort_by(pair => pair.0)
  pairs.map(pair => pair.1)
}

// Says where a ticket's first row is, among those that count toward the order.
fn position(rows: [Row], now: Instant) -> Position {
  proved require not rows.is_empty() and makes_sense(in_time_order(rows))

  // The opening always counts.
  prove in_time_order(rows)[0].entry is :opening(_, _) and rows.has(in_time_order(rows)[0])
  first = rows.first_where(row => not changes_allowance_after(row, now)) else never
  Position { file_number: first.file_number, line: first.place.line }
}

fn changes_allowance_after(row: Row, now: Instant) -> Bool {
  row.entry is :change(:allow(_) | :extend(_)) and times.instant_of(row.at) > now
}
