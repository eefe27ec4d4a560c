import ./samples { hour, london, tokyo, utc }
import ./ticket { Change }

// Opens a ticket in London on Monday, January 4, at 09:00. Times are a day in January and an hour.
fn ticket_with(events: [(Str, Change)]) -> Ticket {
  Ticket {
    id: "T-1",
    opened: january("04 09:00"),
    first_calendar: Frozen.of(london()),
    allowance: 8 * hour,
    events: events.map(((at, change)) => Event { at: january(at), change }),
  }
}

fn january(day_and_time: Str) -> Instant { utc("2027-01-{day_and_time}") }

test "overlapping holds are excluded once, until the last one ends" {
  held = ticket_with([
    ("04 10:00", :hold("customer")),
    ("04 11:00", :hold("supplier")),
    ("04 12:00", :release("customer")),
    ("04 14:00", :release("supplier")),
  ])
  expect read_timer(held, january("04 13:00")).used == hour
  expect read_timer(held, january("04 13:00")).standing.holds.keys() == ["supplier"]
  expect read_timer(held, january("04 14:00")).used == hour
  expect read_timer(held, january("04 14:00:01")).used == hour + 1
}

test "a move keeps the seconds used, and the rest follow the new hours" {
  moved = ticket_with([("04 12:00", :move(Frozen.of(tokyo())))])
  expect read_timer(moved, january("04 12:00")).used == 3 * hour
  expect read_timer(moved, january("04 17:00")).used == 3 * hour
  expect read_timer(moved, january("05 02:00")).used == 5 * hour
}

test "a move doesn't end a hold" {
  moved = ticket_with([
    ("04 10:00", :hold("customer")),
    ("04 12:00", :move(Frozen.of(tokyo()))),
    ("05 07:00", :release("customer")),
  ])
  expect read_timer(moved, january("05 12:00")).used == 2 * hour
}

test "nothing counts while a ticket is resolved" {
  reopened = ticket_with([("04 10:00", :resolve), ("06 16:00", :reopen)])
  expect read_timer(reopened, january("06 12:00")).used == hour
  expect read_timer(reopened, january("06 20:00")).used == 2 * hour
}
