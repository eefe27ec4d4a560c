import ./promise { Promise }
import ./samples { hour, london, tokyo, utc }
import ./ticket { Change }

// Opens a ticket in London on Monday, January 4, at 09:00. Times are a day in January and an hour.
fn ticket_with(events: [(Str, Change)]) -> Ticket {
  Ticket {
    id: "T-1",
    opened: january("04 09:00"),
    first_calendar: Frozen.of(london()),
    first_promise: Promise { length: 8 * hour },
    events: events.map(((at, change)) => Event { at: january(at), change }),
  }
}

fn january(day_and_time: Str) -> Instant { utc("2027-01-{day_and_time}") }

test "overlapping holds are excluded once, until the last one ends" {
  held = ticket_with([
    ("04 10:00", :hold("customer")),
    ("04 11:00", :hold("supplier")),
    ("04 12:00", :release("customer")),
    ("04 14:00", :release("supplier")),
  ])
  expect read_timer(held, january("04 13:00")).used == hour
  expect read_timer(held, january("04 13:00")).standing.holds.keys() == ["supplier"]
  expect read_timer(held, january("04 14:00")).used == hour
  expect read_timer(held, january("04 14:00:01")).used == hour + 1
}

test "a move keeps the seconds used, and the rest follow the new hours" {
  moved = ticket_with([("04 12:00", :move(Frozen.of(tokyo())))])
  expect read_timer(moved, january("04 12:00")).used == 3 * hour
  expect read_timer(moved, january("04 17:00")).used == 3 * hour
  expect read_timer(moved, january("05 02:00")).used == 5 * hour
}

test "a move doesn't end a hold" {
  moved = ticket_with([
    ("04 10:00", :hold("customer")),
    ("04 12:00", :move(Frozen.of(tokyo()))),
    ("05 07:00", :release("customer")),
  ])
  expect read_timer(moved, january("05 12:00")).used == 2 * hour
}

test "nothing counts while a ticket is resolved" {
  reopened = ticket_with([("04 10:00", :resolve), ("06 16:00", :reopen)])
  expect read_timer(reopened, january("06 12:00")).used == hour
  expect read_timer(reopened, january("06 20:00")).used == 2 * hour
}

test "a ticket isn't late until a second more than its allowance is counted" {
  plain = ticket_with([])
  at_dawn = read_timer(plain, january("05 09:00"))
  expect at_dawn.left == 0 and not at_dawn.is_late
  expect at_dawn.deadline == :reached(january("04 17:00"))

  a_second_later = read_timer(plain, january("05 09:00:01"))
  expect a_second_later.left == -1 and a_second_later.is_late
  expect a_second_later.deadline == :reached(january("04 17:00"))
}

test "a deadline knows nothing of later events" {
  moved = ticket_with([("04 12:00", :move(Frozen.of(tokyo())))])
  expect read_timer(moved, january("04 11:59:59")).deadline == :ahead(january("04 17:00"))
  expect read_timer(moved, january("04 12:00")).deadline == :ahead(january("05 05:00"))
}

test "during a hold, the deadline is the one that resuming now would give" {
  held = ticket_with([("04 10:00", :hold("customer"))])
  expect read_timer(held, january("06 12:00")).deadline == :if_resumed(january("07 11:00"))
}

test "a deadline that was reached stays where it was" {
  change: Change = each(:hold("customer"), :move(Frozen.of(tokyo())), :resolve)
  overdue = read_timer(ticket_with([("05 10:00", change)]), january("08 12:00"))
  expect overdue.is_late and overdue.deadline == :reached(january("04 17:00"))
}

test "a ticket that's resolved in time is never late" {
  expect read_timer(ticket_with([("04 16:00", :resolve)]), january("29 12:00")).deadline == :met
  expect not read_timer(ticket_with([("04 17:00", :resolve)]), january("29 12:00")).is_late
}

test "the least and the greatest allowance" {
  now = january("04 09:00")
  immediate = Ticket { ..ticket_with([]), first_promise: Promise { length: 0 } }
  expect read_timer(immediate, now).deadline == :reached(now)
  endless = Ticket { ..ticket_with([]), first_promise: Promise { length: Int.max_value() } }
  expect read_timer(endless, now).deadline == :after_year_9999
}

test "extensions add up exactly, however large they are" {
  greatest = Int.max_value()
  extended = ticket_with([("04 10:00", :extend(greatest)), ("04 10:00", :extend(greatest))])
  reading = read_timer(extended, january("04 10:00"))
  expect times.format_length(reading.left) == "5124095576030438:00:14"
  expect reading.deadline == :after_year_9999
}

test "an extension leaves a mark only if it comes after the first second that's late" {
  (at, was_late) =
    each(("04 17:00", false), ("05 09:00", false), ("05 09:00:01", false), ("05 09:00:02", true))
  expect read_timer(ticket_with([(at, :extend(hour))]), january("05 09:30")).was_late == was_late
}

test "one second too many leaves a mark, though the clock has stopped since" {
  cut: Change = :allow(Promise { length: 8 * hour - 1 })
  stop: Change = each(:hold("customer"), :resolve, :extend(0))
  raised = ticket_with([("04 10:00", cut), ("04 17:00", stop), ("04 17:00:01", :extend(hour))])
  reading = read_timer(raised, january("04 18:00"))
  expect reading.was_late and not reading.is_late
}
