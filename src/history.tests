import ./samples { header }
import ./ticket_file { complaint, opening, read_tickets }

test "within a second, fractions decide the order, and then the file does" {
  tickets = read_tickets([
    """
      {header}
      {opening}
      A,2027-01-04T10:00:00.7Z,release,,,customer
      A,2027-01-04T10:00:00.2Z,hold,,,customer
      A,2027-01-04T10:00:00.7Z,hold,,,customer
      """,
  ])
  expect tickets[0].events.map(event => event.change)
    == [:hold("customer"), :release("customer"), :hold("customer")]
}

// Gives the open ticket these events, all at once. The first is on line 3.
fn complaint_about(events: Str) -> Text {
  rows = events.words().map(event => {
    "A,2027-01-04T10:00Z,{event},,,{if event is "hold" | "release" { "parts" } else { "" }}"
  })

  complaint("{header}\n{opening}\n{rows.join("\n")}")
}

test "a hold that a resolution ended can be released once, or placed again" {
  expect complaint_about("hold resolve release reopen") == "accepted"
  expect complaint_about("hold resolve reopen resolve reopen release") == "accepted"
  expect complaint_about("hold resolve hold reopen release") == "accepted"

  not_held = "A isn't on hold for `parts`"
  expect complaint_about("resolve release") == "t:4: {not_held}"
  expect complaint_about("hold release resolve release") == "t:6: {not_held}"
  expect complaint_about("hold resolve release reopen release") == "t:7: {not_held}"
  expect complaint_about("hold resolve hold reopen hold") == "t:7: A is already on hold for `parts`"
}
