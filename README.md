# ticket-timer

Works out each support ticket's working time used, time left and deadline, for any moment that you
name. It handles regional calendars, overlapping holds, moves from one calendar to another,
priorities and extensions.

    stet build -o tmp/ticket-timer
    tmp/ticket-timer -c examples/calendars.txt examples/tickets.csv --at 2027-03-25T15:00Z

prints

    Ticket  Calendar     Used      Left  Late  Deadline                                  Clock
    T-1     london    2:00:00   6:00:00  no    2027-03-30 13:00:00+01:00                 running
    T-2     london    1:00:00   7:00:00  no    2027-03-30 14:00:00+01:00 if resumed now  on hold: supplier
    T-3     tokyo     3:00:00   5:00:00  no    2027-03-26 15:00:00+09:00                 out of hours
    T-4     london    8:00:00  -4:00:00  LATE  2027-03-25 11:00:00Z                      running
    T-5     tokyo     4:00:00   0:30:00  no    met                                       resolved

    At 2027-03-25 15:00:00Z: 5 tickets, 1 late.

Without `--at`, the report is for the present. You can repeat `-c`, and name several ticket files.
Every time, here and in the files, needs an offset or `Z`, and may leave out its seconds.

Left, `LATE` and Deadline go by the allowance in force at the named moment. The deadline is the
first moment at which the whole of it is used, in the local time of the calendar that the clock now
follows. Events after the named second play no part. A ticket on hold has no fixed deadline, so it
shows the one that it would have if every hold ended at that moment. A deadline that has been
reached stays put, unless the allowance changes. `met` means that the ticket is resolved and has
time left. `earlier` means that it isn't late now, but a report for some earlier second would have
said `LATE`. The last line counts those apart from the late ones.

The exit code is 0 for a report, even with late tickets, 1 for a mistake in a file, 2 for a wrong
command line or a file that can't be read, and 3 if the report couldn't be written. A closed pipe,
as with `| head`, ends it quietly with 141.

## What's due next

For a handover, `--due-within LENGTH` leaves out the tickets that you needn't worry about:

    tmp/ticket-timer -c examples/calendars.txt examples/tickets.csv --at 2027-03-25T15:00Z \
      --due-within 16h

prints

    Ticket  Calendar     Used      Left  Late  Deadline                   Clock
    T-4     london    8:00:00  -4:00:00  LATE  2027-03-25 11:00:00Z       running
    T-3     tokyo     3:00:00   5:00:00  no    2027-03-26 15:00:00+09:00  out of hours

    At 2027-03-25 15:00:00Z: 2 tickets, 1 late, 3 not shown.

The window ends LENGTH after the named moment, in ordinary time and not working time. LENGTH is
written like `8h`, `1h30m` or `0h`, and can't be a priority's name.

A ticket is left out if it's resolved within its allowance, or due after the window ends. A deadline
at the very end is inside the window, and "after the year 9999" never is. A ticket on hold goes by
the deadline that it shows. But one that's marked `earlier` is always listed, as a `LATE` one is, so
that no change of allowance hides a missed deadline.

Unresolved tickets come first, and then resolved ones. Each group has its earliest deadline first,
whatever the offsets, and ties keep the full report's order. The last line counts the listed
tickets, and then any that were left out.

## Calendars

    calendar london
      hours mon-fri 09:00-12:30 13:30-17:00
      hours sat,sun 22:00-06:00      # These run into the next morning.
      holiday 2027-03-26 2027-03-29  # Easter
      offset +00:00
      offset +01:00 from 2027-03-28T01:00Z
      offset +00:00 from 2027-10-31T01:00Z

Hours and holidays are local, on the 24-hour clock, and a whole day is `00:00-24:00`. A calendar
needs some hours, and one `offset` with no `from`, which applies before the dated ones. The last
offset lasts forever, so list clock changes and holidays as far ahead as your deadlines reach.

If a calendar's latest holiday or offset change is in an earlier year than the named moment, and an
unresolved ticket follows it at that moment, you get one line on standard error:

    ticket-timer: warning: calendar `london` has no holiday or offset change after 2027

The report and the exit code stay the same, and `--due-within` makes no difference. A moment's year
goes by universal time, and a calendar with no dates never warns. **One date in a year is enough to
silence the warning**, so it can't tell you that the rest of that year's dates are missing.

Each span starts on the days that its line names. So a night shift with a break takes two lines,
such as `hours mon-fri 22:00-02:00` and `hours tue-sat 03:00-06:00`.

A span that starts earlier than the one before it on the same line is a mistake, which catches an
afternoon on the 12-hour clock, as in `09:00-12:30 01:30-05:00`. Spans may overlap, and separate
lines may be in any order. A span by itself can't be checked, so **a lone `09:00-05:00` is a shift
of 20 hours**.

## Priorities

    priority normal 8h
    priority urgent 4h on always

These lines may stand anywhere in any calendar file. A name is one case-sensitive word that isn't a
length or a lone `-`. If any priority is defined, the report has a Priority column, with `-` for a
ticket that has none.

While a ticket's priority has `on`, its clock follows that calendar, and the Calendar column shows
it. The clock goes back to the ticket's own calendar, from `open` or the latest `move`, when its
priority no longer names one.

When a promise changes, give it a new priority's name, such as `normal-2028`, and keep the old line.
Editing a priority changes every ticket that ever had it, and can erase a missed deadline.

## Ticket histories

These are CSV files. Rows can be in any order, except that a ticket's events with the same time have
to be in the order in which they happened. So an export with the newest row first has to be
reversed, with its header kept on top. Other columns are ignored.

    ticket,time,event,calendar,allowance,reason
    T-9,2027-03-24T09:00Z,open,london,7h30m,
    T-9,2027-03-24T10:00Z,hold,,,customer
    T-9,2027-03-24T12:00Z,release,,,customer

Write an export under another name, and rename it into place once it's finished. One that's still
being written can pass for a whole file, and give a report with tickets missing.

| Event | Fills in | Meaning |
|-|-|-|
| `open` | calendar, allowance | Starts the clock. An allowance is a priority's name, or a length like `8h`, `90m` or `1h30m15s`. |
| `hold` | reason | Stops the clock. Holds that overlap need different reasons. |
| `release` | reason | Ends the hold with that reason, unless a resolution already has. |
| `move` | calendar | The remaining time follows that calendar. |
| `resolve` | | Stops the clock until the ticket is reopened, and ends every hold that it has. |
| `reopen` | | Carries on from the time already used, unless it has been held since. |
| `allow` | allowance | Replaces the ticket's priority and length. A plain length leaves it with no priority. |
| `extend` | allowance | Adds a length, and never a priority. Extensions add up, and outlast any `allow`. |

An `extend` with the same ticket, time and length as another is a mistake, in any file and however
they're written, since it's probably one row that was read twice. The message names the row that was
read later, and says where the other is. To give both, write one row with their sum.

A cell in one of these six columns has to stay on one line, so that stray quotes can't hide rows in
it. Other columns may span lines, as notes do, and stray quotes there can't be told from a note. If
one starts a cell in such a column and another ends a later one, the rows between are read as part
of the note, and **are missing from the report with no warning**.

A mistake of quoting is named by the line on which its row, or the header, begins. If it only shows
further down, the message mentions that line too. But a quote that ends a line of the last column's
note ends the row, so if the note goes on, its next line is the one that's named.

## An escalation

This ticket uses an hour on Friday. On Saturday it becomes urgent, which allows 4 hours in all and
runs round the clock, so it's due at 13:00. An hour after that, the customer agrees to 2 more.

    ticket,time,event,calendar,allowance,reason
    T-6,2027-03-19T16:00Z,open,london,normal,
    T-6,2027-03-20T10:00Z,allow,,urgent,
    T-6,2027-03-20T14:00Z,extend,,2h,

The extension moves the deadline, but doesn't hide that one was missed:

    tmp/ticket-timer -c examples/calendars.txt -c examples/priorities.txt \
      examples/escalation.csv --at 2027-03-20T14:30Z

prints

    Ticket  Calendar  Priority     Used     Left  Late     Deadline              Clock
    T-6     always    urgent    5:30:00  0:30:00  earlier  2027-03-20 15:00:00Z  running

    At 2027-03-20 14:30:00Z: 1 ticket, 0 late, 1 late earlier.

## What's proved, and what's tested

The proofs assume that Stet's own libraries keep their claims, and that memory doesn't run out.

Proved, for any bytes in the files:

- The program never crashes. Once the files are loaded, it always finishes making a report or
  finding a mistake.
- A file that isn't UTF-8 is refused, with the first line that isn't.
- No event is read from a row with a line break (LF or CR LF) in one of its six used cells.

Proved, for each ticket's rows once they've been read:

- They're put in time order, with none lost or repeated. Among rows with the same time, an opening
  is first, and the others keep the order in which they were read.
- They're accepted exactly when they begin with their only opening, resolutions and reopenings take
  turns, no hold is for a reason that's still in force, each release is the first since its reason
  was last held, and no two extensions have the same time and length. Otherwise the mistake names
  the earliest row that doesn't fit.
- The ticket has just the opening and the events that those rows give, with any fraction of a second
  dropped from their times.

Proved, for every calendar and history once they've been read:

- The time used is exactly the number of seconds in which the ticket was unresolved, had no hold,
  and was on a calendar that was open, by its hours, holidays and offset at that second. So
  overlapping holds are excluded once. The calendar is that of its priority at that second, if that
  names one, and otherwise its own. The weekly hours fall on the real days of the week.
- A hold that was placed before a resolution never stops the clock after it. If no hold is in force
  at any of a ticket's resolutions, each of its holds lasts until its release.
- No move, change of priority or allowance, or other event changes the time used before it.
- Events after the named second change no cell of the ticket's row.
- Time used and time left add up to the allowance: the length from the ticket's `open` or latest
  `allow`, plus its extensions so far. A ticket is late exactly when the time used exceeds that.
- The deadline is the first moment at which the allowance is used up, so a late ticket's is in the
  past. One that's still ahead comes true if nothing more happens to the ticket. During a hold, it's
  when the time left would run out, counting from the named moment.
- The full table has one row for each ticket that has been opened by the named moment, with the
  right Ticket, Calendar, Priority, Used and Left. Priority is `-` only if the ticket has none.
- A row says `LATE` exactly when its ticket is late, and `earlier` exactly when it isn't, but was at
  some earlier second. Both kinds are counted correctly.
- Once a ticket's row says `LATE`, it says `LATE` or `earlier` for every later moment, **given the
  same files**. The program remembers nothing between runs, so editing a priority or a calendar, or
  adding a backdated row, can erase a missed deadline.
- `--due-within` lists just the opened tickets that have ever been late, and those that are
  unresolved and due by the window's end. Each is listed once, with the same cells as in the full
  table. Unresolved tickets come first, each group is in order of deadline, and ties keep their
  order.
- The calendars that are checked for having run out are just those that an unresolved ticket follows
  at the named moment.

Only tested:

- Reading calendars, priorities and a row's cells, finding what a name stands for, and refusing
  mistakes in any of those with the right line number.
- That the message for a repeated extension says where the other one is.
- Refusing the other line breaks that could hide a row: one in a used column's heading or a blank
  row, and unusual ones, such as a lone CR.
- Gathering each ticket's rows from the files, and listing tickets in the order of their first rows.
  An `allow` or `extend` after the named second doesn't count as a first row.
- That the Deadline cell shows the deadline that was worked out, in the right local time, and that
  the Clock cell says the right thing.
- Printing the table and the last line: how lengths are written, which columns appear, their layout,
  and that each count has the right label.
- Finding a calendar's last year, comparing it with the named moment's, and printing the warning.
- Counting the tickets that are not shown, or not yet opened.
- The command line, the exit codes, and passing the files, the named moment and any window to the
  proved code. That includes giving the full table when there's no `--due-within`.

The whole path from files to report is compared with a slow model. It gets up to six tickets, whose
rows are shuffled over three files, at odd seconds and in any offset. They have priorities, cuts and
extensions. Its calendars keep to half hours. Each report is tried in full, and with windows that
end at each deadline ahead and a second before it. A script runs 100,000 tickets, with and without a
window, and one ticket with 100,000 changes of allowance, each of which takes under a second.
