# ticket-timer

A help desk promises to resolve each ticket within so many working hours, and this command tells its
manager when those hours run out. For any moment that you name, it reports each ticket's working
time used, time left and deadline. It allows for regional calendars, overlapping holds, moves from
one calendar to another, priorities and extensions.

Before you rely on a report, read [What can hide a late ticket](#what-can-hide-a-late-ticket).

## Making a report

The command reads two kinds of file. A [calendar file](#calendars) gives each region's weekly
opening hours, holidays and offsets from universal time. A [ticket file](#ticket-histories) is a CSV
file with a row for each thing that happened to a ticket, such as its opening or a hold. A ticket's
opening names its calendar and its *allowance*, which is the working time that it was promised.

The folder examples/ has files of both kinds. To build the command and try it on them, run this from
the top of the project:

    stet build -o tmp/ticket-timer
    tmp/ticket-timer -c examples/calendars.txt examples/tickets.csv --at 2027-03-25T15:00Z

It prints this report:

    Ticket  Calendar     Used      Left  Late  Deadline                                  Clock
    T-1     london    2:00:00   6:00:00  no    2027-03-30 13:00:00+01:00                 running
    T-2     london    1:00:00   7:00:00  no    2027-03-30 14:00:00+01:00 if resumed now  on hold: supplier
    T-3     tokyo     3:00:00   5:00:00  no    2027-03-26 15:00:00+09:00                 out of hours
    T-4     london    8:00:00  -4:00:00  LATE  2027-03-25 11:00:00Z                      running
    T-5     tokyo     4:00:00   0:30:00  no    met                                       resolved

    At 2027-03-25 15:00:00Z: 5 tickets, 1 late.

Without `--at`, the report is for the present. You can repeat `-c`, and name several ticket files.
Every time, here and in the files, needs an offset or `Z`, and may leave out its seconds.

Events after the named second play no part, so the report goes by the allowance in force then.

- **Used** is the working time that has counted, and **Left** is the rest of the allowance.
- **Late** says `LATE` if more than the allowance has been used. It says `earlier` if the ticket
  isn't late now, but a report for some earlier second would have said `LATE`. The last line counts
  those apart from the late ones.
- **Deadline** is the first moment at which the whole allowance is used, in the local time of the
  calendar that the clock now follows. Once it's reached it stays put, unless the allowance changes.
  A ticket on hold shows the deadline that it would have if every hold ended at the named moment.
  `met` means that the ticket is resolved and has time left.
- **Clock** says whether time is counting, or else why not.

The exit code is 0 for a report, even with late tickets, 1 for a mistake in a file, 2 for a wrong
command line or a file that can't be read, and 3 if the report couldn't be written. A closed pipe,
as with `| head`, ends it quietly with 141.

## What can hide a late ticket

The program refuses the mistakes that it can see. It can't see these, so they give a report that
looks good.

- **A calendar may be missing dates.** The last offset lasts forever, so list clock changes and
  holidays as far ahead as your deadlines reach. There's a [warning](#calendars) for a calendar that
  has run out, but one date in a year is enough to silence it, and a calendar with no dates never
  gets it.
- **Hours may be on the 12-hour clock.** A span by itself can't be checked, so a lone `09:00-05:00`
  is a shift of 20 hours.
- **The files may have changed.** The program remembers nothing between runs, so editing a priority
  or a calendar, or adding a backdated row, can erase a missed deadline. Editing a priority changes
  every ticket that ever had it. When a promise changes, give it a new priority's name, such as
  `normal-2028`, and keep the old line.
- **An export may have its newest row first.** A ticket's events with the same time are taken in the
  order of their rows, so reverse such a file, and keep its header on top.
- **An export may be unfinished.** One that's cut short or still being written can pass for a whole
  file, and give a report with tickets missing. Write it under another name, and rename it into
  place once it's finished.
- **Stray quotes may be taken for a note.** In a column that the program doesn't use, a cell may
  span lines. If one stray quote starts a cell there and another ends a later one, the rows between
  are read as part of the note, and are missing from the report with no warning.
- **A row's date may be mistyped.** A release that's dated next year, say, leaves its ticket on hold
  until then.

## What's due next

For a handover, `--due-within LENGTH` leaves out the tickets that you needn't worry about:

    tmp/ticket-timer -c examples/calendars.txt examples/tickets.csv --at 2027-03-25T15:00Z \
      --due-within 16h

That lists two of the five:

    Ticket  Calendar     Used      Left  Late  Deadline                   Clock
    T-4     london    8:00:00  -4:00:00  LATE  2027-03-25 11:00:00Z       running
    T-3     tokyo     3:00:00   5:00:00  no    2027-03-26 15:00:00+09:00  out of hours

    At 2027-03-25 15:00:00Z: 2 tickets, 1 late, 3 not shown.

The window ends LENGTH after the named moment, in ordinary time and not working time. LENGTH is
written like `8h`, `1h30m` or `0h`, and can't be a priority's name.

A ticket is left out if it's resolved within its allowance, or due after the window ends. A deadline
at the very end is inside the window, and "after the year 9999" never is. A ticket on hold goes by
the deadline that it shows. But one that's marked `earlier` is always listed, as a `LATE` one is, so
that no change of allowance hides a missed deadline.

Unresolved tickets come first, and then resolved ones. Each group has its earliest deadline first,
whatever the offsets, and ties keep the full report's order. The last line counts the listed
tickets, and then any that were left out.

## Calendars

A calendar file may hold several calendars, each written like this:

    calendar london
      hours mon-fri 09:00-12:30 13:30-17:00
      hours sat,sun 22:00-06:00      # These run into the next morning.
      holiday 2027-03-26 2027-03-29  # Easter
      offset +00:00
      offset +01:00 from 2027-03-28T01:00Z
      offset +00:00 from 2027-10-31T01:00Z

Hours and holidays are local, on the 24-hour clock, and a whole day is `00:00-24:00`. A calendar
needs some hours, and one `offset` with no `from`, which applies before the dated ones.

Each span starts on the days that its line names. So a night shift with a break takes two lines,
such as `hours mon-fri 22:00-02:00` and `hours tue-sat 03:00-06:00`. A span that starts earlier than
the one before it on the same line is a mistake, which catches an afternoon on the 12-hour clock, as
in `09:00-12:30 01:30-05:00`. Spans may overlap, and separate lines may be in any order.

If a calendar's latest holiday or offset change is in an earlier year than the named moment, and an
unresolved ticket follows it at that moment, you get one line on standard error:

    ticket-timer: warning: calendar `london` has no holiday or offset change after 2027

The report and the exit code stay the same, and `--due-within` makes no difference. A moment's year
goes by universal time.

## Priorities

A priority gives a name to an allowance. Its line may stand anywhere in any calendar file:

    priority normal 8h
    priority urgent 4h on always

A name is one case-sensitive word that isn't a length or a lone `-`. If any priority is defined, the
report has a Priority column, with `-` for a ticket that has none.

While a ticket's priority has `on`, its clock follows that calendar, and the Calendar column shows
it. The clock goes back to the ticket's own calendar, from `open` or the latest `move`, when its
priority no longer names one.

## Ticket histories

A ticket file is CSV with these six columns, and any others are ignored:

    ticket,time,event,calendar,allowance,reason
    T-9,2027-03-24T09:00Z,open,london,7h30m,
    T-9,2027-03-24T10:00Z,hold,,,customer
    T-9,2027-03-24T12:00Z,release,,,customer

| Event | Fills in | Meaning |
|-|-|-|
| `open` | calendar, allowance | Starts the clock. An allowance is a priority's name, or a length like `8h`, `90m` or `1h30m15s`. |
| `hold` | reason | Stops the clock. Holds that overlap need different reasons. |
| `release` | reason | Ends the hold with that reason, unless a resolution already has. |
| `move` | calendar | The remaining time follows that calendar. |
| `resolve` | | Stops the clock until the ticket is reopened, and ends every hold that it has. |
| `reopen` | | Carries on from the time already used, unless it has been held since. |
| `allow` | allowance | Replaces the ticket's priority and length. A plain length leaves it with no priority. |
| `extend` | allowance | Adds a length, and never a priority. Extensions add up, and outlast any `allow`. |

Rows can be in any order, except that a ticket's events with the same time have to be in the order
in which they happened. In time order, a ticket's rows have to meet five conditions:

1. They begin with their only opening.
2. Resolutions and reopenings take turns, beginning with a resolution.
3. No hold is for a reason that's still in force.
4. Each release follows a hold for its reason, and is the first since the latest such hold.
5. No two extensions have the same time and length, in any file and however they're written. That's
   probably one row that was read twice, so the message names the row that was read later, and says
   where the other is. To give both, write one row with their sum.

A cell in one of the six columns has to stay on one line, so that stray quotes can't hide rows in
it. A mistake of quoting is named by the line on which its row, or the header, begins. If it only
shows further down, the message mentions that line too. But a quote that ends a line of the last
column's note ends the row, so if the note goes on, its next line is the one that's named.

## An escalation

This ticket uses an hour on Friday. On Saturday it becomes urgent, which allows 4 hours in all and
runs round the clock, so it's due at 13:00. An hour after that, the customer agrees to 2 more.

    ticket,time,event,calendar,allowance,reason
    T-6,2027-03-19T16:00Z,open,london,normal,
    T-6,2027-03-20T10:00Z,allow,,urgent,
    T-6,2027-03-20T14:00Z,extend,,2h,

This command reports on it half an hour later:

    tmp/ticket-timer -c examples/calendars.txt -c examples/priorities.txt \
      examples/escalation.csv --at 2027-03-20T14:30Z

The extension has moved the deadline, but doesn't hide that one was missed:

    Ticket  Calendar  Priority     Used     Left  Late     Deadline              Clock
    T-6     always    urgent    5:30:00  0:30:00  earlier  2027-03-20 15:00:00Z  running

    At 2027-03-20 14:30:00Z: 1 ticket, 0 late, 1 late earlier.

## What's proved, and what's tested

The working out is proved, while reading the files and printing the report are mostly just tested.
The proofs assume that Stet's own libraries keep their claims, and that memory doesn't run out.

These are proved:

- **No file crashes the program.** Once the files are loaded, it always reaches a report or a
  mistake. A file that isn't UTF-8 is refused, with its first such line. No event is read from a row
  that has an LF or CR LF in one of its six used cells.
- **A ticket's rows, once read, are accepted exactly when they meet the five conditions,** or else
  the earliest that doesn't is named. They become its events in time order, to the whole second,
  with none lost or repeated. In a tie, an opening is first and the rest keep their order.
- **The time used is exactly the seconds** in which the ticket was unresolved, had no hold, and was
  on a calendar that was open by its hours, real weekday, holidays and offset. That's its priority's
  calendar if there is one, and otherwise its own. A hold lasts until its release or a resolution.
- **No event changes the time used before it,** or any cell of its ticket's row for an earlier
  second.
- **The deadline is the first moment at which the allowance is used up,** which is the length from
  the `open` or latest `allow`, plus the extensions so far. A late ticket's is in the past. One
  that's ahead comes true if nothing more happens, and during a hold it counts from the named
  moment.
- **The full table has one row for each opened ticket.** Its Ticket, Calendar, Priority, Used, Left
  and Late are just as described above, and `LATE` and `earlier` are counted correctly. Given the
  same files, a ticket that was `LATE` is `LATE` or `earlier` at every later moment.
- **`--due-within` lists just the opened tickets that have ever been late, or are unresolved and due
  in the window.** Each appears once, in the order described above, with its full table's cells.
- **The calendars that are checked for running out** are just those that an unresolved ticket
  follows at the named moment.

These are only tested:

- **Reading the files is tested.** That covers calendars, priorities, cells and names, their
  mistakes and line numbers, and gathering each ticket's rows. It also covers unusual line breaks,
  any break in a heading or a blank row, and which other row a repeated extension's message names.
- **Printing the report is tested.** That covers the Deadline and Clock cells, how lengths are
  written, which columns appear, the layout and the full report's order. It also covers the last
  line's labels and other counts, and the warning's years and text.
- **The command itself is tested.** That covers its options, its exit codes, and passing the files,
  the moment and any window to the proved code.

The tests compare the whole path from files to report with a slow model, on up to six generated
tickets whose rows are shuffled over three files. Its calendars keep to half hours. Each report is
tried in full, and with windows that end at each deadline ahead and a second before it. A script
runs 100,000 tickets, and one ticket with 100,000 changes of allowance, each in under a second.

To run the proofs, use `stet prove`, and for the tests, `stet test --scripts`. The tests of the
whole command are in src/rules/, by subject, and NOTES.md has the finer rules.
