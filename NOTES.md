# Notes

## Open questions

- **Which moment is the deadline, when the hours run out exactly at closing time?** It's taken to
  be closing time, and not the next opening. The ticket still isn't late until another working
  second is counted.
- **Does a holiday cancel a night shift, or a date?** It's taken to close its local date, from
  midnight to midnight, whichever day a shift began on.
- **Can a ticket be held twice at once for the same reason?** That's refused, since a repeated row
  can't be told from a second hold, and a wrong guess would stop or start the clock unnoticed. So
  waiting on two suppliers needs two reasons.
- **Should resolving a ticket end its holds?** It doesn't. If a ticket is resolved while it waits on
  the customer and is then reopened, its clock stays stopped until there's a release, so it may
  never be late. Ending the holds would restart the clock, even if the wait really goes on.
- **Do any exports list the newest row first?** Events with the same time are taken in the order of
  their rows. In such an export, two moves in one minute leave the ticket on the wrong calendar with
  no warning, and a hold and its release are refused. Tied moves could be refused too.
- **Do fractions of a second matter?** They're dropped. So an event at 10:00:00.7 shows in a report
  for 10:00:00.2, and each spell of work can be off by under a second, which can make a ticket late
  or not at the very edge. Exact fractions could be counted instead.
- **Which day is a night shift's second half on?** Each span starts on the days that its line names,
  so `hours mon-fri 22:00-02:00 03:00-06:00` is open early on Monday, and not early on Saturday.
  Spans could be taken to follow one another instead.
- **Should a cell be allowed to span lines?** It is, as in any CSV. So if a hand-edited row has a
  stray `"` at the start of a cell, and a later one has another at the end of the same column, the
  rows between are read as text, with no warning. Refusing that would refuse real notes too.
- **Should one bad ticket stop the whole report?** It does, even if its mistake is dated after the
  named moment. The other tickets could be reported, with a warning.

## Rules that must always hold

1. A second counts only if the ticket's calendar is open then, by its local hours, holidays and
   offset. Every such second counts, unless the ticket is on hold or resolved.
2. A second under several holds is excluded only once, and the clock resumes when the last hold
   ends.
3. Moving a ticket never changes the seconds already used. Only the remainder follows the new hours.
4. A ticket is called late only when its counted time exceeds its allowance.
5. The deadline is the first moment at which the whole allowance has been used.
6. What happens after the second that I name doesn't change a ticket's figures for that second.
7. A mistake in a file is pointed out by its line, and never turned into a wrong report.

## Other rules

- The first mistake that's found stops the run, with no report, even if it's dated after the named
  moment. A release with no hold, a second opening or resolution, an event before the opening, a
  reopening of an unresolved ticket, and a cell that the event doesn't use are all mistakes.
- Files are UTF-8, and their lines end in LF or CR LF. Any other line break (a lone CR, VT, FF, NEL,
  U+2028 or U+2029) is a mistake, even in a comment or a column's name. A row's cell may hold one.
- Events at the named second have happened. Tickets that are opened later are left out of the table,
  and counted in the last line.
- Events with the same time apply in the order of the files and their rows, but an opening is first.
- A fraction of a second decides the order of events, and is then dropped. A fraction of a minute,
  as in 09:30.5, is refused.
- Holds outlast a move and a resolution. Holds, releases and moves are accepted while resolved.
- An hour that the clocks repeat counts twice if it's open, and one that they skip doesn't count.
- Opening hours that overlap count once. A span that starts and ends at the same time is refused.
- Ticket names, calendar names and reasons are case-sensitive, and spaces around a cell are dropped.
  Column names, events and weekdays can be in any case.
- In a calendar file, `#` always starts a comment, so a name can't contain one. Several spaces in a
  name become one, which is how a ticket's row has to write it.
- A column that the program uses can appear only once. Other columns may share a name.
- Tickets are listed in the order of their first rows.
- Times are in the years 0 to 9999. A later deadline is shown as "after the year 9999".
