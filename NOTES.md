# Notes

## Open questions

- **Which moment is the deadline, when the hours run out exactly at closing time?** It's taken to
  be closing time, and not the next opening. The ticket still isn't late until another working
  second is counted.
- **Does a holiday cancel a night shift, or a date?** It's taken to close its local date, from
  midnight to midnight, whichever day a shift began on.
- **Can a ticket be held twice at once for the same reason?** That's refused, since a repeated row
  can't be told from a second hold, and a wrong guess would stop or start the clock unnoticed.

## Rules that must always hold

1. A second counts only if the ticket's calendar is open then, by its local hours, holidays and
   offset. Every such second counts, unless the ticket is on hold or resolved.
2. A second under several holds is excluded only once, and the clock resumes when the last hold
   ends.
3. Moving a ticket never changes the seconds already used. Only the remainder follows the new hours.
4. A ticket is called late only when its counted time exceeds its allowance.
5. The deadline is the first moment at which the whole allowance has been used.
6. What happens after the moment that I name doesn't change a ticket's figures for that moment.
7. A mistake in a file is pointed out by its line, and never turned into a wrong report.

## Other rules

- The first mistake that's found stops the run, with no report, even if it's dated after the named
  moment. A release with no hold, a second opening or resolution, an event before the opening, a
  reopening of an unresolved ticket, and a cell that the event doesn't use are all mistakes.
- Files are UTF-8, and their lines end in LF or CR LF. Any other line break (a lone CR, VT, FF, NEL,
  U+2028 or U+2029) is a mistake, even in a comment or a column's name. A row's cell may hold one.
- Events at the named second have happened. Tickets that are opened later are left out of the table,
  and counted in the last line.
- Events with the same time apply in the order of the files and their rows, but an opening is first.
- A fraction of a second decides the order of events, and is then dropped. A fraction of a minute,
  as in 09:30.5, is refused.
- Holds outlast a move and a resolution. Holds, releases and moves are accepted while resolved.
- An hour that the clocks repeat counts twice if it's open, and one that they skip doesn't count.
- Opening hours that overlap count once. A span that starts and ends at the same time is refused.
- Ticket names, calendar names and reasons are case-sensitive, and spaces around a cell are dropped.
  Column names, events and weekdays can be in any case.
- A column that the program uses can appear only once. Other columns may share a name.
- Tickets are listed in the order of their first rows.
- Times are in the years 0 to 9999. A later deadline is shown as "after the year 9999".
