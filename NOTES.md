# Notes

## Open questions

None.

## Rules that must always hold

1. A second counts only if the ticket's calendar is open then, by its local hours, holidays and
   offset. Every such second counts, unless the ticket is on hold or resolved. The calendar is its
   priority's, while that names one, and otherwise its own, from its opening or its latest move.
2. A second under several holds is excluded only once, and the clock resumes when the last hold
   ends.
3. Moving a ticket never changes the seconds already used. Only the remainder follows the new hours,
   whenever no priority names a calendar.
4. A ticket is called late only when its counted time exceeds its allowance. That's the allowance in
   force at the named moment: the ticket's present length plus all of its extensions so far.
5. The deadline is the first moment at which the whole of that allowance has been used.
6. What happens after the second that I name doesn't change a ticket's figures for that second. A
   change of priority or allowance after it alters nothing in that second's report.
7. A mistake in a file is pointed out by its line, and never turned into a wrong report.
8. A hold that was placed before a resolution never stops the clock after it.
9. If no hold is in force at any of a ticket's resolutions, each of its holds stops the clock from
   when it's placed until its release.
10. No row is ever lost inside a cell that the program uses.
11. No change of allowance hides a missed deadline. Once a ticket's report says `LATE`, every report
    for a later moment says `LATE` or `earlier`, and only such a ticket is ever marked `earlier`.
12. Changing a priority or an allowance never changes the seconds already used.
13. `--due-within` leaves out no unresolved ticket that's due by the window's end.
14. A ticket that `--due-within` lists has the same cells as in the full report.
15. Without `--due-within`, the report is the full one: no deadline leaves a ticket out or moves its
    row.
16. No extension is counted twice because its row was read twice.
17. A mistake of quoting names the line on which its row, or the header, begins.

## Other rules

- One bad row stops the whole report, even if it's dated after the named moment. Only the first
  mistake that's found is named. A second opening or resolution, an event before the opening, a
  reopening of an unresolved ticket, and a cell that the event doesn't use are all mistakes.
- A second hold for a reason that's still in force is a mistake, so waiting on two suppliers needs
  two reasons.
- A release is a mistake if its reason was never held, or has been released since it was last held.
- Resolving a ticket ends every hold that it then has. Reopening doesn't bring them back, and their
  reasons can be held again.
- The release of a hold that a resolution ended is accepted, before or after the reopening, and
  changes nothing. If the reason has been held again meanwhile, the release ends the new hold.
- Holds outlast a move. Holds, releases and moves are accepted while a ticket is resolved, and a
  hold that's placed then stops the clock after a reopening.
- `allow` and `extend` are accepted while a ticket is on hold or resolved, and neither starts or
  stops the clock. An `allow` may repeat what the ticket already has. The total of its extensions
  has no limit.
- A repeated `extend` is a mistake even if its length is `0h`. Times are compared to the nanosecond,
  so digits after the ninth don't tell two rows apart.
- A malformed `priority` line, a repeated name and an unknown calendar are mistakes at that line,
  even if no ticket has the priority. An unknown priority, or any priority in an `extend`, is a
  mistake at its row.
- A `priority` line among a calendar's lines doesn't end that calendar. All of its words after `on`
  are the calendar's name.
- `earlier` goes by the reports for whole seconds, each after all of that second's events. So a cut
  that's undone within the same second leaves no mark, and nor does an extension at the deadline, or
  in the very second that would first have said `LATE`.
- Files are UTF-8, and their lines end in LF or CR LF. Any other line break (a lone CR, VT, FF, NEL,
  U+2028 or U+2029) is a mistake, even in a comment or a column's name. A row's cell may hold one,
  unless its column is used and it also has enough commas to hide a row.
- A cell in one of the six used columns can't run over more than one line, even at its edge, in the
  header or in a blank row. The mistake names the line on which its row begins.
- A lone CR outside quotes isn't a mistake of quoting, so it's named by its own line. If its row
  begins earlier, the message says where.
- Events at the named second have happened. Tickets that are opened later are left out of the table,
  and counted in the last line.
- Events with the same time apply in the order of the files and their rows, but an opening is first.
  That also decides whether a resolution ends a hold that has the same time.
- A fraction of a second decides the order of events, and is then dropped, so an event at 10:00:00.7
  shows in a report for 10:00:00.2. A fraction of a minute, as in 09:30.5, is refused.
- Hours that run out at closing time have closing time as their deadline. The ticket isn't late
  until another working second is counted.
- A holiday closes its local date, from midnight to midnight, whichever day a shift began on.
- An hour that the clocks repeat counts twice if it's open, and one that they skip doesn't count.
- Opening hours that overlap count once, and a line's spans may have the same start. A span that
  starts and ends at the same time is refused.
- Reasons and the names of tickets, calendars and priorities are case-sensitive, and spaces around a
  cell are dropped. Column names, events and weekdays can be in any case.
- In a calendar file, `#` always starts a comment, so a name can't contain one. Several spaces in a
  name become one, which is how a ticket's row has to write it.
- A column that the program uses can appear only once. Other columns may share a name.
- The full report lists tickets in the order of their first rows, not counting an `allow` or
  `extend` that's dated after the named second.
- With `--due-within`, an `earlier` ticket whose deadline is `met` or "after the year 9999" comes
  after those in its group that show a moment.
- For the warning that a calendar has run out, a holiday's year is the one that's written, and an
  offset change's goes by universal time. A ticket on hold is unresolved, and one that's opened
  later doesn't count. Warnings come before the report, and not at all if a file has a mistake.
- Times are in the years 0 to 9999. A later deadline is shown as "after the year 9999".
