# Notes

## Rules that must always hold

1. A second counts only if the ticket's calendar is open then, by its local hours, holidays and
   offset. Every such second counts, unless the ticket is on hold or resolved. The calendar is its
   priority's, while that names one, and otherwise its own, from its opening or its latest move.
2. A hold stops the clock from when it's placed until its release or the ticket's next resolution,
   whichever is first, and never after that. A second under several holds is excluded only once,
   and the clock resumes when the last hold ends.
3. No move, and no change of priority or allowance, changes the seconds already used. Only the
   remainder follows any new hours.
4. A ticket is called late only when its counted time exceeds its allowance. That's the allowance in
   force at the named moment: the ticket's present length plus all of its extensions so far.
5. The deadline is the first moment at which the whole of that allowance has been used.
6. What happens after the named second doesn't change a ticket's figures for that second. A change
   of priority or allowance after it alters nothing in that second's report.
7. A mistake in a file is pointed out by its line, and never turned into a wrong report. For a
   mistake of quoting, that's the line on which its row, or the header, begins.
8. No row is ever lost inside a cell that the program uses.
9. No extension is counted twice because its row was read twice.
10. No change of allowance hides a missed deadline. Once a ticket's report says `LATE`, every report
    for a later moment says `LATE` or `earlier`, and only such a ticket is ever marked `earlier`.
11. `--due-within` leaves out no unresolved ticket that's due by the window's end, and each ticket
    that it lists has the same cells as in the full report.

## Other rules

### Mistakes

- One mistake stops the whole report, even in a row that's dated after the named moment. Only the
  first that's found is named.
- A row has to leave empty any of calendar, allowance and reason that its event doesn't use.
- A malformed `priority` line, a repeated name and an unknown calendar are mistakes at that line,
  even if no ticket has the priority. An unknown priority is a mistake at its row.
- A column that the program uses can appear only once. Other columns may share a name.
- A cell in one of the six used columns can't run over more than one line, even at its edge, in the
  header or in a blank row.
- Files are UTF-8, and their lines end in LF or CR LF. Any other line break (a lone CR, VT, FF, NEL,
  U+2028 or U+2029) is a mistake, even in a comment or a column's name, with two exceptions. A form
  feed or a spare CR is accepted in the white space at the start or end of a calendar file's line,
  where it hides nothing. A row's cell may hold any of them, a CR only in quotes, unless its column
  is used and it also has enough commas to hide a row.
- A lone CR outside quotes in a ticket file isn't a mistake of quoting, so it's named by its own
  line. If its row begins earlier, the message says where.

### Names

- Reasons and the names of tickets and calendars are case-sensitive, and spaces around a cell are
  dropped. Column names, events and weekdays can be in any case.
- In a calendar file, `#` always starts a comment, so a name can't contain one. Several spaces in a
  name become one, which is how a ticket's row has to write it.
- A `priority` line among a calendar's lines doesn't end that calendar. All of its words after `on`
  are the calendar's name.

### Hours and times

- A holiday closes its local date, from midnight to midnight, whichever day a shift began on.
- An hour that the clocks repeat counts twice if it's open, and one that they skip doesn't count.
- Opening hours that overlap count once. A span that starts and ends at the same time is refused.
- A fraction of a second decides the order of events, and is then dropped, so an event at 10:00:00.7
  shows in a report for 10:00:00.2. Digits after the ninth don't tell two times apart. A fraction of
  a minute, as in 09:30.5, is refused.
- Times are in the years 0 to 9999. A later deadline is shown as "after the year 9999".

### Events

- Events with the same time apply in the order of the files and their rows, but an opening is first.
  That also decides whether a resolution ends a hold that has the same time.
- Holds outlast a move. Once a resolution has ended a hold, its reason can be held again. Its
  release may still come, before or after the reopening, and ends only such a new hold.
- Holds, releases and moves are accepted while a ticket is resolved. So are `allow` and `extend`,
  which are also accepted on hold, and never start or stop the clock.
- An `allow` may repeat what the ticket already has, but a repeated `extend` is a mistake even if
  its length is `0h`. The total of a ticket's extensions has no limit.

### The report

- Events at the named second have happened. Tickets that are opened later are left out of the table,
  and counted in the last line.
- The full report lists tickets in the order of their first rows, not counting an `allow` or
  `extend` that's dated after the named second.
- Hours that run out at closing time have closing time as their deadline. The ticket isn't late
  until another working second is counted.
- `earlier` goes by the reports for whole seconds, each after all of that second's events. So a cut
  that's undone within the same second leaves no mark, and nor does an extension at the deadline, or
  in the very second that would first have said `LATE`.
- With `--due-within`, an `earlier` ticket whose deadline is `met` or "after the year 9999" comes
  after those in its group that show a moment.
- For the warning that a calendar has run out, a holiday's year is the one that's written, and an
  offset change's goes by universal time. A ticket on hold is unresolved, and one that's opened
  later doesn't count. Warnings come before the report, and not at all if a file has a mistake.
