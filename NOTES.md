# Notes

## Open questions

- **Which moment is the deadline, when the hours run out exactly at closing time?** It's taken to
  be closing time, and not the next opening. The ticket still isn't late until another working
  second is counted.
- **Does a holiday cancel a night shift, or a date?** It's taken to close its local date, from
  midnight to midnight, whichever day a shift began on.
- **Can a ticket be held twice at once for the same reason?** That's refused, since a repeated row
  can't be told from a second hold, and a wrong guess would stop or start the clock unnoticed.

## Rules that must always hold

1. A second counts only if the ticket's calendar is open then, by its local hours, holidays and
   offset. Every such second counts, unless the ticket is on hold or resolved.
2. A second under several holds is excluded only once, and the clock resumes when the last hold
   ends.
3. Moving a ticket never changes the seconds already used. Only the remainder follows the new hours.
4. A ticket is called late only when its counted time exceeds its allowance.
5. The deadline is the first moment at which the whole allowance has been used.
6. What happens after the moment that I name doesn't change the report for that moment.
7. A mistake in a file is pointed out by its line, and never turned into a wrong report.
