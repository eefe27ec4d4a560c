# Reviews

## 2027-01-06, at 7cc2654

**No bug found.**

### What I tried

- The 23 given cases, and a separate model of the rules in README.md and NOTES.md (not committed).
  It agreed on every cell, the rows' order and the last line of 13,134 reports on 10,857 tickets.
  They had night shifts, holidays, clock changes, overlapping holds, moves, reopenings, priorities,
  cuts, extensions and ties, with windows that end at each deadline ahead and a second before it.
- By hand: an allowance used exactly, `0h`, repeated and skipped hours, a leap second, the years 0
  and 9999, and 19 odd values for `--due-within`.
- Odd text: a byte-order mark, control characters, names that look like keywords, and a history
  inside a note. Files that are repeated, joined, linked, piped, or cut short at each byte. The
  report as its own input, and a full disk.
- Size: a million changes to one ticket take 2 s. 10,000 files, or 2,000 extra columns, take under
  1 s. A million unresolved tickets, up to ten years old, on 2,000 calendars with 30 years of
  holidays take 22 s and 840 MB, or 32 s with `--due-within`. A third of those allowed `99999h`.

### For the owner to decide

None of these goes against README.md or NOTES.md, but each could hurt a user, and each exits with 0
and no warning. Unless it says otherwise, ticket A opens on 2027-03-01 at 09:00Z, on `london` from
examples/calendars.txt, and the report is for 12:00Z that day.

1. **`--due-within` lists some tickets that the request said to leave out.** A has `1h`, is extended
   by `7h` at 11:00, and is resolved at 11:30, within its allowance. `--due-within 8h` still lists
   it, as `earlier` and `met`. Extended by `100h` and left open, it's listed though it's due on 17
   March. Like those that were resolved late, such tickets stay in every later handover. Should
   they go? This is the open question in NOTES.md.
2. **Stray quotes in a notes column lose tickets.** If A's note is `"see`, and a later row's is
   `screen 24"`, that row and those between vanish. Three tickets, one of them late, gave
   `1 ticket, 0 late`. A quote that starts the column's heading does the same. Should a note with a
   line that reads as a whole row get a warning?
3. **An extension that's read twice counts twice.** A has `1h`, and a second file extends it by `1h`
   at 09:30, so it's `LATE`. Name that file twice, and it says `no`. A repeated opening is refused.
   Should a repeated file, or an identical `extend` row in another file, be refused too?
4. **Editing a priority erases missed deadlines.** A opens as `normal`, and is `LATE` under
   `priority normal 2h`. Change that line to `8h`, and it says `no`, and not `earlier`. Rule 11
   holds only for the same files. Is it enough to give each new promise a new priority's name?
5. **A newest-first export can hide a late ticket.** A has `2h`, is held and then resolved, both at
   09:30, and is reopened at 10:00, so it's `LATE`. With the two tied rows reversed, it's on hold
   and says `no`. Two `allow` rows with the same time flip likewise. README.md says to reverse such
   a file. Should one that wasn't reversed get a warning?
6. **A calendar can run out unnoticed.** `london` has no clock change after 2027. A `1h` ticket
   that's opened at 2028-07-03T08:00Z says `no` at 09:30Z, though by summer time it's 30 minutes
   late. Should a moment far past a calendar's last dated line get a warning?
7. **A file that's cut short can still be read,** if the cut is at a line's end or in its last cell.
   With the allowance as the last column, `2h30m` cut to `2h` makes A `LATE` at 11:15. Should a last
   row with no line ending get a warning?

## 2027-01-07, at 1e307ec

**One small bug: a mistake is named by the wrong line.** I saw no wrong report from good files.

### The bug

**A stray quote in a used column's heading is blamed on a good row.** Give this as t.csv, with
`-c examples/calendars.txt --at 2027-03-01T12:00Z`:

    ticket,time,event,calendar,allowance,"reason
    A,2027-03-01T09:00Z,open,london,2h,
    A,2027-03-01T10:00Z,hold,,,"parts, supplier"

- **The right answer** is a mistake at line 1. NOTES.md says that a used cell can't run over more
  than one line, even "in the header", and that "the mistake names the line on which its row
  begins". Rule 7 also asks for the mistake's own line. Line 3 is good: without the quote on line 1,
  the file gives a report.
- **The program** exits with 1, and says `t.csv:3: there's text after a cell's closing quote`.

Each of the six headings does this, and so does a fully quoted export whose header has lost its last
quote. The same slip in a row's used cell was named by its own line in all 2,016 tries.

### What I tried

- A stray quote in each cell of a small file, with another in each cell of each later row.
- 2,000 exports from another CSV writer, with shuffled columns, commas and quotes in names, and
  notes of several lines. Each gave the same report as the file without notes.
- Real clock changes since 2010, against the time zone database: 9,720 tickets in 108 zones, with
  night shifts at odd minutes and a holiday beside the change. Every cell agreed.
- The builds from before `--due-within` and before priorities. On 1,500 sets of files that use
  nothing newer, the report was the same, byte for byte.
- 22 odd times, 20 odd calendar lines, 26 odd command lines, and wide or invisible characters in
  names. A form feed or a spare CR at the end of a calendar's line is accepted, though NOTES.md
  calls it a mistake. It hides nothing, so I don't count it.
- Input that stalls for two minutes, a slow reader, a closed output, signals, and a file that's
  replaced while it's read.
- Size: a 110 MB note, 20,000 calendars, and 500,000 tickets that later extensions would reorder
  each take under 3 s. 100,000 open tickets on a calendar with 5,500 holidays take 6 s.

### For the owner to decide

These are as well as the seven above, and A is as it is there.

8. **A stray quote in a notes column is blamed on a good row too.** With `"see` as the note on line
   2, and a correct `"a, b"` on line 500, the message names only line 500. A note may span lines, so
   the program can't know which is wrong. Should it name both?
9. **An export that's still being written gives a partial report.** While 300,000 tickets were being
   written over the old file, in batches of whole rows, 11 of 12 runs exited with 0, and listed from
   9,999 to 239,999 of them. The warning in question 7 wouldn't catch that. Renaming a finished file
   into place was safe in all 12 runs. Should README.md say to do so?
10. **A mistyped year can hide a late ticket.** A has `2h`, is held at 09:30 and released at 10:00,
    so it's `LATE`. Date the release 2028, and A stays on hold, and `--due-within 1h` leaves it out.
    Should an event that's dated after the day of the run get a warning?
11. **Hours on the 12-hour clock are taken for night hours.** With `09:00-12:30 01:30-05:00`, a `4h`
    ticket says `no` at 16:00, and is due at 02:00. With `13:30-17:00`, it's two hours late.
    README.md asks for the 24-hour clock. Should a line whose spans are out of order get a warning?

## The owner's answers

The bug is fixed. Questions 3, 8 and 11 led to the mistakes that README.md describes, and 6 to the
warning. For 1, a ticket that's marked `earlier` is always listed. The others change no behavior,
and README.md has advice for 4 and 9.
