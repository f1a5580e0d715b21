# Notes

## Rules that must always hold
1. Every day that I entered, leave included, reads back exactly as I entered it.
2. A one-time change always wins over the cycle and any plan, even a newer one, and touches no other
   day and nobody else.
3. A day beyond the calendar that I supplied is marked as projected wherever an answer has it.
4. We're never told that we're together on a day when one of us is away, and no shared day is
   missed: each answer is the one that we'd get by going through the calendars day by day.
5. A crash, a bad calendar or two commands at once never lose what was saved, and a damaged file is
   refused and never answered from.
6. Where a short cycle fits and isn't outranked, past leave neither shifts the guess nor comes round
   again.
7. Beyond my calendar, a day follows the newest plan that covers it, in that plan's own step, unless
   I've changed that day or unplanned it since.
8. Planning and unplanning never alter a recorded day, a one-time change, a day outside their span,
   or anyone else.
9. With no `--days`, the breaks have just the days that `count` counts for the same span and people,
   each once.
10. A break is never split across two lines.
11. A calendar that repeats exactly carries on in step at each end, unless a short cycle fits there
    and isn't outranked.
12. Where the 52 weeks repeat and share a term, school that's missed in only one year, within under
    seven days at home, isn't missed again. That covers a calendar of under two years too, for the
    days that it has in both. A settled new roster's own days off aren't missed school.
13. None of the eight spreadsheet errors that README.md lists ever hides a day that I entered. Only
    those are refused, and only in capitals.

## Other rules
### Calendars and books
- A calendar's lines end with LF or CR LF. Lines that are separated by CR alone are refused.
- Cycles of up to 366 days are discovered. Days with no pattern are kept as plain bits.
- Names are compared exactly, so `Sam` and `sam` are two people.
- Once this version has saved a book, versions from before plans refuse it. Bringing an old book up
  to date doesn't count toward the 200 bytes that a plan may add, even one that runs to 9999.

### Changes and plans
- Undoing a day that has no change does nothing, and succeeds.
- `days` marks a changed day beyond the calendar as both projected and changed. What it "was" is
  what it would be without the change, including any plan. `(planned)` is only said of a day that a
  plan decides, so never of a recorded or a changed one.
- A pattern's count is in decimal digits, and may have leading zeros. A pattern has no spaces.
- `cycles` lists what's left of each plan as stretches, which aren't cut at the calendar's ends.
  Each has its whole shortest pattern, even if the stretch is shorter than that.

### Guesses
- A spell of leave is a whole run of days at home, however long, including the rostered ones and any
  outside the 52 weeks. If there are more than four, those with the fewest days wrong count toward
  the six other days. So does leave that the calendar itself cuts to under seven days.
- Of two short cycles that fit with the same length and days right, the one worked nearer that end
  wins. Of the long cycles that fit, it's the one with the most days right, and then the longest.
- A repeating piece has to reach into that end's 52 weeks, have both kinds of day, repeat at least
  twice and last four weeks (or the whole calendar). So leave at the end isn't projected, unless it
  has lasted a year.
- A term outside the routine counts only if the two years share 28 days of holiday, and no new
  roster has replaced it. So the routine's cycle has to have four of the term's weeks in a row, or
  else be chance: it lacks four exact turns, and apart from leave it beats that week by six days at
  most.
- In a school's year, a day that the two years disagree on follows its piece's cycle, unless rule 12
  makes it a school day.
- Rule 12 covers a school's year, 52 weeks that repeat for want of a routine, and a routine of just
  364 days. A day of the week is a school day if any shared term has it away. A row at home is
  measured in the whole calendar, and stops at its ends. If neither of the two years has a day at
  home, the rule still holds when just one other year does. A settled roster's own days off are
  those that both it and the end year have at home.
