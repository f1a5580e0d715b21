# Notes

## Rules that must always hold
1. Every day that I entered, leave included, reads back exactly as I entered it.
2. A one-time change always wins over the cycle and any plan, and touches no other day and nobody
   else.
3. A day beyond the calendar that I supplied is marked as projected wherever an answer has it.
4. We're never told that we're together on a day when one of us is away, and no shared day is
   missed: each answer is the one that we'd get by going through the calendars day by day.
5. A crash, a bad calendar or two commands at once never lose what was saved, and a damaged file is
   refused and never answered from.
6. Where my roster fits and isn't outranked, past leave neither shifts the guess nor comes round
   again.
7. Beyond my calendar, a day follows the newest plan that covers it, in that plan's own step, unless
   I've changed that day or unplanned it since.
8. Planning and unplanning never alter a recorded day, a one-time change, a day outside their span,
   or anyone else.
9. With no `--days`, the breaks have just the days that `count` counts for the same span and people,
   each once.
10. A break is never split across two lines.
11. A calendar that repeats exactly carries on in step at each end, unless a roster fits there and
    isn't outranked.
12. Where the 52 weeks repeat and share a term, school that's missed in only one year, within under
    seven days at home, isn't missed again. That covers a calendar of under two years too, for the
    days that it has in both. A settled new roster's own days off aren't missed school.
13. None of the eight spreadsheet errors that README.md lists ever hides a day that I entered. Only
    those are refused, and only in capitals.

## Other rules
- A calendar's lines end with LF or CR LF. Lines that are separated by CR alone are refused.
- Cycles of up to 366 days are discovered. Days with no pattern are kept as plain bits.
- A spell of leave is a whole run of days at home, including the rostered ones and any outside the
  52 weeks. If there are more than four, those with the fewest days wrong count toward the six other
  days. So does leave that the calendar itself cuts to under seven days.
- A spell of leave has no longest length.
- A cycle of 56 days or fewer outranks a fitting roster only if it's longer than that roster, and
  has the period of the nearest routine.
- Of two fitting rosters with the same length and days right, the one worked nearer that end wins.
- A roster that a school year outranks gives way to an exact cycle too, so that cycle is projected
  and not the 52 weeks.
- An end's routine is its fitting roster. If none fits, or it's outranked, it's the fitting cycle of
  over 56 days that has four exact turns (the one with the most days right, and then the longest).
  Failing that, it's the nearest piece that reaches into that end's 52 weeks, has both kinds of day,
  repeats at least twice and lasts four weeks (or the whole calendar). So leave at the end isn't
  projected, unless it has lasted a year.
- Unless an exact cycle comes first, the routine is projected. With none, those 52 weeks repeat, or
  the whole calendar if it's shorter.
- They also repeat for a school: a calendar of two years or more, whose end year shares a term with
  the year beside it, and predicts that year better than its routine does. A day that the two years
  disagree on then follows its piece's cycle, unless rule 12 makes it a school day.
- Rule 12 also covers 52 weeks that repeat for want of a routine, and a routine of just 364 days. A
  day of the week is a school day if any shared term has it away. A row at home is measured in the
  whole calendar, and stops at its ends. If neither of the two years has a day at home, the rule
  still holds when just one other year does. A roster is settled if it fits, has four exact turns
  and is outranked only by the school year. Its own days off are those that both it and the end year
  have at home.
- A term outside the routine counts only if the two years share 28 days of holiday, and no new
  roster has replaced it. So the routine's cycle has to have four of the term's weeks in a row, or
  else be chance: it lacks four exact turns, and apart from leave it beats that week by six days at
  most.
- A changed day beyond the calendar is marked as both projected and changed.
- A day of a shared answer is projected if it's outside the calendar of anyone who was asked about.
- Names are compared exactly, so `Sam` and `sam` are two people.
- Undoing a day that has no change does nothing, and succeeds.
- A one-time change wins over a plan, even if the plan is newer.
- A pattern's count is in decimal digits, and may have leading zeros. A pattern has no spaces.
- `plan` gives the recorded days that differ whenever its span has any recorded days, even if none
  differs.
- `days` says `(planned)` only if a plan decides the day, so never of a recorded or a changed one.
  What a changed day "was" is what it would be without the change, including any plan.
- `cycles` lists what's left of each plan as stretches, which are never joined, or cut at the
  calendar's ends. Each has its whole shortest pattern, even if the stretch is shorter than that.
- A plan that runs to 9999 adds under 200 bytes of its own to the book, which doesn't include
  bringing an old book up to date. Books from before plans still open, with the same answers. Once
  this version has saved a book, versions from before plans refuse it.
- Only a break's days from FIRST to LAST decide whether it's marked as projected.
- `breaks` over centuries, with few breaks to list, is about as quick as `free`.
