# Notes

## Open questions
- The spec gives no format for a calendar. Since it speaks of bit patterns, a day is either `home`
  or `away`, and any other word, such as `night`, is refused. Should kinds of shift be kept?
- Is a "free week" any seven days in a row, or Monday to Sunday? It's taken as any seven.
- Is a day beyond the calendar still projected once it has a one-time change? It's marked as both.
- Should a one-time change outlive a new import of that person's calendar? It does, since it
  "always overrides".

## Rules that must always hold
1. Every day that I entered reads back exactly as I entered it.
2. A one-time change always wins over the cycle, and touches no other day and nobody else.
3. A day beyond the calendar that I supplied is marked as projected wherever an answer has it.
4. We're never told that we're together on a day when one of us is away, and no shared day is
   missed: each answer is the one that we'd get by going through the calendars day by day.
5. A crash, a bad calendar or two commands at once never lose what was saved, and a damaged file is
   refused and never answered from.

## Other rules
- Cycles of up to 366 days are discovered. Days with no pattern are kept as plain bits.
- Each end of a calendar is projected by the nearest routine that reaches into that end's 52 weeks.
  A routine is a piece with both kinds of day, which repeats at least twice and lasts four weeks (or
  the whole calendar). So leave at the end isn't projected, unless it has lasted a year.
- With no routine, those 52 weeks repeat, or the whole calendar if it's shorter.
- They also repeat for a school: a calendar of two years or more, whose routine has four like weeks
  that the year beside them has too, and whose end year predicts that year better than its routine
  does. An exception then repeats only if both years had it. With under two years of school, the
  holidays may not be projected.
- A day of a shared answer is projected if it's outside the calendar of anyone who was asked about.
- Undoing a day that has no change does nothing, and succeeds.
