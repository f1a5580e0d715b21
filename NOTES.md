# Notes

## Open questions
- Is a "longer cycle" longer than 56 days, or than the fitting roster? One of over 56 days always
  outranks the roster. A shorter one does only if it's longer than the roster and has the period of
  the nearest routine. So a new nine-day fortnight is kept, and a former roster has no say. But a
  new day off every four weeks isn't projected until about its sixth turn.
- Should a school whose holidays mostly fall in other weeks than last year's lose them? It does if a
  roster fits, since that roster then predicts last year better than this year does.
- Should sick days count against a term? They do, so with about ten a year a school sometimes has no
  four like weeks in both years, and its holidays are lost or misplaced.
- Should a school year follow the dates? It repeats every 364 days, to keep its weekends, so a
  two-week Christmas holiday can miss Christmas Day after eight years.
- Should a week off that only the end year has be repeated? Today that depends on how it's stored.
  So a holiday that moved can be dropped, and a fortnight of flu or leave can come round again.
- Should a weekday job with a yearly shutdown count as a school? It does, and its other leave then
  repeats too. A flag on `add` could say which it is.
- Should a spell of leave have a longest length? It has none, so a year at home with two days away,
  a week apart, fits a weekly roster, and the family is told that they'll never have a free week.

## Rules that must always hold
1. Every day that I entered, leave included, reads back exactly as I entered it.
2. A one-time change always wins over the cycle, and touches no other day and nobody else.
3. A day beyond the calendar that I supplied is marked as projected wherever an answer has it.
4. We're never told that we're together on a day when one of us is away, and no shared day is
   missed: each answer is the one that we'd get by going through the calendars day by day.
5. A crash, a bad calendar or two commands at once never lose what was saved, and a damaged file is
   refused and never answered from.
6. Where my roster fits and isn't outranked, past leave neither shifts my projected days nor comes
   round again.

## Other rules
- A calendar's lines end with LF or CR LF. Lines that are separated by CR alone are refused.
- Cycles of up to 366 days are discovered. Days with no pattern are kept as plain bits.
- A spell of leave is a whole run of days at home, including the rostered ones and any outside the
  52 weeks. If there are more than four, those with the fewest days wrong count toward the six other
  days. So does leave that the calendar itself cuts to under seven days.
- Of two fitting rosters with the same length and days right, the one worked nearer that end wins.
- An end's routine is its fitting roster. If none fits, or it's outranked, it's the fitting cycle of
  over 56 days that has four exact turns (the one with the most days right, and then the longest).
  Failing that, it's the nearest piece that reaches into that end's 52 weeks, has both kinds of day,
  repeats at least twice and lasts four weeks (or the whole calendar). So leave at the end isn't
  projected, unless it has lasted a year.
- The routine is projected. With none, those 52 weeks repeat, or the whole calendar if it's shorter.
- They also repeat for a school: a calendar of two years or more, whose end year shares a term (four
  like weeks) with the year beside it, and predicts that year better than its routine does. An
  exception then repeats only if both years had it.
- A term outside the routine counts only if the two years share 28 days of holiday, and no new
  roster has replaced it. So the routine's cycle has to have four of the term's weeks in a row, or
  else be chance: it lacks four exact turns, and apart from leave it beats that week by six days at
  most.
- A changed day beyond the calendar is marked as both projected and changed.
- A day of a shared answer is projected if it's outside the calendar of anyone who was asked about.
- Names are compared exactly, so `Sam` and `sam` are two people.
- Undoing a day that has no change does nothing, and succeeds.
