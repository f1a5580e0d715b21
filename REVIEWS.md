# Reviews

## 2027-01-08, of 21e2cbc

### Tried
- 300 random sessions of 40 commands, near the years 1, 1970, 2027 and 9999. `breaks`, `count`,
  `nth`, `free`, `days` and `plan` all agreed with a separate day-by-day model.
- The guess, on about 11,000 calendars with a known future: 24 exact rosters of 2 to 10 turns,
  rosters with leave and swaps, weekday jobs with public holidays, and schools.
- Odd calendars, names, numbers and time zones, and `days` piped into `add`.
- A book that's empty, doubled, linked, or cut or flipped at each byte. 200 changes run 40 at a
  time, and 40 saves raced with a kill. Nothing was lost, and no damaged book was answered from.
- Calendars, plans and changes of thousands of years. The slowest command took 3.2 s.

### Bug: a long swing that's worked exactly two or three times is projected out of step
Sam works 120 days away and 120 at home, and has done so three times with no odd day:

    python3 -c "print('2025-01-06', *(['away']*120 + ['home']*120) * 3)" | roster book add sam -
    roster book free --from 2026-12-27
    roster book count 2026-12-27 2027-04-25

**The right answer** is 2027-04-26 to 2027-05-02, and 0 days, since Sam is away for the next 120.
README.md says that where no roster or long cycle fits, "the nearest repeating stretch is projected",
and this whole calendar is one. NOTES.md says that cycles of up to 366 days are discovered, and asks
only for two turns, though it says "piece" where README.md says "stretch". None of README.md's
limits covers this, since the calendar has no leave and looks like no short roster.

**The program** gives 2026-12-31 to 2027-01-06, and 116 days. They're marked as projected, but 348
of the next 364 days are wrong. `cycles` shows a 364-day cycle.

More of a calendar can make it worse. With 84 in place of 120, two turns are projected rightly, but
after three, `breaks 2026-05-25 2027-04-25` starts with `2026-05-25,2026-06-21,28,projected`, when
Sam is away until 16 August. At two and a half turns, 90/90, 112/56 and 120/60 go wrong too, and
180/90 does from two turns to three and a half. All were right from four turns on.

### For the owner to decide
Each of these follows the written rules, but could hurt. All were seen.
- **A few swaps can replace a roster of two years.** Take 733 days of `14a7h` from 2025-01-06, with
  11 to 15 December 2026 and 30 December to 1 January flipped. A 19-day cycle is projected, 181 of
  the next 364 days are wrong, and `free` finds no week up to 9999. README.md's limit says "more than
  four spells of leave and six other days", but these eight days do it with no leave at all.
- **Leave that overlaps last year's comes round for ever.** A weekday job of 728 days from
  2025-01-06, with 14 to 25 July 2025 and 20 to 24 July 2026 off, gets a nine-day break each July.
  README.md warns only of a yearly shutdown.
- **A spreadsheet's `#N/A` or `#REF!` starts a comment.** As a last row,
  `2027-01-04,away,#N/A,home,home` is accepted as one day, and 6 January reads
  `(projected) away`. Last rows that start with `#REF!` are dropped too. A blank cell is refused.
- **Adding just the new year's calendar drops the old years,** with no warning and no way back.
  Their days are then guessed.
- **A break's `projected` cell** is a fourth where the ticket has three, and doesn't say which days
  are guessed. The demo's kids get `2027-12-17,2028-01-30,45,projected`, of which 17 are recorded.
  This is the open question in NOTES.md.
- **Limits that README.md already gives,** and that `plan` corrects. `free` finds no week up to 9999
  for the demo's school cut to 727 days or to one year, for a year at home with two days away a week
  apart, or for three turns of 80 days of `4a4h` and a 16-day break. `14a7h` moved by a day is still
  out of step after four turns, and 35 days of it are projected as a 35-day cycle.
