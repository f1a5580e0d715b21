# Reviews

## 2027-01-08, of 21e2cbc

### Tried
- 300 random sessions of 40 commands, near the years 1, 1970, 2027 and 9999. `breaks`, `count`,
  `nth`, `free`, `days` and `plan` all agreed with a separate day-by-day model.
- The guess, on about 11,000 calendars with a known future: 24 exact rosters of 2 to 10 turns,
  rosters with leave and swaps, weekday jobs with public holidays, and schools.
- Odd calendars, names, numbers and time zones, and `days` piped into `add`.
- A book that's empty, doubled, linked, or cut or flipped at each byte. 200 changes run 40 at a
  time, and 40 saves raced with a kill. Nothing was lost, and no damaged book was answered from.
- Calendars, plans and changes of thousands of years. The slowest command took 3.2 s.

### Bug: a long swing that's worked exactly two or three times is projected out of step
Sam works 120 days away and 120 at home, and has done so three times with no odd day:

    python3 -c "print('2025-01-06', *(['away']*120 + ['home']*120) * 3)" | roster book add sam -
    roster book free --from 2026-12-27
    roster book count 2026-12-27 2027-04-25

**The right answer** is 2027-04-26 to 2027-05-02, and 0 days, since Sam is away for the next 120.
README.md says that where no roster or long cycle fits, "the nearest repeating stretch is projected",
and this whole calendar is one. NOTES.md says that cycles of up to 366 days are discovered, and asks
only for two turns, though it says "piece" where README.md says "stretch". None of README.md's
limits covers this, since the calendar has no leave and looks like no short roster.

**The program** gives 2026-12-31 to 2027-01-06, and 116 days. They're marked as projected, but 348
of the next 364 days are wrong. `cycles` shows a 364-day cycle.

More of a calendar can make it worse. With 84 in place of 120, two turns are projected rightly, but
after three, `breaks 2026-05-25 2027-04-25` starts with `2026-05-25,2026-06-21,28,projected`, when
Sam is away until 16 August. At two and a half turns, 90/90, 112/56 and 120/60 go wrong too, and
180/90 does from two turns to three and a half. All were right from four turns on.

### For the owner to decide
Each of these follows the written rules, but could hurt. All were seen.
- **A few swaps can replace a roster of two years.** Take 733 days of `14a7h` from 2025-01-06, with
  11 to 15 December 2026 and 30 December to 1 January flipped. A 19-day cycle is projected, 181 of
  the next 364 days are wrong, and `free` finds no week up to 9999. README.md's limit says "more than
  four spells of leave and six other days", but these eight days do it with no leave at all.
- **Leave that overlaps last year's comes round for ever.** A weekday job of 728 days from
  2025-01-06, with 14 to 25 July 2025 and 20 to 24 July 2026 off, gets a nine-day break each July.
  README.md warns only of a yearly shutdown.
- **A spreadsheet's `#N/A` or `#REF!` starts a comment.** As a last row,
  `2027-01-04,away,#N/A,home,home` is accepted as one day, and 6 January reads
  `(projected) away`. Last rows that start with `#REF!` are dropped too. A blank cell is refused.
- **Adding just the new year's calendar drops the old years,** with no warning and no way back.
  Their days are then guessed.
- **A break's `projected` cell** is a fourth where the ticket has three, and doesn't say which days
  are guessed. The demo's kids get `2027-12-17,2028-01-30,45,projected`, of which 17 are recorded.
  This is the open question in NOTES.md.
- **Limits that README.md already gives,** and that `plan` corrects. `free` finds no week up to 9999
  for the demo's school cut to 727 days or to one year, for a year at home with two days away a week
  apart, or for three turns of 80 days of `4a4h` and a 16-day break. `14a7h` moved by a day is still
  out of step after four turns, and 35 days of it are projected as a 35-day cycle.

## 2027-01-08, of bb02662

A second review of the same code, which looked where the first didn't. Its bug is still open.

### Tried
- Schools on six kinds of real term dates, of two to six years, guessed at both ends: day pupils,
  boarders, and children who are home every second weekend. Then day pupils with one day off sick.
- Changes between each pair of 18 rosters, checked weekly for a year. New jobs, late flights, and
  leave of up to 350 days at a calendar's end.
- 6,000 random exact cycles, with two turns or more, or four if over 56 days. Both ends were right.
- 90 books saved by three older versions. They gave the same answers, and again after a new save.
- Closed and full outputs, a limit on file size, pipes and folders as files, a book's permissions,
  names that look like commands, the largest N, and quoted or cut-off calendars. No fault was found.
- Twelve people whose cycles share no factor, with 2,000 plans. Questions to 9999 took 0.03 s.

### Bug 1: a boarder's school year is projected as an 84-day cycle, with no summer
Kim boards for four terms a year, and the calendar has three identical years:

    python3 -c "print('2025-02-03', *((['away']*68 + ['home']*16) * 3 + ['away']*68 + ['home']*44) * 3)" |
      roster book add kim -
    roster book free --from 2028-01-31
    roster book count 2028-12-16 2029-01-28

**The right answer** is 2028-04-08 to 2028-04-14, and all 44 days of the summer. NOTES.md says that
the 52 weeks repeat for a calendar of two years or more "whose end year shares a term (four like
weeks) with the year beside it, and predicts that year better than its routine does". These years
share every week. A test does say that four weeks all away aren't a term, for a 52-day roster, but
neither README.md nor NOTES.md does, and README.md's limit on terms warns only of sickness.

**The program** gives 2028-03-11 to 2028-03-17, which is in term, and 0 days. They're marked as
projected, but 156 of the next 364 days are wrong, and 140 of the 364 before. `cycles` shows that it
stored the calendar as one 364-day cycle with no exceptions. Two years go wrong too, and four are
right, as is a day pupil with the same terms. On two Australian patterns of term dates, 173 of 400
boarders' calendars lost their yearly cycle at the later end.

### Bug 2: one day off sick comes round every year
Keep the demo's kids at home on Wednesday 10 March 2027, and change nothing else:

    sed '/^2027-03-08/s/away away away/away away home/' demo/kids.txt | roster book add kids -
    roster book days kids 2028-03-08

**The right answer** is `2028-03-08 (projected) away`, as it is without the sick day, since they were
at school on that Wednesday in 2026. NOTES.md says of a school that "an exception then repeats only
if both years had it", and README.md warns only that "a long illness may be repeated".

**The program** gives `2028-03-08 (projected) home`, and the same in each later year, so `count`,
`nth` and `breaks` can offer a school day as a day together. It happens for 132 of the 191 days on
which the demo's kids were at school in both years. On English term dates it happened in 151 of 200
calendars of two years, and in 72 of 200 of six years.

### For the owner to decide
Each of these follows the written rule for guesses or marks, but could hurt. All were seen.
- **A child who's home every second weekend loses the summer too.** With three identical years of
  `12a2h` in term, 120 of the next 364 days are wrong. No four weeks are alike, so there's no term.
- **Leave comes round for ever after a new job.** Take 48 weeks at home from 2025-01-06, and then 56
  of `5a2h`, whose 33rd and 34th are leave. It passes for a school, and gets 16 days off each July.
  Coming from `4a4h` did the same in 17 of 50 tries. Neither needs any leave in the year before.
- **A former roster comes back.** After two years of `5a2h` and 46 to 48 weeks of `4a3h`, with no
  holiday at all, the old roster's last weeks are projected each year. 45 and 49 weeks are right.
- **A new roster can take longer to be noticed than README.md says,** which is about two turns, or
  seven if it only adds a day off. `8a6h` to `7a7h` takes eleven, and `21a7h` to `14a14h` takes five.
- **`nth` can rest on guesses and show no mark.** On the demo, `nth 10 --from 2025-12-20` gives a
  plain `2026-04-15`, though four of the ten days are projected, from before the calendars start.
