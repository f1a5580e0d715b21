# roster

`roster` is a command that finds the days when a family is at home together. It's for households
where one person flies out to work, another works shifts and the children have school terms. You
give it each person's day-by-day calendar, and it can count the days together, find the tenth one or
find the next free week.

It keeps the calendars in one small file, called a book, as repeating cycles and exceptions. Beyond
the ends of a calendar it guesses, and marks those days as `(projected)`. The answers are
[proved](#whats-proved-and-what-isnt) to follow the book, but the guesses are only tested, and can
be wrong.

## Getting started
In this folder, build the program and put it on your PATH:

    stet build -o tmp/roster
    export PATH="$PWD/tmp:$PATH"

demo/ has two years each of a miner, a shift worker and a school. The first `add` creates the book,
and all three calendars take about 400 bytes of it.

    $ roster family.book add sam demo/sam.txt
    sam: 728 days from 2026-01-05 to 2028-01-02, in 1 piece with 3 exceptions
    $ roster family.book add jo demo/jo.txt
    jo: 728 days from 2026-01-05 to 2028-01-02, in 5 pieces with 1 exception
    $ roster family.book add kids demo/kids.txt
    kids: 728 days from 2026-01-05 to 2028-01-02, in 11 pieces with 3 exceptions

Now you can ask how many days they have together in ten years, when the tenth one comes, and when
they next have a free week, or four free days in a row.

    $ roster family.book count 2027-01-01 2036-12-31
    280 days together from 2027-01-01 to 2036-12-31 (projected): 29 recorded, 251 projected
    $ roster family.book nth 10 --from 2027-01-08
    2027-05-22
    $ roster family.book free --from 2027-01-08
    2027-07-19 to 2027-07-25
    $ roster family.book free --from 2028-01-01 --days 4
    2028-04-20 (projected) to 2028-04-23 (projected)

If a day turns out differently, make a one-time change. It wins over the calendar, and over any plan
or guess.

    $ roster family.book change sam away 2027-07-21
    $ roster family.book days sam 2027-07-20 2027-07-21
    2027-07-20 home
    2027-07-21 away (changed, was home)

The examples below carry on with this book.

## Commands
| `roster BOOK …` | What it does |
|-|-|
| `add NAME CALENDAR` | Adds a calendar, or [replaces all of it](#calendars). `-` is standard input |
| `days NAME [FIRST] [LAST]` | Prints the whole calendar, one day or a span |
| `cycles [NAME]` | Shows the pieces, exceptions, guesses and plans. `H` is home, and a dot is away |
| `change NAME home\|away FIRST [LAST]` | Makes a one-time change |
| `undo NAME FIRST [LAST]` | Takes changes back |
| `plan NAME PATTERN FIRST [LAST]` | States a pattern, through LAST or for good |
| `unplan NAME FIRST [LAST]` | Takes every plan off a span, through LAST or for good, which returns it to the guess |
| `remove NAME` | Removes a person, with their plans and changes |
| `count FIRST LAST` | Counts the days together, including both ends |
| `nth N [--from DATE]` | Finds the Nth day together, counting from today by default |
| `free [--days N] [--from DATE]` | Finds the next seven days in a row together, or N |
| `breaks FIRST LAST [--days N]` | Lists the breaks together, or those of N days or more, including both ends |

The last four are about everyone, or just those named by `--who sam --who jo`. The exit code is 1
if `nth` or `free` finds nothing up to 9999-12-31, 2 for an error, and 101 if output is lost.

## Calendars
A line has a date, and then `home` or `away` for that day and for as many of the next ones as you
like. Spaces, tabs or commas separate them, and `#` starts a comment. The days have to be in order,
with none left out, so a blank cell (two commas or two tabs) before a word is refused.

    2027-01-04,away
    2027-01-05 away away home   # the 5th, 6th and 7th

A spreadsheet's error isn't a comment. The calendar is refused if any line's first `#` begins
`#N/A`, `#REF!`, `#VALUE!`, `#DIV/0!`, `#NAME?`, `#NUM!`, `#NULL!` or `#ERROR!`. **Only those
eight are refused.** Any other error, such as `#SPILL!` or a translated one, is read as a comment,
and can hide the days after it.

**Adding a calendar again replaces the old one, and drops any earlier days that the new one lacks.**
It drops any later ones too. There's no warning and no way back, and those days are then projected.
So to add a new year, put it at the end of the old calendar, and add the whole file again. The
person's plans and one-time changes are kept.

## Breaks
A break is a whole row of days together. `breaks` lists them for a spreadsheet, in date order, each
with its first date, its last date and its number of days. One that runs past either end of the span
is cut there, and `--days` keeps those that are still that long.

    $ roster family.book breaks 2027-07-01 2027-08-31
    2027-07-03,2027-07-04,2
    2027-07-19,2027-07-20,2
    2027-07-22,2027-07-25,4
    $ roster family.book breaks 2027-10-01 2028-04-30 --days 3
    2028-01-07,2028-01-09,3,projected
    2028-01-24,2028-01-26,3,projected
    2028-04-20,2028-04-23,4,projected

The dates are always plain. If any of a line's days is [projected](#projected-days), the line says
so in a fourth cell, but doesn't say which days. If there's no break, nothing is printed.

## Plans
A plan states days that no calendar shows yet. Its pattern is a row of marks, each with an optional
count: `a` or `.` is away, and `h` or `H` is home. It totals 1 to 366 days, starts on FIRST, and
repeats through LAST, or through 9999-12-31. Here Sam changes crew, and flies out on 17 January:

    $ roster family.book plan sam 14a7h 2028-01-17
    sam: planned 2028-01-17 (projected) to 9999-12-31 (projected)
    $ roster family.book days sam 2028-01-30 2028-01-31
    2028-01-30 (projected) away (planned)
    2028-01-31 (projected) home (planned)

A newer plan replaces older ones within its span, and they then resume in their own step. So a
school year is `h`, with `5a2h` from the first Monday of each term:

    $ roster family.book plan kids h 2028-01-03 2028-12-31
    kids: planned 2028-01-03 (projected) to 2028-12-31 (projected)
    $ roster family.book plan kids 5a2h 2028-01-31 2028-04-07
    kids: planned 2028-01-31 (projected) to 2028-04-07 (projected)
    $ roster family.book plan kids 5a2h 2028-04-24 2028-07-07
    kids: planned 2028-04-24 (projected) to 2028-07-07 (projected)
    $ roster family.book plan kids 5a2h 2028-07-24 2028-09-22
    kids: planned 2028-07-24 (projected) to 2028-09-22 (projected)
    $ roster family.book plan kids 5a2h 2028-10-09 2028-12-15
    kids: planned 2028-10-09 (projected) to 2028-12-15 (projected)
    $ roster family.book free --from 2028-01-01 --days 4
    2028-07-17 (projected) to 2028-07-20 (projected)

A one-time change comes first, then the recorded day, then a plan, and last the guess. A plan may
come before the calendar, or overlap it. If it covers any recorded days, it says how many of them
differ, which shows up a wrong start. Its part under them is kept in case a new calendar doesn't
cover them.

    $ roster family.book plan sam 14a7h 2027-11-29 2028-01-16
    sam: planned 2027-11-29 to 2028-01-16 (projected), recorded days that differ: 0 of 35

## Projected days
Days before or after a calendar are marked `(projected)`, even if they're planned. In a shared
answer, a day is marked if it's outside the calendar of anyone who was asked about. If `nth` starts
on a projected day and finds a recorded one, it splits the days that it counted, as `count` does:

    $ roster family.book nth 10 --from 2025-12-20
    2026-04-15: 6 recorded, 4 projected

A projected day that has no plan is [guessed](#how-days-are-guessed). Most often the person's roster
carries on in step, without their past leave, or a school's year repeats. A guess [can be
wrong](#where-a-guess-goes-wrong), so look at it with `cycles`, and correct it with `plan`. Guesses
are chosen by `add`, so a saved book keeps its own until the calendar is added again.

## What's proved and what isn't
The proofs cover working out answers and changing the book. That each command passes on its
arguments, and prints or saves the result, is only tested. So is the choice of a guess: an answer
about projected days is proved to follow the plans and guesses, but a guess can be wrong.

**Proved**
- **The answers** (src/answers.stet). `count`, `nth` and `free` give what you'd get by going through
  everyone's days one by one, with their changes, plans and guesses. A search gives the first match,
  and finds nothing only if there's none.
- **Breaks** (src/answers.stet). The list has every break that's long enough and nothing else, each
  once and in date order. A break is cut only at the ends of the span, and its line has the right
  dates and number of days. With no `--days`, the breaks have just the days that `count` counts.
- **The marks.** A date in those answers is marked as projected exactly when it's outside the
  calendar of someone who was asked about. A count is split by the same rule, and so are the days
  that `nth` counted, exactly when it passed such a day on its way to a recorded one. A break is
  marked exactly when it has such a day. A line of `days` rightly says home or away, with the right
  marks.
- **Changes.** A one-time change wins, both for one person's day and in a shared answer, and neither
  a plan nor a guess stands in for a recorded day. Changing or undoing a span touches no other day.
- **Plans** (src/books.stet). After planning a span, each day in it that's neither recorded nor
  changed follows the pattern, counted from its first day. After unplanning, it follows the guess.
  Neither alters a recorded day, a change, the guess, a day outside the span or anyone else. An
  accepted pattern has just the days that its marks and counts say (src/patterns.stet).
- **The book** (src/books.stet). Adding, changing or removing someone leaves everyone else alone. A
  new calendar brings its own guesses, and keeps that person's changes and all of their plans.
- **Reading a calendar** (src/calendars.stet). An accepted calendar has a day for each `home` and
  `away`, in order, and no other day. Each line's first `home` or `away` falls on that line's date.
  Whatever follows a `#` on a line is left out, but no line's first `#` begins one of the eight
  spreadsheet errors.
- **Saving** (src/storage.stet). A book that's saved intact opens again with the same people,
  calendars, guesses, planned days and changes. One with a wrong checksum is refused.
- **Files** (src/main.stet). A file that can't be read as a book is never replaced. A question never
  writes to a file, and nor does an `add` or a `plan` whose calendar or pattern is refused.

The proofs don't rule out a crash or an endless loop. They assume the claims of Stet's own library,
such as those on dates and on its binary format.

**Checked each time.** Every `add` checks that each day of the compressed calendar is the day that
was read, or else it saves nothing. Every read of a book checks its checksum and its running counts.

**Only tested**
- The tests check which cycles are discovered and projected, and so the rule about leave. They try
  schools and rosters with random leave for up to six years, long cycles for four to seven turns,
  exact calendars of two to five turns, and schools with days off. They also compare guesses with a
  slow model of the rule, but it's given the pieces that the program found, so it can't notice a
  cycle that's missing from those.
- The commands are run from start to finish, including which day is today. Random sessions, and
  calendars of ten thousand years, are compared with a day-by-day model.
- A well-formed calendar or pattern is accepted, a bad pattern is refused, and each refusal has the
  right message.
- A blank cell never moves the days after it, and a comment never hides the next line.
- `add`, `plan` and `cycles` print the right things, including their marks and the days that differ,
  and people keep their order.
- Stretches of plans are never joined, a plan adds under 200 bytes, and a book from before plans
  still opens with the same answers.
- The checksum notices a flipped bit or a lost ending.
- In simulation, a crash or two commands at once lose nothing.

## How days are guessed
Each end of a calendar is judged by its own 52 weeks, or by the whole calendar if that's shorter.
Plans never influence the guess. A cycle *fits* those weeks if they keep in step with it, apart from
at most four spells of leave (seven or more days at home in a row) and six other days.

An end gets the first of these guesses that it has:
1. **A short cycle that fits** is projected in step, without the leave or the odd days. Most rosters
   are short cycles. One has 56 days at most, of both kinds, and has to be worked exactly twice
   running in those weeks, starting anywhere in its turn. If several fit, it's the one with the most
   days right, and then the shortest. It's passed over if either of these outranks it:
   - The calendar is a school's, as in guess 3.
   - A longer cycle, of up to 366 days, is worked exactly four times running and reaches into those
     weeks. One of 56 days or fewer counts only if the piece in guess 5 has a cycle of that length.
2. **An exact calendar** carries on with its shortest cycle. It's two or more exact turns of a cycle
   of up to 366 days, starting and stopping anywhere in a turn.
3. **A school's year** repeats. This takes two years or more. The end year has to share a term (four
   like weeks) with the year beside it, and be a better guide to that year than the end's *routine*
   is. The routine is what guess 1, 4 or 5 would otherwise give.
4. **A long cycle that fits** is projected in step. It has 57 to 366 days, is worked exactly four
   times running, and reaches into those weeks.
5. **The nearest repeating piece** of the calendar carries on. `cycles` shows the pieces.
6. **The 52 weeks themselves** repeat, or the whole calendar if that's shorter.

**A day off school** doesn't come round again, wherever the 52 weeks repeat and share a term with
the year beside them. Take a day of the week that the term has at school. If only one of the two
years has it at home, in a row of under seven days at home with weekends included, it's guessed as a
school day. That goes for a public holiday that has moved, too. The rule also covers a calendar of
under two years, for the days that it has in both. A settled new roster's own days off aren't missed
school, so they do come round again. A roster is settled if it's a short cycle that fits, has four
exact turns and is outranked only by the school's year.

### Where a guess goes wrong
A calendar can't always tell leave from a long cycle.
- A cycle of over 56 days that looks like a short roster with leave loses its long break, until the
  calendar has four exact turns of it. Leave that's taken in the same place four turns running may
  be projected as part of a cycle.
- A long swing with an odd day may be missed, until it has four exact turns. Under two turns of any
  roster, such as 35 days of `14a7h`, may just be repeated as they stand.
- School holidays can be taken for leave, and left out, with under two years of calendar or if they
  mostly fall in different weeks in the two years.
- With more than six odd days besides four spells of leave, or a change of crew or roster within the
  52 weeks, no short cycle may fit. Leave can then still shift the projection, or come round again.
  Swaps alone can do harm too: eight near the end can replace two years of `14a7h` with a 19-day
  cycle.
- A new crew or roster often takes two or three turns to be noticed, but one that's like the old can
  take far longer. Going from `21a7h` to `14a14h` takes five turns, from `8a6h` to `7a7h` eleven,
  and from a nine-day fortnight to `5a2h` fourteen. `14a7h`, moved by one day, keeps its old step
  for five turns.
- A former roster can come back for a while, nearly a year after a change. With two years of `5a2h`
  and then 46 to 48 weeks of `4a3h`, the old roster's last weeks are projected each year. The new
  roster's days off are kept, and aren't taken for days off school.
- A term is four like weeks with both kinds of day, so four weeks all away aren't a term. A boarder,
  a child who's home every second weekend or one who's often off sick may share none. They can then
  lose the holidays, summer included, unless the calendar is exact. Even an exact one loses them if
  a short cycle such as `12a2h` fits and isn't outranked.
- A school year repeats every 52 weeks, so its holidays come about 12 days earlier each decade. A
  week of holiday that has moved since last year may be dropped.
- Sickness next to a holiday may be repeated, as may any illness that makes seven days at home in a
  row. So may a single day, if the guess is some other cycle than the 52 weeks.
- A weekday job can pass for a school, leave and all, if it shuts down for the same weeks each year,
  or if one week of leave overlaps last year's. So can a new job of just over a year, such as 56
  weeks of `5a2h` after 48 at home, whose leave then comes round every year.
- In a year at home, two trips can pass for a roster. Three or four short ones often do, if two are
  within eight weeks.

## How it works
`add` matches windows of the calendar against themselves, 64 days at a time, to propose cycles
(src/candidates.stet), and picks the cheapest way to cover it with pieces that each follow one
(src/discovery.stet). It ranks the guesses for each end (src/projection.stet), after looking in the
days themselves for cycles that fit (src/fitting.stet) and for terms (src/schools.stet). A plan is
kept as a span and one turn of its pattern, and is cut when a newer one covers it in part
(src/plans.stet).

A question ANDs the people's patterns over one common period for each piece (src/cycles.stet), and
is answered from running counts (src/timelines.stet) or by skipping whole periods (src/runs.stet).

Six years are added in under 10 ms, and a search from there to the year 9999 takes about 1 ms. A
calendar of ten thousand years is added in 1 to 3 s, and a question about four of them takes 0.1 s.
`breaks` is as quick as a search, plus under a second for each million lines.

`stet prove` proves the claims, and `stet test --scripts` runs the tests, including this page's
examples. NOTES.md has the rules that must always hold, and the finer ones that aren't given here.
