import ./samples { calendar_of, flipped, mine, random_calendar }

type Day = Int where -60 <= it <= 260
type Days = Int where 1 <= it <= 320

test "a change wins over the cycle, an exception and a projection, until it's undone" {
  original = Roster(calendar_of(flipped(mine.repeat(10), [50])))
  day = each(-1, 0, 14, 50, 209, 210)
  is_home = each(true, false)
  span = Span { start: day, end: day + 1 }
  var roster = copy original
  roster.change(span, is_home)
  expect roster.is_home(day) == is_home and roster.timeline(all_dates).is_home(day) == is_home
  expect roster.is_home_unchanged(day) == original.is_home(day)
  roster.change(span, none)
  expect roster == original
}

test "the timeline of any span has the roster's days" (
  seed: u64,
  changes: List<(Day, Bool?)>,
  start: Day,
  size: Days,
) {
  var roster = Roster(random_calendar(seed, 0, 200))
  for (day, is_home) in changes { roster.change(Span { start: day, end: day + 3 }, is_home) }
  span = Span { start, end: start + size }
  timeline = roster.timeline(span)
  expect timeline.span() == span
  for day in span.start..span.end { expect timeline.is_home(day) == roster.is_home(day) }
}

test "ten thousand years are three pieces" {
  timeline = Roster(calendar_of(mine.repeat(3))).timeline(all_dates)
  expect timeline.pieces.map(piece => piece.cycle.period) == [21, 21, 21]
}

test "a calendar may touch the first or the last date" {
  roster = Roster(calendar_of("H.H.", start: each(all_dates.start, all_dates.end - 4)))
  expect roster.timeline(all_dates).pieces.size == 2
}
