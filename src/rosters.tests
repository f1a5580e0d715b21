import ./samples { bits_of, calendar_of, flipped, mine, random_calendar, shifts }

type Day = Int where -60 <= it <= 260
type Days = Int where 1 <= it <= 320

test "a change wins over the cycle, an exception and a projection, until it's undone" {
  original = Roster(calendar_of(flipped(mine.repeat(10), [50])))
  day = each(-1, 0, 14, 50, 209, 210)
  is_home = each(true, false)
  span = Span { start: day, end: day + 1 }
  var roster = copy original
  roster.change(span, is_home)
  expect roster.is_home(day) == is_home and roster.timeline(all_dates).is_home(day) == is_home
  expect roster.is_home_unchanged(day) == original.is_home(day)
  roster.change(span, none)
  expect roster == original
}

test "a plan decides only the days that are neither changed nor recorded, until it's unplanned" {
  var original = Roster(calendar_of(mine.repeat(3)))
  original.change(Span { start: 70, end: 72 }, false)
  var roster = copy original
  roster.plan(Span { start: -20, end: 90 }, bits_of(shifts))
  for day in -40..110 {
    is_planned = -20 <= day < 0 or 63 <= day < 70 or 72 <= day < 90
    expect roster.is_home(day)
      == if is_planned { shifts[(day + 20) % 8] == 'H' } else { original.is_home(day) }
  }

  roster.plan(all_dates, none)
  expect roster == original
}

test "the timeline of any span has the roster's days" (
  seed: u64,
  changes: List<(Day, Bool?)>,
  planned: List<(Day, Days, Bool)>,
  start: Day,
  size: Days,
) {
  var roster = Roster(random_calendar(seed, 0, 200))
  for (day, is_home) in changes { roster.change(Span { start: day, end: day + 3 }, is_home) }
  for (day, days, is_plan) in planned {
    roster.plan(Span { start: day, end: day + days }, if is_plan { bits_of(shifts) } else { none })
  }

  span = Span { start, end: start + size }
  timeline = roster.timeline(span)
  expect timeline.span() == span
  for day in span.start..span.end { expect timeline.is_home(day) == roster.is_home(day) }
}

test "ten thousand years are three pieces" {
  timeline = Roster(calendar_of(mine.repeat(3))).timeline(all_dates)
  expect timeline.pieces.map(piece => piece.cycle.period) == [21, 21, 21]
}

test "a plan for every date isn't expanded" {
  var roster = Roster(calendar_of(mine.repeat(3)))
  roster.plan(all_dates, bits_of(shifts))
  expect roster.timeline(all_dates).pieces.map(piece => piece.cycle.period) == [8, 21, 8]
}

test "a calendar may touch the first or the last date" {
  roster = Roster(calendar_of("H.H.", start: each(all_dates.start, all_dates.end - 4)))
  expect roster.timeline(all_dates).pieces.size == 2
}
