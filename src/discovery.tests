import random
import ./samples {
  calendar_of, flipped, mine, picture_of, random_calendar, school, shifts, weekdays,
}

type Days = Int where 1 <= it <= 900
type Period = Int where 20 <= it <= 366

// Returns each piece's first day, its period and the days of its exceptions.
fn outline(picture: Str) -> List<(Int, Int, List<Int>)> {
  compress(calendar_of(picture)).pieces.map(piece => {
    (piece.span.start, Int(piece.cycle.period), piece.exceptions.map(exception => exception.day))
  })
}

fn noise(seed: u64, size: Size) -> Text {
  var rng = random.new(seed)
  picture_of(size, _ => rng.below(2) == 0)
}

test "any calendar reads back" (seed: u64, start: i16, size: Days) {
  calendar = random_calendar(seed, start, size)
  timeline = compress(calendar)
  expect timeline.span() == Span { start, end: start + size }
  for at in 0..size { expect timeline.is_home(start + at) == calendar.days.has(at) }
}

test "the check notices a wrong day, and a missing one" {
  timeline = compress(calendar_of("H..H"))
  expect reads_back(timeline, calendar_of("H..H"))
  expect not reads_back(timeline, calendar_of(each("...H", "H...", "H..", "H..HH")))
}

test "ten years at the mine are one piece, and its swaps are exceptions" {
  expect outline(flipped(mine.repeat(174), [0, 500, 501, 3653])) == [(0, 21, [0, 500, 501, 3653])]
}

test "a new roster starts a new piece" {
  expect outline(mine.repeat(20) + "H...".repeat(30) + "H.H".repeat(30)).map(piece => piece.1)
    == [21, 4, 3]
}

test "a roster that slips by two days starts a new piece" {
  found = outline(shifts.repeat(30) + "HH" + shifts.repeat(30))
  expect found.map(piece => (piece.1, piece.2.size)) == [(8, 0), (8, 0)]
}

test "holidays that start every thirteen weeks are part of the cycle" {
  expect outline(school([(9, 2), (11, 3), (10, 2), (9, 6)])).map(piece => piece.1) == [91, 1]
}

test "uneven terms and their holidays are pieces" {
  found = outline(school([(8, 2), (13, 3), (7, 2), (11, 6)]))
  expect found.map(piece => piece.1) == [7, 1, 7, 1, 7, 1, 7, 1]
  expect found.all(piece => piece.2.is_empty())
}

test "any pattern that comes three times is found" (seed: u64, period: Period) {
  expect outline(noise(seed, period).repeat(3)) == [(0, period, [])]
}

test "a twelve-week rotation is found though one day in twenty is swapped" {
  swaps = List.filled_by(84, at => 20 * at + at * at % 17)
  expect outline(flipped(noise(1, 84).repeat(20), swaps)) == [(0, 84, swaps)]
}

test "days with no pattern take little more than a bit each" {
  cost = outline(noise(2, 3000)).sum(piece => piece_cost + piece.1 + exception_cost * piece.2.size)
  expect cost < 3600
}

expect outline("H") == [(0, 1, [])]
expect outline(weekdays.repeat(2)) == [(0, 7, [])]
