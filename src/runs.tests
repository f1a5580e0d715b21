import ./samples { bits_of, random_timeline }

fn plain_first(plain: [Bool], size: Int, from: Int = 0) -> Span? {
  var run = 0
  for day, is_home in plain {
    run = if is_home and day >= from { run + 1 } else { 0 }
    if run == size { return Span { start: day + 1 - size, end: day + 1 } }
  }

  none
}

fn plain_runs(plain: [Bool]) -> List<Span> {
  var found = List<Span>(), start = 0
  for day in 0..=plain.size {
    if day < plain.size and plain[day] { continue }
    if start < day { found.push(Span { start, end: day }) }
    start = day + 1
  }

  found
}

fn piece_of(picture: Str, start: Int, end: Int) -> Piece {
  Piece(Span { start, end }, Cycle(start, bits_of(picture)))
}

test "the first run of every size agrees with a plain search" (seed: u64) {
  (timeline, plain) = random_timeline(seed, 400)
  for size in 1..=401 {
    expected = plain_first(plain, size)
    expect find_first(timeline, size, 0) == expected
    if expected is none { break }
  }
}

test "a search from any day ignores the days before it" (seed: u64) {
  (timeline, plain) = random_timeline(seed, 200)
  for from in 0..=200 {
    for size in [1, 2, 5] {
      expect find_first(timeline, size, from) == plain_first(plain, size, from)
    }
  }
}

test "a run may start in the last period of a long piece, and end in the next piece" {
  timeline = Timeline([piece_of("H..HH", 0, 1_000_000), piece_of("HH.", 1_000_000, 2_000_000)])
  expect find_first(timeline, 3, 0) == Span { start: 3, end: 6 }
  expect find_first(timeline, 4, 0) == Span { start: 999_998, end: 1_000_002 }
  expect find_first(timeline, each(5, Int.max_value()), 0) is none
}

test "an exception can join two runs, or break one" {
  var piece = piece_of("HHH.", 0, 1_000_000)
  piece.set(1, false)
  piece.set(400_003, true)
  expect find_first(Timeline([piece]), 3, 0) == Span { start: 4, end: 7 }
  expect find_first(Timeline([piece]), 7, 0) == Span { start: 400_000, end: 400_007 }
}

test "the whole runs of every size agree with a plain list" (seed: u64) {
  (timeline, plain) = random_timeline(seed, 400)
  whole = plain_runs(plain)
  for size in 1..=401 {
    expected = whole.filter(run => run.size() >= size)
    expect find_all(timeline, size) == expected
    if expected.is_empty() { break }
  }
}

test "a whole run carries on across pieces and exceptions, to the timeline's end" {
  var first = piece_of("HHH.", 0, 1_000_001)
  first.set(400_003, true)
  timeline =
    Timeline([first, piece_of("H", 1_000_001, 1_500_000), piece_of("HH", 1_500_000, 2_000_000)])
  expect find_all(timeline, 4)
    == [Span { start: 400_000, end: 400_007 }, Span { start: 1_000_000, end: 2_000_000 }]
  expect find_all(timeline, each(1_000_001, Int.max_value())).is_empty()
}
