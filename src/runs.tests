import ./samples { bits_of, random_timeline }

fn plain_first(plain: [Bool], size: Int, from: Int = 0) -> Span? {
  var run = 0
  for day, is_home in plain {
    run = if is_home and day >= from { run + 1 } else { 0 }
    if run == size { return Span { start: day + 1 - size, end: day + 1 } }
  }

  none
}

fn piece_of(picture: Str, start: Int, end: Int) -> Piece {
  Piece(Span { start, end }, Cycle(start, bits_of(picture)))
}

test "the first run of every size agrees with a plain search" (seed: u64) {
  (timeline, plain) = random_timeline(seed, 400)
  for size in 1..=401 {
    expected = plain_first(plain, size)
    expect find_first(timeline, size, 0) == expected
    if expected is none { break }
  }
}

test "a search from any day ignores the days before it" (seed: u64) {
  (timeline, plain) = random_timeline(seed, 200)
  for from in 0..=200 {
    for size in [1, 2, 5] {
      expect find_first(timeline, size, from) == plain_first(plain, size, from)
    }
  }
}

test "a run may start in the last period of a long piece, and end in the next piece" {
  timeline = Timeline([piece_of("H..HH", 0, 1_000_000), piece_of("HH.", 1_000_000, 2_000_000)])
  expect find_first(timeline, 3, 0) == Span { start: 3, end: 6 }
  expect find_first(timeline, 4, 0) == Span { start: 999_998, end: 1_000_002 }
  expect find_first(timeline, each(5, Int.max_value()), 0) is none
}

test "an exception can join two runs, or break one" {
  var piece = piece_of("HHH.", 0, 1_000_000)
  piece.set(1, false)
  piece.set(400_003, true)
  expect find_first(Timeline([piece]), 3, 0) == Span { start: 4, end: 7 }
  expect find_first(Timeline([piece]), 7, 0) == Span { start: 400_000, end: 400_007 }
}
