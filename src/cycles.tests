import ./samples { bits_of }

type Period = Int where 1 <= it <= 200

fn irregular(period: Period, anchor: Int) -> Bits {
  Bits.filled_by(period, at => (at * at + anchor).floor_mod(11) < 6)
}

test "two weeks in every three" {
  cycle = Cycle(0, bits_of("..............HHHHHHH"))
  expect not cycle.is_home(13) and cycle.is_home(14) and cycle.is_home(-1)
  expect cycle.count(Span { start: -21_000_000, end: 21_000_016 }) == 14_000_002
  expect cycle.pattern_from(18) == bits_of("HHH..............HHHH")
}

test "a cycle agrees with its pattern" (period: Period, anchor: i16, start: i16, size: u8) {
  pattern = irregular(period, anchor)
  cycle = Cycle(anchor, pattern)
  plain =
    List.filled_by(64 + 3 * Int(size), at => pattern.has((at + start - anchor).floor_mod(period)))
  expect List.filled_by(plain.size, at => cycle.is_home(start + at)) == plain
  expect List.filled_by(64, at => (cycle.word_at(start) >> at) & 1 == 1) == plain[..64]
  expect cycle.count(Span { start, end: start + plain.size }) == plain.count(is_home => is_home)
}

test "a shared cycle is at home when both are" (a: Period, b: Period, start: i16, size: Period) {
  first = Cycle(3, irregular(a, 3))
  second = Cycle(-40, irregular(b, -40))
  span = Span { start, end: start + 5 * size }
  both = first.shared_with(second, span)
  for day in span.start..span.end {
    expect both.is_home(day) == (first.is_home(day) and second.is_home(day))
  }
}

test "a shared cycle is no longer than it has to be" {
  mine = Cycle(0, irregular(21, 0))
  expect mine.shared_with(Cycle(0, irregular(28, 0)), Span { start: 0, end: 1_000_000 }).period
    == 84
  expect mine.shared_with(Cycle(0, irregular(199, 0)), Span { start: 0, end: 30 }).period == 30
}

expect shortest_pattern(bits_of("H..H..H..H..")) == bits_of("H..")
expect shortest_pattern(bits_of("H..H..H")) == bits_of("H..H..H")
