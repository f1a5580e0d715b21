import ./samples { random_timeline }

const size = 700

type Day = Int where -5 <= it <= size + 5

fn expanded(timeline: Timeline) -> List<Bool> { List.filled_by(size, day => timeline.is_home(day)) }

fn days_at_home(plain: [Bool]) -> List<Int> {
  List.filled_by(plain.size, day => day).filter(day => plain[day])
}

test "reading and counting agree with a plain list" (seed: u64, a: Day, b: Day) {
  (timeline, plain) = random_timeline(seed, size)
  expect expanded(timeline) == plain
  (start, end) = (min(a, b), max(a, b))
  expect timeline.count(Span { start, end }) == days_at_home(plain).count(day => start <= day < end)
}

test "every day at home is found by its number, and no more" (seed: u64) {
  (timeline, plain) = random_timeline(seed, size)
  home = days_at_home(plain)
  for at, day in home { expect timeline.nth(at + 1) == day }
  expect timeline.nth(home.size + 1) is none and timeline.nth(Int.max_value()) is none
}

test "a shared timeline is at home when both are" (a: u64, b: u64) {
  (first, first_plain) = random_timeline(a, size)
  (second, second_plain) = random_timeline(b, size)
  both = first.shared_with(second)
  plain = List.filled_by(size, day => first_plain[day] and second_plain[day])
  expect expanded(both) == plain
  expect both.count(both.span()) == days_at_home(plain).size
}
