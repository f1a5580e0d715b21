import ./samples { bits_of, mine, shifts, weekdays }

type Day = Int where 0 <= it <= 60
type Days = Int where 1 <= it <= 40
type Choice = Int where 0 <= it <= 3

fn Plans.spans(self) -> List<(Int, Int)> { @stretches.map(it => (it.span.start, it.span.end)) }

test "an older plan resumes in its own step, after a newer one or an unplanned span" {
  var plans = Plans()
  plans.set(Span { start: 3, end: 17 }, bits_of(weekdays))
  plans.set(Span { start: 5, end: 7 }, bits_of("H."))
  plans.set(Span { start: 11, end: 14 }, none)
  drawn = List.filled_by(19, day => match plans.is_home(day) {
    some(true) => "H"
    some(false) => "."
    none => "-"
  })

  expect drawn.join("") == "---..H..HH.---.HH--"
  expect plans.spans() == [(3, 5), (5, 7), (7, 11), (14, 17)]
}

test "stretches are never joined" {
  var plans = Plans()
  plans.set(Span { start: 0, end: 9 }, bits_of("H"))
  plans.set(Span { start: 3, end: 6 }, bits_of("H"))
  expect plans.spans() == [(0, 3), (3, 6), (6, 9)]
}

test "a plan may cover every date, and be taken off the first and the last" {
  var plans = Plans()
  plans.set(all_dates, bits_of(mine))
  plans.set(Span { start: all_dates.start, end: all_dates.start + 1 }, none)
  plans.set(Span { start: all_dates.end - 1, end: all_dates.end }, none)
  expect plans.spans() == [(all_dates.start + 1, all_dates.end - 1)]
  expect plans.laid_over(Cycle(0, bits_of(shifts)), all_dates).pieces.size == 3
  plans.set(all_dates, none)
  expect plans == Plans()
}

test "each day follows the newest plan or unplan that covers it" (
  steps: List<(Day, Days, Choice?)>,
  start: Day,
  size: Days,
) {
  pictures = [mine, weekdays, "H.", "H"]
  var plans = Plans(), expected = Map<Int, Bool>()
  for (first, days, choice) in steps {
    plans.set(Span { start: first, end: first + days }, choice.map(at => bits_of(pictures[at])))
    for offset in 0..days {
      if choice is some(at) {
        expected[first + offset] = pictures[at][offset % pictures[at].size] == 'H'
      } else {
        _ = expected.swap_remove(first + offset)
      }
    }
  }

  for day in -1..=100 { expect plans.is_home(day) == expected.get(day) }

  span = Span { start, end: start + size }
  timeline = plans.laid_over(Cycle(0, bits_of(shifts)), span)
  expect timeline.span() == span
  for day in span.start..span.end {
    expect timeline.is_home(day) == (expected.get(day) else (shifts[day % 8] == 'H'))
  }
}
