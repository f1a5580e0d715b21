import ./samples { calendar_of }

test "an end's weeks are its nearest 52, and the year beside them is further in" {
  calendar = calendar_of(".".repeat(400), start: 100)
  (earlier, later) = (End(calendar, :earlier), End(calendar, :later))
  expect earlier.weeks == Span { start: 100, end: 464 } and earlier.beside(100) == 464
  expect later.weeks == Span { start: 136, end: 500 } and later.beside(499) == 135
  expect earlier.in_both_years() == Span { start: 100, end: 136 }
  expect later.in_both_years() == Span { start: 464, end: 500 }
}

test "a calendar of a year or less is judged whole, and has no day in both years" {
  calendar = calendar_of(".".repeat(each(1, 364)))
  end = End(calendar, each(Direction.all))
  expect end.weeks == calendar.span() and end.in_both_years().is_empty()
}
