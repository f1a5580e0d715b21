import ./samples { bits_of, calendar_of }

fn period_of(picture: Str) -> Int {
  calendar = calendar_of(picture)
  likeliest_period(calendar, calendar.span())
}

test "a period is found, and not a multiple of it" {
  expect period_of(".....HH".repeat(20)) == 7
  expect period_of("....HHHH".repeat(9) + "..H.HHHH" + "....HHHH".repeat(9)) == 8
  expect period_of("H".repeat(50)) == 1
}

test "long runs aren't mistaken for a short period" {
  expect period_of((".".repeat(42) + "H".repeat(42)).repeat(2)) == 84
}

test "an odd day is outvoted, and the pattern starts on day 0" {
  calendar = calendar_of(".HH.HH..H", start: -4)
  expect vote(calendar, calendar.span(), 3) == bits_of("HH.")
}

test "a cycle that many windows see is proposed once" {
  calendar = calendar_of(".....HH".repeat(500))
  found = propose(calendar)
  expect found.map(candidate => candidate.cycle.period) == [1, 1, 7]
  expect found.all(candidate => candidate.reach == calendar.span())
}
