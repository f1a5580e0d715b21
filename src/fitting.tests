import ./samples { calendar_of, flipped, mine, shifts, with_leave, worked }

// Whether a short cycle of this period fits the whole picture.
fn fits(picture: Str, period: Int) -> Bool {
  calendar = calendar_of(picture, start: -100)
  short_cycles(calendar, calendar.span()).any(short => short.cycle.period == period)
}

test "a short cycle has 56 days at most, of both kinds" {
  expect fits(".H.H", 2)
  expect fits(worked(".".repeat(28) + "H".repeat(28), 364), 56)
  expect not fits(worked(".".repeat(29) + "H".repeat(28), 364), 57)
  expect not fits(each(".", "H").repeat(364), each(1, 2, 56))
}

test "it's worked exactly twice running, from anywhere in its turn" {
  start = each(0..21)
  expect fits(worked(mine, 42, start), 21)
  expect not fits(worked(mine, 41, start), 21)
  expect not fits(flipped(worked(mine, 83, start), [41]), 21)
}

test "four spells of leave and six other days are allowed, and no more" {
  spells = [(23, 7), (65, 7), (128, 7), (170, 60)]
  picture = flipped(with_leave(worked(mine, 364), spells), [2, 17, 45, 110, 255, 363])
  expect fits(picture, 21)
  expect not fits(flipped(picture, [each(277, 290)]), 21)
  expect not fits(with_leave(worked(mine, 364), spells + [(275, 7)]), 21)
}

test "leave is seven days at home in a row, counting the rostered ones" {
  picture = flipped(worked(mine, 364), [2, 17, 45, 110, 255, 363])
  expect fits(with_leave(picture, [each((23, 7), (42, 1))]), 21)
  expect not fits(with_leave(picture, [(23, 6)]), 21)
}

test "a fifth spell can pass as odd days, wherever it comes" {
  spells = [(42, 14), (105, 14), (189, 14), (252, 14), (each(21, 147, 315), 6)]
  expect fits(with_leave(worked(mine, 364), spells), 21)
}

test "four turns have to be whole and exact, and have a day in the weeks" {
  turns = (shifts.repeat(10) + "H".repeat(16)).repeat(4)
  calendar = calendar_of("." + turns + "H", start: -1)
  expect has_four_turns(
    calendar,
    each(Span { start: -1, end: 1 }, Span { start: 383, end: 385 }),
    96,
  )
  outside = each(Span { start: -1, end: 0 }, Span { start: 384, end: 385 })
  expect not has_four_turns(calendar, outside, 96)

  other = calendar_of(each(copy turns[1..], flipped(turns, [200]), shifts.repeat(48)))
  expect not has_four_turns(other, other.span(), 96)
}
