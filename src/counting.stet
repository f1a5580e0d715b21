// Counting day by day, which is what every count in the program is proved equal to.

// How many numbers from `start` up to `end` pass the test.
pub spec fn tally(start: Int, end: Int, passes: fn(Int) -> Bool) -> Int {
  decreases end - start
  claim 0 <= result <= max(end - start, 0)

  if end <= start { 0 } else { tally(start, end - 1, passes) + Int(passes(end - 1)) }
}

pub proof fn splits(start: Int, middle: Int, end: Int, passes: fn(Int) -> Bool) {
  require start <= middle <= end
  decreases end - middle
  claim tally(start, end, passes) == tally(start, middle, passes) + tally(middle, end, passes)

  if middle < end { splits(start, middle, end - 1, passes) }
}

// A count is full just if every number passes, and 0 just if none does.
pub proof fn all_or_none(start: Int, end: Int, passes: fn(Int) -> Bool) {
  require start <= end
  decreases end - start
  claim (tally(start, end, passes) == end - start) == every at in start..end { passes(at) }
  claim (tally(start, end, passes) == 0) == every at in start..end { not passes(at) }

  if start < end { all_or_none(start, end - 1, passes) }
}

// Two tests that agree, `shift` places apart, give the same count.
pub proof fn agrees(start: Int, end: Int, shift: Int, near: fn(Int) -> Bool, far: fn(Int) -> Bool) {
  require every at in start..end { near(at) == far(at + shift) }
  decreases end - start
  claim tally(start, end, near) == tally(start + shift, end + shift, far)

  if start < end { agrees(start, end - 1, shift, near, far) }
}

// A count is made up of its part in the window from `low` up to `high`, and its part outside.
pub proof fn divides(
  start: Int,
  end: Int,
  low: Int,
  high: Int,
  passes: fn(Int) -> Bool,
  inside: fn(Int) -> Bool,
  outside: fn(Int) -> Bool,
) {
  require every at in start..end {
    inside(at) == (passes(at) and low <= at < high)
      and outside(at) == (passes(at) and not (low <= at < high))
  }

  decreases end - start
  claim tally(start, end, inside) == tally(max(start, low), min(end, high), passes)
  claim tally(start, end, inside) + tally(start, end, outside) == tally(start, end, passes)

  if start < end { divides(start, end - 1, low, high, passes, inside, outside) }
}
