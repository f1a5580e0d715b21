// The guesses in order of rank, and then the whole rule. School years are in schools.tests.
import random
import ./drawn_calendars { disturbed_roster, drawn_cycle, drawn_turn, near_a_limit }
import ./guess_checks {
  backwards, expect_in_step, expect_next, expect_whole_rule, plain_pieces, projected,
}
import ./plain_rule { Reason }
import ./samples {
  flipped, mine, picture_of, random_size, school, shifts, two_two_three, weekdays, with_leave,
  worked,
}

// --- A short cycle that fits carries on in step, without its leave or its odd days.

test "a roster carries on in step, in both directions, without its exceptions" {
  picture = flipped(mine.repeat(60), [1, 1258])
  expect projected(picture, each(Direction.all), 420) == mine.repeat(20)
}

test "a roster carries on from wherever its calendar stops" {
  pattern = each(mine, shifts, weekdays, two_two_three, ".".repeat(28) + "H".repeat(28))
  endless = pattern.repeat(30)
  for start in 0..pattern.size by 3 {
    for size in 2 * pattern.size..4 * pattern.size by 5 {
      end = start + size
      expect projected(endless[start..end], :later, 60) == endless[end..end + 60]
    }
  }
}

test "leave at the end of a calendar doesn't last forever" {
  expect projected(mine.repeat(40) + "H".repeat(42), :later, 42) == mine.repeat(2)
}

test "a few odd days at the end don't become the roster" {
  expect projected(mine.repeat(40) + "..H".repeat(7), :later, 42) == mine.repeat(2)
}

test "a year at the mine stays in step, whichever two turns are leave" {
  for second in 0..17 {
    for first in 0..second {
      expect_in_step(with_leave(worked(mine, 364), [(21 * first, 14), (21 * second, 14)]), mine)
    }
  }
}

// None of these can pass for a school's term.
const shift_work: List<Text> = [mine, shifts, two_two_three, "........HHHHHH", "......HHH"]

// Three spells are too few to be a longer cycle.
test "past leave neither shifts a roster nor comes round again" (seed: u64) {
  var rng = random.new(seed)
  for pattern in shift_work {
    for size in [364, rng.between(365, 900)] {
      spells = List.filled_by(rng.between(1, 3), _ => (rng.below(size - 7), rng.between(7, 28)))
      expect_in_step(with_leave(worked(pattern, size), spells), pattern)
    }
  }
}

// The gaps are short and long by turns, so the leave can't be part of a cycle of up to 366 days.
test "nor does leave over two to six years" (seed: u64) {
  var rng = random.new(seed)
  pattern = shift_work[rng.below(shift_work.size)]
  size = rng.between(728, 6 * 364)
  var spells = List<(Int, Int)>(), start = rng.below(200)
  while start + 28 <= size {
    spells.push((start, rng.between(7, 28)))
    start += rng.below(30) + if spells.size % 2 == 0 { 130 } else { 280 }
  }

  expect_in_step(with_leave(worked(pattern, size), spells), pattern)
}

test "leave that's cut by the edge of the 52 weeks is still leave" {
  // Days 14 to 30 are at home, and the last 52 weeks start on day 25. Day 45 is a swap.
  expect_in_step(with_leave(worked(mine, 389), [(21, 10), (45, 1), (105, 14), (252, 14)]), mine)
}

test "leave and odd days never shift a roster, wherever the 52 weeks cut the leave" (seed: u64) {
  set_time_limit(120s)
  var rng = random.new(seed)
  spells = [
    (21, rng.between(1, 13)),
    (21 * rng.between(5, 7), 14),
    (21 * rng.between(10, 15), 14),
    (21 * 17 + 1, rng.between(1, 6)),  // These are the odd days.
  ]
  for cut in 14..35 {
    expect_next(with_leave(worked(mine, cut + 364), spells), worked(mine, 21, start: cut + 364))
  }
}

// --- Of the short cycles that fit, the best wins.

test "the short cycle with the most days right wins, then the shortest, then the nearest" {
  extra_day_off = mine + flipped(mine, [13])
  expect_next(extra_day_off.repeat(3) + mine.repeat(4), extra_day_off)
  expect_next(mine.repeat(6) + extra_day_off.repeat(3), mine)
  expect_next(flipped(mine, [13]).repeat(3) + mine.repeat(3), mine)
}

test "each end follows the short cycle that fits it best, if there's no longer cycle" (seed: u64) {
  picture = disturbed_roster(seed)
  turn = plain_rule.best_short_cycle(picture) else return
  if any period in turn.size + 1..=366 { plain_rule.has_four_turns(picture, period) } { return }

  expect_next(picture, turn)
}

// --- A longer cycle with four exact turns outranks it.

test "each end follows its own roster, even one that's new and much like the old" {
  picture = weekdays.repeat(150) + "....HHH".repeat(10)
  expect projected(picture, :later, 364) == "....HHH".repeat(52)
  expect projected(picture, :earlier, 364) == weekdays.repeat(52)
}

test "a new nine-day fortnight isn't taken for odd days" {
  fortnight = weekdays + "....HHH"
  expect_next(weekdays.repeat(50) + fortnight.repeat(6), fortnight)
}

test "a new roster that's like the old takes as many turns to be noticed as README.md says" {
  (former, turn, turns) = each(
    (".".repeat(21) + "H".repeat(7), ".".repeat(14) + "H".repeat(14), 5),
    ("........HHHHHH", ".......HHHHHHH", 11),
    (weekdays + "....HHH", weekdays, 14),
  )
  expect projected(former.repeat(60) + turn.repeat(turns - 1), :later, 400) != worked(turn, 400)
  expect_next(former.repeat(60) + turn.repeat(turns), turn)
}

test "a long break is leave after three turns, and part of the cycle after four" {
  long = shifts.repeat(each(6, 10)) + "H".repeat(16)
  expect_next(long.repeat(3), shifts)
  expect_next(long.repeat(4), long)
}

test "the longest cycle that's discovered outranks a short one too" {
  long = with_leave("...HHH".repeat(61), [(30, 15), (132, 21), (204, 15), (300, 27)])
  expect_next(long.repeat(4), long)
}

test "neither a former roster nor a long cycle of over a year ago brings leave round again" {
  long = shifts.repeat(10) + "H".repeat(16)
  former = each(mine.repeat(10), long.repeat(4) + shifts.repeat(12))
  spells = [(144, 12), (240, 12), (336, 12)]
  expect_next(former + with_leave(shifts.repeat(44), spells.last_items(each(2, 3))), shifts)
}

test "a former cycle that just reaches into the 52 weeks outranks a short one from 57 days on" {
  recent = with_leave(shifts.repeat(44), [(144, 12), (240, 12), (336, 12)])
  expect_next((".".repeat(28) + "H".repeat(28)).repeat(4) + recent, shifts)
  expect expect_whole_rule((".".repeat(29) + "H".repeat(28)).repeat(4) + recent) == :long_cycle
}

// --- An exact calendar comes next.

test "an exact calendar carries on in step at each end, unless it keeps a short cycle" (seed: u64) {
  set_time_limit(120s)
  var rng = random.new(seed)
  cycle = drawn_cycle(edit rng)
  turn = worked(cycle, cycle.size, start: rng.below(cycle.size))
  picture = worked(turn, 2 * turn.size + [0, rng.below(3 * turn.size)][rng.below(2)])
  if not plain_rule.keeps_short_cycle(picture, plain_pieces(picture, :later)) {
    expect projected(picture, :later, 800) == worked(turn, 800, start: picture.size)
  }

  if not plain_rule.keeps_short_cycle(backwards(picture), plain_pieces(picture, :earlier)) {
    expect projected(picture, :earlier, 800) == worked(turn, 800, start: -800)
  }
}

test "an exact cycle comes before the 52 weeks of a school that outranks its short cycle" {
  turn = school([(10, 2), (10, 2), (10, 2), (9, 6)])
  expect_next(turn.repeat(3), turn)
}

test "each end follows the whole rule, if a calendar is exact or only just isn't" (seed: u64) {
  set_time_limit(120s)
  var rng = random.new(seed)
  turn = drawn_cycle(edit rng) + ["", "H"][rng.below(2)]
  size = 2 * turn.size + [-1, 0, rng.below(2 * turn.size)][rng.below(3)]
  odd_days = List.filled_by(rng.below(2), _ => [0, size - 1, rng.below(size)][rng.below(3)])
  _ = expect_whole_rule(flipped(worked(turn, size), odd_days))
}

// --- A long cycle that fits comes after a school year.

test "a long break is kept after four turns, though they're stored as short pieces" {
  long = shifts.repeat(30) + "H".repeat(14)
  expect_next(long.repeat(4), long)
}

test "any long cycle carries on after four exact turns, even with an odd day beyond them" (
  seed: u64,
) {
  set_time_limit(120s)
  var rng = random.new(seed)
  period = rng.between(57, 366)
  turn = with_leave(worked(drawn_turn(edit rng), period), [(0, random_size(edit rng, 28))])
  size = rng.between(4 * period + 1, 7 * period)

  // The four turns have to reach into the last 52 weeks.
  odd_days = List.filled_by(rng.below(2), _ => rng.between(max(4 * period, size - 363), size - 1))
  expect_in_step(flipped(worked(turn, size), odd_days), turn)
}

// --- Last come the nearest repeating piece, and the 52 weeks themselves.

test "where no short cycle fits, two turns are enough for a routine" {
  turn = picture_of(200, at => at * at % 211 < 100)
  expect_next(turn.repeat(2), turn)
  expect_next(".".repeat(30) + turn.repeat(2), turn)  // This calendar isn't exact.
}

test "a calendar with no routine is repeated" {
  picture = each("H", ".", mine, "...HH..")
  expect projected(picture, each(Direction.all), 3 * picture.size) == picture.repeat(3)
}

test "a year at home is taken as retirement" {
  expect projected(mine.repeat(40) + "H".repeat(370), :later, 400) == "H".repeat(400)
}

// --- The whole rule agrees with the slow model in plain_rule.tests.

test "each end follows the whole rule, with longer cycles and school years" (seed: u64) {
  set_time_limit(120s)
  _ = expect_whole_rule(near_a_limit(seed))
}

test "the drawn calendars reach each part of the rule, five times or more" {
  set_time_limit(120s)
  reasons = List.filled_by(400, seed => expect_whole_rule(near_a_limit(u64(seed))))
  expect Reason.all.filter(reason => reasons.count(found => found == reason) < 5) == []
}
