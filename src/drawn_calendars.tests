// Draws random calendars for the tests of guesses, as pictures.
import random
import ./samples { flipped, picture_of, random_size, weekdays, with_leave, worked }

// Returns a turn with both kinds of day.
pub fn drawn_turn(edit rng: random.Rng) -> Text {
  if rng.below(3) == 0 { return weekdays }
  ".".repeat(rng.between(1, 14)) + "H".repeat(rng.between(1, 7))
}

pub fn drawn_week(edit rng: random.Rng) -> Str {
  [weekdays, weekdays, "......H", "..H..HH"][rng.below(4)]
}

// Returns one turn of a swing, of days with no pattern, or of terms and holidays in about a year.
pub fn drawn_cycle(edit rng: random.Rng) -> Text {
  period = [rng.between(2, 366), rng.between(350, 366), 364, 366][rng.below(4)]
  match rng.below(4) {
    0 => with_leave(".".repeat(period), [(0, rng.between(1, period - 1))])
    1 => picture_of(period, _ => rng.below(2) == 0)
    else => {
      in_term = [".", "............HH", weekdays][rng.below(3)]
      term = worked(in_term, 7 * rng.between(6, 12)) + "H".repeat(7 * rng.between(1, 3))
      with_leave(worked(term, period), [(0, rng.between(1, period / 6 + 1))])
    }
  }
}

// Returns years at a school with this week. Its holidays may move or stay, and its days off may be
// new each year or come again. The first nine weeks of each year have neither.
pub fn years_with_absences(edit rng: random.Rng, week: Str, count: Int) -> Text {
  (drift, most_new) = (rng.between(1, 3), [1, 3, 12][rng.below(3)])
  var years = "", days_off = List<(Int, Int)>()
  for _ in 0..count {
    holidays = [63, 154, 238].map(start => (start + 7 * rng.below(drift), 14))
    days_off.retain(_ => rng.below(3) > 0)
    for _ in 0..rng.between(1, most_new) {
      days_off.push((rng.between(63, 321), [1, rng.between(1, 7)][rng.below(2)]))
    }

    years.add(with_leave(week.repeat(52), holidays + days_off + [(322, 42)]))
  }

  years
}

// Returns a calendar that's near one of the limits in the rule for guesses.
pub fn near_a_limit(seed: u64) -> Text {
  var rng = random.new(seed)
  match rng.below(8) {
    0 => disturbed_roster(seed)
    1 => around_new_roster(edit rng)
    2 | 3 => around_school(edit rng)
    4 => around_extra_day(edit rng)
    5 => after_long_cycle(edit rng)
    else => around_longer_cycle(edit rng)
  }
}

// Returns a calendar whose roster, leave and odd days may each be a little beyond the rule's limit.
pub fn disturbed_roster(seed: u64) -> Text {
  var rng = random.new(seed), days = "", period = 1 + random_size(edit rng, 59)
  while days.size < period {
    days.add(".".repeat(random_size(edit rng, 9)) + "H".repeat(random_size(edit rng, 9)))
  }

  size = 1 + rng.below([60, 364, 727][rng.below(3)])  // Two years could be a school's.
  spells = List.filled_by(rng.below(6), _ => (rng.below(size), 4 + random_size(edit rng, 60)))
  odd_days = List.filled_by(rng.below(8), _ => rng.below(size))
  flipped(with_leave(worked(days[..period - 1] + "H", size, rng.below(period)), spells), odd_days)
}

// Returns a calendar that changes roster, near the end or near the edge of its last 52 weeks.
fn around_new_roster(edit rng: random.Rng) -> Text {
  (former, turn) = (drawn_turn(edit rng), drawn_turn(edit rng))
  size = [rng.below(100), rng.between(330, 400)][rng.below(2)]
  spells = List.filled_by(rng.below(4), _ => (rng.below(size + 1), rng.between(7, 28)))
  worked(former, rng.between(1, 600)) + with_leave(worked(turn, size), spells)
}

// Returns about two or three years, whose spells at home may be in the same weeks each year.
fn around_school(edit rng: random.Rng) -> Text {
  turn = if rng.below(4) == 0 { drawn_turn(edit rng) } else { copy weekdays }
  size = [727, 728, rng.between(729, 1100)][rng.below(3)]
  drift = [0, 1, 2, 6][rng.below(4)]
  var spells = List<(Int, Int)>()
  for _ in 0..rng.between(1, 6) {
    (week, weeks) = (rng.below(52), rng.between(1, 5))
    for year in 0..4 {
      spells.push((364 * year + 7 * (week + rng.below(drift + 1)), 7 * weeks))
    }
  }

  flipped(
    with_leave(worked(turn, size), spells),
    List.filled_by(rng.below(8), _ => rng.below(size)),
  )
}

// Returns a roster that gains a day at home in each few turns, like a nine-day fortnight.
fn around_extra_day(edit rng: random.Rng) -> Text {
  turn = drawn_turn(edit rng)
  cycle = flipped(turn.repeat(rng.between(2, 3)), [0])
  turn.repeat(rng.between(20, 60))
    + cycle.repeat(rng.between(4, 7))
    + worked(turn, [0, rng.below(60)][rng.below(2)])
}

// Returns four turns of a long cycle, and then either most of a year of its plain roster, or more
// of the cycle with leave and odd days near the limit.
fn after_long_cycle(edit rng: random.Rng) -> Text {
  turn = drawn_turn(edit rng)
  cycle = worked(turn, rng.between(50, 200)) + "H".repeat(rng.between(1, 21))
  if rng.below(3) == 0 { return cycle.repeat(4) + worked(turn, rng.between(345, 366)) }

  size = rng.between(1, 370)
  spells = List.filled_by(rng.below(6), _ => (rng.below(size), rng.between(7, 14)))
  odd_days = List.filled_by(rng.below(9), _ => rng.below(size))
  cycle.repeat(4) + flipped(with_leave(worked(cycle, size), spells), odd_days)
}

// Returns three to five turns of a longer cycle, which is the roster with one spell at home. The
// roster may come before it and after it, for long enough to push it out of the last 52 weeks.
fn around_longer_cycle(edit rng: random.Rng) -> Text {
  turn = drawn_turn(edit rng)
  longest = [28, 56, 56, 64, 130, 380][rng.below(6)]
  period = turn.size * max(longest / turn.size - rng.below(2), 2)
  cycle = with_leave(worked(turn, period), [(rng.below(period), rng.between(1, period / 4 + 2))])
  (before, after) = (drawn_margin(edit rng), drawn_margin(edit rng))
  worked(turn, before, start: -before)
    + worked(cycle, period * rng.between(3, 5) + rng.between(-1, 1))
    + worked(turn, after)
}

fn drawn_margin(edit rng: random.Rng) -> Int {
  [0, rng.below(60), rng.below(364), rng.between(330, 400)][rng.below(4)]
}
