import random
import ./discovery
import ./drawn_calendars {
  disturbed_roster, drawn_cycle, drawn_turn, drawn_week, near_a_limit, years_with_absences,
}
import ./guess_checks {
  backwards, expect_in_step, expect_next, expect_whole_rule, plain_pieces, projected,
}
import ./plain_rule { Reason }
import ./samples {
  bits_of, calendar_of, flipped, mine, picture_of, random_size, school, shifts, two_two_three,
  weekdays, with_leave, worked,
}

const school_year = [(8, 2), (13, 3), (7, 2), (11, 6)]

test "a roster carries on in step, in both directions, without its exceptions" {
  picture = flipped(mine.repeat(60), [1, 1258])
  expect projected(picture, each(Direction.all), 420) == mine.repeat(20)
}

test "a roster carries on from wherever its calendar stops" {
  pattern = each(mine, shifts, weekdays, two_two_three, ".".repeat(28) + "H".repeat(28))
  endless = pattern.repeat(30)
  for start in 0..pattern.size by 3 {
    for size in 2 * pattern.size..4 * pattern.size by 5 {
      end = start + size
      expect projected(endless[start..end], :later, 60) == endless[end..end + 60]
    }
  }
}

test "leave at the end of a calendar doesn't last forever" {
  expect projected(mine.repeat(40) + "H".repeat(42), :later, 42) == mine.repeat(2)
}

test "a few odd days at the end don't become the roster" {
  expect projected(mine.repeat(40) + "..H".repeat(7), :later, 42) == mine.repeat(2)
}

test "each end follows its own roster, even one that's new and much like the old" {
  picture = weekdays.repeat(150) + "....HHH".repeat(10)
  expect projected(picture, :later, 364) == "....HHH".repeat(52)
  expect projected(picture, :earlier, 364) == weekdays.repeat(52)
}

test "school holidays come every year, and a sick day doesn't" {
  years = each(2, 3, 6)
  picture = flipped(school(school_year).repeat(years), [364 * years - 350])
  expect projected(picture, :later, 728) == school(school_year).repeat(2)
}

test "school holidays that move a little are projected from the latest year" {
  picture = school([(9, 2), (12, 3), (6, 2), (12, 6)]) + school(school_year)
  expect projected(picture, :later, 364) == school(school_year)
}

const even_terms = [(13, 3), (10, 2), (10, 2), (10, 2)]

// Only two of the second year's nine weeks off were off in the first.
fn unlike_years() -> Text {
  school([(11, 2), (11, 2), (10, 2), (9, 5)]) + school(even_terms)
}

test "one year of even terms doesn't send the holidays drifting through the seasons" {
  picture = each(
    school([(13, 2), (11, 2), (9, 2), (8, 5)]) + school(even_terms),
    flipped(unlike_years(), [364, 373, 381, 393, 403, 414, 428]),  // No roster fits this.
  )
  days = projected(picture, :later, 728)
  expect days[..364] == days[364..] and days.ends_with(school([(10, 2), (10, 2)]))
}

test "weeks off that mostly differ from year to year are leave, however evenly they're spaced" {
  expect projected(unlike_years(), each(Direction.all), 728) == weekdays.repeat(104)
}

test "a swap to the crew whose days match last year's isn't taken for a yearly event" {
  expect projected(shifts.repeat(100) + "HHHH" + shifts.repeat(20), :later, 400)
    == shifts.repeat(50)
  expect projected(mine.repeat(40) + "HHHHHHH" + mine.repeat(8), :later, 420) == mine.repeat(20)
}

test "a calendar with no routine is repeated" {
  picture = each("H", ".", mine, "...HH..")
  expect projected(picture, each(Direction.all), 3 * picture.size) == picture.repeat(3)
}

test "a year at home is taken as retirement" {
  expect projected(mine.repeat(40) + "H".repeat(370), :later, 400) == "H".repeat(400)
}

test "a year at the mine stays in step, whichever two turns are leave" {
  for second in 0..17 {
    for first in 0..second {
      expect_in_step(with_leave(worked(mine, 364), [(21 * first, 14), (21 * second, 14)]), mine)
    }
  }
}

// Three spells are too few to be a longer cycle, and none of these rosters is a school's.
test "past leave neither shifts a roster nor comes round again" (seed: u64) {
  var rng = random.new(seed)
  for pattern in [mine, shifts, two_two_three, "........HHHHHH", "......HHH"] {
    for size in [364, rng.between(365, 900)] {
      spells = List.filled_by(rng.between(1, 3), _ => (rng.below(size - 7), rng.between(7, 28)))
      expect_in_step(with_leave(worked(pattern, size), spells), pattern)
    }
  }
}

// The gaps are short and long by turns, so the leave can't be part of a cycle of up to 366 days.
test "nor does leave over two to six years" (seed: u64) {
  var rng = random.new(seed)
  pattern = [mine, shifts, two_two_three, "........HHHHHH", "......HHH"][rng.below(5)]
  size = rng.between(728, 6 * 364)
  var spells = List<(Int, Int)>(), start = rng.below(200)
  while start + 28 <= size {
    spells.push((start, rng.between(7, 28)))
    start += rng.below(30) + if spells.size % 2 == 0 { 130 } else { 280 }
  }

  expect_in_step(with_leave(worked(pattern, size), spells), pattern)
}

test "a weekday job isn't taken for a school, if its leave is never in last year's weeks" (
  seed: u64,
) {
  var rng = random.new(seed), spells = List<(Int, Int)>()
  years = rng.between(2, 6)
  for year in 0..years {
    half = 364 * year + 182 * (year % 2)
    spells.push((half + rng.below(70), rng.between(7, 14)))
    spells.push((half + 91 + rng.below(63), rng.between(21, 28)))
  }

  expect_in_step(with_leave(worked(weekdays, 364 * years), spells), weekdays)
}

test "a school keeps its holidays, wherever its calendar of two years or more starts and stops" (
  seed: u64,
) {
  var rng = random.new(seed)
  terms = List.filled_by(rng.between(1, 3), _ => (rng.between(6, 11), rng.between(1, 3)))
  summer = rng.between(2, 6)
  year = school(terms + [(52 - terms.sum(term => term.0 + term.1) - summer, summer)])
  turn = worked(year, 364, start: rng.below(364))
  expect_in_step(worked(turn, rng.between(728, 6 * 364)), turn)
}

test "each end follows the roster that fits it best, if there's no longer cycle" (seed: u64) {
  picture = disturbed_roster(seed)
  turn = plain_rule.best_short_cycle(picture) else return
  if any period in turn.size + 1..=366 { plain_rule.has_four_turns(picture, period) } { return }

  expect_next(picture, turn)
}

test "each end follows the whole rule, with longer cycles and school years" (seed: u64) {
  set_time_limit(120s)
  _ = expect_whole_rule(near_a_limit(seed))
}

test "the drawn calendars reach each part of the rule, five times or more" {
  set_time_limit(120s)
  reasons = List.filled_by(400, seed => expect_whole_rule(near_a_limit(u64(seed))))
  expect Reason.all.filter(reason => reasons.count(found => found == reason) < 5) == []
}

test "an exact calendar carries on in step at each end, unless it keeps a roster" (seed: u64) {
  set_time_limit(120s)
  var rng = random.new(seed)
  cycle = drawn_cycle(edit rng)
  turn = worked(cycle, cycle.size, start: rng.below(cycle.size))
  picture = worked(turn, 2 * turn.size + [0, rng.below(3 * turn.size)][rng.below(2)])
  if not plain_rule.keeps_short_cycle(picture, plain_pieces(picture, :later)) {
    expect projected(picture, :later, 800) == worked(turn, 800, start: picture.size)
  }

  if not plain_rule.keeps_short_cycle(backwards(picture), plain_pieces(picture, :earlier)) {
    expect projected(picture, :earlier, 800) == worked(turn, 800, start: -800)
  }
}

test "each end follows the whole rule, if a calendar is exact or only just isn't" (seed: u64) {
  set_time_limit(120s)
  var rng = random.new(seed)
  turn = drawn_cycle(edit rng) + ["", "H"][rng.below(2)]
  size = 2 * turn.size + [-1, 0, rng.below(2 * turn.size)][rng.below(3)]
  odd_days = List.filled_by(rng.below(2), _ => [0, size - 1, rng.below(size)][rng.below(3)])
  _ = expect_whole_rule(flipped(worked(turn, size), odd_days))
}

test "an exact cycle comes before the 52 weeks of a school that outranks its roster" {
  turn = school([(10, 2), (10, 2), (10, 2), (9, 6)])
  expect_next(turn.repeat(3), turn)
}

test "the roster with the most days right wins, then the shortest, then the nearest" {
  extra_day_off = mine + flipped(mine, [13])
  expect_next(extra_day_off.repeat(3) + mine.repeat(4), extra_day_off)
  expect_next(mine.repeat(6) + extra_day_off.repeat(3), mine)
  expect_next(flipped(mine, [13]).repeat(3) + mine.repeat(3), mine)
}

test "a new roster that's like the old takes as many turns to be noticed as README.md says" {
  (former, turn, turns) = each(
    (".".repeat(21) + "H".repeat(7), ".".repeat(14) + "H".repeat(14), 5),
    ("........HHHHHH", ".......HHHHHHH", 11),
    (weekdays + "....HHH", weekdays, 14),
  )
  expect projected(former.repeat(60) + turn.repeat(turns - 1), :later, 400) != worked(turn, 400)
  expect_next(former.repeat(60) + turn.repeat(turns), turn)
}

test "a long break is leave after three turns, and part of the cycle after four" {
  long = shifts.repeat(each(6, 10)) + "H".repeat(16)
  expect_next(long.repeat(3), shifts)
  expect_next(long.repeat(4), long)
}

test "a new nine-day fortnight isn't taken for odd days" {
  fortnight = weekdays + "....HHH"
  expect_next(weekdays.repeat(50) + fortnight.repeat(6), fortnight)
}

test "neither a former roster nor a long cycle of over a year ago brings leave round again" {
  long = shifts.repeat(10) + "H".repeat(16)
  former = each(mine.repeat(10), long.repeat(4) + shifts.repeat(12))
  spells = [(144, 12), (240, 12), (336, 12)]
  expect_next(former + with_leave(shifts.repeat(44), spells.last_items(each(2, 3))), shifts)
}

test "the longest cycle that's discovered outranks a roster too" {
  long = with_leave("...HHH".repeat(61), [(30, 15), (132, 21), (204, 15), (300, 27)])
  expect_next(long.repeat(4), long)
}

test "a former cycle that just reaches into the 52 weeks outranks a roster from 57 days on" {
  recent = with_leave(shifts.repeat(44), [(144, 12), (240, 12), (336, 12)])
  expect_next((".".repeat(28) + "H".repeat(28)).repeat(4) + recent, shifts)
  expect expect_whole_rule((".".repeat(29) + "H".repeat(28)).repeat(4) + recent) == :long_cycle
}

test "a shared term is four whole weeks, and may be the last four" {
  this_year = with_leave(weekdays.repeat(52), [(70, 21)])
  swaps = List.filled_by(16, at => 21 * at + 2)
  expect_next(flipped(this_year, swaps + [335]) + this_year, this_year)
  expect_next(flipped(this_year, swaps + [336]) + this_year, weekdays)
}

test "four weeks all away aren't a term, even with the same leave each year" {
  turn = ".".repeat(28) + "H".repeat(24)
  expect_next(with_leave(turn.repeat(7), [(104, 14)]).repeat(2), turn)
}

test "where no roster fits, two turns are enough for a routine" {
  turn = picture_of(200, at => at * at % 211 < 100)
  expect_next(turn.repeat(2), turn)
  expect_next(".".repeat(30) + turn.repeat(2), turn)  // This calendar isn't exact.
}

// Two years at school, with too many public holidays for a roster to fit.
fn years_with_days_off() -> Text {
  public_holidays = [14, 56, 86, 101, 154, 182, 287]
  flipped(school([(17, 2), (13, 1), (10, 9)]), public_holidays)
    + flipped(school([(18, 2), (11, 1), (10, 10)]), public_holidays)
}

test "a school keeps its summer though its calendar stops in a term with a day off" {
  picture = years_with_days_off() + flipped(weekdays.repeat(6), [14])
  expect projected(picture, :later, 364 - 42).ends_with("H".repeat(63))
}

// One term in each year has no day off, and is long enough to be shared wherever the year cuts it.
fn expect_summer_is_kept(seed: u64) {
  var rng = random.new(seed), years = ""
  for _ in 0..4 {
    (early, late) = (rng.below(5), rng.below(5))
    terms = [(9, 2), (5 + early, 2), (9 - early, 3), (5 + late, 2), (9 - late, 6)]
    days_off = List.filled_by(rng.below(13), _ => (rng.between(77, 321), 1))
    years.add(with_leave(school(terms), days_off))
  }

  (start, end) = (rng.below(364), rng.between(3 * 364, 4 * 364))
  calendar = calendar_of(years[start..end], start)
  recorded = discovery.compress(calendar)
  for direction in Direction.all {
    cycle = project(calendar, recorded, direction)
    keeps_summer = every day in 322..364 {
      cycle.is_home(day - 364) and cycle.is_home(day + 4 * 364)
    }

    // Terms can fall so evenly that their own cycle is the better guide, and then it has to win.
    (first, outward) = if direction is :later { (end - 728, 364) } else { (start + 364, -364) }
    year_beside = List.filled_by(364, at => first + at)
    is_better_guide = year_beside.count(day => cycle.is_home(day) == calendar.is_home(day))
      >= year_beside.count(day => years[day + outward] == years[day])
    expect if cycle.period == 364 { keeps_summer } else { is_better_guide }
  }
}

test "days off in some terms never cost a school its summer" (seed: u64) {
  set_time_limit(120s)
  expect_summer_is_kept(seed)
}

// Counts the days in the row at home that has this day.
fn row_size(picture: Str, day: Int) -> Int {
  start = picture[..day].find_last('.').map(away => away + 1) else 0
  picture[start..].find_or_end('.')
}

test "where the 52 weeks repeat, school that's briefly missed in one year isn't missed again" (
  seed: u64,
) {
  set_time_limit(120s)
  var rng = random.new(seed)
  for _ in 0..10 {
    week = drawn_week(edit rng)
    years = years_with_absences(edit rng, week, rng.between(3, 7))
    picture = years[7 * rng.below(52)..].first_bytes([728, rng.between(728, 6 * 364)][rng.below(2)])
    direction = Direction.all[rng.below(2)]
    calendar = calendar_of(picture)

    // Any of its years may be the cycle that it's stored by.
    stored_year = Cycle(0, bits_of(picture[364 * rng.below(picture.size / 364)..][..364]))
    one_piece = Timeline([discovery.piece_following(calendar, calendar.span(), stored_year)])
    guess = project(calendar, [discovery.compress(calendar), one_piece][rng.below(2)], direction)
    if guess.period != 364 { continue }

    first = if direction is :later { picture.size - 728 } else { 0 }
    for day in first..first + 364 {
      if week[day % 7] == 'H' { continue }
      every_year = List.filled_by(7, at => day % 364 + 364 * at)
      for days in [[day, day + 364], every_year] {
        [missed] = days.filter(at => picture.get(at) == 'H') else continue
        expect row_size(picture, missed) >= 7 or not guess.is_home(day)
      }
    }
  }
}

test "each end of a school with absences follows the whole rule, even under two years" (seed: u64) {
  set_time_limit(120s)
  var rng = random.new(seed)
  years = years_with_absences(edit rng, drawn_week(edit rng), 5)
  size = [rng.between(380, 727), 728, rng.between(729, 4 * 364)][rng.below(3)]
  _ = expect_whole_rule(years[rng.below(364)..][..size])
}

test "a sick day from before both years isn't carried on by the routine" {
  holidays = [(63, 42), (168, 14), (266, 14)]
  public_holidays = [190, 204, 231, 303, 304]
  usual = flipped(with_leave(weekdays.repeat(52), holidays + [(343, 14)]), public_holidays)
  moved = flipped(
    with_leave(weekdays.repeat(52), holidays[..2] + [(259, 14), (350, 14)]),
    public_holidays + [226, 274],
  )
  expect projected(flipped(usual, [235]) + usual + moved, :later, 364)[235] == '.'
}

// These end years share a term with the year before, in the last weeks of the former roster.
test "a new roster's own days off aren't missed school" {
  (turn, weeks) = each(("....HHH", 46), ("....HHH", 48), (".....HH....HHH", 44))
  end_year = weekdays.repeat(52 - weeks) + worked(turn, 7 * weeks)
  expect_next(weekdays.repeat(104) + end_year, end_year)
}

test "days off that fall evenly are chance at first, and then a new routine" {
  years = years_with_days_off()
  turn = weekdays + "H".repeat(7)
  expect projected(years + turn.repeat(3), :later, 364).contains("H".repeat(70))
  expect_next(years + turn.repeat(5), turn)
}

// These schools' days off happen to be stored in cycles of 14, 56 and 7 days.
test "a chance cycle doesn't cost a school its summer" {
  seed: u64 = each(12872353164991049609, 1687118550, 4639325217822457913)
  expect_summer_is_kept(seed)
}

test "a long break is kept after four turns, though they're stored as short pieces" {
  long = shifts.repeat(30) + "H".repeat(14)
  expect_next(long.repeat(4), long)
}

test "any long cycle carries on after four exact turns, even with an odd day beyond them" (
  seed: u64,
) {
  set_time_limit(120s)
  var rng = random.new(seed)
  period = rng.between(57, 366)
  turn = with_leave(worked(drawn_turn(edit rng), period), [(0, random_size(edit rng, 28))])
  size = rng.between(4 * period + 1, 7 * period)

  // The four turns have to reach into the last 52 weeks.
  odd_days = List.filled_by(rng.below(2), _ => rng.between(max(4 * period, size - 363), size - 1))
  expect_in_step(flipped(worked(turn, size), odd_days), turn)
}

test "leave that's cut by the edge of the 52 weeks is still leave" {
  // Days 14 to 30 are at home, and the last 52 weeks start on day 25. Day 45 is a swap.
  expect_in_step(with_leave(worked(mine, 389), [(21, 10), (45, 1), (105, 14), (252, 14)]), mine)
}

test "leave and odd days never shift a roster, wherever the 52 weeks cut the leave" (seed: u64) {
  set_time_limit(120s)
  var rng = random.new(seed)
  spells = [
    (21, rng.between(1, 13)),
    (21 * rng.between(5, 7), 14),
    (21 * rng.between(10, 15), 14),
    (21 * 17 + 1, rng.between(1, 6)),  // These are the odd days.
  ]
  for cut in 14..35 {
    expect_next(with_leave(worked(mine, cut + 364), spells), worked(mine, 21, start: cut + 364))
  }
}

// Returns the picture with the same nine days off in each year.
fn with_public_holidays(picture: Str) -> Text {
  days = [0, 21, 88, 91, 112, 154, 273, 357, 358]
  with_leave(picture, List.filled_by(36, at => (at / 9 * 364 + days[at % 9], 1)))
}

test "a job with public holidays isn't taken for a school when it gains a day off" {
  turn = weekdays.repeat(3) + "....HHH"
  expect_next(with_public_holidays(weekdays.repeat(104) + turn.repeat(6)), turn)
}

test "public holidays alone never bring back the year before a new roster" (seed: u64) {
  var rng = random.new(seed)
  turn = flipped(weekdays.repeat(rng.between(1, 2)), [rng.below(7)])
  picture = weekdays.repeat(rng.between(104, 156)) + turn.repeat(rng.between(6, 12))
  calendar = calendar_of(with_public_holidays(picture))
  recorded = discovery.compress(calendar)

  // Until it's stored as a piece, the new roster is just odd days.
  if recorded.piece_at(picture.size - 1).cycle.pattern_from(picture.size) == bits_of(turn) {
    expect project(calendar, recorded, :later).pattern_from(picture.size) == bits_of(turn)
  }
}
