import random
import ./discovery
import ./drawn_calendars { drawn_week, years_with_absences }
import ./ends { Direction }
import ./guess_checks { expect_in_step, expect_next, expect_whole_rule, projected }
import ./projection { project }
import ./samples {
  bits_of, calendar_of, flipped, mine, school, shifts, weekdays, with_leave, worked,
}

// --- A school's holidays come round each year.

const uneven_terms = [(8, 2), (13, 3), (7, 2), (11, 6)]

test "school holidays come every year, and a sick day doesn't" {
  years = each(2, 3, 6)
  picture = flipped(school(uneven_terms).repeat(years), [364 * years - 350])
  expect projected(picture, :later, 728) == school(uneven_terms).repeat(2)
}

test "school holidays that move a little are projected from the latest year" {
  picture = school([(9, 2), (12, 3), (6, 2), (12, 6)]) + school(uneven_terms)
  expect projected(picture, :later, 364) == school(uneven_terms)
}

test "a school keeps its holidays, wherever its calendar of two years or more starts and stops" (
  seed: u64,
) {
  var rng = random.new(seed)
  terms = List.filled_by(rng.between(1, 3), _ => (rng.between(6, 11), rng.between(1, 3)))
  summer = rng.between(2, 6)
  year = school(terms + [(52 - terms.sum(term => term.0 + term.1) - summer, summer)])
  turn = worked(year, 364, start: rng.below(364))
  expect_in_step(worked(turn, rng.between(728, 6 * 364)), turn)
}

const even_terms = [(13, 3), (10, 2), (10, 2), (10, 2)]

// Only two of the second year's nine weeks off were off in the first.
fn unlike_years() -> Text {
  school([(11, 2), (11, 2), (10, 2), (9, 5)]) + school(even_terms)
}

test "one year of even terms doesn't send the holidays drifting through the seasons" {
  picture = each(
    school([(13, 2), (11, 2), (9, 2), (8, 5)]) + school(even_terms),
    flipped(unlike_years(), [364, 373, 381, 393, 403, 414, 428]),  // No short cycle fits.
  )
  days = projected(picture, :later, 728)
  expect days[..364] == days[364..] and days.ends_with(school([(10, 2), (10, 2)]))
}

// --- A school has a term in both years, and its end year is the better guide to the other.

test "weeks off that mostly differ from year to year are leave, however evenly they're spaced" {
  expect projected(unlike_years(), each(Direction.all), 728) == weekdays.repeat(104)
}

test "a weekday job isn't taken for a school, if its leave is never in last year's weeks" (
  seed: u64,
) {
  var rng = random.new(seed), spells = List<(Int, Int)>()
  years = rng.between(2, 6)
  for year in 0..years {
    half = 364 * year + 182 * (year % 2)
    spells.push((half + rng.below(70), rng.between(7, 14)))
    spells.push((half + 91 + rng.below(63), rng.between(21, 28)))
  }

  expect_in_step(with_leave(worked(weekdays, 364 * years), spells), weekdays)
}

test "a swap to the crew whose days match last year's isn't taken for a yearly event" {
  expect projected(shifts.repeat(100) + "HHHH" + shifts.repeat(20), :later, 400)
    == shifts.repeat(50)
  expect projected(mine.repeat(40) + "HHHHHHH" + mine.repeat(8), :later, 420) == mine.repeat(20)
}

test "a shared term is four whole weeks, and may be the last four" {
  this_year = with_leave(weekdays.repeat(52), [(70, 21)])
  swaps = List.filled_by(16, at => 21 * at + 2)
  expect_next(flipped(this_year, swaps + [335]) + this_year, this_year)
  expect_next(flipped(this_year, swaps + [336]) + this_year, weekdays)
}

test "four weeks all away aren't a term, even with the same leave each year" {
  turn = ".".repeat(28) + "H".repeat(24)
  expect_next(with_leave(turn.repeat(7), [(104, 14)]).repeat(2), turn)
}

// --- A term outside the routine counts if the years share holidays, and nothing has replaced it.

// Two years at school, with too many public holidays for a short cycle to fit.
fn years_with_days_off() -> Text {
  public_holidays = [14, 56, 86, 101, 154, 182, 287]
  flipped(school([(17, 2), (13, 1), (10, 9)]), public_holidays)
    + flipped(school([(18, 2), (11, 1), (10, 10)]), public_holidays)
}

test "a school keeps its summer though its calendar stops in a term with a day off" {
  picture = years_with_days_off() + flipped(weekdays.repeat(6), [14])
  expect projected(picture, :later, 364 - 42).ends_with("H".repeat(63))
}

test "days off that fall evenly are chance at first, and then a new routine" {
  years = years_with_days_off()
  turn = weekdays + "H".repeat(7)
  expect projected(years + turn.repeat(3), :later, 364).contains("H".repeat(70))
  expect_next(years + turn.repeat(5), turn)
}

// One term in each year has no day off, and is long enough to be shared wherever the year cuts it.
fn expect_summer_is_kept(seed: u64) {
  var rng = random.new(seed), years = ""
  for _ in 0..4 {
    (early, late) = (rng.below(5), rng.below(5))
    terms = [(9, 2), (5 + early, 2), (9 - early, 3), (5 + late, 2), (9 - late, 6)]
    days_off = List.filled_by(rng.below(13), _ => (rng.between(77, 321), 1))
    years.add(with_leave(school(terms), days_off))
  }

  (start, end) = (rng.below(364), rng.between(3 * 364, 4 * 364))
  calendar = calendar_of(years[start..end], start)
  recorded = discovery.compress(calendar)
  for direction in Direction.all {
    cycle = project(calendar, recorded, direction)
    keeps_summer = every day in 322..364 {
      cycle.is_home(day - 364) and cycle.is_home(day + 4 * 364)
    }

    // Terms can fall so evenly that their own cycle is the better guide, and then it has to win.
    (first, outward) = if direction is :later { (end - 728, 364) } else { (start + 364, -364) }
    year_beside = List.filled_by(364, at => first + at)
    is_better_guide = year_beside.count(day => cycle.is_home(day) == calendar.is_home(day))
      >= year_beside.count(day => years[day + outward] == years[day])
    expect if cycle.period == 364 { keeps_summer } else { is_better_guide }
  }
}

test "days off in some terms never cost a school its summer" (seed: u64) {
  set_time_limit(120s)
  expect_summer_is_kept(seed)
}

// These schools' days off happen to be stored in cycles of 14, 56 and 7 days.
test "a chance cycle doesn't cost a school its summer" {
  seed: u64 = each(12872353164991049609, 1687118550, 4639325217822457913)
  expect_summer_is_kept(seed)
}

// Returns the picture with the same nine days off in each year.
fn with_public_holidays(picture: Str) -> Text {
  days = [0, 21, 88, 91, 112, 154, 273, 357, 358]
  with_leave(picture, List.filled_by(36, at => (at / 9 * 364 + days[at % 9], 1)))
}

test "a job with public holidays isn't taken for a school when it gains a day off" {
  turn = weekdays.repeat(3) + "....HHH"
  expect_next(with_public_holidays(weekdays.repeat(104) + turn.repeat(6)), turn)
}

test "public holidays alone never bring back the year before a new roster" (seed: u64) {
  var rng = random.new(seed)
  turn = flipped(weekdays.repeat(rng.between(1, 2)), [rng.below(7)])
  picture = weekdays.repeat(rng.between(104, 156)) + turn.repeat(rng.between(6, 12))
  calendar = calendar_of(with_public_holidays(picture))
  recorded = discovery.compress(calendar)

  // Until it's stored as a piece, the new roster is just odd days.
  if recorded.piece_at(picture.size - 1).cycle.pattern_from(picture.size) == bits_of(turn) {
    expect project(calendar, recorded, :later).pattern_from(picture.size) == bits_of(turn)
  }
}

// --- School that was briefly missed doesn't come round again.

// Counts the days in the row at home that has this day.
fn row_size(picture: Str, day: Int) -> Int {
  start = picture[..day].find_last('.').map(away => away + 1) else 0
  picture[start..].find_or_end('.')
}

test "where the 52 weeks repeat, school that's briefly missed in one year isn't missed again" (
  seed: u64,
) {
  set_time_limit(120s)
  var rng = random.new(seed)
  for _ in 0..10 {
    week = drawn_week(edit rng)
    years = years_with_absences(edit rng, week, rng.between(3, 7))
    picture = years[7 * rng.below(52)..].first_bytes([728, rng.between(728, 6 * 364)][rng.below(2)])
    direction = Direction.all[rng.below(2)]
    calendar = calendar_of(picture)

    // Any of its years may be the cycle that it's stored by.
    stored_year = Cycle(0, bits_of(picture[364 * rng.below(picture.size / 364)..][..364]))
    one_piece = Timeline([discovery.piece_following(calendar, calendar.span(), stored_year)])
    guess = project(calendar, [discovery.compress(calendar), one_piece][rng.below(2)], direction)
    if guess.period != 364 { continue }

    first = if direction is :later { picture.size - 728 } else { 0 }
    for day in first..first + 364 {
      if week[day % 7] == 'H' { continue }
      every_year = List.filled_by(7, at => day % 364 + 364 * at)
      for days in [[day, day + 364], every_year] {
        [missed] = days.filter(at => picture.get(at) == 'H') else continue
        expect row_size(picture, missed) >= 7 or not guess.is_home(day)
      }
    }
  }
}

test "each end of a school with absences follows the whole rule, even under two years" (seed: u64) {
  set_time_limit(120s)
  var rng = random.new(seed)
  years = years_with_absences(edit rng, drawn_week(edit rng), 5)
  size = [rng.between(380, 727), 728, rng.between(729, 4 * 364)][rng.below(3)]
  _ = expect_whole_rule(years[rng.below(364)..][..size])
}

test "a sick day from before both years isn't carried on by the routine" {
  holidays = [(63, 42), (168, 14), (266, 14)]
  public_holidays = [190, 204, 231, 303, 304]
  usual = flipped(with_leave(weekdays.repeat(52), holidays + [(343, 14)]), public_holidays)
  moved = flipped(
    with_leave(weekdays.repeat(52), holidays[..2] + [(259, 14), (350, 14)]),
    public_holidays + [226, 274],
  )
  expect projected(flipped(usual, [235]) + usual + moved, :later, 364)[235] == '.'
}

// These end years share a term with the year before, in the last weeks of the former roster.
test "a new roster's own days off aren't missed school" {
  (turn, weeks) = each(("....HHH", 46), ("....HHH", 48), (".....HH....HHH", 44))
  end_year = weekdays.repeat(52 - weeks) + worked(turn, 7 * weeks)
  expect_next(weekdays.repeat(104) + end_year, end_year)
}
