// Chooses the cycle that carries a calendar on past one of its ends. The piece at that end won't
// always do: a calendar that stops during a holiday doesn't mean that the holiday lasts forever.
import ./bit_rows { Bits }
import ./calendars { Calendar }
import ./candidates { max_period }
import ./cycles { Cycle, shortest_pattern }
import ./fitting { max_roster_days }
import ./pieces { Piece }
import ./spans { Span }
import ./timelines { Timeline }

const year = 52 * 7  // Whole weeks, so that weekends stay where they are.

// Fewer days than this can look regular by chance.
const convincing_days = 28

pub type Direction = earlier | later

// `recorded` is the calendar, compressed.
pub fn project(calendar: Calendar, recorded: Timeline, direction: Direction) -> Cycle {
  whole = recorded.span()

  // Adding `inward` to a day of the nearest year gives the same day of the year beside it.
  (nearest_year, inward) = match direction {
    :earlier => (whole.overlap(Span { start: whole.start, end: whole.start + year }), year)
    :later => (whole.overlap(Span { start: whole.end - year, end: whole.end }), -year)
  }

  routines = recorded.pieces.filter(piece => {
    not piece.span.overlap(nearest_year).is_empty() and is_routine(piece, whole)
  })

  nearest = if direction is :earlier { routines.first() } else { routines.last() }
  roster = best_roster(calendar, nearest_year, direction)
  follows_roster = roster is some(best) and not is_outranked(calendar, best, nearest?.cycle.period)
  chosen = if follows_roster {
    roster
  } else {
    best_long_cycle(calendar, nearest_year) else nearest
  }

  is_school = chosen is some(routine)
    and whole.size() >= 2 * year
    and is_yearly(calendar, routine, nearest_year, inward)
  if (is_school or not follows_roster) and fitting.exact_cycle(calendar) is some(exact) {
    return exact
  }

  if chosen is some(routine) and not is_school and routine.cycle.period != year {
    return routine.cycle
  }

  // The 52 weeks repeat, whether for a school, as the routine itself or for want of one.
  weeks = repeat(nearest_year, day => {
    if is_school { return is_usually_home(recorded, day, inward) }
    chosen?.cycle.is_home(day) else recorded.is_home(day)
  })

  // A new roster can pass for a school while the year still has a few weeks of the former one. The
  // days off that it has settled into weren't missed.
  var missed = missed_school(calendar, nearest_year, inward)
  if follows_roster
      and chosen is some(best)
      and fitting.has_four_turns(calendar, nearest_year, best.cycle.period) {
    missed.retain(day => not (calendar.is_home(day) and best.cycle.is_home(day)))
  }

  repeat(nearest_year, day => weeks.is_home(day) and not missed.has(day))
}

// An exception is only carried on if it came in both years.
fn is_usually_home(recorded: Timeline, day: Int, inward: Int) -> Bool {
  is_home = recorded.is_home(day)
  is_usual = is_home == recorded.is_home(day + inward)
  if is_usual { is_home } else { recorded.piece_at(day).cycle.is_home(day) }
}

// Returns the days of the nearest year that a shared term has at school, and that just one year has
// at home, in too short a row to be a holiday.
fn missed_school(calendar: Calendar, nearest_year: Span, inward: Int) -> List<Int> {
  terms = shared_terms(calendar, nearest_year, inward)
  compared = in_both_years(calendar, nearest_year, inward)
  var missed = List<Int>()
  for day in compared.start..compared.end {
    is_school_day = terms.any(start => not calendar.is_home(start + (day - start).floor_mod(7)))
    if is_school_day
        and years_at_home(calendar, day, inward) is [day_off]
        and not fitting.is_leave(calendar, day_off) {
      missed.push(day)
    }
  }

  missed
}

// Returns this day in each of the nearest two years that has it at home. If neither does, it looks
// at the other years, since a routine of 52 weeks may have come from one of those.
fn years_at_home(calendar: Calendar, day: Int, inward: Int) -> List<Int> {
  nearest = [day, day + inward].filter(other => calendar.is_home(other))
  if not nearest.is_empty() { return nearest }

  whole = calendar.span()
  every_year = List.filled_by(whole.size().ceil_div(year), years => day + years * inward)
  every_year.filter(other => whole.has(other) and calendar.is_home(other))
}

// Returns the fitting roster with the most days right, then the shortest, then the nearest the end.
fn best_roster(calendar: Calendar, nearest_year: Span, direction: Direction) -> Piece? {
  var rosters = fitting.rosters(calendar, nearest_year)
  if direction is :later { rosters.reverse() }
  rosters.min_by(roster => (roster.exceptions.size, roster.cycle.period))
}

// Returns the fitting long cycle with the most days right, and then the longest. The pieces can't
// be relied on to have it, since a few turns take less room as the short stretches inside them.
fn best_long_cycle(calendar: Calendar, nearest_year: Span) -> Piece? {
  fitting.long_cycles(calendar, nearest_year)
    .min_by(long => (long.exceptions.size, -long.cycle.period))
}

// Whether a longer cycle has come too often to be taken for this roster with leave. One that's
// short enough to be a roster itself has to be the nearest routine, or it may just be a former
// roster.
fn is_outranked(calendar: Calendar, roster: Piece, routine_period: Int?) -> Bool {
  any period in roster.cycle.period + 1..=max_period {
    (period > max_roster_days or period == routine_period)
      and fitting.has_four_turns(calendar, roster.span, period)
  }
}

// Whether a piece has both kinds of day, and has really been seen to repeat.
fn is_routine(piece: Piece, whole: Span) -> Bool {
  size = piece.span.size()
  not piece.cycle.is_constant()
    and size >= 2 * piece.cycle.period
    and size >= min(convincing_days, whole.size())
}

// Whether the calendar is like a school's: it has terms, and the nearest year is a better guide
// than the routine is to the year beside it.
fn is_yearly(calendar: Calendar, routine: Piece, nearest_year: Span, inward: Int) -> Bool {
  var year_is_right = 0, routine_is_right = 0
  for day in nearest_year.start..nearest_year.end {
    actual = calendar.is_home(day + inward)
    year_is_right += Int(calendar.is_home(day) == actual)
    routine_is_right += Int(routine.cycle.is_home(day + inward) == actual)
  }

  // A new roster or a new crew is a poor guide to the other year too, but has no term in both.
  year_is_right > routine_is_right
    and shared_terms(calendar, nearest_year, inward)
      .any(start => keeps_term(calendar, routine, nearest_year, start, inward))
}

// Whether the routine carries on the term at `start`, and isn't a new roster that has replaced it.
// The routine may be just one of a school's terms, and a day off in it mustn't hide the others.
fn keeps_term(
  calendar: Calendar,
  routine: Piece,
  nearest_year: Span,
  start: Int,
  inward: Int,
) -> Bool {
  span = routine.span.overlap(nearest_year)
  if span.start <= start <= span.end - convincing_days { return true }

  // A job's public holidays come every year too, but they're too few to overrule its routine.
  week = repeat(Span { start, end: start + 7 }, day => calendar.is_home(day))
  var shared_holidays = 0
  for day in nearest_year.start..nearest_year.end {
    is_shared = calendar.is_home(day) and calendar.is_home(day + inward)
    shared_holidays += Int(is_shared and not week.is_home(day))
  }

  shared_holidays >= convincing_days and follows_week(calendar, routine, span, week)
}

// Whether the routine, within the span, is just this week with some days off.
fn follows_week(calendar: Calendar, routine: Piece, span: Span, week: Cycle) -> Bool {
  // Days off can fall evenly for a few turns by chance, and so be stored as a cycle.
  four_turns = 4 * routine.cycle.period
  may_be_chance = every first in span.start..=span.end - four_turns {
    not routine.exception_days(Span { start: first, end: first + four_turns }).is_empty()
  }

  if may_be_chance and fitting.is_as_good(calendar, span, week, routine.cycle) { return true }

  any first in span.start..span.start + routine.cycle.period {
    every day in first..first + convincing_days { routine.cycle.is_home(day) == week.is_home(day) }
  }
}

// Returns the days of the nearest year for which the calendar has the year beside it too.
fn in_both_years(calendar: Calendar, nearest_year: Span, inward: Int) -> Span {
  whole = calendar.span()
  nearest_year.overlap(Span { start: whole.start - inward, end: whole.end - inward })
}

// Returns each day of the nearest year that starts a term which the year beside it has too.
fn shared_terms(calendar: Calendar, nearest_year: Span, inward: Int) -> List<Int> {
  compared = in_both_years(calendar, nearest_year, inward)
  var starts = List<Int>()
  for start in compared.start..=compared.end - convincing_days {
    if is_term(calendar, start, inward) { starts.push(start) }
  }

  starts
}

// Whether the weeks from `start` are alike, have both kinds of day, and are in the other year too.
fn is_term(calendar: Calendar, start: Int, inward: Int) -> Bool {
  0 < calendar.days.count(start - calendar.start, 7) < 7 and every at in 0..convincing_days {
    usual = calendar.is_home(start + at % 7)
    calendar.is_home(start + at) == usual and calendar.is_home(start + at + inward) == usual
  }
}

fn repeat(span: Span, is_home: fn(Int) -> Bool) -> Cycle {
  Cycle(span.start, shortest_pattern(Bits.filled_by(span.size(), at => is_home(span.start + at))))
}
