// Tells a school's calendar by its terms, and repeats a year without the school that was missed.
// An end's routine is what it would follow if it weren't a school's.
import ./bit_rows { Bits }
import ./calendars { Calendar }
import ./cycles { Cycle, shortest_pattern }
import ./ends { End, year_days }
import ./fitting
import ./pieces { Piece }
import ./spans { Span }
import ./timelines { Timeline }

const term_days = 4 * 7

// A job's public holidays come every year too, but they're fewer than this.
const min_shared_holidays = 28

// Whether the calendar is like a school's: it has two years with a term in both, and the end's
// weeks are a better guide than its routine is to the year beside them.
pub fn is_school(end: End, routine: Piece) -> Bool {
  if end.calendar.span().size() < 2 * year_days { return false }

  var year_is_right = 0, routine_is_right = 0
  for day in end.weeks.start..end.weeks.end {
    actual = end.calendar.is_home(end.beside(day))
    year_is_right += Int(end.calendar.is_home(day) == actual)
    routine_is_right += Int(routine.cycle.is_home(end.beside(day)) == actual)
  }

  // A new roster or a new crew is a poor guide to the other year too, but has no term in both.
  year_is_right > routine_is_right
    and shared_terms(end).any(start => keeps_term(end, routine, start))
}

// Returns each day of the end's weeks that starts a term which the year beside them has too.
fn shared_terms(end: End) -> List<Int> {
  compared = end.in_both_years()
  var starts = List<Int>()
  for start in compared.start..=compared.end - term_days {
    if is_term(end, start) { starts.push(start) }
  }

  starts
}

// Whether the weeks from `start` are alike, have both kinds of day, and are in the other year too.
fn is_term(end: End, start: Int) -> Bool {
  calendar = end.calendar
  0 < calendar.days.count(start - calendar.start, 7) < 7 and every at in 0..term_days {
    usual = calendar.is_home(start + at % 7)
    calendar.is_home(start + at) == usual and calendar.is_home(end.beside(start + at)) == usual
  }
}

// Whether the routine carries on the term at `start`, and isn't a new roster that has replaced it.
// The routine may be just one of a school's terms, and a day off in it mustn't hide the others.
fn keeps_term(end: End, routine: Piece, start: Int) -> Bool {
  span = routine.span.overlap(end.weeks)
  if span.start <= start <= span.end - term_days { return true }

  week = repeat(Span { start, end: start + 7 }, day => end.calendar.is_home(day))
  var shared_holidays = 0
  for day in end.weeks.start..end.weeks.end {
    is_shared = end.calendar.is_home(day) and end.calendar.is_home(end.beside(day))
    shared_holidays += Int(is_shared and not week.is_home(day))
  }

  shared_holidays >= min_shared_holidays and follows_week(end.calendar, routine, span, week)
}

// Whether the routine, within the span, is just this week with some days off.
fn follows_week(calendar: Calendar, routine: Piece, span: Span, week: Cycle) -> Bool {
  // Days off can fall evenly for a few turns by chance, and so be stored as a cycle.
  four_turns = 4 * routine.cycle.period
  may_be_chance = every first in span.start..=span.end - four_turns {
    not routine.exception_days(Span { start: first, end: first + four_turns }).is_empty()
  }

  if may_be_chance and fitting.is_as_good(calendar, span, week, routine.cycle) { return true }

  any first in span.start..span.start + routine.cycle.period {
    every day in first..first + term_days { routine.cycle.is_home(day) == week.is_home(day) }
  }
}

// Returns a school's year. `outranked` is the short cycle that fits the end's weeks, if there's one
// that no longer cycle outranks.
pub fn school_year(end: End, recorded: Timeline, outranked: Piece?) -> Cycle {
  // A new roster can pass for a school while the year still has a few weeks of the former one.
  is_settled =
    outranked is some(short) and fitting.has_four_turns(end.calendar, end.weeks, short.cycle.period)
  settled = if is_settled { outranked?.cycle } else { none }
  repeat_weeks(end, day => is_usually_home(end, recorded, day), settled)
}

// An exception is only carried on if it came in both years.
fn is_usually_home(end: End, recorded: Timeline, day: Int) -> Bool {
  is_home = recorded.is_home(day)
  is_usual = is_home == recorded.is_home(end.beside(day))
  if is_usual { is_home } else { recorded.piece_at(day).cycle.is_home(day) }
}

// Returns a cycle of the end's weeks as `is_home` has them, but without any missed school.
pub fn repeat_weeks(end: End, is_home: fn(Int) -> Bool, settled: Cycle? = none) -> Cycle {
  terms = shared_terms(end)
  repeat(end.weeks, day => is_home(day) and not is_missed_school(end, terms, settled, day))
}

// Whether a shared term has this day of the week at school, and just one year has the day at home,
// in too short a row to be a holiday. The days off of a settled short cycle aren't missed.
fn is_missed_school(end: End, terms: [Int], settled: Cycle?, day: Int) -> Bool {
  is_own_day_off = settled is some(cycle) and cycle.is_home(day) and end.calendar.is_home(day)
  not is_own_day_off
    and end.in_both_years().has(day)
    and terms.any(start => not end.calendar.is_home(start + (day - start).floor_mod(7)))
    and years_at_home(end, day) is [day_off]
    and not fitting.is_leave(end.calendar, day_off)
}

// Returns this day in each of the nearest two years that has it at home. If neither does, it looks
// at the other years, since a routine of 52 weeks may have come from one of those.
fn years_at_home(end: End, day: Int) -> List<Int> {
  nearest = [day, end.beside(day)].filter(other => end.calendar.is_home(other))
  if not nearest.is_empty() { return nearest }

  whole = end.calendar.span()
  every_year =
    List.filled_by(whole.size().ceil_div(year_days), years => end.years_inward(day, years))
  every_year.filter(other => whole.has(other) and end.calendar.is_home(other))
}

fn repeat(span: Span, is_home: fn(Int) -> Bool) -> Cycle {
  Cycle(span.start, shortest_pattern(Bits.filled_by(span.size(), at => is_home(span.start + at))))
}
