// Chooses the cycle that carries a calendar on past one of its ends. The piece at that end won't
// always do: a calendar that stops during a holiday doesn't mean that the holiday lasts forever.
import ./calendars { Calendar }
import ./candidates { max_period }
import ./cycles { Cycle }
import ./ends { Direction, End, year_days }
import ./fitting { max_roster_days }
import ./pieces { Piece }
import ./schools
import ./spans { Span }
import ./timelines { Timeline }

// Fewer days than this can look regular by chance.
const min_routine_days = 28

// `recorded` is the calendar, compressed.
pub fn project(calendar: Calendar, recorded: Timeline, direction: Direction) -> Cycle {
  end = End(calendar, direction)
  routines = recorded.pieces.filter(piece => {
    not piece.span.overlap(end.weeks).is_empty() and is_routine(piece, calendar.span())
  })

  nearest = if direction is :earlier { routines.first() } else { routines.last() }
  roster = best_roster(end)
  follows_roster = roster is some(best) and not is_outranked(calendar, best, nearest?.cycle.period)
  chosen = if follows_roster { roster } else { best_long_cycle(end) else nearest }

  is_school = chosen is some(routine) and schools.is_school(end, routine)
  if (is_school or not follows_roster) and fitting.exact_cycle(calendar) is some(exact) {
    return exact
  }

  if chosen is some(routine) and not is_school and routine.cycle.period != year_days {
    return routine.cycle
  }

  // The 52 weeks repeat, whether for a school, as the routine itself or for want of one.
  weeks = schools.repeat(end.weeks, day => {
    if is_school { return schools.is_usually_home(end, recorded, day) }
    chosen?.cycle.is_home(day) else recorded.is_home(day)
  })

  // A new roster can pass for a school while the year still has a few weeks of the former one. The
  // days off that it has settled into weren't missed.
  var missed = schools.missed_school(end)
  if follows_roster
      and chosen is some(best)
      and fitting.has_four_turns(calendar, end.weeks, best.cycle.period) {
    missed.retain(day => not (calendar.is_home(day) and best.cycle.is_home(day)))
  }

  schools.repeat(end.weeks, day => weeks.is_home(day) and not missed.has(day))
}

// Returns the fitting roster with the most days right, then the shortest, then the nearest the end.
fn best_roster(end: End) -> Piece? {
  var rosters = fitting.rosters(end.calendar, end.weeks)
  if end.direction is :later { rosters.reverse() }
  rosters.min_by(roster => (roster.exceptions.size, roster.cycle.period))
}

// Returns the fitting long cycle with the most days right, and then the longest. The pieces can't
// be relied on to have it, since a few turns take less room as the short stretches inside them.
fn best_long_cycle(end: End) -> Piece? {
  fitting.long_cycles(end.calendar, end.weeks)
    .min_by(long => (long.exceptions.size, -long.cycle.period))
}

// Whether a longer cycle has come too often to be taken for this roster with leave. One that's
// short enough to be a roster itself has to be the nearest routine, or it may just be a former
// roster.
fn is_outranked(calendar: Calendar, roster: Piece, routine_period: Int?) -> Bool {
  any period in roster.cycle.period + 1..=max_period {
    (period > max_roster_days or period == routine_period)
      and fitting.has_four_turns(calendar, roster.span, period)
  }
}

// Whether a piece has both kinds of day, and has really been seen to repeat.
fn is_routine(piece: Piece, whole: Span) -> Bool {
  size = piece.span.size()
  not piece.cycle.is_constant()
    and size >= 2 * piece.cycle.period
    and size >= min(min_routine_days, whole.size())
}
