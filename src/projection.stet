// Chooses the cycle that carries a calendar on past one of its ends. The piece at that end won't
// always do: a calendar that stops during a holiday doesn't mean that the holiday lasts forever.
import ./calendars { Calendar }
import ./candidates { max_period }
import ./cycles { Cycle }
import ./ends { Direction, End, year_days }
import ./fitting { max_short_period }
import ./pieces { Piece }
import ./schools
import ./spans { Span }
import ./timelines { Timeline }

// Fewer days than this can look regular by chance.
const min_routine_days = 28

// The guesses in order of rank, as README.md lists them.
type Guess =
  | short_cycle(Cycle)
  | exact_cycle(Cycle)
  | school_year(outranked: Piece?)  // The short cycle that would otherwise have come first.
  | long_cycle(Cycle)
  | nearest_piece(Cycle)
  | same_weeks

// `recorded` is the calendar, compressed.
pub fn project(calendar: Calendar, recorded: Timeline, direction: Direction) -> Cycle {
  end = End(calendar, direction)
  match best_guess(end, recorded) {
    :short_cycle(cycle) | :exact_cycle(cycle) => cycle
    :school_year(outranked) => schools.school_year(end, recorded, outranked)
    :long_cycle(cycle) | :nearest_piece(cycle) => carry_on(end, cycle)
    :same_weeks => schools.repeat_weeks(end, day => calendar.is_home(day))
  }
}

// Returns the first guess that this end has.
fn best_guess(end: End, recorded: Timeline) -> Guess {
  nearest = nearest_piece(end, recorded)
  short = best_short_cycle(end, nearest)
  long = if short is none { best_long_cycle(end) } else { none }
  is_school = (short else long else nearest) is some(routine) and schools.is_school(end, routine)

  if short is some(piece) and not is_school { return :short_cycle(piece.cycle) }
  if fitting.exact_cycle(end.calendar) is some(cycle) { return :exact_cycle(cycle) }
  if is_school { return :school_year(short) }
  if long is some(piece) { return :long_cycle(piece.cycle) }
  if nearest is some(piece) { return :nearest_piece(piece.cycle) }
  :same_weeks
}

// A cycle of just 52 weeks may have taken in a day off school, which mustn't come round again.
fn carry_on(end: End, cycle: Cycle) -> Cycle {
  if cycle.period != year_days { return cycle }
  schools.repeat_weeks(end, day => cycle.is_home(day))
}

// Returns the short cycle that fits with the most days right, then the shortest, then the nearest
// the end, unless a longer cycle outranks it.
fn best_short_cycle(end: End, nearest: Piece?) -> Piece? {
  var found = fitting.short_cycles(end.calendar, end.weeks)
  if end.direction is :later { found.reverse() }
  best = try found.min_by(short => (short.exceptions.size, short.cycle.period))
  if is_outranked(end, best.cycle, nearest) { none } else { best }
}

// Whether a longer cycle has come too often to be taken for this short one with leave. One that's
// short itself has to have the nearest piece's period, or it may just have been worked formerly.
fn is_outranked(end: End, short: Cycle, nearest: Piece?) -> Bool {
  any period in short.period + 1..=max_period {
    (period > max_short_period or period == nearest?.cycle.period)
      and fitting.has_four_turns(end.calendar, end.weeks, period)
  }
}

// Returns the long cycle that fits with the most days right, and then the longest. The pieces can't
// be relied on to have it, since a few turns take less room as the short pieces inside them.
fn best_long_cycle(end: End) -> Piece? {
  fitting.long_cycles(end.calendar, end.weeks)
    .min_by(long => (long.exceptions.size, -long.cycle.period))
}

// Returns the repeating piece that's nearest the end, if any reaches into its weeks.
fn nearest_piece(end: End, recorded: Timeline) -> Piece? {
  found = recorded.pieces.filter(piece => {
    not piece.span.overlap(end.weeks).is_empty() and is_repeating(piece, recorded.span())
  })

  if end.direction is :earlier { found.first() } else { found.last() }
}

// Whether a piece has both kinds of day, and has really been seen to repeat.
fn is_repeating(piece: Piece, whole: Span) -> Bool {
  size = piece.span.size()
  not piece.cycle.is_constant()
    and size >= 2 * piece.cycle.period
    and size >= min(min_routine_days, whole.size())
}
