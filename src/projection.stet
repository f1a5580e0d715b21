// Chooses the cycle that carries a calendar on past one of its ends. The piece at that end won't
// always do: a calendar that stops during a holiday doesn't mean that the holiday lasts forever.
import ./bit_rows { Bits }
import ./cycles { Cycle, shortest_pattern }
import ./pieces { Piece }
import ./spans { Span }
import ./timelines { Timeline }

const year = 52 * 7  // Whole weeks, so that weekends stay where they are.

// Fewer days than this can look regular by chance.
const convincing_days = 28

pub type Direction = earlier | later

pub fn project(recorded: Timeline, direction: Direction) -> Cycle {
  whole = recorded.span()

  // Adding `inward` to a day of the nearest year gives the same day of the year beside it.
  (nearest_year, inward) = match direction {
    :earlier => (whole.overlap(Span { start: whole.start, end: whole.start + year }), year)
    :later => (whole.overlap(Span { start: whole.end - year, end: whole.end }), -year)
  }

  routines = recorded.pieces.filter(piece => {
    not piece.span.overlap(nearest_year).is_empty() and is_routine(piece, whole)
  })

  nearest = if direction is :earlier { routines.first() } else { routines.last() }
  routine = nearest else return repeat(nearest_year, day => recorded.is_home(day))
  if whole.size() < 2 * year or not is_yearly(recorded, routine, nearest_year, inward) {
    return routine.cycle
  }

  // An exception is only carried on if it came in both years.
  repeat(nearest_year, day => {
    is_home = recorded.is_home(day)
    is_usual = is_home == recorded.is_home(day + inward)
    if is_usual { is_home } else { recorded.piece_at(day).cycle.is_home(day) }
  })
}

// Whether a piece has both kinds of day, and has really been seen to repeat.
fn is_routine(piece: Piece, whole: Span) -> Bool {
  size = piece.span.size()
  not piece.cycle.is_constant()
    and size >= 2 * piece.cycle.period
    and size >= min(convincing_days, whole.size())
}

// Whether the nearest year is more like the year beside it than like the routine, as a school's is.
// That's also so of someone who has only just changed rosters, so the routine has to be in both.
fn is_yearly(recorded: Timeline, routine: Piece, nearest_year: Span, inward: Int) -> Bool {
  var like_other_year = 0, like_routine = 0, run = 0, is_in_both_years = false
  for day in nearest_year.start..nearest_year.end {
    is_home = recorded.is_home(day)
    is_usual = is_home == recorded.is_home(day + inward)
    like_other_year += Int(is_usual)
    like_routine += Int(is_home == routine.cycle.is_home(day))
    run = if is_usual and routine.span.has(day) { run + 1 } else { 0 }
    if run >= convincing_days { is_in_both_years = true }
  }

  is_in_both_years and like_other_year > like_routine
}

fn repeat(span: Span, is_home: fn(Int) -> Bool) -> Cycle {
  Cycle(span.start, shortest_pattern(Bits.filled_by(span.size(), at => is_home(span.start + at))))
}
