// Finds the cycles that a calendar follows, whether exactly or apart from leave and odd days. This
// reads the days themselves, since the pieces that store them most cheaply often have leave as part
// of a long cycle.
import ./bit_rows { Bits }
import ./calendars { Calendar }
import ./candidates { max_period }
import ./cycles { Cycle, shortest_pattern }
import ./discovery
import ./pieces { Piece }
import ./spans { Span }

pub const max_short_period = 56
const min_leave_days = 7
const max_leave_spells = 4
const max_odd_days = 6

// Returns the short cycles that fit the weeks, each as a piece whose exceptions are the days that
// it gets wrong. Those of one length are in the order that they were worked.
pub fn short_cycles(calendar: Calendar, weeks: Span) -> List<Piece> {
  // A cycle that can't be shortened to one day has both kinds of day.
  var worked = List<Cycle>()
  for period in 2..=max_short_period {
    worked.append(worked_cycles(calendar, weeks, period, turns: 2))
  }

  in_step(calendar, weeks, worked)
}

// Returns the longer cycles that fit the weeks and have four exact turns.
pub fn long_cycles(calendar: Calendar, weeks: Span) -> List<Piece> {
  var worked = List<Cycle>()
  for period in max_short_period + 1..=max_period {
    worked.append(with_four_turns(calendar, weeks, period))
  }

  in_step(calendar, weeks, worked)
}

// Returns the shortest cycle of which the whole calendar is two or more exact turns.
pub fn exact_cycle(calendar: Calendar) -> Cycle? {
  days = calendar.days
  for period in 1..=min(days.size / 2, max_period) {
    if days.differences_at_shift(period) == 0 {
      return Cycle(calendar.start, Bits.from_words(period, at => days.word_at(at)))
    }
  }

  none
}

// Returns a piece for each cycle that the weeks keep in step with, apart from leave and odd days.
fn in_step(calendar: Calendar, weeks: Span, worked: [Cycle]) -> List<Piece> {
  spells = leave_spells(calendar, weeks)
  pieces = worked.map(cycle => discovery.piece_following(calendar, weeks, cycle))
  pieces.filter(piece => odd_days(piece, spells) <= max_odd_days)
}

// Whether a cycle explains the weeks as well as its rival does, apart from leave and odd days.
pub fn is_as_good(calendar: Calendar, weeks: Span, cycle: Cycle, rival: Cycle) -> Bool {
  spells = leave_spells(calendar, weeks)
  odd_days(discovery.piece_following(calendar, weeks, cycle), spells)
    <= odd_days(discovery.piece_following(calendar, weeks, rival), spells) + max_odd_days
}

// Whether a cycle of this period is worked exactly four times running, and reaches into the weeks.
pub fn has_four_turns(calendar: Calendar, weeks: Span, period: Int) -> Bool {
  not with_four_turns(calendar, weeks, period).is_empty()
}

fn with_four_turns(calendar: Calendar, weeks: Span, period: Int) -> List<Cycle> {
  worked_cycles(calendar, around(calendar, weeks, 4 * period - 1), period, turns: 4)
}

// Returns the weeks, and up to `reach` more of the calendar's days on each side.
fn around(calendar: Calendar, weeks: Span, reach: Int) -> Span {
  calendar.span().overlap(Span { start: weeks.start - reach, end: weeks.end + reach })
}

// Returns the cycle of each part of the span that repeats exactly, for that many turns or more.
// Several turns of a shorter cycle don't count as a cycle of this period.
fn worked_cycles(calendar: Calendar, span: Span, period: Int, turns: Int) -> List<Cycle> {
  var found = List<Cycle>(), repeated_days = 0
  for day in span.start + period..span.end {
    is_repeated = calendar.is_home(day) == calendar.is_home(day - period)
    repeated_days = if is_repeated { repeated_days + 1 } else { 0 }
    if repeated_days == (turns - 1) * period {
      start = day + 1 - period
      pattern = shortest_pattern(Bits.from_words(period, at => calendar.word_at(start + at)))
      if pattern.size == period { found.push(Cycle(start, pattern)) }
    }
  }

  found
}

// Whether the day is in a run of days at home that's long enough to be leave.
pub fn is_leave(calendar: Calendar, day: Int) -> Bool {
  leave_spells(calendar, Span { start: day, end: day + 1 }).any(spell => spell.has(day))
}

// Returns the runs of days at home that are long enough to be leave, counting their days on both
// sides of the weeks' edge.
fn leave_spells(calendar: Calendar, weeks: Span) -> List<Span> {
  span = around(calendar, weeks, min_leave_days - 1)
  var spells = List<Span>(), start = span.start
  for end in span.start..=span.end {
    if end < span.end and calendar.is_home(end) { continue }
    if end - start >= min_leave_days { spells.push(Span { start, end }) }
    start = end + 1
  }

  spells
}

// Counts the days that a cycle gets wrong, outside the spells of leave that explain the most.
fn odd_days(piece: Piece, spells: [Span]) -> Int {
  explained = spells.map(spell => piece.exception_days(spell).size).sorted()
  piece.exceptions.size - explained.last_items(max_leave_spells).sum()
}
