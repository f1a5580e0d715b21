// A slow model of the rule in README.md and NOTES.md for a calendar's later end. It works on
// pictures, and shares no code with the program. For the earlier end, give it the picture
// backwards.

// Part of a calendar, and the cycle that it follows, as a turn that begins on its first day.
pub data PlainPiece { start: Int, end: Int, turn: Text }

fn PlainPiece.day(self, at: Int) -> u8 { @turn[(at - @start).floor_mod(@turn.size)] }

pub type Reason =
  | short_cycle
  | short_over_longer   // A longer cycle of up to 56 days has four turns, but isn't the routine.
  | longer_short_cycle  // It is the routine, and outranks the one that fits.
  | long_cycle
  | long_cycle_fits
  | school
  | exact
  | none_fits

// Returns the `size` days after the calendar, and the part of the rule that decided them. The rule
// speaks of the pieces that store the calendar, so it has to be given those.
pub fn next_days(picture: Str, stored: [PlainPiece], size: Int) -> (Text, Reason) {
  first = max(picture.size - 364, 0)
  (routine, reason) = routine_of(picture, stored)
  after = List.filled_by(size, at => picture.size + at)
  if not keeps_short_cycle(picture, stored) and exact_turn(picture) is some(turn) {
    return (after.map(at => turn[at % turn.size]).utf8_lossy(), :exact)
  }

  followed = routine else return (worked_again(picture, picture[first..], size), reason)
  if not is_school(picture, followed) {
    if followed.turn.size == 364 {
      weeks = List.filled_by(364, at => followed.day(first + at))
      return (worked_again(picture, weeks, size), reason)
    }

    return (after.map(at => followed.day(at)).utf8_lossy(), reason)
  }

  // A day on which the two years differ is taken from its piece's cycle.
  var year = List<u8>()
  for piece in stored {
    for at in max(piece.start, first)..piece.end {
      year.push(if picture[at] == picture[at - 364] { picture[at] } else { piece.day(at) })
    }
  }

  is_settled =
    reason is :short_cycle | :short_over_longer and has_four_turns(picture, followed.turn.size)
  (worked_again(picture, year, size, if is_settled { followed } else { none }), :school)
}

// Returns `size` days that repeat a guess at the picture's last weeks, without the school that was
// briefly missed in just one of the last two years, or in just one of them all. A day off that the
// settled cycle gave isn't missed.
fn worked_again(picture: Str, weeks: [u8], size: Int, settled: PlainPiece? = none) -> Text {
  first = picture.size - weeks.size
  var guess = copy weeks
  brief = picture.split('.').map(row => (if row.size < 7 { "b" } else { "H" }).repeat(row.size))
  rows = brief.join(".")
  for term in shared_terms(picture) {
    for at in max(first, 364)..picture.size {
      if picture[at] == 'H' and settled?.day(at) == 'H' { continue }
      years = List.filled_by(at / 364 + 1, back => rows[at - 364 * back]).utf8_lossy()
      is_missed = years[..2].trim_chars(".") == "b" or years.trim_chars(".") == "b"
      if term.day(at) == '.' and is_missed { guess[at - first] = '.' }
    }
  }

  List.filled_by(size, at => guess[at % guess.size]).utf8_lossy()
}

// Returns each four like weeks of the last 52 that the year before has too.
fn shared_terms(picture: Str) -> List<PlainPiece> {
  var terms = List<PlainPiece>()
  for start in max(picture.size - 364, 364)..=picture.size - 28 {
    week = picture[start..start + 7]
    is_shared = picture[start..start + 28] == week.repeat(4)
      and picture[start - 364..start - 336] == week.repeat(4)
    if is_shared and week.has('H') and week.has('.') {
      terms.push(PlainPiece { start, end: start + 28, turn: week })
    }
  }

  terms
}

// Whether a short cycle fits, and neither a longer cycle nor a school year outranks it.
pub fn keeps_short_cycle(picture: Str, stored: [PlainPiece]) -> Bool {
  (some(short), :short_cycle | :short_over_longer) = routine_of(picture, stored) else return false
  not is_school(picture, short)
}

// Returns the shortest turn that, repeated twice or more, gives the whole picture.
fn exact_turn(picture: Str) -> Str? {
  for period in 1..=366 {
    if picture.size >= 2 * period and picture.starts_with(picture[period..]) {
      return picture[..period]
    }
  }

  none
}

fn routine_of(picture: Str, stored: [PlainPiece]) -> (PlainPiece?, Reason) {
  first = max(picture.size - 364, 0)
  var nearest: PlainPiece? = none
  for piece in stored {
    days = piece.end - piece.start
    is_mixed = piece.turn.has('H') and piece.turn.has('.')
    is_lasting = days >= 2 * piece.turn.size and (days >= 28 or days == picture.size)
    if piece.end > first and is_mixed and is_lasting { nearest = piece }
  }

  if best_long_cycle(picture) is some(long) { return (long, :long_cycle_fits) }

  turn = best_short_cycle(picture) else return (nearest, :none_fits)
  if any period in 57..=366 { has_four_turns(picture, period) } { return (nearest, :long_cycle) }

  var reason = Reason.short_cycle
  for period in turn.size + 1..=56 {
    if not has_four_turns(picture, period) { continue }
    if nearest?.turn.size == period { return (nearest, :longer_short_cycle) }
    reason = :short_over_longer
  }

  from_first = turn.repeat(365).last_bytes(picture.size - first)[..turn.size]
  (PlainPiece { start: first, end: picture.size, turn: from_first }, reason)
}

fn is_school(picture: Str, routine: PlainPiece) -> Bool {
  if picture.size < 728 { return false }

  year_before = List.filled_by(364, at => picture.size - 728 + at)
  year_misses = year_before.count(at => picture[at] != picture[at + 364])
  routine_misses = year_before.count(at => picture[at] != routine.day(at))
  year_misses < routine_misses
    and shared_terms(picture).any(term => carries_on(picture, routine, term))
}

fn carries_on(picture: Str, routine: PlainPiece, term: PlainPiece) -> Bool {
  if routine.start <= term.start and term.end <= routine.end { return true }

  holidays = List
    .filled_by(364, at => picture.size - 1 - at)
    .count(at => term.day(at) == '.' and picture[at] == 'H' and picture[at - 364] == 'H')
  if holidays < 28 { return false }

  var marks = ""
  for at in routine.start..routine.start + routine.turn.size + 27 {
    marks.push(if routine.day(at) == term.day(at) { '=' } else { 'x' })
  }

  first = max(routine.start, picture.size - 364)
  days = picture[first..routine.end]
  by_term = List.filled_by(days.size, at => term.day(first + at))
  by_routine = List.filled_by(days.size, at => routine.day(first + at))
  size = 4 * routine.turn.size
  is_established = any at in 0..=days.size - size {
    days.bytes[at..][..size] == by_routine[at..][..size]
  }

  marks.contains("=".repeat(28))
    or (not is_established
      and odd_days(picture, first, by_term) - odd_days(picture, first, by_routine) <= 6)
}

// Returns the turn that would follow the calendar, of the short cycle that fits best.
pub fn best_short_cycle(picture: Str) -> Text? {
  weeks = picture.last_bytes(364)
  var turns = List<Text>()
  for period in 1..=56 {
    for end in reverse 2 * period..weeks.size + 1 {
      turn = weeks[end - period..end]
      if turn == weeks[end - 2 * period..end - period] and turn.has('H') and turn.has('.') {
        turns.push_unique(turn.repeat(2)[(weeks.size - end) % period..][..period])
      }
    }
  }

  var best: Text? = none, most_right = 0
  for turn in turns {
    if days_right(picture, turn) is some(right) and right > most_right {
      best = turn
      most_right = right
    }
  }

  best
}

// Returns the last 52 weeks, with the cycle of over 56 days that has four turns and fits them best.
fn best_long_cycle(picture: Str) -> PlainPiece? {
  first = max(picture.size - 364, 0)
  weeks = picture[first..]
  var best: PlainPiece? = none, most_right = 0
  for period in reverse 57..367 {
    for end in max(4 * period, first + 1)..=picture.size {
      if not ends_four_turns(picture, end, period) { continue }

      last = PlainPiece { start: end - period, end, turn: picture[end - period..end] }
      days = List.filled_by(366, at => last.day(first + at))
      right = matches(weeks, days)
      if right > most_right and odd_days(picture, first, days[..weeks.size]) <= 6 {
        best = PlainPiece { start: first, end: picture.size, turn: days[..period].utf8_lossy() }
        most_right = right
      }
    }
  }

  best
}

// Returns none if the weeks don't keep in step with the turn.
fn days_right(picture: Str, turn: Str) -> Int? {
  weeks = picture.last_bytes(364)
  endless = turn.repeat(weeks.size / turn.size + 1)
  rostered = endless.last_bytes(weeks.size)
  if odd_days(picture, picture.size - weeks.size, rostered) <= 6 {
    matches(weeks, rostered)
  } else {
    none
  }
}

fn matches(weeks: Str, rostered: [u8]) -> Int {
  var right = 0
  for at in 0..weeks.size { right += Int(weeks[at] == rostered[at]) }
  right
}

// `rostered` has the days from `first` on. Their leave is measured in the whole picture.
fn odd_days(picture: Str, first: Int, rostered: [u8]) -> Int {
  end = first + rostered.size
  var wrong_in_leave = List<Int>(), start = 0
  for spell in picture.split('.') {
    if spell.size >= 7 {
      (from, to) = (start.clamp(first, end), (start + spell.size).clamp(first, end))
      wrong_in_leave.push(rostered[from - first..to - first].count(day => day == '.'))
    }

    start += spell.size + 1
  }

  wrong = rostered.size - matches(picture[first..end], rostered)
  wrong - wrong_in_leave.sorted().last_items(4).sum()
}

// Whether a cycle of this period, and no shorter one, comes four times running and reaches into the
// last 52 weeks.
pub fn has_four_turns(picture: Str, period: Int) -> Bool {
  any end in max(4 * period, picture.size - 363)..=picture.size {
    ends_four_turns(picture, end, period)
  }
}

fn ends_four_turns(picture: Str, end: Int, period: Int) -> Bool {
  picture[end - 4 * period..end - period] == picture[end - 3 * period..end]
    and not picture[end - 2 * period + 1..end - 1].contains(picture[end - period..end])
}
