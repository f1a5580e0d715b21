// A slow model of README.md's rule for the roster at a calendar's later end. It works on pictures,
// and shares no code with the program. For the earlier end, give it the picture backwards.

// Returns the turn that would follow the calendar, of the roster that fits best.
pub fn best_roster(picture: Str) -> Text? {
  weeks = picture.last_bytes(364)
  var turns = List<Text>()
  for period in 1..=56 {
    for end in reverse 2 * period..weeks.size + 1 {
      turn = weeks[end - period..end]
      if turn == weeks[end - 2 * period..end - period] and turn.has('H') and turn.has('.') {
        turns.push_unique(turn.repeat(2)[(weeks.size - end) % period..][..period])
      }
    }
  }

  var best: Text? = none, most_right = 0
  for turn in turns {
    if days_right(weeks, turn) is some(right) and right > most_right {
      best = turn
      most_right = right
    }
  }

  best
}

// Returns none if the weeks don't keep in step with the roster.
fn days_right(weeks: Str, turn: Str) -> Int? {
  endless = turn.repeat(weeks.size / turn.size + 1)
  rostered = endless.last_bytes(weeks.size)
  var wrong_in_leave = List<Int>(), start = 0
  for spell in weeks.split('.') {
    if spell.size >= 7 {
      wrong_in_leave.push(rostered[start..][..spell.size].count("."))
    }

    start += spell.size + 1
  }

  var right = 0
  for at in 0..weeks.size { right += Int(weeks[at] == rostered[at]) }
  if right + wrong_in_leave.sorted().last_items(4).sum() + 6 >= weeks.size { right } else { none }
}

// Whether a cycle of this period, and no shorter one, comes four times running and reaches into the
// last 52 weeks.
pub fn has_four_turns(picture: Str, period: Int) -> Bool {
  any end in max(4 * period, picture.size - 363)..=picture.size {
    picture[end - 4 * period..end - period] == picture[end - 3 * period..end]
      and not picture[end - 2 * period + 1..end - 1].contains(picture[end - period..end])
  }
}
