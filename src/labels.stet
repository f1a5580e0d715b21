// How a day is written in an answer. Answers get every date from here, so none misses its mark.
import time { Date }
import ./rosters { Roster }
import ./spans { Span }

pub fn date(day: Int, recorded: Span) -> Text {
  claim result
    == if recorded.has(day) {
      "{Date.from_day_number(day)}"
    } else {
      "{Date.from_day_number(day)} (projected)"
    }

  var text = "{Date.from_day_number(day)}"
  if not recorded.has(day) { text.add(" (projected)") }
  text
}

pub fn dates(span: Span, recorded: Span) -> Text {
  "{date(span.start, recorded)} to {date(span.end - 1, recorded)}"
}

// Returns one of a person's days. If it's recorded and unchanged, this is a line of a calendar.
pub fn day_line(roster: Roster, day: Int) -> Text {
  var line = date(day, roster.recorded.span())
  line.add(" {word(roster.is_home(day))}")
  if roster.changes.has(day) {
    line.add(" (changed, was {word(roster.is_home_unchanged(day))})")
  }

  line
}

pub fn word(is_home: Bool) -> Str {
  if is_home { "home" } else { "away" }
}
