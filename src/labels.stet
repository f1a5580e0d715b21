// How a day is written in an answer. Answers get every date from here, so none misses its mark.
import time { Date, DayNumber }
import ./rosters { Roster }
import ./spans { Span }

pub spec fn marked(day: Int, is_recorded: Bool) -> [u8] {
  opaque

  number = DayNumber.of(day) else return []
  if is_recorded {
    "{Date.from_day_number(number)}"
  } else {
    "{Date.from_day_number(number)} (projected)"
  }
}

pub fn date(day: Int, recorded: Span) -> Text {
  claim result == marked(day, recorded.start <= day < recorded.end)

  var text = "{Date.from_day_number(day)}"
  if not recorded.has(day) { text.add(" (projected)") }
  text
}

pub fn dates(span: Span, recorded: Span) -> Text {
  "{date(span.start, recorded)} to {date(span.end - 1, recorded)}"
}

// Returns a span as a line for a spreadsheet. Its dates have to be plain, so if any of its days is
// projected, the mark gets a cell of its own.
pub fn span_line(span: Span, recorded: Span) -> Text {
  var line = "{Date.from_day_number(span.start)},{Date.from_day_number(span.end - 1)},{span.size()}"
  if span.overlap(recorded) != span { line.add(",projected") }
  line
}

// Returns one of a person's days. If it's recorded and unchanged, this is a line of a calendar.
pub fn day_line(roster: Roster, day: Int) -> Text {
  spec is_recorded = roster.recorded.span().start <= day < roster.recorded.span().end
  spec usual = if roster.home_unchanged_on(day) { "home" } else { "away" }
  spec is_planned = not is_recorded and roster.plans.home_on(day) is not none
  claim result
    == marked(day, is_recorded) + match roster.changes.get(day) {
      none if is_planned => " {usual} (planned)"
      none => " {usual}"
      some(true) => " home (changed, was {usual})"
      some(false) => " away (changed, was {usual})"
    }

  var line = date(day, roster.recorded.span())
  line.add(" {word(roster.is_home(day))}")
  if roster.changes.has(day) {
    line.add(" (changed, was {word(roster.is_home_unchanged(day))})")
  } else if not roster.recorded.span().has(day) and roster.plans.is_home(day) is not none {
    line.add(" (planned)")
  }

  line
}

pub fn word(is_home: Bool) -> Str {
  if is_home { "home" } else { "away" }
}
