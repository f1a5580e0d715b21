// Describes how a roster is stored.
import ./cycles { Cycle, shortest_pattern }
import ./labels
import ./rosters { Roster }
import ./spans { Span }

const days_per_line = 70

pub fn summary(name: Str, roster: Roster) -> Text {
  span = roster.recorded.span()
  days = span.size().with_noun("day", "days")
  pieces = roster.recorded.pieces.size.with_noun("piece", "pieces")
  exception_count = roster.recorded.pieces.sum(piece => piece.exceptions.size)
  exceptions = exception_count.with_noun("exception", "exceptions")
  "{name}: {days} from {labels.dates(span, span)}, in {pieces} with {exceptions}"
}

// Describes a span that has just been planned. Many days that differ suggest a wrong start.
pub fn plan_summary(name: Str, roster: Roster, span: Span) -> Text {
  known = roster.recorded.span()
  var line = "{name}: planned {labels.dates(span, known)}"
  compared = span.overlap(known)
  if compared.is_empty() { return line }

  var differing = 0
  for day in compared.start..compared.end {
    differing += Int(roster.plans.is_home(day) != roster.recorded.is_home(day))
  }

  line.add(
    ", recorded days that differ: {differing.with_commas()} of {compared.size().with_commas()}"
  )
  line
}

pub fn describe(name: Str, roster: Roster) -> List<Text> {
  known = roster.recorded.span()
  var lines: List<Text> = [summary(name, roster)]
  lines.push("  earlier days (projected): {cycle_title(roster.earlier)}")
  lines.append(picture(roster.earlier, known.start))
  for at, piece in roster.recorded.pieces {
    so_far = roster.recorded.totals[at + 1]
    dates = labels.dates(piece.span, known)
    lines.push("  {dates}: {cycle_title(piece.cycle)}, {so_far} at home so far")
    lines.append(picture(piece.cycle, piece.span.start))
    for day in piece.exception_days(piece.span) {
      lines.push("    except {labels.date(day, known)} {labels.word(piece.is_home(day))}")
    }
  }

  lines.push("  later days (projected): {cycle_title(roster.later)}")
  lines.append(picture(roster.later, known.end))
  for stretch in roster.plans.stretches {
    start = stretch.span.start
    cycle = Cycle(start, shortest_pattern(stretch.cycle.pattern_from(start)))
    lines.push("  planned {labels.dates(stretch.span, known)}: {cycle_title(cycle)}")
    lines.append(picture(cycle, start))
  }

  for day in roster.changes.keys().sorted() { lines.push("  {labels.day_line(roster, day)}") }
  lines
}

fn cycle_title(cycle: Cycle) -> Text {
  if cycle.is_constant() {
    "all {labels.word(cycle.is_home(0))}"
  } else {
    "{cycle.period}-day cycle"
  }
}

// Draws one period from `start`, with H for a day at home and a dot for a day away.
fn picture(cycle: Cycle, start: Int) -> List<Text> {
  if cycle.is_constant() { return [] }

  days = List.filled_by(cycle.period, at => if cycle.is_home(start + at) { "H" } else { "." })
  days.chunks(days_per_line).map(line => "    {line.join("")}")
}
