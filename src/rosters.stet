// One person's days: the calendar that they supplied, the cycles that project it, and on top of
// both their one-time changes. The changes are kept apart, so that the calendar is never lost under
// one.
import ./calendars { Calendar }
import ./cycles { Cycle }
import ./discovery
import ./pieces { Piece }
import ./projection { project }
import ./spans { Span, all_dates }
import ./timelines { Timeline }

pub type Roster {
  pub readonly recorded: Timeline,
  pub readonly earlier: Cycle,
  pub readonly later: Cycle,
  pub readonly changes: Map<Int, Bool>,  // Whether they're at home, on each day that was changed.
}
  claim all_dated(@changes)  // A book with any other change couldn't be read again.

pub spec fn all_dated(changes: Map<Int, Bool>) -> Bool {
  every day, _ in changes { all_dates.start <= day < all_dates.end }
}

// What a roster means: the day's change, or else its record, or else the projection on its side.
pub spec fn Roster.home_on(self, day: Int) -> Bool {
  @changes.get(day) else @home_unchanged_on(day)
}

pub spec fn Roster.home_unchanged_on(self, day: Int) -> Bool {
  if day < @recorded.span().start { return @earlier.home_on(day) }
  if day >= @recorded.span().end { return @later.home_on(day) }
  @recorded.home_on(day)
}

pub fn Roster.new(calendar: Calendar) -> Roster {
  claim discovery.reads_back(result.recorded, calendar) and result.changes.is_empty()
  claim discovery.has_calendar(result.recorded, calendar)

  recorded = discovery.compress(calendar)
  earlier = project(calendar, recorded, :earlier)
  later = project(calendar, recorded, :later)
  Roster { recorded, earlier, later, changes: Map() }
}

pub fn Roster.from_parts(
  take recorded: Timeline,
  take earlier: Cycle,
  take later: Cycle,
  take changes: Map<Int, Bool>,
) -> Roster {
  proved require all_dated(changes)

  Roster { recorded, earlier, later, changes }
}

pub fn Roster.copy_changes(edit self, other: Roster) { @changes = other.changes }

pub fn Roster.is_home(self, day: Int) -> Bool {
  // A one-time change wins over the cycle, over an exception and over a projection.
  claim if @changes.get(day) is some(is_home) { result == is_home }
  claim result == @home_on(day)

  @changes.get(day) else @is_home_unchanged(day)
}

pub fn Roster.is_home_unchanged(self, day: Int) -> Bool {
  // A projection never stands in for a recorded day.
  claim if @recorded.span().has(day) { result == @recorded.is_home(day) }
  claim result == @home_unchanged_on(day)

  span = @recorded.span()
  if day < span.start { return @earlier.is_home(day) }
  if day >= span.end { return @later.is_home(day) }
  @recorded.is_home(day)
}

// Gives each day of the span a one-time change, or with none, takes their changes away.
pub fn Roster.change(edit self, span: Span, is_home: Bool?) {
  require all_dates.start <= span.start and span.end <= all_dates.end
  claim every day: Int {
    @changes.get(day) == if span.has(day) { is_home } else { (old @changes).get(day) }
  }

  claim identical(self, Roster { ..old self, changes: @changes })

  if is_home is some(state) {
    for day in span.start..span.end { @changes[day] = state }
  } else {
    @changes.retain((day, _) => not span.has(day))
  }
}

// Returns the span's days as pieces, with the projections and the changes worked in.
pub fn Roster.timeline(self, span: Span) -> Timeline {
  require all_dates.start <= span.start < span.end <= all_dates.end
  claim result.span() == span
  claim every day in span.start..span.end { result.home_on(day) == @home_on(day) }

  // A one-time change wins here too, so it wins in each shared answer.
  claim every day, is_home in @changes {
    if span.has(day) { result.home_on(day) == is_home }
  }

  changed = @changes.keys().sorted()
  known = @recorded.span()
  before = span.overlap(Span { start: all_dates.start, end: known.start })
  after = span.overlap(Span { start: known.end, end: all_dates.end })

  var parts = List<Piece>()
  if not before.is_empty() {
    parts.push(@part_of(Piece(before, @earlier), before, changed))
  }

  for at, piece in @recorded.pieces {
    spec reached = timelines.end_of(@recorded.pieces[..at], known.start)

    invariant timelines.end_of(parts, span.start) == min(max(reached, span.start), span.end)
    invariant parts.is_empty() or parts[0].span.start == span.start
    invariant every part in parts { @agrees_with(part) }

    proof timelines.piece_decides(@recorded.pieces, at)
    inside = piece.span.overlap(span)
    if not inside.is_empty() { parts.push(@part_of(piece, inside, changed)) }
  }

  if not after.is_empty() { parts.push(@part_of(Piece(after, @later), after, changed)) }
  timeline = Timeline(parts)
  proof timelines.follows_pieces(timeline, day => @home_on(day))
  timeline
}

spec fn Roster.agrees_with(self, part: Piece) -> Bool {
  every day in part.span.start..part.span.end { part.home_on(day) == @home_on(day) }
}

// Cuts a piece down to the span, and applies the changes there. `changed` has their days, in order.
fn Roster.part_of(self, piece: Piece, span: Span, changed: [Int]) -> Piece {
  proved require changed == @changes.keys().sorted()
  proved require every day in span.start..span.end { piece.home_on(day) == @home_unchanged_on(day) }
  claim result.span == span and @agrees_with(result)

  first = changed.partition_point(day => day < span.start)
  end = changed.partition_point(day => day < span.end)
  special_days = piece.exception_days(span) + changed[first..end]
  prove every day in span.start..span.end { changed[first..end].has(day) == @changes.has(day) }
  prove every day in span.start..span.end {
    special_days.has(day) == (piece.is_exception(day) or @changes.has(day))
  }

  Piece.with_special_days(span, piece.cycle, special_days, day => @is_home(day))
}
