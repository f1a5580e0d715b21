// One person's days: the calendar that they supplied, their plans and the guessed cycles that carry
// it on, and on top of all those their one-time changes. Each is kept apart, so that none is ever
// lost under another.
import ./calendars { Calendar }
import ./cycles { Cycle }
import ./discovery
import ./patterns { Pattern }
import ./pieces { Piece }
import ./plans { Plans }
import ./projection { project }
import ./spans { Span, all_dates }
import ./timelines { Timeline }

pub type Roster {
  pub readonly recorded: Timeline,
  pub readonly earlier: Cycle,
  pub readonly later: Cycle,
  pub readonly plans: Plans,
  pub readonly changes: Map<Int, Bool>,  // Whether they're at home, on each day that was changed.
}
  claim all_dated(@changes)  // A book with any other change couldn't be read again.

pub spec fn all_dated(changes: Map<Int, Bool>) -> Bool {
  every day, _ in changes { all_dates.start <= day < all_dates.end }
}

// What a roster means: the day's change, or else its record, its plan or the guess on its side.
pub spec fn Roster.home_on(self, day: Int) -> Bool {
  @changes.get(day) else @home_unchanged_on(day)
}

pub spec fn Roster.home_unchanged_on(self, day: Int) -> Bool {
  if @recorded.span().start <= day < @recorded.span().end { return @recorded.home_on(day) }
  @plans.home_on(day) else @home_unplanned_on(day)
}

pub spec fn Roster.home_unplanned_on(self, day: Int) -> Bool {
  if day < @recorded.span().start { return @earlier.home_on(day) }
  if day >= @recorded.span().end { return @later.home_on(day) }
  @recorded.home_on(day)
}

pub fn Roster.new(calendar: Calendar) -> Roster {
  claim discovery.reads_back(result.recorded, calendar)
  claim result.changes.is_empty() and result.plans.stretches.is_empty()

  recorded = discovery.compress(calendar)
  earlier = project(calendar, recorded, :earlier)
  later = project(calendar, recorded, :later)
  Roster { recorded, earlier, later, plans: Plans(), changes: Map() }
}

pub fn Roster.from_parts(
  take recorded: Timeline,
  take earlier: Cycle,
  take later: Cycle,
  take plans: Plans,
  take changes: Map<Int, Bool>,
) -> Roster {
  proved require all_dated(changes)

  Roster { recorded, earlier, later, plans, changes }
}

pub fn Roster.copy_plans_and_changes(edit self, other: Roster) {
  @plans = other.plans
  @changes = other.changes
}

pub fn Roster.is_home(self, day: Int) -> Bool {
  // A one-time change wins over the cycle, over an exception, over a plan and over a guess.
  claim if @changes.get(day) is some(is_home) { result == is_home }
  claim result == @home_on(day)

  @changes.get(day) else @is_home_unchanged(day)
}

pub fn Roster.is_home_unchanged(self, day: Int) -> Bool {
  // Neither a plan nor a guess ever stands in for a recorded day.
  claim if @recorded.span().has(day) { result == @recorded.is_home(day) }
  claim result == @home_unchanged_on(day)

  span = @recorded.span()
  if day < span.start { return @plans.is_home(day) else @earlier.is_home(day) }
  if day >= span.end { return @plans.is_home(day) else @later.is_home(day) }
  @recorded.is_home(day)
}

// Gives each day of the span a one-time change, or with none, takes their changes away.
pub fn Roster.change(edit self, span: Span, is_home: Bool?) {
  require all_dates.start <= span.start and span.end <= all_dates.end
  claim every day: Int {
    @changes.get(day) == if span.has(day) { is_home } else { (old @changes).get(day) }
  }

  claim identical(self, Roster { ..old self, changes: @changes })

  if is_home is some(state) {
    for day in span.start..span.end { @changes[day] = state }
  } else {
    @changes.retain((day, _) => not span.has(day))
  }
}

// Plans the span with a pattern that starts on its first day, or with none, unplans it.
pub fn Roster.plan(edit self, span: Span, pattern: Pattern?) {
  require all_dates.start <= span.start < span.end <= all_dates.end
  claim every day: Int {
    @plans.home_on(day)
      == if span.has(day) {
        plans.stated(pattern, span.start, day)
      } else {
        (old @plans).home_on(day)
      }
  }

  claim identical(self, Roster { ..old self, plans: @plans })

  @plans.set(span, pattern)
}

// Returns the span's days as pieces, with the plans, the guesses and the changes worked in.
pub fn Roster.timeline(self, span: Span) -> Timeline {
  require all_dates.start <= span.start < span.end <= all_dates.end
  claim result.span() == span
  claim every day in span.start..span.end { result.home_on(day) == @home_on(day) }

  // A one-time change wins here too, so it wins in each shared answer.
  claim every day, is_home in @changes {
    if span.has(day) { result.home_on(day) == is_home }
  }

  changed = @changes.keys().sorted()
  known = @recorded.span()
  before = span.overlap(Span { start: all_dates.start, end: known.start })
  after = span.overlap(Span { start: known.end, end: all_dates.end })

  var parts = List<Piece>()
  if not before.is_empty() {
    @add_parts(edit parts, @plans.laid_over(@earlier, before), span, changed)
  }

  @add_parts(edit parts, @recorded, span, changed)
  if not after.is_empty() {
    @add_parts(edit parts, @plans.laid_over(@later, after), span, changed)
  }

  timeline = Timeline(parts)
  proof timelines.follows_pieces(timeline, day => @home_on(day))
  timeline
}

// Carries the span's parts on through these days, as far as they're in the span.
fn Roster.add_parts(self, edit parts: List<Piece>, days: Timeline, span: Span, changed: [Int]) {
  proved require changed == @changes.keys().sorted()
  proved require every day in days.span().start..days.span().end {
    days.home_on(day) == @home_unchanged_on(day)
  }

  proved require @has_reached(parts, span, days.span().start)
  claim @has_reached(parts, span, days.span().end)

  for at, piece in days.pieces {
    invariant @has_reached(parts, span, timelines.end_of(days.pieces[..at], days.span().start))

    proof timelines.piece_decides(days.pieces, at)
    inside = piece.span.overlap(span)
    if not inside.is_empty() { parts.push(@part_of(piece, inside, changed)) }
  }
}

// Whether the parts have just the span's days that come before `end`.
spec fn Roster.has_reached(self, parts: [Piece], span: Span, end: Int) -> Bool {
  timelines.end_of(parts, span.start) == min(max(end, span.start), span.end)
    and (parts.is_empty() or parts[0].span.start == span.start)
    and every part in parts { @agrees_with(part) }
}

spec fn Roster.agrees_with(self, part: Piece) -> Bool {
  every day in part.span.start..part.span.end { part.home_on(day) == @home_on(day) }
}

// Cuts a piece down to the span, and applies the changes there. `changed` has their days, in order.
fn Roster.part_of(self, piece: Piece, span: Span, changed: [Int]) -> Piece {
  proved require changed == @changes.keys().sorted()
  proved require every day in span.start..span.end { piece.home_on(day) == @home_unchanged_on(day) }
  claim result.span == span and @agrees_with(result)

  first = changed.partition_point(day => day < span.start)
  end = changed.partition_point(day => day < span.end)
  special_days = piece.exception_days(span) + changed[first..end]
  prove every day in span.start..span.end { changed[first..end].has(day) == @changes.has(day) }
  prove every day in span.start..span.end {
    special_days.has(day) == (piece.is_exception(day) or @changes.has(day))
  }

  Piece.with_special_days(span, piece.cycle, special_days, day => @is_home(day))
}
