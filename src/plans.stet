// What's left of one person's plans. A newer plan cuts the older ones when it's made, so each day
// has one stretch at most. A cycle has its own anchor, and so keeps its step wherever it's cut.
import ./cycles { Cycle }
import ./patterns { Pattern }
import ./periods { wrapped }
import ./pieces { Piece }
import ./spans { Span, all_dates }
import ./timelines { Timeline }

pub data Stretch { span: Span, cycle: Cycle }
  where all_dates.start <= span.start < span.end <= all_dates.end

pub type Plans { pub readonly stretches: List<Stretch> }
  claim in_order(@stretches)

spec fn in_order(stretches: [Stretch]) -> Bool {
  every later in 0..stretches.size {
    every earlier in 0..later { stretches[earlier].span.end <= stretches[later].span.start }
  }
}

// What the plans mean: whether they have a day at home, or none if it isn't planned.
pub spec fn Plans.home_on(self, day: Int) -> Bool? {
  if has_day(@stretches, day, true) { return true }
  if has_day(@stretches, day, false) { false } else { none }
}

pub spec fn has_day(stretches: [Stretch], day: Int, is_home: Bool) -> Bool {
  any stretch in stretches {
    stretch.span.start <= day < stretch.span.end and stretch.cycle.home_on(day) == is_home
  }
}

// What a pattern says of a day, if it starts on `first` and repeats.
pub spec fn stated(pattern: Pattern?, first: Int, day: Int) -> Bool? {
  days = try pattern
  days.bit(wrapped(day - first, days.size))
}

pub fn Plans.new(take stretches: List<Stretch> = []) -> Plans {
  require every at in 1..stretches.size { stretches[at - 1].span.end <= stretches[at].span.start }
  claim identical(result.stretches, stretches)

  Plans { stretches }
}

pub fn Plans.is_home(self, day: Int) -> Bool? {
  claim result == @home_on(day)

  stretch = try @stretches.get(@stretches.partition_point(stretch => stretch.span.end <= day))
  if stretch.span.has(day) { stretch.cycle.is_home(day) } else { none }
}

// Plans the span with a pattern that starts on its first day, or with none, unplans it.
pub fn Plans.set(edit self, span: Span, pattern: Pattern?) {
  require all_dates.start <= span.start < span.end <= all_dates.end
  claim every day: Int {
    @home_on(day)
      == if span.has(day) { stated(pattern, span.start, day) } else { (old self).home_on(day) }
  }

  var kept = @within(Span { start: all_dates.start, end: span.start })
  if pattern is some(days) { kept.push(Stretch { span, cycle: Cycle(span.start, days) }) }
  kept.append(@within(Span { start: span.end, end: all_dates.end }))
  @stretches = kept
}

// Returns the span's days, which follow the guess wherever there's no plan.
pub fn Plans.laid_over(self, guess: Cycle, span: Span) -> Timeline {
  require all_dates.start <= span.start < span.end <= all_dates.end
  claim result.span() == span
  claim every day in span.start..span.end {
    result.home_on(day) == (@home_on(day) else guess.home_on(day))
  }

  var parts = List<Piece>(), start = span.start
  inside = @within(span)
  for at, stretch in inside {
    invariant start == if at == 0 { span.start } else { inside[at - 1].span.end }
    invariant start == timelines.end_of(parts, span.start)
    invariant parts.is_empty() or parts[0].span.start == span.start
    invariant every part in parts { @agrees_with(part, guess) }

    gap = Span { start, end: stretch.span.start }
    if not gap.is_empty() { parts.push(Piece(gap, guess)) }
    parts.push(Piece(stretch.span, stretch.cycle))
    start = stretch.span.end
  }

  if start < span.end { parts.push(Piece(Span { start, end: span.end }, guess)) }
  timeline = Timeline(parts)
  proof timelines.follows_pieces(timeline, day => @home_on(day) else guess.home_on(day))
  timeline
}

spec fn Plans.agrees_with(self, part: Piece, guess: Cycle) -> Bool {
  every day in part.span.start..part.span.end {
    part.home_on(day) == (@home_on(day) else guess.home_on(day))
  }
}

// Returns the stretches, cut down to the span.
fn Plans.within(self, span: Span) -> List<Stretch> {
  claim in_order(result)
  claim every stretch in result {
    span.start <= stretch.span.start and stretch.span.end <= span.end
  }

  claim every day in span.start..span.end {
    every is_home: Bool {
      has_day(result, day, is_home) == has_day(@stretches, day, is_home)
    }
  }

  var cut = List<Stretch>()
  for at, stretch in @stretches {
    invariant every day in span.start..span.end {
      every is_home: Bool {
        has_day(cut, day, is_home) == has_day(@stretches[..at], day, is_home)
      }
    }

    inside = stretch.span.overlap(span)
    if not inside.is_empty() { cut.push(Stretch { span: inside, cycle: stretch.cycle }) }
  }

  cut
}
