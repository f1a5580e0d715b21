// Finds unbroken runs of days at home, such as a free week.
import ./counting
import ./cycles { Cycle }
import ./periods
import ./pieces { Piece }
import ./spans { Span }
import ./timelines { Timeline }

// Returns the first `size` days in a row that are all at home, from the day `from` on.
pub fn find_first(timeline: Timeline, size: Int, from: Int) -> Span? {
  require size >= 1, timeline.span().start <= from <= timeline.span().end
  claim if result is some(run) {
    from <= run.start and run.end == run.start + size and is_free(timeline, run.start, size)
  }

  claim none_between(timeline, size, from, result?.start else timeline.span().end)

  var search = Search { size, from, start: from }
  for at in timeline.find_piece(from)..timeline.pieces.size {
    spec reached = max(from, timelines.end_of(timeline.pieces[..at], timeline.span().start))

    invariant search.size == size
      and search.from == from
      and search.has_crossed(timeline, reached)
      and reached - search.start < size

    piece = timeline.pieces[at]
    search.cross_piece(piece, proof_only(timeline))
    if search.fits_before(piece.span.end) {
      return Span { start: search.start, end: search.start + size }
    }
  }

  proof ends_at_day_away(search, timeline, timeline.span().end)
  none
}

// Returns every whole run that has `size` days or more, in order. It skips the shorter ones as
// `find_first` does, by whole periods.
pub fn find_all(timeline: Timeline, size: Int) -> List<Span> {
  spec span = timeline.span()

  require size >= 1
  claim every run in result { is_whole(timeline, run) and run.size() >= size }
  claim are_apart(result)
  claim every start in span.start..span.end {
    if is_free(timeline, start, size) { covers(result, start) }
  }

  claim if size == 1 {
    result.sum(run => run.end - run.start) == timeline.days_home(span.start, span.end)
  }

  var found = List<Span>(), from = timeline.span().start
  while find_first(timeline, size, from) is some(first) {
    invariant every run in found {
      is_whole(timeline, run) and run.size() >= size and run.end <= from
    }

    invariant every start in span.start..from {
      if is_free(timeline, start, size) { covers(found, start) }
    }

    invariant if size == 1 {
      found.sum(run => run.end - run.start) == timeline.days_home(span.start, from)
    }

    prove first.start == from or not is_free(timeline, first.start - 1, size)
    run = Span { start: first.start, end: next_day_away(timeline, first.end) }
    proof counts_run(timeline, size, from, run.start, run.end)
    found.push(run)
    from = run.end
  }

  found
}

// Returns the first day away from `from` on, or else the timeline's end. It tests whole strides by
// the running counts, so a run of centuries takes a few dozen steps.
fn next_day_away(timeline: Timeline, from: Int) -> Int {
  claim result >= from and not timeline.home_on(result)
  claim every day in from..result { timeline.home_on(day) }

  var day = from, stride = 1
  while stride > 0 {
    // Every day passed is at home, and the loop only ends when a stride of one day fails.
    invariant day >= from and stride >= 0 and every passed in from..day { timeline.home_on(passed) }
    invariant stride > 0 or not timeline.home_on(day)

    proof counting.all_or_none(day, day + stride, one => timelines.home_in(timeline.pieces, one))
    if timeline.count(Span { start: day, end: day + stride }) == stride {
      day += stride
      stride *= 2
    } else {
      stride /= 2
    }
  }

  day
}

pub spec fn is_free(timeline: Timeline, start: Int, size: Int) -> Bool {
  every day in start..start + size { timeline.home_on(day) }
}

// Whether these days are all at home, and the days just before and after them aren't.
pub spec fn is_whole(timeline: Timeline, run: Span) -> Bool {
  not timeline.home_on(run.start - 1)
    and not timeline.home_on(run.end)
    and every day in run.start..run.end { timeline.home_on(day) }
}

// Whether the runs are in order, and no two of them overlap or touch.
pub spec fn are_apart(runs: [Span]) -> Bool {
  every later in 0..runs.size {
    every earlier in 0..later { runs[earlier].end < runs[later].start }
  }
}

pub spec fn covers(runs: [Span], day: Int) -> Bool {
  any run in runs { run.start <= day < run.end }
}

// Whether no run of this size starts from `from` up to `end`.
pub spec fn none_between(timeline: Timeline, size: Int, from: Int, end: Int) -> Bool {
  every start in from..end { not is_free(timeline, start, size) }
}

// `start` begins at `from`, and is then the day after the latest day away. It stops moving once the
// run there is long enough.
type Search { size: Int, from: Int, start: Int }

fn Search.fits_before(self, day: Int) -> Bool { day - @start >= @size }

// Whether the search has missed no run, and its own run is unbroken as far as `end`.
spec fn Search.has_crossed(self, timeline: Timeline, end: Int) -> Bool {
  @size >= 1
    and @from <= @start <= end
    and none_between(timeline, @size, @from, @start)
    and every day in @start..min(end, @start + @size) { timeline.home_on(day) }
}

spec fn follows(timeline: Timeline, cycle: Cycle, start: Int, end: Int) -> Bool {
  every day in start..end { timeline.home_on(day) == cycle.home_on(day) }
}

fn Search.cross_piece(edit self, piece: Piece, timeline: ProofOnly<Timeline>) {
  proved require @from <= piece.span.end and @has_crossed(timeline, max(@from, piece.span.start))
  proved require every day in piece.span.start..piece.span.end {
    timeline.home_on(day) == piece.home_on(day)
  }

  claim @size == old @size and @from == old @from and @has_crossed(timeline, piece.span.end)

  var start = max(@from, piece.span.start)
  for at in piece.exceptions_before(start)..piece.exceptions.size {
    invariant piece.span.start <= start <= piece.span.end and piece.has_before(start, at)

    // The search has missed no run before the day after the latest exception.
    invariant @size == old @size and @from == old @from and @has_crossed(timeline, start)

    exception = piece.exceptions[at]
    prove every day in start..exception.day { not piece.is_exception(day) }
    @cross_cycle(piece.cycle, Span { start, end: exception.day }, timeline)
    if @fits_before(exception.day) { return }
    start = exception.day + 1
    prove timeline.home_on(exception.day) != piece.cycle.home_on(exception.day)
    if piece.cycle.is_home(exception.day) { @start = start }
  }

  prove every day in start..piece.span.end { not piece.is_exception(day) }
  @cross_cycle(piece.cycle, Span { start, end: piece.span.end }, timeline)
}

// Crosses a span that has no exceptions, and looks at no more than about three periods of it.
fn Search.cross_cycle(edit self, cycle: Cycle, span: Span, timeline: ProofOnly<Timeline>) {
  proved require @has_crossed(timeline, span.start)
    and follows(timeline, cycle, span.start, span.end)
  claim @size == old @size and @from == old @from and @has_crossed(timeline, span.end)

  var away = cycle.find(false, span) else return
  while not @fits_before(away) {
    // The search has missed no run before this day away.
    invariant @size == old @size and @from == old @from and @has_crossed(timeline, away)
    invariant span.has(away) and not cycle.home_on(away)

    // The run so far is too short, and so is any that starts inside it.
    proof ends_at_day_away(self, timeline, away)

    // By the second period every run of the cycle has proved too short. Only the span's last run
    // could still do, by carrying on past the end.
    if away >= span.start + cycle.period {
      skipped = (span.end - 1 - away).round_down(cycle.period)
      proof skipping_misses_nothing(timeline, cycle, @size, @from, away, skipped)
      away += skipped
    }

    @start = cycle.find(true, Span { start: away, end: span.end }) else span.end
    away = cycle.find(false, Span { start: @start, end: span.end }) else return
  }
}

// A search for single days passes only days away, so the count grows by just the run that it finds.
proof fn counts_run(timeline: Timeline, size: Int, from: Int, start: Int, end: Int) {
  spec first = timeline.span().start

  require first <= from <= start <= end, none_between(timeline, size, from, start)
  require every day in start..end { timeline.home_on(day) }

  claim if size == 1 {
    timeline.days_home(first, end) == timeline.days_home(first, from) + end - start
  }

  if size == 1 {
    prove every day in from..start { not timeline.home_on(day) }

    counting.all_or_none(start, end, day => timelines.home_in(timeline.pieces, day))
    counting.splits(first, from, start, day => timelines.home_in(timeline.pieces, day))
  }
}

// A day away cuts short each run that has started and isn't yet long enough.
proof fn ends_at_day_away(search: Search, timeline: Timeline, away: Int) {
  require search.has_crossed(timeline, away),
    away - search.start < search.size,
    not timeline.home_on(away)
  claim none_between(timeline, search.size, search.from, away + 1)
}

// A run that started in the skipped periods would also have started in the period before them.
proof fn skipping_misses_nothing(
  timeline: Timeline,
  cycle: Cycle,
  size: Int,
  from: Int,
  away: Int,
  skipped: Int,
) {
  require size >= 1, from <= away - cycle.period, skipped >= 0, skipped % cycle.period == 0
  require follows(timeline, cycle, away - cycle.period, away + skipped + 1)
  require none_between(timeline, size, from, away + 1), not cycle.home_on(away)
  claim none_between(timeline, size, from, away + skipped + 1) and not cycle.home_on(away + skipped)

  cycles.same_after_turns(cycle, away, skipped / cycle.period)
  prove every start in away + 1..away + skipped + 1 { not is_free(timeline, start, size) } by {
    if start + size <= away + skipped {
      whole = periods.turns(start - away - 1, cycle.period) + 1
      earlier = start - whole * cycle.period
      prove every day in earlier..earlier + size { timeline.home_on(day) } by {
        cycles.same_after_turns(cycle, day, whole)
      }

      prove is_free(timeline, earlier, size)
    }
  }
}
