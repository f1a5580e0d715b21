// A span of days that follows one cycle, apart from its exceptions.
import ./counting { tally }
import ./cycles { Cycle }
import ./spans { Span, all_dates }

// A day that's the opposite of what the cycle says. `gain` is a running count of the days at home
// that this exception and the earlier ones add, less those that they take away.
pub data Exception { day: Int, gain: Int }

pub type Piece {
  pub readonly span: Span,
  pub readonly cycle: Cycle,
  pub readonly exceptions: List<Exception>,  // In the order of their days.
} where all_dates.start <= span.start < span.end <= all_dates.end
  claim every exception in @exceptions { @span.has(exception.day) }
  claim every later in 0..@exceptions.size {
    every earlier in 0..later { @exceptions[earlier].day < @exceptions[later].day }
  }
  claim every at, exception in @exceptions {
    exception.gain
      == gain_before(@exceptions, at) + if @cycle.home_on(exception.day) { -1 } else { 1 }
  }

// What a piece means.
pub spec fn Piece.home_on(self, day: Int) -> Bool {
  opaque

  @cycle.home_on(day) != @is_exception(day)
}

pub spec fn Piece.is_exception(self, day: Int) -> Bool {
  any exception in @exceptions { exception.day == day }
}

pub spec fn Piece.days_home(self, start: Int, end: Int) -> Int {
  tally(start, end, day => @home_on(day))
}

spec fn gain_before(exceptions: [Exception], at: Int) -> Int {
  if 0 < at <= exceptions.size { exceptions[at - 1].gain } else { 0 }
}

// Whether just the first `count` exceptions come before the day.
pub spec fn Piece.has_before(self, day: Int, count: Int) -> Bool {
  0 <= count <= @exceptions.size
    and every at, exception in @exceptions { (exception.day < day) == (at < count) }
}

pub fn Piece.new(span: Span, take cycle: Cycle) -> Piece {
  require not span.is_empty()
  claim result.span == span and identical(result.cycle, cycle) and result.exceptions.is_empty()

  Piece { span, cycle, exceptions: [] }
}

pub fn Piece.exceptions_before(self, day: Int) -> Int {
  claim @has_before(day, result)

  @exceptions.partition_point(exception => exception.day < day)
}

fn Piece.gain_of_first(self, count: Int) -> Int {
  if count == 0 { 0 } else { @exceptions[count - 1].gain }
}

pub fn Piece.is_home(self, day: Int) -> Bool {
  claim result == @home_on(day)

  is_exception = @exceptions.get(@exceptions_before(day))?.day == day
  @cycle.is_home(day) != is_exception
}

// Says what a day is, whatever the cycle has. Days have to be set in order.
pub fn Piece.set(edit self, day: Int, is_home: Bool) {
  require @span.has(day)
  require if @exceptions.last() is some(last) { last.day < day }
  claim @span == old @span and identical(@cycle, old @cycle)
  claim every other in @span.start..@span.end {
    @home_on(other) == if other == day { is_home } else { (old self).home_on(other) }
  }

  if @cycle.is_home(day) == is_home { return }
  gain = @gain_of_first(@exceptions.size) + if is_home { 1 } else { -1 }
  @exceptions.push(Exception { day, gain })
}

// Counts the piece's days at home that come before `day`.
pub fn Piece.home_before(self, day: Int) -> Int {
  require @span.start <= day <= @span.end
  claim result == @days_home(@span.start, day)

  proof gains_add_up(self, day, @exceptions_before(day))
  @cycle.count(Span { start: @span.start, end: day }) + @gain_of_first(@exceptions_before(day))
}

// Returns the piece's nth day at home, by a binary search on the running count.
pub fn Piece.nth(self, n: Int) -> Int {
  proved require 1 <= n <= @days_home(@span.start, @span.end)
  claim @span.has(result) and @home_on(result) and @days_home(@span.start, result) == n - 1

  var low = @span.start, high = @span.end
  while high - low > 1 {
    invariant @span.start <= low < high <= @span.end
    invariant @days_home(@span.start, low) < n <= @days_home(@span.start, high)

    middle = low + (high - low) / 2
    if @home_before(middle) < n { low = middle } else { high = middle }
  }

  low
}

pub fn Piece.exception_days(self, span: Span) -> List<Int> {
  claim every day in result { span.has(day) }
  claim every day in span.start..span.end { result.has(day) == @is_exception(day) }

  inside = @exceptions[@exceptions_before(span.start)..@exceptions_before(span.end)]
  inside.map(exception => exception.day)
}

// Returns a piece that follows the cycle, except that `is_home` decides the special days.
pub fn Piece.with_special_days(
  span: Span,
  take cycle: Cycle,
  take special_days: List<Int>,
  is_home: fn(Int) -> Bool,
) -> Piece {
  claim result.span == span
  claim every day in span.start..span.end {
    result.home_on(day) == if special_days.has(day) { is_home(day) } else { cycle.home_on(day) }
  }

  put_in_order(edit special_days)
  var piece = Piece(span, cycle)
  for at, day in special_days {
    invariant every other in span.start..span.end {
      piece.home_on(other)
        == if special_days[..at].has(other) { is_home(other) } else { (old cycle).home_on(other) }
    }

    piece.set(day, is_home(day))
  }

  piece
}

fn put_in_order(edit days: List<Int>) {
  claim every day: Int { days.has(day) == (old days).has(day) }

  days.sort()
  days.dedup()
}

// Returns a piece for the days that these two have in common, which is at home when both are.
pub fn Piece.shared_with(self, other: Piece) -> Piece {
  claim result.span == @span.overlap(other.span)
  claim every day in result.span.start..result.span.end {
    result.home_on(day) == (@home_on(day) and other.home_on(day))
  }

  span = @span.overlap(other.span)
  Piece.with_special_days(
    span,
    @cycle.shared_with(other.cycle, span),
    @exception_days(span) + other.exception_days(span),
    day => @is_home(day) and other.is_home(day),
  )
}

proof fn gains_add_up(piece: Piece, end: Int, count: Int) {
  require piece.span.start <= end, piece.has_before(end, count)
  decreases end - piece.span.start
  claim piece.days_home(piece.span.start, end)
    == piece.cycle.days_home(piece.span.start, end) + gain_before(piece.exceptions, count)

  if end > piece.span.start {
    if count > 0 and piece.exceptions[count - 1].day == end - 1 {
      gains_add_up(piece, end - 1, count - 1)
    } else {
      gains_add_up(piece, end - 1, count)
    }
  }
}
