// A stretch of days that follows one cycle, apart from its exceptions.
import ./cycles { Cycle }
import ./spans { Span }

// A day that's the opposite of what the cycle says. `gain` is a running count of the days at home
// that this exception and the earlier ones add, less those that they take away.
pub data Exception { day: Int, gain: Int }

pub type Piece {
  pub readonly span: Span,
  pub readonly cycle: Cycle,
  pub readonly exceptions: List<Exception>,  // In the order of their days.
} where span.start < span.end

pub fn Piece.new(span: Span, take cycle: Cycle) -> Piece {
  require not span.is_empty()

  Piece { span, cycle, exceptions: [] }
}

fn Piece.exceptions_before(self, day: Int) -> Int {
  @exceptions.partition_point(exception => exception.day < day)
}

fn Piece.gain_of_first(self, count: Int) -> Int {
  if count == 0 { 0 } else { @exceptions[count - 1].gain }
}

pub fn Piece.is_home(self, day: Int) -> Bool {
  is_exception = @exceptions.get(@exceptions_before(day))?.day == day
  @cycle.is_home(day) != is_exception
}

// Says what a day is, whatever the cycle has. Days have to be set in order.
pub fn Piece.set(edit self, day: Int, is_home: Bool) {
  require @span.has(day)
  require if @exceptions.last() is some(last) { last.day < day }

  if @cycle.is_home(day) == is_home { return }
  gain = @gain_of_first(@exceptions.size) + if is_home { 1 } else { -1 }
  @exceptions.push(Exception { day, gain })
}

// Counts the piece's days at home that come before `day`.
pub fn Piece.home_before(self, day: Int) -> Int {
  require @span.start <= day <= @span.end

  @cycle.count(Span { start: @span.start, end: day }) + @gain_of_first(@exceptions_before(day))
}

pub fn Piece.exception_days(self, span: Span) -> List<Int> {
  inside = @exceptions[@exceptions_before(span.start)..@exceptions_before(span.end)]
  inside.map(exception => exception.day)
}

// Returns a piece that follows the cycle, except that `is_home` decides the special days.
pub fn Piece.with_special_days(
  span: Span,
  take cycle: Cycle,
  take special_days: List<Int>,
  is_home: fn(Int) -> Bool,
) -> Piece {
  special_days.sort()
  special_days.dedup()
  var piece = Piece(span, cycle)
  for day in special_days { piece.set(day, is_home(day)) }
  piece
}

// Returns a piece for the days that these two have in common, which is at home when both are.
pub fn Piece.shared_with(self, other: Piece) -> Piece {
  span = @span.overlap(other.span)
  Piece.with_special_days(
    span,
    @cycle.shared_with(other.cycle, span),
    @exception_days(span) + other.exception_days(span),
    day => @is_home(day) and other.is_home(day),
  )
}
