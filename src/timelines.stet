// Pieces laid end to end, with a running count of the days at home. A timeline can be one person's,
// or the days that several people share.
import ./pieces { Piece }
import ./spans { Span }

pub type Timeline {
  pub readonly pieces: List<Piece>,
  pub readonly totals: List<Int>,  // The days at home before each piece, and then in all of them.
} where pieces.size > 0 and totals.size == pieces.size + 1

pub fn Timeline.new(take pieces: List<Piece>) -> Timeline {
  require pieces.size > 0
  require every at in 1..pieces.size { pieces[at - 1].span.end == pieces[at].span.start }

  var totals: List<Int> = [0]
  for at, piece in pieces { totals.push(totals[at] + piece.home_before(piece.span.end)) }
  Timeline { pieces, totals }
}

pub fn Timeline.span(self) -> Span {
  Span { start: @pieces[0].span.start, end: @pieces[@pieces.size - 1].span.end }
}

// Returns the position of the last piece that starts on or before the day.
fn Timeline.find_piece(self, day: Int) -> Int {
  @pieces.partition_point(piece => piece.span.start <= day) - 1
}

pub fn Timeline.piece_at(self, day: Int) -> read Piece {
  require @span().has(day)

  @pieces[@find_piece(day)]
}

pub fn Timeline.is_home(self, day: Int) -> Bool { @piece_at(day).is_home(day) }

fn Timeline.home_before(self, day: Int) -> Int {
  at = @find_piece(day)
  @totals[at] + @pieces[at].home_before(day)
}

// Counts the timeline's days at home that are in the span.
pub fn Timeline.count(self, span: Span) -> Int {
  covered = span.overlap(@span())
  if covered.is_empty() { 0 } else { @home_before(covered.end) - @home_before(covered.start) }
}

// Returns the nth day at home, where the first is 1, or none if there aren't that many.
pub fn Timeline.nth(self, n: Int) -> Int? {
  require n >= 1

  at = @totals.partition_point(total => total < n) - 1
  piece = try @pieces.get(at)
  start = piece.span.start
  start + piece.span.size().partition_point(i => @totals[at] + piece.home_before(start + i + 1) < n)
}

// Returns a timeline that's at home when both of these are.
pub fn Timeline.shared_with(self, other: Timeline) -> Timeline {
  require @span() == other.span()

  var both = List<Piece>(), mine = 0, theirs = 0
  while mine < @pieces.size {
    piece = @pieces[mine].shared_with(other.pieces[theirs])
    if @pieces[mine].span.end == piece.span.end { mine += 1 }
    if other.pieces[theirs].span.end == piece.span.end { theirs += 1 }
    both.push(piece)
  }

  Timeline(both)
}
