// Pieces laid end to end, with a running count of the days at home. A timeline can be one person's,
// or the days that several people share.
import ./counting { tally }
import ./pieces { Piece }
import ./spans { Span }

pub type Timeline {
  pub readonly pieces: List<Piece>,
  pub readonly totals: List<Int>,  // The days at home before each piece, and then in all of them.
} where pieces.size > 0 and totals.size == pieces.size + 1
  claim joins_up(@pieces) and in_order(@pieces)
  // Each running count is what counting day by day gives.
  claim @totals[0] == 0
    and every at, piece in @pieces { @totals[at + 1] == days_through(@pieces, piece.span.end) }

// What a timeline means. It's false outside the timeline.
pub spec fn Timeline.home_on(self, day: Int) -> Bool {
  claim if result { @span().start <= day < @span().end }

  home_in(@pieces, day)
}

pub spec fn Timeline.days_home(self, start: Int, end: Int) -> Int {
  tally(start, end, day => home_in(@pieces, day))
}

pub spec fn home_in(pieces: [Piece], day: Int) -> Bool {
  opaque

  any piece in pieces {
    piece.span.start <= day < piece.span.end and piece.home_on(day)
  }
}

spec fn days_through(pieces: [Piece], end: Int) -> Int {
  if pieces.is_empty() {
    0
  } else {
    tally(pieces[0].span.start, end, day => home_in(pieces, day))
  }
}

pub spec fn joins_up(pieces: [Piece]) -> Bool {
  every at in 1..pieces.size { pieces[at - 1].span.end == pieces[at].span.start }
}

spec fn in_order(pieces: [Piece]) -> Bool {
  every later in 0..pieces.size {
    every earlier in 0..later { pieces[earlier].span.end <= pieces[later].span.start }
  }
}

pub fn Timeline.new(take pieces: List<Piece>) -> Timeline {
  require pieces.size > 0
  require every at in 1..pieces.size { pieces[at - 1].span.end == pieces[at].span.start }
  claim identical(result.pieces, pieces)

  var totals: List<Int> = [0]
  for at, piece in pieces {
    invariant totals.size == at + 1 and totals[0] == 0

    proof counts_into_piece(pieces, at, piece.span.end)
    totals.push(totals[at] + piece.home_before(piece.span.end))
  }

  Timeline { pieces, totals }
}

pub fn Timeline.span(self) -> Span {
  Span { start: @pieces[0].span.start, end: @pieces[@pieces.size - 1].span.end }
}

// Returns the position of the last piece that starts on or before the day.
pub fn Timeline.find_piece(self, day: Int) -> Int {
  claim if @span().start <= day <= @span().end {
    0 <= result < @pieces.size and @pieces[result].span.start <= day <= @pieces[result].span.end
  }

  claim if @span().has(day) { @pieces[result].span.has(day) }

  @pieces.partition_point(piece => piece.span.start <= day) - 1
}

pub fn Timeline.piece_at(self, day: Int) -> read Piece {
  require @span().has(day)

  @pieces[@find_piece(day)]
}

pub fn Timeline.is_home(self, day: Int) -> Bool {
  claim result == @home_on(day)

  @piece_at(day).is_home(day)
}

fn Timeline.home_before(self, day: Int) -> Int {
  proved require @span().start <= day <= @span().end
  claim result == @days_home(@span().start, day)

  at = @find_piece(day)
  proof counts_into_piece(@pieces, at, day)
  @totals[at] + @pieces[at].home_before(day)
}

// Counts the timeline's days at home that are in the span.
pub fn Timeline.count(self, span: Span) -> Int {
  claim result == @days_home(max(span.start, @span().start), min(span.end, @span().end))

  covered = span.overlap(@span())

  if covered.is_empty() { 0 } else { @home_before(covered.end) - @home_before(covered.start) }
}

// Returns the nth day at home, where the first is 1, or none if there aren't that many.
pub fn Timeline.nth(self, n: Int) -> Int? {
  require n >= 1
  claim (result is none) == (@days_home(@span().start, @span().end) < n)
  claim if result is some(day) {
    @span().has(day) and @home_on(day) and @days_home(@span().start, day) == n - 1
  }

  at = @totals.partition_point(total => total < n) - 1
  piece = try @pieces.get(at)
  day = piece.nth(n - @totals[at])
  proof counts_into_piece(@pieces, at, day)
  proof counts_into_piece(@pieces, at, day + 1)
  day
}

// Returns a timeline that's at home when both of these are.
pub fn Timeline.shared_with(self, other: Timeline) -> Timeline {
  require @span() == other.span()
  claim result.span() == @span()
  claim every day in @span().start..@span().end {
    result.home_on(day) == (@home_on(day) and other.home_on(day))
  }

  var both = List<Piece>(), mine = 0, theirs = 0
  while mine < @pieces.size {
    spec done = end_of(both, @span().start)

    invariant both.is_empty() or both[0].span.start == @span().start
    invariant if mine < @pieces.size {
      theirs < other.pieces.size
        and done == max(@pieces[mine].span.start, other.pieces[theirs].span.start)
    } else {
      done == @span().end
    }

    invariant every piece in both {
      every day in piece.span.start..piece.span.end {
        piece.home_on(day) == (@home_on(day) and other.home_on(day))
      }
    }

    proof piece_decides(@pieces, mine)
    piece = @pieces[mine].shared_with(other.pieces[theirs])
    if @pieces[mine].span.end == piece.span.end { mine += 1 }
    if other.pieces[theirs].span.end == piece.span.end { theirs += 1 }
    both.push(piece)
  }

  shared = Timeline(both)
  proof follows_pieces(shared, day => @home_on(day) and other.home_on(day))
  shared
}

// Where some pieces that begin at `start` have got to.
pub spec fn end_of(pieces: [Piece], start: Int) -> Int {
  if pieces.is_empty() { start } else { pieces[pieces.size - 1].span.end }
}

pub proof fn piece_decides(pieces: [Piece], at: Int) {
  require in_order(pieces), 0 <= at < pieces.size
  claim every day in pieces[at].span.start..pieces[at].span.end {
    home_in(pieces, day) == pieces[at].home_on(day)
  }
}

// What's true of each piece's days is true of the timeline's.
pub proof fn follows_pieces(timeline: Timeline, is_home: fn(Int) -> Bool) {
  require every piece in timeline.pieces {
    every day in piece.span.start..piece.span.end { piece.home_on(day) == is_home(day) }
  }

  claim every day in timeline.span().start..timeline.span().end {
    timeline.home_on(day) == is_home(day)
  }
}

proof fn counts_into_piece(pieces: [Piece], at: Int, end: Int) {
  require in_order(pieces),
    0 <= at < pieces.size,
    pieces[at].span.start <= end <= pieces[at].span.end
  claim days_through(pieces, end)
    == days_through(pieces, pieces[at].span.start)
      + pieces[at].days_home(pieces[at].span.start, end)
}
