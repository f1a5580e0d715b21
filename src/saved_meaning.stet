// What the saved records mean, day by day. Packing and unpacking are each proved against this.
part of storage

spec fn is_valid_pattern(saved: SavedPattern) -> Bool {
  saved.0 > 0 and saved.1.size == (saved.0 + 7) / 8
}

spec fn packed_bit(packed: [u8], at: Int) -> Bool {
  0 <= at < 8 * packed.size and has_bit(packed[at / 8], at % 8)
}

// Whether they're at home, this many days after the pattern starts.
spec fn pattern_home(saved: SavedPattern, offset: Int) -> Bool {
  opaque

  saved.0 > 0 and packed_bit(saved.1, wrapped(offset, saved.0))
}

spec fn holds_cycle(saved: SavedPattern, start: Int, cycle: Cycle) -> Bool {
  every day: Int { cycle.home_on(day) == pattern_home(saved, day - start) }
}

// How many days it takes to get past the first `count` exceptions.
spec fn SavedPiece.past(self, count: Int) -> Int {
  decreases count
  claim result >= 0

  if 0 < count <= @gaps.size { @past(count - 1) + @gaps[count - 1] + 1 } else { 0 }
}

spec fn SavedPiece.is_among(self, count: Int, offset: Int) -> Bool {
  any at in 1..count + 1 { @past(at) == offset + 1 }
}

spec fn SavedPiece.home_at(self, offset: Int) -> Bool {
  opaque

  pattern_home(@pattern, offset) != @is_among(@gaps.size, offset)
}

spec fn SavedPiece.is_valid(self, start: Int) -> Bool {
  opaque

  start < start + @days <= all_dates.end
    and is_valid_pattern(@pattern)
    and every at in 0..@gaps.size { @past(at + 1) <= @days }
}

spec fn SavedPiece.holds(self, piece: Piece) -> Bool {
  piece.span.end == piece.span.start + @days and every day in piece.span.start..piece.span.end {
    piece.home_on(day) == @home_at(day - piece.span.start)
  }
}

proof fn gaps_lead_to_exceptions(saved: SavedPiece, piece: Piece, count: Int) {
  require 0 <= count <= saved.gaps.size, saved.gaps.size == piece.exceptions.size
  require has_gaps(piece, saved.gaps)
  decreases count
  claim every at in 0..count {
    piece.exceptions[at].day + 1 == piece.span.start + saved.past(at + 1)
  }

  if count > 0 { gaps_lead_to_exceptions(saved, piece, count - 1) }
}

spec fn after_exceptions(piece: Piece, count: Int) -> Int {
  if 0 < count <= piece.exceptions.size {
    piece.exceptions[count - 1].day + 1
  } else {
    piece.span.start
  }
}

spec fn has_gaps(piece: Piece, gaps: [u32]) -> Bool {
  every at, gap in gaps {
    after_exceptions(piece, at + 1) == after_exceptions(piece, at) + gap + 1
  }
}
