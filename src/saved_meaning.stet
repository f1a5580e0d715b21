// What the saved records mean, day by day. Packing and unpacking are each proved against this.
part of storage

spec fn is_valid_pattern(saved: SavedPattern) -> Bool {
  saved.0 > 0 and saved.1.size == (saved.0 + 7) / 8
}

spec fn packed_bit(packed: [u8], at: Int) -> Bool {
  0 <= at < 8 * packed.size and has_bit(packed[at / 8], at % 8)
}

// Whether they're at home, this many days after the pattern starts.
spec fn pattern_home(saved: SavedPattern, offset: Int) -> Bool {
  opaque

  saved.0 > 0 and packed_bit(saved.1, wrapped(offset, saved.0))
}

spec fn holds_cycle(saved: SavedPattern, start: Int, cycle: Cycle) -> Bool {
  every day: Int { cycle.home_on(day) == pattern_home(saved, day - start) }
}

// How many days it takes to get past the first `count` exceptions.
spec fn SavedPiece.past(self, count: Int) -> Int {
  decreases count
  claim result >= 0

  if 0 < count <= @gaps.size { @past(count - 1) + @gaps[count - 1] + 1 } else { 0 }
}

spec fn SavedPiece.is_among(self, count: Int, offset: Int) -> Bool {
  any at in 1..count + 1 { @past(at) == offset + 1 }
}

spec fn SavedPiece.home_at(self, offset: Int) -> Bool {
  opaque

  pattern_home(@pattern, offset) != @is_among(@gaps.size, offset)
}

spec fn SavedPiece.is_valid(self, start: Int) -> Bool {
  opaque

  start < start + @days <= all_dates.end
    and is_valid_pattern(@pattern)
    and every at in 0..@gaps.size { @past(at + 1) <= @days }
}

spec fn SavedPiece.holds(self, piece: Piece) -> Bool {
  piece.span.end == piece.span.start + @days and every day in piece.span.start..piece.span.end {
    piece.home_on(day) == @home_at(day - piece.span.start)
  }
}

spec fn SavedStretch.is_valid(self) -> Bool {
  @start < @start + @days <= all_dates.end and is_valid_pattern(@pattern)
}

spec fn SavedStretch.holds(self, stretch: Stretch) -> Bool {
  stretch.span.start == @start
    and stretch.span.end == @start + @days
    and holds_cycle(@pattern, @start, stretch.cycle)
}

spec fn are_valid_plans(saved: [SavedStretch]) -> Bool {
  opaque

  (every stretch in saved { stretch.is_valid() })
    and every at in 1..saved.size { saved[at - 1].start + saved[at - 1].days <= saved[at].start }
}

spec fn holds_plans(saved: [SavedStretch], planned: Plans) -> Bool {
  opaque

  saved.size == planned.stretches.size
    and every at, stretch in planned.stretches { saved[at].holds(stretch) }
}

spec fn SavedRoster.start_of(self, at: Int) -> Int {
  decreases at

  if 0 < at <= @pieces.size { @start_of(at - 1) + @pieces[at - 1].days } else { @start }
}

spec fn SavedRoster.recorded_home(self, day: Int) -> Bool {
  opaque

  any at, piece in @pieces {
    @start_of(at) <= day < @start_of(at + 1) and piece.home_at(day - @start_of(at))
  }
}

spec fn SavedRoster.total_through(self, at: Int) -> Int {
  tally(@start, @start_of(at + 1), day => @recorded_home(day))
}

spec fn SavedRoster.is_valid(self) -> Bool {
  opaque

  not @pieces.is_empty()
    and is_valid_pattern(@earlier)
    and is_valid_pattern(@later)
    and are_valid_plans(@plans)
    and rosters.all_dated(@changes)
    and every at, piece in @pieces {
      piece.is_valid(@start_of(at)) and piece.running_count == @total_through(at)
    }
}

spec fn SavedRoster.holds(self, roster: Roster) -> Bool {
  opaque

  span = roster.recorded.span()
  span.start == @start
    and span.end == @start_of(@pieces.size)
    and (every day in span.start..span.end { roster.recorded.home_on(day) == @recorded_home(day) })
    and holds_cycle(@earlier, @start, roster.earlier)
    and holds_cycle(@later, @start, roster.later)
    and holds_plans(@plans, roster.plans)
    and identical(roster.changes, @changes)
}

spec fn SavedBook.is_valid(self) -> Bool {
  every _, roster in @people { roster.is_valid() }
}

spec fn SavedBook.holds(self, book: Book) -> Bool {
  every name: Text {
    @people.has(name) == book.people.has(name)
      and (not @people.has(name) or @people[name].holds(book.people[name]))
  }
}

proof fn pieces_make_timeline(saved: SavedRoster, timeline: Timeline) {
  require saved.pieces.size == timeline.pieces.size, saved.start == timeline.span().start
  require every at, piece in timeline.pieces { saved.pieces[at].holds(piece) }
  claim every at, piece in timeline.pieces {
    piece.span.start == saved.start_of(at) and piece.span.end == saved.start_of(at + 1)
  }

  claim every day in saved.start..timeline.span().end {
    timeline.home_on(day) == saved.recorded_home(day)
  }

  claim every at in 0..saved.pieces.size { timeline.totals[at + 1] == saved.total_through(at) }

  prove every at in 0..timeline.pieces.size {
    timeline.pieces[at].span.start == saved.start_of(at)
      and timeline.pieces[at].span.end == saved.start_of(at + 1)
  }

  prove every day in saved.start..timeline.span().end {
    timeline.home_on(day) == saved.recorded_home(day)
  } by {
    unfold saved.recorded_home(day)
  }
}

proof fn holds_one_book(saved: SavedBook, a: Book, b: Book) {
  require saved.holds(a), saved.holds(b)
  claim same_days(a, b)
}

proof fn gaps_lead_to_exceptions(saved: SavedPiece, piece: Piece, count: Int) {
  require 0 <= count <= saved.gaps.size, saved.gaps.size == piece.exceptions.size
  require has_gaps(piece, saved.gaps)
  decreases count
  claim every at in 0..count {
    piece.exceptions[at].day + 1 == piece.span.start + saved.past(at + 1)
  }

  if count > 0 { gaps_lead_to_exceptions(saved, piece, count - 1) }
}

spec fn after_exceptions(piece: Piece, count: Int) -> Int {
  if 0 < count <= piece.exceptions.size {
    piece.exceptions[count - 1].day + 1
  } else {
    piece.span.start
  }
}

spec fn has_gaps(piece: Piece, gaps: [u32]) -> Bool {
  every at, gap in gaps {
    after_exceptions(piece, at + 1) == after_exceptions(piece, at) + gap + 1
  }
}
