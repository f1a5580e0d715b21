// A book as it's saved: a SavedBook in Stet's binary format, and then the CRC-32C of those bytes.
part saved_meaning

import bytes { Bytes }
import crc
import time { DayNumber }
import ./bit_rows { Bits }
import ./books { Book }
import ./cycles { Cycle }
import ./periods { wrapped }
import ./pieces { Piece }
import ./rosters { Roster }
import ./spans { Span, all_dates }
import ./timelines { Timeline }

data SavedBook { people: Map<Text, SavedRoster> }

SavedBook is Bytes { is_saved = true }

data SavedRoster {
  start: DayNumber,
  pieces: List<SavedPiece>,
  earlier: SavedPattern,  // Both projections are written as from `start`.
  later: SavedPattern,
  changes: Map<Int, Bool>,
}

data SavedPiece {
  days: u32,
  pattern: SavedPattern,
  gaps: List<u32>,  // How many ordinary days come before each exception, since the one before it.
  running_count: u32,  // The days at home in this piece and the earlier ones.
}

// A period, and that many bits, lowest first.
type SavedPattern = (u32, List<u8>)

pub data Damaged {}

pub Damaged is Shown {
  fn text(self) -> Text { "the book is damaged, or that file isn't a book" }
}

pub fn encode(book: Book) -> List<u8> {
  var people = Map<Text, SavedRoster>()
  for name, roster in book.people { people[name] = pack_roster(roster) }
  var contents = bytes.encode(SavedBook { people })
  contents.put_le32(crc.crc32c(0, contents))
  contents
}

pub fn decode(contents: [u8]) -> Book fails Damaged {
  body = contents.slice(0, contents.size - 4) else fail Damaged {}
  if contents.le32(body.size) != crc.crc32c(0, body) { fail Damaged {} }
  saved = bytes.try_decode<SavedBook>(body) else fail Damaged {}
  var book = Book {}
  for name, roster in saved.people {
    book.people[name] = unpack_roster(roster) else fail Damaged {}
  }

  book
}

fn pack_roster(roster: Roster) -> SavedRoster {
  start = roster.recorded.span().start
  var packed = List<SavedPiece>()
  for at, piece in roster.recorded.pieces {
    packed.push(pack_piece(piece, roster.recorded.totals[at + 1]))
  }

  SavedRoster {
    start,
    pieces: packed,
    earlier: pack_cycle(roster.earlier, start),
    later: pack_cycle(roster.later, start),
    changes: roster.changes,
  }
}

fn unpack_roster(saved: SavedRoster) -> Roster? {
  if saved.pieces.is_empty() or saved.changes.any((day, _) => not all_dates.has(day)) {
    return none
  }

  var unpacked = List<Piece>(), start: Int = saved.start
  for piece in saved.pieces {
    unpacked.push(try unpack_piece(piece, start))
    start += piece.days
  }

  recorded = Timeline(unpacked)
  for at, piece in saved.pieces {
    if recorded.totals[at + 1] != piece.running_count { return none }
  }

  Roster {
    recorded,
    earlier: try unpack_cycle(saved.earlier, saved.start),
    later: try unpack_cycle(saved.later, saved.start),
    changes: saved.changes,
  }
}

fn pack_piece(piece: Piece, running_count: Int) -> SavedPiece {
  claim result.is_valid(piece.span.start)
    and result.holds(piece)
    and result.running_count == running_count

  var gaps = List<u32>(), next = piece.span.start
  for at, exception in piece.exceptions {
    invariant gaps.size == at and next == after_exceptions(piece, at) and has_gaps(piece, gaps)

    gaps.push(u32(exception.day - next))
    next = exception.day + 1
  }

  pattern = pack_cycle(piece.cycle, piece.span.start)
  saved = SavedPiece {
    days: u32(piece.span.size()),
    pattern,
    gaps,
    running_count: u32(running_count),
  }

  proof gaps_lead_to_exceptions(saved, piece, saved.gaps.size)
  prove every day in piece.span.start..piece.span.end {
    piece.is_exception(day) == saved.is_among(saved.gaps.size, day - piece.span.start)
  }

  saved
}

fn unpack_piece(saved: SavedPiece, start: Int) -> Piece? {
  claim (result is not none) == saved.is_valid(start)
  claim if result is some(piece) { piece.span.start == start and saved.holds(piece) }

  span = Span { start, end: start + saved.days }
  if span.is_empty() or span.end > all_dates.end { return none }

  var piece = Piece(span, try unpack_cycle(saved.pattern, start)), next = start
  for at, gap in saved.gaps {
    invariant next == start + saved.past(at) and piece.span == span
    invariant holds_cycle(saved.pattern, start, piece.cycle)
    invariant every done in 0..at { saved.past(done + 1) <= next - start <= saved.days }
    invariant every day in start..span.end {
      piece.home_on(day) == (piece.cycle.home_on(day) != saved.is_among(at, day - start))
    }

    prove next + gap + 1 == start + saved.past(at + 1)
    day = next + gap
    if day >= span.end { return none }
    piece.set(day, not piece.cycle.is_home(day))
    next = day + 1
  }

  piece
}

fn pack_cycle(cycle: Cycle, start: Int) -> SavedPattern {
  claim is_valid_pattern(result) and holds_cycle(result, start, cycle)

  pattern = cycle.pattern_from(start)
  packed = List.filled_by(pattern.size.ceil_div(8), at => u8.wrap(pattern.word_at(8 * at)))
  prove every at in 0..pattern.size { packed_bit(packed, at) == pattern.bit(at) } by {
    word = pattern.word_at(8 * (at / 8))
    prove has_bit(u8.wrap(word), at % 8) == has_bit(word, at % 8) by bits
  }

  prove every day: Int {
    cycle.home_on(day) == packed_bit(packed, wrapped(day - start, pattern.size))
  } by {
    cycles.same_in_first_turn(cycle, start, day)
  }

  (u32(pattern.size), packed)
}

fn unpack_cycle(saved: SavedPattern, start: Int) -> Cycle? {
  claim (result is not none) == is_valid_pattern(saved)
  claim if result is some(cycle) { holds_cycle(saved, start, cycle) }

  (period, packed) = saved
  if period == 0 or packed.size != Int(period).ceil_div(8) { return none }

  var pattern = Bits()
  for at, byte in packed {
    invariant pattern.size == min(8 * at, period)
    invariant every done in 0..pattern.size { pattern.bit(done) == packed_bit(packed, done) }

    pattern.push_word(byte, min(period - pattern.size, 8))
  }

  Cycle(start, pattern)
}
