// A book as it's saved: a SavedBook in Stet's binary format, and then the CRC-32C of those bytes.
part saved_meaning

import bytes { Bytes }
import crc
import time { DayNumber }
import ./bit_rows { Bits }
import ./books { Book }
import ./counting { tally }
import ./cycles { Cycle }
import ./periods { wrapped }
import ./pieces { Piece }
import ./plans { Plans, Stretch }
import ./rosters { Roster }
import ./spans { Span, all_dates }
import ./timelines { Timeline }

data SavedBook { people: Map<Text, SavedRoster> }

SavedBook is Bytes { is_saved = true }

data SavedRoster {
  start: DayNumber,
  pieces: List<SavedPiece>,
  earlier: SavedPattern,  // Both projections are written as from `start`.
  later: SavedPattern,
  changes: Map<Int, Bool>,
  plans: List<SavedStretch> = [],
}

data SavedPiece {
  days: u32,
  pattern: SavedPattern,
  gaps: List<u32>,  // How many ordinary days come before each exception, since the one before it.
  running_count: u32,  // The days at home in this piece and the earlier ones.
}

data SavedStretch { start: DayNumber, days: u32, pattern: SavedPattern }

// A period, and that many bits, lowest first.
type SavedPattern = (u32, List<u8>)

pub data Damaged {}

pub Damaged is Shown {
  fn text(self) -> Text { "the book is damaged, or that file isn't a book" }
}

// Whether two books have the same people, with the same calendars, guesses, plans and changes.
pub spec fn same_days(a: Book, b: Book) -> Bool {
  every name: Text {
    match (a.people.get(name), b.people.get(name)) {
      (some(first), some(second)) => first.recorded.span() == second.recorded.span()
        and first.changes == second.changes
        and every day: Int {
          first.home_unchanged_on(day) == second.home_unchanged_on(day)
            and first.home_unplanned_on(day) == second.home_unplanned_on(day)
            and first.plans.home_on(day) == second.plans.home_on(day)
        }
      (none, none) => true
      else => false
    }
  }
}

spec fn has_checksum(contents: [u8]) -> Bool {
  4 <= contents.size <= 1 << 48
    and contents.le32(contents.size - 4) == crc.crc32c(0, contents[..contents.size - 4])
}

pub fn encode(book: Book) -> List<u8> {
  // What's saved is never refused, and has the same people with the same days.
  claim same_days(decode(result), book)

  saved = pack_book(book)
  var contents = bytes.encode(saved)
  contents.put_le32(crc.crc32c(0, contents))
  prove every loaded: Book {
    if saved.holds(loaded) { same_days(loaded, book) }
  } by {
    holds_one_book(saved, loaded, book)
  }

  contents
}

pub fn decode(contents: [u8]) -> Book fails Damaged {
  // Nothing is answered from a file whose checksum is wrong.
  claim if succeeds { has_checksum(contents) }

  // Saved records are refused just if they're impossible, and otherwise give the book they mean.
  claim every saved: SavedBook {
    if has_checksum(contents) and bytes.spells(contents[..contents.size - 4], saved) {
      succeeds == saved.is_valid() and (fails or saved.holds(result))
    }
  }

  proof maps_go_by_entries()
  body = contents.slice(0, contents.size - 4) else fail Damaged {}
  if contents.le32(body.size) != crc.crc32c(0, body) { fail Damaged {} }
  saved = bytes.try_decode<SavedBook>(body) else fail Damaged {}
  prove bytes.is_lossless<SavedBook>()
  prove every other: SavedBook {
    if bytes.spells(body, other) { identical(saved, other) }
  }

  unpack_book(saved) else fail Damaged {}
}

fn pack_book(book: Book) -> SavedBook {
  claim result.is_valid() and result.holds(book)

  var people = Map<Text, SavedRoster>()
  for name, roster in book.people { people[name] = pack_roster(roster) }
  SavedBook { people }
}

fn unpack_book(saved: SavedBook) -> Book? {
  claim (result is not none) == saved.is_valid()
  claim if result is some(book) { saved.holds(book) }

  var book = Book {}
  for name, roster in saved.people { book.people[name] = try unpack_roster(roster) }
  book
}

fn pack_roster(roster: Roster) -> SavedRoster {
  claim result.is_valid() and result.holds(roster)

  start = roster.recorded.span().start
  var packed = List<SavedPiece>()
  for at, piece in roster.recorded.pieces {
    invariant packed.size == at

    packed.push(pack_piece(piece, roster.recorded.totals[at + 1]))
  }

  saved = SavedRoster {
    start,
    pieces: packed,
    earlier: pack_cycle(roster.earlier, start),
    later: pack_cycle(roster.later, start),
    changes: roster.changes,
    plans: pack_plans(roster.plans),
  }

  proof pieces_make_timeline(saved, roster.recorded)
  saved
}

fn unpack_roster(saved: SavedRoster) -> Roster? {
  claim (result is not none) == saved.is_valid()
  claim if result is some(roster) { saved.holds(roster) }

  if saved.pieces.is_empty() or saved.changes.any((day, _) => not all_dates.has(day)) {
    return none
  }

  var unpacked = List<Piece>(), start: Int = saved.start
  for at, piece in saved.pieces {
    invariant unpacked.size == at and start == saved.start_of(at)
    invariant every done in 0..at {
      unpacked[done].span.start == saved.start_of(done)
        and saved.pieces[done].is_valid(saved.start_of(done))
        and saved.pieces[done].holds(unpacked[done])
    }

    unpacked.push(try unpack_piece(piece, start))
    start += piece.days
  }

  recorded = Timeline(unpacked)
  proof pieces_make_timeline(saved, recorded)
  for at, piece in saved.pieces {
    if recorded.totals[at + 1] != piece.running_count { return none }
  }

  earlier = try unpack_cycle(saved.earlier, saved.start)
  later = try unpack_cycle(saved.later, saved.start)
  Roster.from_parts(recorded, earlier, later, try unpack_plans(saved.plans), saved.changes)
}

fn pack_plans(planned: Plans) -> List<SavedStretch> {
  claim are_valid_plans(result) and holds_plans(result, planned)

  planned.stretches.map(pack_stretch)
}

fn unpack_plans(saved: [SavedStretch]) -> Plans? {
  claim (result is not none) == are_valid_plans(saved)
  claim if result is some(planned) { holds_plans(saved, planned) }

  var unpacked = List<Stretch>()
  for packed in saved {
    stretch = try unpack_stretch(packed)
    if unpacked.last() is some(last) and last.span.end > stretch.span.start { return none }
    unpacked.push(stretch)
  }

  Plans(unpacked)
}

fn pack_stretch(stretch: Stretch) -> SavedStretch {
  claim result.is_valid() and result.holds(stretch)

  start = stretch.span.start
  SavedStretch { start, days: u32(stretch.span.size()), pattern: pack_cycle(stretch.cycle, start) }
}

fn unpack_stretch(saved: SavedStretch) -> Stretch? {
  claim (result is not none) == saved.is_valid()
  claim if result is some(stretch) { saved.holds(stretch) }

  span = Span { start: saved.start, end: saved.start + saved.days }
  if span.is_empty() or span.end > all_dates.end { return none }
  Stretch { span, cycle: try unpack_cycle(saved.pattern, saved.start) }
}

fn pack_piece(piece: Piece, running_count: Int) -> SavedPiece {
  claim result.is_valid(piece.span.start)
    and result.holds(piece)
    and result.running_count == running_count

  var gaps = List<u32>(), next = piece.span.start
  for at, exception in piece.exceptions {
    invariant gaps.size == at and next == after_exceptions(piece, at) and has_gaps(piece, gaps)

    gaps.push(u32(exception.day - next))
    next = exception.day + 1
  }

  pattern = pack_cycle(piece.cycle, piece.span.start)
  saved = SavedPiece {
    days: u32(piece.span.size()),
    pattern,
    gaps,
    running_count: u32(running_count),
  }

  proof gaps_lead_to_exceptions(saved, piece, saved.gaps.size)
  prove every day in piece.span.start..piece.span.end {
    piece.is_exception(day) == saved.is_among(saved.gaps.size, day - piece.span.start)
  }

  saved
}

fn unpack_piece(saved: SavedPiece, start: Int) -> Piece? {
  claim (result is not none) == saved.is_valid(start)
  claim if result is some(piece) { piece.span.start == start and saved.holds(piece) }

  span = Span { start, end: start + saved.days }
  if span.is_empty() or span.end > all_dates.end { return none }

  var piece = Piece(span, try unpack_cycle(saved.pattern, start)), next = start
  for at, gap in saved.gaps {
    // `next` is the day after the latest exception.
    invariant next == start + saved.past(at)
    invariant every done in 0..at { saved.past(done + 1) <= next - start <= saved.days }
    invariant every day in start..span.end {
      piece.home_on(day) == (piece.cycle.home_on(day) != saved.is_among(at, day - start))
    }

    prove next + gap + 1 == start + saved.past(at + 1)
    day = next + gap
    if day >= span.end { return none }
    piece.set(day, not piece.cycle.is_home(day))
    next = day + 1
  }

  piece
}

fn pack_cycle(cycle: Cycle, start: Int) -> SavedPattern {
  claim is_valid_pattern(result) and holds_cycle(result, start, cycle)

  pattern = cycle.pattern_from(start)
  packed = List.filled_by(pattern.size.ceil_div(8), at => u8.wrap(pattern.word_at(8 * at)))

  prove every day: Int {
    cycle.home_on(day) == packed_bit(packed, wrapped(day - start, pattern.size))
  } by {
    cycles.same_in_first_turn(cycle, start, day)
  }

  (u32(pattern.size), packed)
}

fn unpack_cycle(saved: SavedPattern, start: Int) -> Cycle? {
  claim (result is not none) == is_valid_pattern(saved)
  claim if result is some(cycle) { holds_cycle(saved, start, cycle) }

  (period, packed) = saved
  if period == 0 or packed.size != Int(period).ceil_div(8) { return none }

  var pattern = Bits()
  for at, byte in packed {
    invariant pattern.size == min(8 * at, period)
    invariant every done in 0..pattern.size { pattern.bit(done) == packed_bit(packed, done) }

    pattern.push_word(byte, min(period - pattern.size, 8))
  }

  Cycle(start, pattern)
}
