// Helpers for the other tests. A picture has H for a day at home, and a dot for a day away.
import random
import time { Date }
import ./bit_rows { Bits }
import ./calendars { Calendar }
import ./cycles { Cycle }
import ./pieces { Piece }
import ./spans { Span }
import ./timelines { Timeline }

pub fn day_of(date: Str) -> Int { (Date.parse(date) else panic("not a date")).day_number() }

pub fn picture_of(size: Size, is_home: fn(Int) -> Bool) -> Text {
  var picture = ""
  for at in 0..size {
    picture.push(if is_home(at) { 'H' } else { '.' })
  }

  picture
}

pub fn bits_of(picture: Str) -> Bits { Bits.filled_by(picture.size, at => picture[at] == 'H') }

pub fn calendar_of(picture: Str, start: Int = 0) -> Calendar {
  Calendar { start, days: bits_of(picture) }
}

// Returns a timeline that starts on day 0, and the plain list of days that it stands for.
pub fn random_timeline(seed: u64, size: Size) -> (Timeline, List<Bool>) {
  var rng = random.new(seed), made = List<Piece>(), plain = List<Bool>()
  while plain.size < size {
    span = Span { start: plain.size, end: min(plain.size + random_size(edit rng, 1000), size) }
    tenths_home = rng.below(11)
    pattern = List.filled_by(random_size(edit rng, 150), _ => rng.below(10) < tenths_home)
    var piece = Piece(span, Cycle(0, Bits.filled_by(pattern.size, at => pattern[at])))
    days_per_exception = 2 * random_size(edit rng, 500)
    for day in span.start..span.end {
      plain.push(pattern[day % pattern.size] != (rng.below(days_per_exception) == 0))
      piece.set(day, plain[day])
    }

    made.push(piece)
  }

  (Timeline(made), plain)
}

// Returns a number from 1 to `most`, which is often a small one.
pub fn random_size(edit rng: random.Rng, most: Int) -> Int {
  limit = [3, 20, most][rng.below(3)]
  1 + rng.below(limit)
}

pub const mine = "..............HHHHHHH"
pub const shifts = "....HHHH"
pub const weekdays = ".....HH"
pub const two_two_three = "..HH...HH..HHH"  // These shifts have every second weekend off.

// Returns school terms and the holidays after them, from the number of weeks in each.
pub fn school(weeks: [(Int, Int)]) -> Text {
  weeks.map(((term, holiday)) => weekdays.repeat(term) + "H".repeat(7 * holiday)).join("")
}

// Returns the picture with these days changed to their opposites.
pub fn flipped(picture: Str, days: [Int]) -> Text {
  picture_of(picture.size, at => (picture[at] == 'H') != days.has(at))
}

// Returns `size` days of a pattern that has a turn starting on day 0.
pub fn worked(pattern: Str, size: Size, start: Int = 0) -> Text {
  pattern.repeat(size / pattern.size + 2)[start.floor_mod(pattern.size)..][..size]
}

// Returns the picture with spells at home, from the first day and the size of each.
pub fn with_leave(picture: Str, spells: [(Int, Int)]) -> Text {
  picture_of(picture.size, at => {
    picture[at] == 'H' or spells.any(((start, size)) => start <= at < start + size)
  })
}

pub fn random_calendar(seed: u64, start: Int, size: Size) -> Calendar {
  (_, plain) = random_timeline(seed, size)
  Calendar { start, days: Bits.filled_by(size, at => plain[at]) }
}

// Returns a calendar as someone would write it, with a line for each day.
pub fn written(picture: Str, first: Str) -> Text {
  var text = ""
  for at, day in picture.bytes {
    word = if day == 'H' { "home" } else { "away" }
    text.add("{Date.from_day_number(day_of(first) + at)} {word}\n")
  }

  text
}
