// A bit pattern that repeats forever in both directions. No question about it costs more than a few
// periods' work, however long the span.
import ./bit_rows { Bits, low_bits }
import ./spans { Span }

pub type Cycle {
  anchor: Int,  // A day on which the pattern starts.
  pub readonly period: Size,
  bits: Bits,  // The pattern and at least 64 more days, so that a word never has to wrap.
  home_before_word: List<Int>,  // A running count for each word of the pattern.
  home_per_period: Int,
} where period > 0

pub fn Cycle.new(anchor: Int, take pattern: Bits) -> Cycle {
  require pattern.size > 0

  period = pattern.size
  var home_before_word = List<Int>(), home_per_period = 0
  for at in 0..period by 64 {
    home_before_word.push(home_per_period)
    home_per_period += pattern.word_at(at).count_ones()
  }

  // A short pattern doubles each time, so every push starts at a multiple of the period.
  while pattern.size < period + 64 { pattern.push_word(pattern.word_at(0), min(pattern.size, 64)) }

  Cycle { anchor, period, bits: pattern, home_before_word, home_per_period }
}

fn Cycle.phase(self, day: Int) -> Int { (day - @anchor).floor_mod(@period) }

pub fn Cycle.is_home(self, day: Int) -> Bool { @bits.has(@phase(day)) }

// Returns the 64 days from `day` on.
pub fn Cycle.word_at(self, day: Int) -> u64 { @bits.word_at(@phase(day)) }

// Returns one period, from `day` on.
pub fn Cycle.pattern_from(self, day: Int) -> Bits {
  Bits.from_words(@period, at => @word_at(day + at))
}

pub fn Cycle.is_constant(self) -> Bool { @home_per_period == 0 or @home_per_period == @period }

// Counts the days at home.
pub fn Cycle.count(self, span: Span) -> Int { @home_before(span.end) - @home_before(span.start) }

// Counts from the anchor, and so is negative for an earlier day.
fn Cycle.home_before(self, day: Int) -> Int {
  phase = @phase(day)
  in_word = low_bits(@bits.word_at(phase - phase % 64), phase % 64).count_ones()
  (day - @anchor).floor_div(@period) * @home_per_period + @home_before_word[phase / 64] + in_word
}

// Returns the span's first day at home, or its first day away.
pub fn Cycle.find(self, is_home: Bool, span: Span) -> Int? {
  end = min(span.end, span.start + @period)
  for day in span.start..end by 64 {
    word = @word_at(day)
    matches = low_bits(if is_home { word } else { ~word }, min(end - day, 64))
    if matches != 0 { return day + matches.trailing_zeros() }
  }

  none
}

// Returns a cycle that, within the span, is at home when both of these are. Its period is their
// least common multiple, or the span's size if they don't come back into step that soon.
pub fn Cycle.shared_with(self, other: Cycle, span: Span) -> Cycle {
  require not span.is_empty()

  period = min(@period / @period.gcd(other.period) * other.period, span.size())
  pattern =
    Bits.from_words(period, at => @word_at(span.start + at) & other.word_at(span.start + at))
  Cycle(span.start, pattern)
}

// Returns the shortest pattern that gives the same cycle as this one.
pub fn shortest_pattern(take pattern: Bits) -> Bits {
  for period in 1..=pattern.size / 2 {
    if pattern.size % period == 0 and pattern.differences_at_shift(period) == 0 {
      return Bits.from_words(period, at => pattern.word_at(at))
    }
  }

  pattern
}
