// A bit pattern that repeats forever in both directions. No question about it costs more than a few
// periods' work, however long the span.
import time { DayNumber }
import ./bit_rows { Bits, low_bits }
import ./counting { tally }
import ./periods { turns, wrapped, wraps_early }
import ./spans { Span, all_dates }

pub type Cycle {
  anchor: DayNumber,  // A day on which the pattern starts.
  pub readonly period: Size,
  bits: Bits,  // The pattern and at least 64 more days, so that a word never has to wrap.
  home_before_word: List<Int>,  // A running count for each word of the pattern.
  home_per_period: Int,
} where period > 0
  claim @bits.size >= @period + 64 and repeats(@bits, @period)
  claim 64 * @home_before_word.size >= @period and counts_words(@home_before_word, @bits)
  claim @home_per_period == @bits.ones_before(@period)

// What a cycle means.
pub spec fn Cycle.home_on(self, day: Int) -> Bool {
  opaque

  @bits.bit(wrapped(day - @anchor, @period))
}

pub spec fn Cycle.days_home(self, start: Int, end: Int) -> Int {
  tally(start, end, day => @home_on(day))
}

spec fn counts_words(counts: [Int], bits: Bits) -> Bool {
  every at, count in counts { count == bits.ones_before(64 * at) }
}

spec fn repeats(bits: Bits, period: Int) -> Bool {
  period > 0 and every at in 0..bits.size { bits.bit(at) == bits.bit(wrapped(at, period)) }
}

pub fn Cycle.new(anchor: DayNumber, take pattern: Bits) -> Cycle {
  require pattern.size > 0
  claim result.period == pattern.size
  claim every day: Int {
    result.home_on(day) == pattern.bit(wrapped(day - anchor, pattern.size))
  }

  period = pattern.size
  var home_before_word = List<Int>(), home_per_period = 0
  for at in 0..period by 64 {
    invariant at == 64 * home_before_word.size and counts_words(home_before_word, pattern)
    invariant home_per_period == pattern.ones_before(min(at, period))

    home_before_word.push(home_per_period)
    home_per_period += pattern.count(at, min(period - at, 64))
  }

  // A short pattern doubles each time, so every push starts at a multiple of the period.
  while pattern.size < period + 64 {
    invariant every at in 0..pattern.size {
      pattern.bit(at) == (old pattern).bit(wrapped(at, period))
    }

    invariant pattern.size >= period + 64 or wrapped(pattern.size, period) == 0

    prove every step in 0..65 {
      wrapped(pattern.size + step, period) == wrapped(step, period)
    } by {
      wraps_early(pattern.size, step, period)
    }

    pattern.push_word(pattern.word_at(0), min(pattern.size, 64))
  }

  Cycle { anchor, period, bits: pattern, home_before_word, home_per_period }
}

fn Cycle.phase(self, day: Int) -> Int {
  claim result == wrapped(day - @anchor, @period)

  (day - @anchor).floor_mod(@period)
}

pub fn Cycle.is_home(self, day: Int) -> Bool {
  claim result == @home_on(day)

  @bits.has(@phase(day))
}

// Returns the 64 days from `day` on.
pub fn Cycle.word_at(self, day: Int) -> u64 {
  claim every at in 0..64 { has_bit(result, at) == @home_on(day + at) } by {
    wraps_early(day - @anchor, at, @period)
  }

  @bits.word_at(@phase(day))
}

// Returns one period, from `day` on.
pub fn Cycle.pattern_from(self, day: DayNumber) -> Bits {
  claim result.size == @period
  claim every at in 0..@period { result.bit(at) == @home_on(day + at) }

  Bits.from_words(@period, at => @word_at(day + at))
}

pub fn Cycle.is_constant(self) -> Bool { @home_per_period == 0 or @home_per_period == @period }

// Counts the days at home.
pub fn Cycle.count(self, span: Span) -> Int {
  claim result == @days_home(span.start, span.end)

  proof running_count_counts(self, span.start, span.end)
  @home_before(span.end) - @home_before(span.start)
}

// Counts from the anchor, and so is negative for an earlier day.
fn Cycle.home_before(self, day: Int) -> Int {
  claim result == @running_count(day)

  phase = @phase(day)
  in_word = @bits.count(phase - phase % 64, phase % 64)
  (day - @anchor).floor_div(@period) * @home_per_period + @home_before_word[phase / 64] + in_word
}

// Returns the span's first day at home, or its first day away.
pub fn Cycle.find(self, is_home: Bool, span: Span) -> Int? {
  claim if result is some(found) { span.has(found) and @home_on(found) == is_home }
  claim every day in span.start..(result else span.end) { @home_on(day) != is_home }

  end = min(span.end, span.start + @period)
  for day in span.start..end by 64 {
    word = @word_at(day)
    matches = low_bits(if is_home { word } else { ~word }, min(end - day, 64))
    prove every other in day..min(day + 64, end) {
      has_bit(matches, other - day) == (@home_on(other) == is_home)
    }

    if matches != 0 { return day + matches.trailing_zeros() }
  }

  // A day that's missing from one whole period is missing from them all.
  prove every day in span.start..span.end { @home_on(day) != is_home } by {
    same_in_first_turn(self, span.start, day)
  }

  none
}

// Returns a cycle that, within the span, is at home when both of these are. Its period is their
// least common multiple, or the span's size if they don't come back into step that soon.
pub fn Cycle.shared_with(self, other: Cycle, span: Span) -> Cycle {
  require not span.is_empty() and all_dates.has(span.start)
  claim every day in span.start..span.end {
    result.home_on(day) == (@home_on(day) and other.home_on(day))
  }

  period = min(@period / @period.gcd(other.period) * other.period, span.size())
  pattern =
    Bits.from_words(period, at => @word_at(span.start + at) & other.word_at(span.start + at))

  // Unless it covers the whole span, the shared period is a whole number of turns of each cycle.
  prove every day in span.start..span.end {
    pattern.bit(wrapped(day - span.start, period)) == (@home_on(day) and other.home_on(day))
  } by {
    if period < span.size() {
      same_in_first_turns(self, span.start, day, other.period / @period.gcd(other.period), period)
      same_in_first_turns(other, span.start, day, @period / @period.gcd(other.period), period)
    }
  }

  Cycle(span.start, pattern)
}

// Returns the shortest pattern that gives the same cycle as this one.
pub fn shortest_pattern(take pattern: Bits) -> Bits {
  for period in 1..=pattern.size / 2 {
    if pattern.size % period == 0 and pattern.differences_at_shift(period) == 0 {
      return Bits.from_words(period, at => pattern.word_at(at))
    }
  }

  pattern
}

pub proof fn same_after_turns(cycle: Cycle, day: Int, whole: Int) {
  claim cycle.home_on(day + whole * cycle.period) == cycle.home_on(day)
}

// Any day is like one in the period that begins at `start`.
pub proof fn same_in_first_turn(cycle: Cycle, start: Int, day: Int) {
  claim cycle.home_on(day) == cycle.home_on(start + wrapped(day - start, cycle.period))
}

// The same goes for several periods that are taken as one.
proof fn same_in_first_turns(cycle: Cycle, start: Int, day: Int, count: Int, size: Int) {
  require size > 0, size == count * cycle.period
  claim cycle.home_on(day) == cycle.home_on(start + wrapped(day - start, size))

  same_after_turns(cycle, start + wrapped(day - start, size), turns(day - start, size) * count)
}

spec fn Cycle.running_count(self, day: Int) -> Int {
  opaque

  turns(day - @anchor, @period) * @home_per_period
    + @bits.ones_before(wrapped(day - @anchor, @period))
}

proof fn running_count_counts(cycle: Cycle, start: Int, end: Int) {
  require start <= end
  decreases end - start
  claim cycle.running_count(end) - cycle.running_count(start) == cycle.days_home(start, end)

  if start < end {
    running_count_counts(cycle, start, end - 1)
    running_count_steps(cycle, end - 1)
  }
}

proof fn running_count_steps(cycle: Cycle, day: Int) {
  claim cycle.running_count(day + 1) == cycle.running_count(day) + Int(cycle.home_on(day))

  whole = turns(day - cycle.anchor, cycle.period)
  phase = wrapped(day - cycle.anchor, cycle.period)

  // The next day is either in the same period, or the first of the next one.
  if phase + 1 < cycle.period {
    periods.splits_once(day + 1 - cycle.anchor, cycle.period, whole, phase + 1)
  } else {
    periods.splits_once(day + 1 - cycle.anchor, cycle.period, whole + 1, 0)
  }
}
