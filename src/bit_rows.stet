// A row of bits that can be read and written 64 at a time, at any position.
import ./counting { tally }

pub type Width = Int where 0 <= it <= 64

// Bit 0 is the lowest of the first word. The bits past `size` are zeros, and include a spare word,
// so that a read never has to ask whether it crosses the end.
pub type Bits { words: List<u64>, pub readonly size: Size } where words.size == size / 64 + 2
  claim every at in @size..64 * @words.size { not bit_of(@words, at) }

// What a row means. It's false outside the row.
pub spec fn Bits.bit(self, at: Int) -> Bool {
  opaque

  claim if result { 0 <= at < @size }

  at < @size and bit_of(@words, at)
}

pub spec fn Bits.matches(self, expected: [Bool]) -> Bool {
  @size == expected.size and every at, is_set in expected { @bit(at) == is_set }
}

spec fn bit_of(words: [u64], at: Int) -> Bool {
  0 <= at < 64 * words.size and has_bit(words[at / 64], at % 64)
}

pub fn Bits.new() -> Bits {
  claim result.size == 0

  Bits { words: [0, 0], size: 0 }
}

// Builds a row from `word_at`, which returns the 64 bits that start at a position.
pub fn Bits.from_words(size: Size, word_at: fn(Int) -> u64) -> Bits {
  claim result.size == size
  claim every at in 0..size { result.bit(at) == has_bit(word_at(at - at % 64), at % 64) }

  var words = List.filled(size / 64 + 2, u64(0))
  for at in 0..size by 64 {
    invariant words.size == size / 64 + 2
    invariant every i in 0..64 * words.size {
      bit_of(words, i) == (i < min(at, size) and has_bit(word_at(i - i % 64), i % 64))
    }

    words[at / 64] = low_bits(word_at(at), min(size - at, 64))
  }

  Bits { words, size }
}

pub fn Bits.filled_by(size: Size, is_set: fn(Int) -> Bool) -> Bits {
  var bits = Bits()
  for at in 0..size { bits.push(is_set(at)) }
  bits
}

pub fn Bits.push(edit self, is_set: Bool) {
  claim @size == old @size + 1 and @bit(old @size) == is_set
  claim every at in 0..old @size { @bit(at) == (old self).bit(at) }

  @push_word(u64(Int(is_set)), 1)
}

// Appends the lowest `width` bits of the word.
pub fn Bits.push_word(edit self, word: u64, width: Width) {
  claim @size == old @size + width
  claim every at in 0..@size {
    @bit(at) == if at < old @size { (old self).bit(at) } else { has_bit(word, at - old @size) }
  }

  added = low_bits(word, width)
  index = @size / 64
  shift = @size % 64
  @words[index] |= added <<% shift
  @words[index + 1] = (added >> 1) >> (63 - shift)
  if shift + width >= 64 { @words.push(0) }
  @size += width
}

pub fn Bits.has(self, at: Int) -> Bool {
  require 0 <= at < @size
  claim result == @bit(at)

  (@words[at / 64] >> (at % 64)) & 1 == 1
}

// Returns the 64 bits that start at `at`, with zeros for those past the end.
pub inline fn Bits.word_at(self, at: Int) -> u64 {
  require 0 <= at <= @size
  claim every i in 0..64 { has_bit(result, i) == @bit(at + i) }

  straddle(@words[at / 64], @words[at / 64 + 1], at % 64)
}

// How many of the first `end` bits are set.
pub spec fn Bits.ones_before(self, end: Int) -> Int { tally(0, end, at => @bit(at)) }

// Counts the set bits among the `width` that start at `at`.
pub inline fn Bits.count(self, at: Int, width: Width) -> Int {
  require 0 <= at <= @size
  claim result == @ones_before(at + width) - @ones_before(at)

  word = @word_at(at)
  proof counts_low_bits(word, width)
  proof counting.agrees(0, width, at, i => has_bit(word, i), i => @bit(i))
  proof counting.splits(0, at, at + width, i => @bit(i))
  low_bits(word, width).count_ones()
}

// Counts the bits that differ from the one `shift` places later.
pub fn Bits.differences_at_shift(self, shift: Size) -> Int {
  require shift <= @size

  compared = @size - shift
  whole = compared / 64
  near = @words[..whole + 1]
  far = @words[shift / 64..][..whole + 2]
  var count = 0
  for i in 0..whole {
    count += (near[i] ^ straddle(far[i], far[i + 1], shift % 64)).count_ones()
  }

  last = near[whole] ^ straddle(far[whole], far[whole + 1], shift % 64)
  count + low_bits(last, compared % 64).count_ones()
}

// Returns the 64 bits that start `shift` bits into a pair of words.
inline fn straddle(low: u64, high: u64, shift: Int) -> u64 {
  require 0 <= shift < 64
  claim every at in 0..64 {
    source = if at + shift < 64 { low >> (at + shift) } else { high >> (at + shift - 64) }
    (result >> at) & 1 == source & 1
  } by bits

  (low >> shift) | ((high <<% 1) <<% (63 - shift))  // Two shifts, since one of 64 isn't allowed.
}

pub inline fn low_bits(word: u64, width: Width) -> u64 {
  claim every at in 0..64 {
    (result >> at) & 1 == if at < width { (word >> at) & 1 } else { 0 }
  } by bits

  if width == 64 { word } else { word & ((u64(1) << width) - 1) }
}

proof fn counts_low_bits(word: u64, width: Width) {
  decreases width
  claim low_bits(word, width).count_ones() == tally(0, width, at => has_bit(word, at))

  if width > 0 {
    counts_low_bits(word, width - 1)
    counts_one_more_bit(word, width)
  }
}

proof fn counts_one_more_bit(word: u64, width: Width) {
  require width > 0
  claim low_bits(word, width).count_ones()
    == low_bits(word, width - 1).count_ones() + Int((word >> (width - 1)) & 1)
}
