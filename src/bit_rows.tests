fn is_set(word: u64, at: Int) -> Bool { (word >> at) & 1 == 1 }

test "a row agrees with a list of Bools" (pushes: List<(u64, Width)>) {
  var bits = Bits(), plain = List<Bool>()
  for (word, width) in pushes {
    bits.push_word(word, width)
    for at in 0..width { plain.push(is_set(word, at)) }
  }

  expect List.filled_by(bits.size, at => bits.has(at)) == plain
  expect Bits.filled_by(plain.size, at => plain[at]) == bits
  expect Bits.from_words(bits.size, at => bits.word_at(at)) == bits
}

test "a word can be read at any position, and has zeros past the end" {
  size = each(0, 1, 63, 64, 65, 128, 200)
  bits = Bits.filled_by(size, at => at * at % 7 < 2)
  for at in 0..=size {
    for bit in 0..64 {
      expect is_set(bits.word_at(at), bit) == (at + bit < size and bits.has(at + bit))
    }
  }
}

test "differences at every shift agree with a plain count" (words: List<u64>, last_width: Width) {
  var bits = Bits()
  for word in words.first_items(3) { bits.push_word(word, 64) }
  bits.push_word(0x9e37_79b9_7f4a_7c15, last_width)
  for shift in 0..=bits.size {
    var expected = 0
    for at in shift..bits.size { expected += Int(bits.has(at) != bits.has(at - shift)) }
    expect bits.differences_at_shift(shift) == expected
  }
}
