// The list encoding: each reference's word offset, in order. They all take as many bytes as the
// last one needs, so a range's start is found by binary search. The trailer is 16 times their
// count, plus that width.

import ./bits { Encoded, Width }

// Returns the size in bytes of a list. For a huge array, that's more than an Int can hold.
pub fn size_for(count: Int, last_word: Int) -> i128 {
  claim result == count * width_for(last_word)

  i128(count) * width_for(last_word)
}

fn width_for(last_word: Int) -> Width {
  claim result >= 1 and (result == 8 or last_word < 1 << (8 * result))
  claim result == 1 or last_word >= 1 << (8 * (result - 1))

  max(bits.width_of(u64(last_word)), 1)
}

// The words have to be in order.
pub fn encode(words: [Int]) -> Encoded {
  claim result.size == size_for(words.size, words.last() else 0)

  width = width_for(words.last() else 0)
  var bytes = List.filled(words.size * width + 8, u8(0))
  for index, word in words { bytes.store_le64(index * width, u64(word)) }
  bytes.truncate(words.size * width)
  bits.with_trailer(bytes, 16 * words.size + width)
}

// Visits the listed words in from..to, in order.
pub fn scan<E>(bytes: [u8], size: Int, from: Int, to: Int, visit: fn(Int) fails E) fails E {
  trailer = bits.trailer(bytes, size)
  (count, width) = (trailer / 16, Width(trailer % 16))
  first = if from > 0 { bits.search(bytes, count, width, width, from) } else { 0 }
  for index in first..count {
    word = Int(bits.read(bytes, index * width, width))
    if word >= to { return }
    visit(word)
  }
}
