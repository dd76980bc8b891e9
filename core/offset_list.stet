// The list encoding: each reference's word offset, in order. They all take as many bytes as the
// last one needs, so a range's start is found by binary search.

import ./bits { Width }

pub type OffsetList { width: Width, count: Int, pub readonly bytes: List<u8> }

// Returns the size in bytes of a list. For a huge array, that's more than an Int can hold.
pub fn size_for(count: Int, last_word: Int) -> i128 { i128(count) * width_for(last_word) }

fn width_for(last_word: Int) -> Width { max(bits.width_of(u64(last_word)), 1) }

// Makes an empty list that can hold words up to `last_word`.
pub fn OffsetList.new(last_word: Int) -> OffsetList {
  OffsetList { width: width_for(last_word), count: 0, bytes: [] }
}

// Adds a word, which has to come after all those that are already there.
pub fn OffsetList.push(edit self, word: Int) {
  bits.append(edit @bytes, u64(word), @width)
  @count += 1
}

// Visits the listed words in from..to, in order.
pub fn OffsetList.scan<E>(self, from: Int, to: Int, visit: fn(Int) fails E) fails E {
  first = if from > 0 { bits.search(@bytes, @count, @width, @width, from) } else { 0 }
  for index in first..@count {
    word = Int(bits.read(@bytes, index * @width, @width))
    if word >= to { return }
    visit(word)
  }
}
