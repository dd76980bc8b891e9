// The list encoding: each reference's word offset, in order. They all take as many bytes as the
// last one needs, so a range's start is found by binary search.

import ./bits { Width }

pub type OffsetList { width: Width, count: Int, pub readonly bytes: List<u8> }

// Returns the size in bytes of a list. For a huge array, that's more than an Int can hold.
pub fn size_for(count: Int, last_word: Int) -> i128 {
  claim result == count * width_for(last_word)

  i128(count) * width_for(last_word)
}

fn width_for(last_word: Int) -> Width {
  claim result >= 1 and (result == 8 or last_word < 1 << (8 * result))
  claim result == 1 or last_word >= 1 << (8 * (result - 1))

  max(bits.width_of(u64(last_word)), 1)
}

// Makes a list with room for `count` words up to `last_word`, which the caller has to fill in
// order.
pub fn OffsetList.new(count: Int, last_word: Int) -> OffsetList {
  width = width_for(last_word)
  OffsetList { width, count, bytes: List.filled(count * width, u8(0)) }
}

pub fn OffsetList.set(edit self, index: Int, word: Int) {
  require bits.width_of(u64(word)) <= @width

  @bytes[index * @width..(index + 1) * @width].copy_from(u64(word).le_bytes()[..@width])
}

// Visits the listed words in from..to, in order.
pub fn OffsetList.scan<E>(self, from: Int, to: Int, visit: fn(Int) fails E) fails E {
  first = if from > 0 { bits.search(@bytes, @count, @width, @width, from) } else { 0 }
  for index in first..@count {
    word = Int(bits.read(@bytes, index * @width, @width))
    if word >= to { return }
    visit(word)
  }
}
