// The bitmap encoding: a bit for each word up to the last reference, lowest bit first.

import ./bits { mask_words }

pub type Bitmap { pub readonly bytes: List<u8> }

// Returns the size in bytes of a bitmap whose last reference is in this word.
pub fn size_for(last_word: Int) -> Int {
  claim if last_word >= 0 { 8 * (result - 1) <= last_word < 8 * result }

  last_word / 8 + 1
}

// Makes a bitmap with room for `last_word`, and nothing marked.
pub fn Bitmap.new(last_word: Int) -> Bitmap {
  Bitmap { bytes: List.filled(size_for(last_word), u8(0)) }
}

pub fn Bitmap.mark(edit self, word: Int) { @bytes[word / 8] |= u8(1) << (word % 8) }

// Visits the marked words in from..to, in order.
pub fn Bitmap.scan<E>(self, from: Int, to: Int, visit: fn(Int) fails E) fails E {
  require from >= 0, to >= 0

  for base in from - from % 8..min(to, 8 * @bytes.size) by mask_words {
    bits.scan_mask(bits.load(@bytes, base / 8), base, from, to, visit)
  }
}
