// The bitmap encoding: a bit for each word up to the last reference, lowest bit first.

import ./bits { Encoded, mask_words }

// Returns the size in bytes of a bitmap whose last reference is in this word.
pub fn size_for(last_word: Int) -> Int {
  claim if last_word >= 0 { 8 * (result - 1) <= last_word < 8 * result }

  last_word / 8 + 1
}

// Makes a bitmap that ends at `last_word`. `mask_at` gives the 64 words that start at a word.
pub fn encode(last_word: Int, mask_at: fn(Int) -> u64) -> Encoded {
  claim result.size == size_for(last_word)

  size = size_for(last_word)
  var bytes = List.filled(size.round_up(8), u8(0))
  for at in 0..size by 8 { bytes.store_le64(at, mask_at(8 * at)) }
  Encoded { size, bytes }
}

// Visits the marked words in from..to, in order.
pub fn scan<E>(bytes: [u8], size: Int, from: Int, to: Int, visit: fn(Int) fails E) fails E {
  require from >= 0, to >= 0

  for base in from - from % mask_words..min(to, 8 * size) by mask_words {
    bits.scan_mask(bytes.load_le64(base / 8), base, from, to, visit)
  }
}
