// Lemmas about a bitmap's bytes.

part of bitmap

spec fn words_below(bytes: [u8], end: Int) -> [Int] {
  claim is_ascending(result) and lie_in(result, 0, end)
  claim every word in result { is_marked(bytes, word) }
  claim every word in 0..end { result.has(word) == is_marked(bytes, word) }

  if end <= 0 { return [] }
  words_below(bytes, end - 1) + if is_marked(bytes, end - 1) { [end - 1] } else { [] }
}

// Eight bytes that are loaded together are the mask of their 64 words.
proof fn loaded_mask(bytes: [u8], at: Int) {
  require 0 <= at, at + 8 <= bytes.size
  claim every bit in 0..64 {
    has_bit(bytes.load_le64(at), bit) == is_marked(bytes, 8 * at + bit)
  } by {
    mask = bytes.load_le64(at)
    loaded_byte(bytes, at, bit / 8)
    prove has_bit(mask, bit) == has_bit(u8.wrap(mask >> (8 * (bit / 8))), bit % 8) by bits
    unfold is_marked(bytes, 8 * at + bit)
  }
}

proof fn loaded_byte(bytes: [u8], at: Int, index: Int) {
  require 0 <= at, at + 8 <= bytes.size, 0 <= index < 8
  claim u8.wrap(bytes.load_le64(at) >> (8 * index)) == bytes[at + index] by { cases index }
}

pub proof fn ignores_padding(stored: Stored, padded: Stored) {
  require is_sound(stored), padded.pads(stored)
  claim is_sound(padded) and words_in(padded.bytes) == words_in(stored.bytes)

  prove every word in 0..8 * padded.bytes.size {
    is_marked(padded.bytes, word) == is_marked(stored.bytes, word)
  } by {
    unfold is_marked(padded.bytes, word)
    unfold is_marked(stored.bytes, word)
  }

  positions.same_members(words_in(padded.bytes), words_in(stored.bytes))
}
