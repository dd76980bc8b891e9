// Lemmas about a bitmap's bytes.

part of bitmap

spec fn words_below(bytes: [u8], end: Int) -> [Int] {
  claim is_ascending(result) and lie_in(result, 0, end)
  claim every word in result { is_marked(bytes, word) }
  claim every word in 0..end { result.has(word) == is_marked(bytes, word) }

  if end <= 0 { return [] }
  words_below(bytes, end - 1) + if is_marked(bytes, end - 1) { [end - 1] } else { [] }
}

// Eight bytes that are loaded together are the mask of their 64 words.
proof fn loaded_mask(bytes: [u8], at: Int) {
  require 0 <= at, at + 8 <= bytes.size
  claim every bit in 0..64 {
    has_bit(bytes.load_le64(at), bit) == is_marked(bytes, 8 * at + bit)
  }
}

proof fn stored_mask(before: [u8], after: [u8], mask: u64, at: Int) {
  require 0 <= at, at + 8 <= before.size, after.size == before.size
  require after.load_le64(at) == before.load_le64(at) | mask
  require every other in 0..before.size { at <= other < at + 8 or after[other] == before[other] }
  claim every word: Int {
    is_marked(after, word) == (is_marked(before, word) or has_bit(mask, word - 8 * at))
  } by {
    (bit, earlier) = (word - 8 * at, before.load_le64(at))
    if 0 <= bit < 64 {
      loaded_mask(before, at)
      loaded_mask(after, at)
    }
  }
}

// What a shift pushes out of one mask goes at the start of the next.
proof fn split_mask(mask: u64, distance: Int) {
  require 0 <= distance < 64
  claim every bit in 0..64 {
    has_bit(mask <<% distance, bit) == has_bit(mask, bit - distance)
  }

  claim every bit in 0..64 {
    has_bit((mask >> 1) >> (63 - distance), bit) == has_bit(mask, 64 + bit - distance)
  }

  claim every bit in 0..64 {
    if has_bit(mask, bit) { bit < mask.bit_width() }
  }
}

pub proof fn ignores_padding(stored: Stored, padded: Stored) {
  require is_sound(stored), padded.pads(stored)
  claim is_sound(padded) and words_in(padded.bytes) == words_in(stored.bytes)

  positions.same_members(words_in(padded.bytes), words_in(stored.bytes))
}

proof fn marks_of(bytes: [u8], marks: u64, from: Int, to: Int) {
  require to - from <= mask_words
  require every bit in 0..64 {
    has_bit(marks, bit) == (from + bit < to and is_marked(bytes, from + bit))
  }

  claim shifted(marked(marks), from) == between(words_in(bytes), from, to)
  claim marks.count_ones() == between(words_in(bytes), from, to).size

  positions.shown_words(marks, words_in(bytes), from, to)
}

proof fn unpacked_byte(bytes: [u8], at: Int, section: Int, row: [u16; 8]) {
  require 0 <= at < bytes.size, 0 <= at - section < section_size
  require every lane in 0..8 {
    row[lane] == u16((at - section) * 8 * batch_word) | u16(byte_batches[bytes[at]][lane])
  }

  claim bytes[at].count_ones() <= 8
    and is_batch(
      row[..bytes[at].count_ones()],
      between(words_in(bytes), 8 * at, 8 * at + 8),
      8 * section,
    )

  byte = bytes[at]
  visits.byte_batch(byte)

  marks_of(bytes, byte, 8 * at, 8 * at + 8)
  prove every lane in 0..8 {
    row[lane] == (at - section) * 8 * batch_word + Int(byte_batches[byte][lane])
  }
}

// What's left of a batch for first..end, once its ends are cut to from..to.
proof fn middle_of_batch(
  offsets: [Int],
  words: [Int],
  base: Int,
  first: Int,
  from: Int,
  to: Int,
  end: Int,
) {
  spec (early, late) = (between(words, first, from).size, between(words, to, end).size)

  require is_ascending(words),
    first <= from <= to <= end,
    is_batch(offsets, between(words, first, end), base)

  claim early + late <= offsets.size
    and is_batch(offsets[early..offsets.size - late], between(words, from, to), base)
  claim to < end or late == 0

  positions.between_split(words, first, to, end)
  positions.between_split(words, first, from, to)
}
