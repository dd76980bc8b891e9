// Lemmas about unpacking a mask.

part of visits

proof fn byte_table(byte: u8) {
  spec row = byte_batches[byte]
  claim every lane in 0..8 { row[lane] < 64 and row[lane] % 8 == 0 } by bits
  claim every lane in 0..8 {
    lane >= byte.count_ones() or has_bit(byte, Int(row[lane] / 8))
  } by bits

  claim every lane in 0..8 {
    lane >= byte.count_ones() or count_ones(byte, Int(row[lane] / 8)) == lane
  } by {
    cases byte
  }
}

// The table has each byte's batch.
pub proof fn byte_batch(byte: u8) {
  claim every lane in 0..8 { byte_batches[byte][lane] < 8 * batch_word }
  claim marked(byte).size == byte.count_ones() and byte.count_ones() <= 8
  claim every lane in 0..byte.count_ones() {
    byte_batches[byte][lane] == marked(byte)[lane] * batch_word
  }

  byte_table(byte)
  prove every lane in 0..byte.count_ones() {
    marked(byte)[lane] == byte_batches[byte][lane] / 8
  } by {
    positions.marked_rank(byte, Int(byte_batches[byte][lane] / 8), 64)
  }
}

pub proof fn byte_of_mask(mask: u64, index: Int) {
  spec byte = u8.wrap(mask >> (8 * index))

  require 0 <= index < 8

  claim shifted(marked(byte), 8 * index) == between(marked(mask), 8 * index, 8 * index + 8)

  prove every bit in 0..64 {
    has_bit(byte, bit) == (bit < 8 and has_bit(mask, 8 * index + bit))
  } by bits

  positions.shown_words(byte, marked(mask), 8 * index, 8 * index + 8)
}

pub proof fn one_more_byte(
  offsets: [Int],
  count: Int,
  added: Int,
  words: [Int],
  base: Int,
  first: Int,
  at: Int,
) {
  require is_ascending(words), first <= at, 0 <= count <= count + added <= offsets.size
  require is_batch(offsets[..count], between(words, first, at), base)
  require is_batch(offsets[count..count + added], between(words, at, at + 8), base)
  claim is_batch(offsets[..count + added], between(words, first, at + 8), base)

  positions.between_split(words, first, at, at + 8)
}

proof fn without_first(marks: u64, rest: u64) {
  require marked(marks).size > 0
  require every bit in 0..64 {
    has_bit(rest, bit) == (has_bit(marks, bit) and bit != marked(marks)[0])
  }

  claim marked(rest) == marked(marks)[1..]

  positions.same_members(marked(rest), marked(marks)[1..])
}
