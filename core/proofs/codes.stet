// Lemmas about sizes, and about ranges of bytes.

part of codes

proof fn same_width(number: Int, width: Int) {
  require 1 <= width <= 8, number < 1 << (8 * width), width == 1 or number >= 1 << (8 * (width - 1))
  claim bytes_for(number) == width
}

proof fn ignores_padding(encoding: Encoding, stored: Stored, longer: Stored) {
  require is_sound(encoding, stored), longer.pads(stored)
  claim is_sound(encoding, longer) and words_in(encoding, longer) == words_in(encoding, stored)

  if encoding is :bitmap { bitmap.ignores_padding(stored, longer) }
  if encoding is :list { offset_list.ignores_padding(stored, longer) }
  if encoding is :program { program.ignores_padding(stored, longer) }
}

// A range of words has the same references as the range of bytes that was rounded to it.
pub proof fn same_range(words: [Int], word_size: Int, first: Int, end: Int, from: Int, to: Int) {
  require every word in words { (first <= word < end) == (from <= word * word_size < to) }
  claim scaled(between(words, first, end), word_size) == between(scaled(words, word_size), from, to)

  if words.last() is some(last) {
    rest = words[..words.size - 1]
    same_range(rest, word_size, first, end, from, to)
    positions.scaled_join(rest, [last], word_size)
    positions.scaled_join(between(rest, first, end), between([last], first, end), word_size)
  }
}
