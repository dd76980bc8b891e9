// The list encoding: each reference's word offset, in order. They all take as many bytes as the
// last one needs, so a range's start is found by a search. The trailer is 16 times their count,
// plus that width.

import ./bits { Encoded, Stored, Width, mask_words }

// Returns the size in bytes of a list. For a huge array, that's more than an Int can hold.
pub fn size_for(count: Int, last_word: Int) -> i128 {
  claim result == count * width_for(last_word)

  i128(count) * width_for(last_word)
}

fn width_for(last_word: Int) -> Width {
  claim result >= 1 and (result == 8 or last_word < 1 << (8 * result))
  claim result == 1 or last_word >= 1 << (8 * (result - 1))

  max(bits.width_of(u64(last_word)), 1)
}

// The words have to be in order.
pub fn encode(words: [Int]) -> Encoded {
  claim result.size == size_for(words.size, words.last() else 0)

  width = width_for(words.last() else 0)
  var bytes = List.filled(words.size * width + 8, u8(0)), at = 0
  for word in words { bits.write(edit bytes, edit at, u64(word), width) }
  bytes.truncate(words.size * width)
  bits.with_trailer(bytes, 16 * words.size + width)
}

// Visits the listed words in from..to, in order.
pub fn scan<E>(stored: Stored, from: Int, to: Int, visit: fn(Int) fails E) fails E {
  require from >= 0

  trailer = stored.trailer()
  list = Words { bytes: stored.bytes, count: trailer / 16, width: Width(trailer % 16) }
  for index in list.count_before(u64(from))..list.count {
    word = Int(list.at(index))
    if word >= to { return }
    visit(word)
  }
}

// Returns a mask of the listed words in from..to, whose lowest bit stands for `from`.
pub simd fn window(stored: Stored, from: Int, to: Int) -> u64 {
  require 0 <= from < to, to - from <= mask_words

  var found = u64(0)
  scan(stored, from, to, word => found |= u64(1) << (word - from))
  found
}

type Words { bytes: [u8], count: Int, width: Width }

inline fn Words.at(self, index: Int) -> u64 { bits.read(@bytes, index * @width, @width) }

// A search of a longer list than this begins with a guess.
const most_searched_blind = 128

// A guess is of use if the answer is among this many words around it.
const guess_window = 8

inline fn Words.count_before(self, target: u64) -> Int {
  if target == 0 { return 0 }
  if @count > most_searched_blind {
    low = @guess(target)
    var before = 0
    for index in 0..guess_window { before += Int(@at(low + index) < target) }
    if 0 < before < guess_window { return low + before }
  }

  bits.search(@bytes, @count, @width, @width, target)
}

// Returns the start of a window that's likely to hold the target, if the words are spread about
// evenly. Each correction then leaves about the square root of the error before it.
inline fn Words.guess(self, target: u64) -> Int {
  density = u64.max_value() / (@at(@count - 1) + 1) * u64(@count)  // As a fraction of 2^64.
  (margin, last) = (guess_window / 2, @count - guess_window / 2)
  expected = Int(target.mul_high(density))
  var index = expected.clamp(margin, last)
  for _ in 0..2 {
    shortfall = expected - Int(@at(index).mul_high(density))
    index += shortfall.clamp(margin - index, last - index)
  }

  index - margin
}
