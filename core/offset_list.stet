// The list encoding: each reference's word offset, in order. They all take as many bytes as the
// last one needs, so a range's start is found by a search. The trailer is 16 times their count,
// plus that width.

part proofs/offset_list

import ./bits { Encoded, Shift, Stored, Width, mask_words }
import ./positions { between, is_ascending, scaled, shifted, shows }
import ./trails { Noted, Trail }
import ./visits { has_gained }

pub spec fn words_in(stored: Stored) -> [Int] {
  trailer = Int(stored.bytes.le64(stored.size) else 0)
  bits.keys_of(stored.bytes, trailer / 16, trailer % 16, trailer % 16)
}

// Whether the list is whole, and in order.
pub spec fn is_sound(stored: Stored) -> Bool {
  trailer = Int(stored.bytes.le64(stored.size) else 0)
  stored.has_trailer(trailer)
    and trailer / 16 * (trailer % 16) == stored.size
    and is_ascending(words_in(stored))
}

// Returns the size in bytes of a list. For a huge array, that's more than an Int can hold.
pub fn size_for(count: Int, last_word: Int) -> i128 {
  claim result == count * width_for(last_word)

  i128(count) * width_for(last_word)
}

pub fn width_for(last_word: Int) -> Width {
  claim result >= 1 and (result == 8 or last_word < 1 << (8 * result))
  claim result == 1 or last_word >= 1 << (8 * (result - 1))

  max(bits.width_of(u64(last_word)), 1)
}

// The words have to be in order.
pub fn encode(words: [Int]) -> Encoded {
  claim result.size == size_for(words.size, words.last() else 0)
  claim words_in(result.stored()) == words
  claim if is_ascending(words) { is_sound(result.stored()) }

  width = width_for(words.last() else 0)
  var bytes = List.filled(words.size * width + 8, u8(0)), at = 0
  for done, word in words {
    invariant at == done * width and bytes.size == words.size * width + 8
    invariant bits.keys_of(bytes, done, width, width) == words[..done]

    spec before = bytes
    bits.write(edit bytes, edit at, u64(word), width)
    proof same_keys(before, bytes, done, width)
  }

  spec written = bytes
  bytes.truncate(words.size * width)
  list = bits.with_trailer(bytes, 16 * words.size + width)
  proof same_keys(written, list.bytes, words.size, width)
  list
}

// Visits the offsets of the listed words in from..to, in order, each moved on by `base` words.
pub fn scan<E>(
  stored: Stored,
  from: Int,
  to: Int,
  base: Int,
  shift: Shift,
  edit trail: any Trail,
  visit: fn(Noted) fails E,
) fails E {
  spec words = words_in(stored)

  require from >= 0
  proved require is_sound(stored)
  claim if succeeds {
    has_gained(
      trail.offsets(),
      (old trail).offsets(),
      shifted(between(words, from, to), base),
      shift,
    )
  }

  list = Words.of(stored)
  first = list.count_before(u64(from))
  for index in first..list.count {
    invariant has_gained(
      trail.offsets(),
      (old trail).offsets(),
      shifted(words[first..index], base),
      shift,
    )
    invariant every earlier in first..index { words[earlier] < to }

    word = Int(list.at(index))
    if word >= to {
      proof positions.between_slice(words, first, index, from, to)
      return
    }

    trails.pass((base + word) << shift, edit trail, visit)
  }

  proof positions.between_slice(words, first, words.size, from, to)
}

// Returns a mask of the listed words in from..to, whose lowest bit stands for `from`.
pub simd fn window(stored: Stored, from: Int, to: Int) -> u64 {
  require 0 <= from < to, to - from <= mask_words
  proved require is_sound(stored)
  claim shows(result, words_in(stored), from, to)

  var found = u64(0)
  list = Words.of(stored)
  for index in list.count_before(u64(from))..list.count {
    invariant shows(found, list.all()[..index], from, to)

    word = Int(list.at(index))
    if word >= to { break }
    found |= u64(1) << (word - from)
  }

  found
}

type Words { bytes: [u8], count: Int, width: Width }

spec fn Words.all(self) -> [Int] { bits.keys_of(@bytes, @count, @width, @width) }

inline fn Words.of(stored: Stored) -> Words {
  claim result.count >= 0 and result.all() == words_in(stored)

  trailer = stored.trailer()
  Words { bytes: stored.bytes, count: trailer / 16, width: Width(trailer % 16) }
}

inline fn Words.at(self, index: Int) -> u64 {
  claim if 0 <= index < @count { result == @all()[index] }

  bits.read(@bytes, index * @width, @width)
}

// A search of a longer list than this begins with a guess.
const most_searched_blind = 128

// A guess is of use if the answer is among this many words around it.
const guess_window = 8

inline fn Words.count_before(self, target: u64) -> Int {
  proved require @count >= 0, is_ascending(@all())
  claim 0 <= result <= @count
  claim every index in 0..@count { (index < result) == (@all()[index] < target) }

  if target == 0 { return 0 }
  if @count > most_searched_blind {
    low = @guess(target)
    var before = 0
    for index in 0..guess_window {
      invariant 0 <= before <= index
      invariant every at in low..low + index { (at < low + before) == (@all()[at] < target) }

      before += Int(@at(low + index) < target)
    }

    if 0 < before < guess_window { return low + before }
  }

  bits.search(@bytes, @count, @width, @width, target)
}

// Returns the start of a window that's likely to hold the target, if the words are spread about
// evenly. Each correction then leaves about the square root of the error before it.
inline fn Words.guess(self, target: u64) -> Int {
  claim 0 <= result <= @count - guess_window

  density = u64.max_value() / (@at(@count - 1) + 1) * u64(@count)  // As a fraction of 2^64.
  (margin, last) = (guess_window / 2, @count - guess_window / 2)
  expected = Int(target.mul_high(density))
  var index = expected.clamp(margin, last)
  for _ in 0..2 {
    shortfall = expected - Int(@at(index).mul_high(density))
    index += shortfall.clamp(margin - index, last - index)
  }

  index - margin
}
