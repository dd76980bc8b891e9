// The bitmap encoding: a bit for each word up to the last reference, lowest bit first.

part proofs/bitmap

import ./bits { Encoded, Shift, Stored, mask_words }
import ./positions { between, is_ascending, lie_in, marked, scaled, shifted, shows }
import ./trails { MaskTrail, Noted, Trail }
import ./visits { batch_word, byte_batches, has_gained, is_batch }

pub spec fn is_marked(bytes: [u8], word: Int) -> Bool {
  opaque

  claim if result { 0 <= word < 8 * bytes.size }

  0 <= word < 8 * bytes.size and has_bit(bytes[word / 8], word % 8)
}

pub spec fn words_in(bytes: [u8]) -> [Int] {
  opaque

  claim is_ascending(result)
  claim every word in result { is_marked(bytes, word) }
  claim every word in 0..8 * bytes.size { result.has(word) == is_marked(bytes, word) }

  words_below(bytes, 8 * bytes.size)
}

// Whether the padding fills the last eight bytes, and has no marks.
pub spec fn is_sound(stored: Stored) -> Bool {
  0 <= stored.size <= stored.bytes.size / 8 * 8
    and lie_in(words_in(stored.bytes), 0, 8 * stored.size)
}

// Returns the size in bytes of a bitmap whose last reference is in this word.
pub fn size_for(last_word: Int) -> Int {
  claim if last_word >= 0 { 8 * (result - 1) <= last_word < 8 * result }

  last_word / 8 + 1
}

// A bitmap that's being filled in.
pub type Marks { bytes: List<u8>, added: ProofOnly<List<Int>> }
  claim every word: Int { is_marked(@bytes, word) == @added.has(word) }
  claim @bytes.size % 8 == 0

pub Marks is MaskTrail {
  spec fn words(self) -> [Int] { @added }

  inline fn add(edit self, mask: u64, start: Int) {
    mark(edit @bytes, mask, start)
    proof positions.shifted_members(marked(mask), start)
    @added = proof_only(@added + shifted(marked(mask), start))
  }
}

// Makes a bitmap with room for `last_word`, and nothing marked.
pub fn blank(last_word: Int) -> Marks {
  claim result.words() == []

  Marks { bytes: List.filled(size_for(last_word).round_up(8), u8(0)), added: proof_only([]) }
}

pub fn Marks.finish(take self, last_word: Int) -> Encoded {
  spec words = (old self).words()

  claim result.size == size_for(last_word)
  claim if is_ascending(words) and words.last() == last_word {
    is_sound(result.stored()) and words_in(result.bytes) == words
  } by {
    positions.same_members(words_in(result.bytes), words)
  }

  Encoded { size: size_for(last_word), bytes: take @bytes }
}

// Marks a mask's words, if its lowest bit stands for the word `start`.
pub inline fn mark(edit bytes: [u8], mask: u64, start: Int) {
  require start >= 0, mask != 0
  claim every word: Int {
    is_marked(bytes, word) == (is_marked(old bytes, word) or has_bit(mask, word - start))
  }

  claim start < 8 * bytes.size

  // If the mask doesn't cross into another eight bytes, these are equal and nothing is left over.
  (low, high) = (start / mask_words * 8, (start + mask.bit_width() - 1) / mask_words * 8)
  left_over = (mask >> 1) >> (mask_words - 1 - start % mask_words)
  mark_aligned(edit bytes, mask <<% (start % mask_words), low)
  mark_aligned(edit bytes, left_over, high)
  proof split_mask(mask, start % mask_words)
}

inline fn mark_aligned(edit bytes: [u8], mask: u64, at: Int) {
  claim every word: Int {
    is_marked(bytes, word) == (is_marked(old bytes, word) or has_bit(mask, word - 8 * at))
  }

  earlier = bytes.load_le64(at)
  bytes.store_le64(at, earlier | mask)
  proof stored_mask(old bytes, bytes, mask, at)
}

// The most references that a scan unpacks before it visits them. A larger batch takes longer to
// clear than it saves. This batch is never replayed, so it needn't match `batches.replay_capacity`.
const unpack_capacity = 384

// A batch stays in one section of this many of the bitmap's bytes, so its offsets fit in a u16.
const section_size = (1 << 16) / (8 * batch_word)

// Visits the offsets of the marked words in from..to, in order, each moved on by `base` words.
pub simd fn scan<E>(
  stored: Stored,
  from: Int,
  to: Int,
  base: Int,
  shift: Shift,
  edit trail: any Trail,
  visit: fn(Noted) fails E,
) fails E {
  spec words = words_in(stored.bytes)

  require 0 <= from < to, stored.size <= stored.bytes.size
  proved require is_sound(stored)
  claim if succeeds {
    has_gained(
      trail.offsets(),
      (old trail).offsets(),
      shifted(between(words, from, to), base),
      shift,
    )
  }

  bytes = stored.bytes
  end = min(stored.size, (to - 1) / 8 + 1)
  var at = from / mask_words * 8
  if at >= end { return }

  // Whole masks are unpacked, and then what lies outside the range is cut from the batch's ends.
  var early = count_before(bytes, at, from)
  var offsets = [u16(0); unpack_capacity]
  spec var visited_to = from
  while at < end {
    invariant visited_to == min(max(from, 8 * at), to)
    invariant early == between(words, 8 * at, visited_to).size
    invariant has_gained(
      trail.offsets(),
      (old trail).offsets(),
      shifted(between(words, from, visited_to), base),
      shift,
    )

    spec first = 8 * at
    section = at - at % section_size
    var count = fill_batch(bytes, edit at, min(end, section + section_size), edit offsets)
    spec next = min(8 * at, to)
    proof middle_of_batch(offsets[..count], words, 8 * section, first, visited_to, next, 8 * at)
    if 8 * at > to { count -= count_from(bytes, at - 8, to) }

    spec inside = shifted(between(words, visited_to, next), -8 * section)
    prove shifted(inside, base + 8 * section) == shifted(between(words, visited_to, next), base)
    visits.batch(
      offsets[early..count],
      offset => offset,
      proof_only(inside),
      base + 8 * section,
      shift,
      edit trail,
      visit,
    )
    early = 0
    proof positions.between_split(words, from, visited_to, next)
    proof positions.shifted_join(
      between(words, from, visited_to),
      between(words, visited_to, next),
      base,
    )

    spec visited_to = next
  }

  proof positions.between_split(words, from, visited_to, to)
  proof positions.between_none(words, visited_to, to)
}

// Unpacks masks from `at` until it reaches `stop` or the batch is full, and returns the batch's
// size.
inline fn fill_batch(
  bytes: [u8],
  edit at: Int,
  stop: Int,
  edit offsets: [u16; unpack_capacity],
) -> Int {
  spec section = old at - old at % section_size

  proved require 0 <= at < stop <= section + section_size, at % 8 == 0
  claim old at < at < stop + 8 and at % 8 == 0 and 0 <= result <= unpack_capacity
  claim is_batch(offsets[..result], between(words_in(bytes), 8 * old at, 8 * at), 8 * section)

  spec (words, first) = (words_in(bytes), 8 * at)
  var count = 0, starts = [u16(at % section_size * 8 * batch_word); 8]
  while at < stop and count <= unpack_capacity - mask_words {
    invariant old at <= at < stop + 8 and at % 8 == 0 and (at > old at or count == 0)

    // The batch has the marks of the masks so far.
    invariant 0 <= count <= unpack_capacity
      and is_batch(offsets[..count], between(words, first, 8 * at), 8 * section)

    mask = bytes[at..at + 8]
    for index in 0..8 {
      invariant every start in starts {
        start == (at + index - section) * 8 * batch_word % (1 << 16)
      }

      invariant 0 <= count <= unpack_capacity - mask_words + 8 * index

      var row = [u16(0); 8]
      for lane in 0..8 {
        row[lane] = starts[lane] | u16(byte_batches[mask[index]][lane])
      }

      proof unpacked_byte(bytes, at + index, section, row)
      for lane in 0..8 { offsets[count + lane] = row[lane] }
      proof visits.one_more_byte(
        offsets,
        count,
        mask[index].count_ones(),
        words,
        8 * section,
        first,
        8 * (at + index),
      )

      // A section starts at 0.
      for lane in 0..8 { starts[lane] = starts[lane] +% (8 * batch_word) }
      count += mask[index].count_ones()
    }

    at += 8
  }

  count
}

// Counts the marks that come before a word, in the mask at `at` that has it.
inline fn count_before(bytes: [u8], at: Int, word: Int) -> Int {
  proved require at % 8 == 0, 0 <= 8 * at <= word < 8 * at + mask_words
  claim result == between(words_in(bytes), 8 * at, word).size

  marks = bits.keep_between(bytes.load_le64(at), 0, word % mask_words)
  proof loaded_mask(bytes, at)
  proof marks_of(bytes, marks, 8 * at, word)
  marks.count_ones()
}

// Counts the others.
inline fn count_from(bytes: [u8], at: Int, word: Int) -> Int {
  proved require at % 8 == 0, 0 <= 8 * at <= word < 8 * at + mask_words
  claim result == between(words_in(bytes), word, 8 * at + mask_words).size

  (mask, skipped) = (bytes.load_le64(at), word % mask_words)
  marks = mask >> skipped
  prove every bit in 0..64 { has_bit(marks, bit) == has_bit(mask, skipped + bit) }
  proof loaded_mask(bytes, at)
  proof marks_of(bytes, marks, word, 8 * at + mask_words)
  marks.count_ones()
}

// Returns a mask of the 64 words that start at `from`.
pub inline fn window(bytes: [u8], from: Int) -> u64 {
  require from >= 0
  claim if lie_in(words_in(bytes), 0, bytes.size / 8 * mask_words) {
    shows(result, words_in(bytes), from, from + mask_words)
  }

  (at, early) = (from / mask_words * 8, from % mask_words)

  // Nothing is marked past the end.
  (low, high) = (bytes.le64(at) else 0, bytes.le64(at + 8) else 0)
  proof if at + 8 <= bytes.size { loaded_mask(bytes, at) }
  proof if at + 16 <= bytes.size { loaded_mask(bytes, at + 8) }
  found = (low >> early) | ((high <<% 1) <<% (mask_words - 1 - early))

  prove every bit in 0..64 {
    has_bit(found, bit)
      == (is_marked(bytes, from + bit) and from + bit < bytes.size / 8 * mask_words)
  }

  found
}
