// The bitmap encoding: a bit for each word up to the last reference, lowest bit first.

part proofs/bitmap

import ./bits { Encoded, Shift, Stored, mask_words }
import ./positions { between, is_ascending, lie_in, marked, scaled, shifted, shows }
import ./trails { Noted, Trail }
import ./visits { batch_word, byte_batches }

pub spec fn is_marked(bytes: [u8], word: Int) -> Bool {
  opaque

  claim if result { 0 <= word < 8 * bytes.size }

  0 <= word < 8 * bytes.size and has_bit(bytes[word / 8], word % 8)
}

pub spec fn words_in(bytes: [u8]) -> [Int] {
  opaque

  claim is_ascending(result)
  claim every word in result { is_marked(bytes, word) }
  claim every word in 0..8 * bytes.size { result.has(word) == is_marked(bytes, word) }

  words_below(bytes, 8 * bytes.size)
}

// Whether the padding fills the last eight bytes, and has no marks.
pub spec fn is_sound(stored: Stored) -> Bool {
  0 <= stored.size <= stored.bytes.size / 8 * 8
    and lie_in(words_in(stored.bytes), 0, 8 * stored.size)
}

// Returns the size in bytes of a bitmap whose last reference is in this word.
pub fn size_for(last_word: Int) -> Int {
  claim if last_word >= 0 { 8 * (result - 1) <= last_word < 8 * result }

  last_word / 8 + 1
}

// Makes a bitmap with room for `last_word`, and nothing marked.
pub fn blank(last_word: Int) -> Encoded {
  claim result.size == size_for(last_word)

  size = size_for(last_word)
  Encoded { size, bytes: List.filled(size.round_up(8), u8(0)) }
}

// Marks a mask's words, if its lowest bit stands for the word `start`.
pub inline fn mark(edit bytes: [u8], mask: u64, start: Int) {
  require start >= 0, mask != 0

  // If the mask doesn't cross into another eight bytes, these are equal and nothing is left over.
  (low, high) = (start / mask_words * 8, (start + mask.bit_width() - 1) / mask_words * 8)
  left_over = (mask >> 1) >> (mask_words - 1 - start % mask_words)
  bytes.store_le64(low, bytes.load_le64(low) | (mask <<% (start % mask_words)))
  bytes.store_le64(high, bytes.load_le64(high) | left_over)
}

// A larger batch takes longer to clear than it saves.
const batch_capacity = 384

// A batch stays in one section of this many of the bitmap's bytes, so its offsets fit in a u16.
const section_size = (1 << 16) / (8 * batch_word)

// Visits the offsets of the marked words in from..to, in order.
pub simd fn scan<E>(
  stored: Stored,
  from: Int,
  to: Int,
  shift: Shift,
  edit trail: any Trail,
  visit: fn(Noted) fails E,
) fails E {
  require 0 <= from < to, stored.size <= stored.bytes.size

  bytes = stored.bytes
  end = min(stored.size, (to - 1) / 8 + 1)
  var at = from / mask_words * 8
  if at >= end { return }

  // Whole masks are unpacked, and then what lies outside the range is cut from the batch's ends.
  var early = bits.keep_between(bytes.load_le64(at), 0, from % mask_words).count_ones()
  var offsets = [u16(0); batch_capacity]
  while at < end {
    section = at - at % section_size
    stop = min(end, section + section_size)
    var count = 0, starts = [u16(at % section_size * 8 * batch_word); 8]
    while at < stop and count <= batch_capacity - mask_words {
      mask = bytes[at..at + 8]
      for index in 0..8 {
        var row = [u16(0); 8]
        for lane in 0..8 {
          row[lane] = starts[lane] | u16(byte_batches[mask[index]][lane])
        }

        for lane in 0..8 { offsets[count + lane] = row[lane] }

        // A section starts at 0.
        for lane in 0..8 { starts[lane] = starts[lane] +% (8 * batch_word) }
        count += mask[index].count_ones()
      }

      at += 8
    }

    if 8 * at > to {
      count -= (bytes.load_le64(at - 8) >> (to % mask_words)).count_ones()
    }

    visits.batch(
      offsets[early..count],
      offset => offset,
      proof_only([]),
      8 * section,
      shift,
      edit trail,
      visit,
    )
    early = 0
  }
}

// Returns a mask of the 64 words that start at `from`.
pub inline fn window(bytes: [u8], from: Int) -> u64 {
  require from >= 0
  claim if lie_in(words_in(bytes), 0, bytes.size / 8 * mask_words) {
    shows(result, words_in(bytes), from, from + mask_words)
  }

  (at, early) = (from / mask_words * 8, from % mask_words)

  // Nothing is marked past the end.
  (low, high) = (bytes.le64(at) else 0, bytes.le64(at + 8) else 0)
  proof if at + 8 <= bytes.size { loaded_mask(bytes, at) }
  proof if at + 16 <= bytes.size { loaded_mask(bytes, at + 8) }
  found = (low >> early) | ((high <<% 1) <<% (mask_words - 1 - early))
  prove every bit in 0..64 {
    has_bit(found, bit) == (has_bit(low, early + bit) or has_bit(high, early + bit - mask_words))
  } by bits

  prove every bit in 0..64 {
    has_bit(found, bit)
      == (is_marked(bytes, from + bit) and from + bit < bytes.size / 8 * mask_words)
  }

  found
}
