// The loops that call a visitor, where a collector spends most of its time.
//
// A scan unpacks its references into a batch on the stack. The visitor then runs in one counted
// loop, which is easier to predict than a loop for each mask, and which the compiler can unroll or
// vectorize. A batch holds offsets as if words had 8 bytes, so the usual ones need no more work.

part proofs/visits

import masks
import ./bits { Shift }
import ./positions { between, is_ascending, marked, scaled, shifted }
import ./trails { Noted, Trail, pass }

// What each word adds to an offset in a batch, and the shift that stands for words of that size.
pub const batch_word = 1 << batch_shift
pub const batch_shift = 3

// Whether a trail has grown by just the offsets of these words.
pub spec fn has_gained(trail: [Int], earlier: [Int], words: [Int], shift: Shift) -> Bool {
  trail == earlier + scaled(words, 1 << shift)
}

// Whether a batch whose offsets count from the word `base` has just these words.
pub spec fn is_batch(offsets: [Int], words: [Int], base: Int) -> Bool {
  offsets.size == words.size
    and every at in 0..words.size { offsets[at] == (words[at] - base) * batch_word }
}

// Visits a batch whose offsets and words count from the word `base`.
pub inline fn batch<T, E>(
  offsets: [T],
  widen: fn(T) -> u32,
  words: ProofOnly<List<Int>>,
  base: Int,
  shift: Shift,
  edit trail: any Trail,
  visit: fn(Noted) fails E,
) fails E {
  proved require words.size == offsets.size
  proved require every at in 0..words.size { widen(offsets[at]) == words[at] * batch_word }
  claim if succeeds {
    has_gained(trail.offsets(), (old trail).offsets(), shifted(words, base), shift)
  }

  spec (earlier, all) = (trail.offsets(), scaled(shifted(words, base), 1 << shift))
  if shift == batch_shift and base == 0 {
    for done, offset in offsets {
      invariant trail.offsets() == earlier + all[..done]

      pass(Int(widen(offset)), edit trail, visit)
    }
  } else if is_usual(base, shift) {
    start = base * batch_word
    for done, offset in offsets {
      invariant trail.offsets() == earlier + all[..done]

      pass(start + Int(widen(offset)), edit trail, visit)
    }
  } else {
    for offset in offsets {
      pass((base + Int(widen(offset)) / batch_word) << shift, edit trail, visit)
    }
  }
}

// Visits the words that a mask marks, if its lowest bit stands for the word `base`.
pub inline fn mask<E>(
  marks: u64,
  base: Int,
  shift: Shift,
  edit trail: any Trail,
  visit: fn(Noted) fails E,
) fails E {
  spec words = shifted(marked(marks), base)

  claim if succeeds {
    has_gained(trail.offsets(), (old trail).offsets(), words, shift)
  }

  // The loops are counted, so the processor learns where they end without waiting for each bit to
  // clear.
  spec (earlier, all) = (trail.offsets(), scaled(words, 1 << shift))
  var left = marks
  if is_usual(base, shift) {
    for done in 0..marks.count_ones() {
      invariant trail.offsets() == earlier + all[..done] and marked(left) == marked(marks)[done..]

      bit = take_first_bit(edit left)
      pass(batch_word * base + batch_word * bit, edit trail, visit)
    }
  } else {
    for done in 0..marks.count_ones() {
      invariant trail.offsets() == earlier + all[..done] and marked(left) == marked(marks)[done..]

      bit = take_first_bit(edit left)
      pass((base + bit) << shift, edit trail, visit)
    }
  }
}

// In the first 4 GB of an object with 8-byte words, an offset needs no variable shift and no test
// for overflow, and its parts fit in 32-bit lanes.
inline fn is_usual(base: Int, shift: Shift) -> Bool { shift == batch_shift and 0 <= base < 1 << 29 }

type Position = Int where 0 <= it <= 64

inline fn take_first_bit(edit marks: u64) -> Position {
  spec before = marked(old marks)

  proved require before.size > 0
  claim result == before[0] and marked(marks) == before[1..]

  bit = masks.first_set_bit(marks)
  prove before.has(bit) and bit == before[0]
  marks = masks.clear_first_set_bit(marks)
  proof without_first(old marks, marks)
  bit
}

// The batch for each byte of a mask, followed by zeros.
pub const byte_batches = batches_of_bytes()

fn batches_of_bytes() -> [[u8; 8]; 256] {
  var offsets = [[u8(0); 8]; 256]
  for byte in 0..256 {
    for bit in 0..8 {
      below = (byte % (1 << bit)).count_ones()
      if (byte >> bit) & 1 == 1 { offsets[byte][below] = u8(bit * batch_word) }
    }
  }

  offsets
}
