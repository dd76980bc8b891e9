// The loops that call a visitor, where a collector spends most of its time.
//
// A scan unpacks its references into a batch on the stack. The visitor then runs in one counted
// loop, which is easier to predict than a loop for each mask, and which the compiler can unroll or
// vectorize. A batch holds offsets as if words had 8 bytes, so the usual ones need no more work.

import masks
import ./bits { Shift }

// What each word adds to an offset in a batch.
pub const batch_word = 8

// Visits a batch whose offsets count from the word `base`.
pub inline fn batch<T, E>(
  offsets: [T],
  widen: fn(T) -> u32,
  base: Int,
  shift: Shift,
  visit: fn(Int) fails E,
) fails E {
  if shift == 3 and base == 0 {
    for offset in offsets { visit(Int(widen(offset))) }
  } else if is_usual(base, shift) {
    start = base * batch_word
    for offset in offsets { visit(start + Int(widen(offset))) }
  } else {
    for offset in offsets { visit((base + Int(widen(offset)) / batch_word) << shift) }
  }
}

// Visits the words that a mask marks, if its lowest bit stands for the word `base`.
pub inline fn mask<E>(marks: u64, base: Int, shift: Shift, visit: fn(Int) fails E) fails E {
  if is_usual(base, shift) {
    each_set_bit(marks, bit => visit(8 * base + 8 * bit))
  } else {
    each_set_bit(marks, bit => visit((base + bit) << shift))
  }
}

// In the first 4 GB of an object with 8-byte words, an offset needs no variable shift and no test
// for overflow, and its parts fit in 32-bit lanes.
inline fn is_usual(base: Int, shift: Shift) -> Bool { shift == 3 and 0 <= base < 1 << 29 }

type Position = Int where 0 <= it <= 64

// The loop is counted, so the processor learns where it ends without waiting for each bit to clear.
inline fn each_set_bit<E>(marks: u64, visit: fn(Position) fails E) fails E {
  var left = marks
  for _ in 0..marks.count_ones() {
    visit(masks.first_set_bit(left))
    left = masks.clear_first_set_bit(left)
  }
}

// The batch for each byte of a mask, followed by zeros.
pub const byte_batches = batches_of_bytes()

fn batches_of_bytes() -> [[u8; 8]; 256] {
  var offsets = [[u8(0); 8]; 256]
  for byte in 0..256 {
    for bit in 0..8 {
      below = (byte % (1 << bit)).count_ones()
      if (byte >> bit) & 1 == 1 { offsets[byte][below] = u8(bit * batch_word) }
    }
  }

  offsets
}
