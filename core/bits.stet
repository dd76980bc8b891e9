// The work on bits and packed numbers that the three encodings have in common.

import arrays
import masks

// A mask has a bit for each of this many words.
pub const mask_words = 64

// A word has 2^shift bytes.
pub type Shift = u8 where it < 63

// The number of bytes that a packed number takes.
pub type Width = Int where 0 <= it <= 8

// Returns the fewest bytes that can hold the number, which is none for 0.
pub fn width_of(number: u64) -> Width {
  claim result == 8 or number >> (8 * result) == 0
  claim result == 0 or number >> (8 * (result - 1)) != 0

  (number.bit_width() + 7) / 8
}

pub fn append(edit bytes: List<u8>, number: u64, width: Width) {
  require width_of(number) <= width

  bytes.extend(number.le_bytes()[..width])
}

// Reads a number that `append` wrote. Eight bytes have to be left, whatever its width.
pub inline fn read(bytes: [u8], at: Int, width: Width) -> u64 {
  bytes.load_le64(at) & width_masks[width]
}

const width_masks =
  arrays.map([0, 1, 2, 3, 4, 5, 6, 7, 8], width => keep_between(u64.max_value(), 0, 8 * width))

// An encoding of `size` bytes, and then up to eight more, so that it can be read eight at a time.
pub data Encoded { size: Int, bytes: List<u8> }

// Pads an encoding with the one number that's needed to start reading it.
pub fn with_trailer(take bytes: List<u8>, trailer: Int) -> Encoded {
  claim result.size == (old bytes).size

  size = bytes.size
  bytes.put_le_i64(trailer)
  Encoded { size, bytes }
}

pub inline fn trailer(bytes: [u8], size: Int) -> Int { Int(bytes.load_le64(size)) }

// Clears the bits outside from..to. Either end may lie outside the mask.
pub inline fn keep_between(mask: u64, from: Int, to: Int) -> u64 {
  claim every bit in 0..64 {
    ((result >> bit) & 1 == 1) == ((mask >> bit) & 1 == 1 and from <= bit < to)
  }

  var kept = mask
  if from > 0 {
    kept = if from < mask_words { kept & (u64.max_value() <<% from) } else { 0 }
  }

  if to < mask_words {
    kept = if to > 0 { kept & ~(u64.max_value() <<% to) } else { 0 }
  }

  kept
}

// Repeats a mask every `stride` bits, for the copies that start below `end`. They mustn't overlap,
// so the product has no carries, and it's meant to lose what doesn't fit.
pub inline fn tiled(mask: u64, stride: Int, end: Int) -> u64 {
  mask *% keep_between(combs[min(stride, mask_words)], 0, end)
}

// For each stride, a mask with a bit at each of its multiples.
const combs: [u64; mask_words + 1] = arrays.filled_by(stride => {
  masks.bitmask_x64(bit => bit == 0 or (stride > 0 and bit % stride == 0))
})

// Finds the first of `count` rows whose key is at least `target`, or returns `count`. Each row
// takes `row_size` bytes and begins with its key, and the keys have to be in order.
pub inline fn search(rows: [u8], count: Int, row_size: Int, key_width: Width, target: Int) -> Int {
  var low = 0, high = count
  while low < high {
    middle = low + (high - low) / 2
    if Int(read(rows, middle * row_size, key_width)) < target {
      low = middle + 1
    } else {
      high = middle
    }
  }

  low
}
