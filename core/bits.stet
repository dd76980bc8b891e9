// The work on bits and packed numbers that the three encodings have in common.

import masks

// A mask has a bit for each of this many words.
pub const mask_words = 64

// A multiplier for hashes, which is 2^64 over the golden ratio.
pub const golden_ratio: u64 = 0x9e37_79b9_7f4a_7c15

// A word has 2^shift bytes.
pub type Shift = u8 where it < 63

// The number of bytes that a packed number takes.
pub type Width = Int where 0 <= it <= 8

// Returns the fewest bytes that can hold the number, which is none for 0.
pub fn width_of(number: u64) -> Width {
  claim result == 8 or number >> (8 * result) == 0
  claim result == 0 or number >> (8 * (result - 1)) != 0

  (number.bit_width() + 7) / 8
}

// Writes a number and moves past it. It also overwrites what follows, up to eight bytes in all.
pub inline fn write(edit bytes: [u8], edit at: Int, number: u64, width: Width) {
  require number <= low_bits[8 * width]

  bytes.store_le64(at, number)
  at += width
}

// Reads a number that `write` wrote. Eight bytes have to be left, whatever its width.
pub inline fn read(bytes: [u8], at: Int, width: Width) -> u64 {
  bytes.load_le64(at) & low_bits[8 * width]
}

// The masks that have their lowest 0 to 64 bits set.
const low_bits = mask_table((count, bit) => bit < count)

// Makes a mask for each number from 0 to 64.
fn mask_table(has_bit: fn(Int, Int) -> Bool) -> [u64; mask_words + 1] {
  var entries = [u64(0); mask_words + 1]
  for number in 0..=mask_words {
    entries[number] = masks.bitmask_x64(bit => has_bit(number, bit))
  }

  entries
}

// An encoding of `size` bytes, and then up to eight more, so that it can be read eight at a time.
pub data Encoded { size: Int, bytes: List<u8> }

// A borrowed Encoded, which may have more padding. Its bytes always come from one of this package's
// encoders and never from a caller, so a scan doesn't validate them.
pub data Stored { size: Int, bytes: [u8] }

pub fn Encoded.stored(self) -> Stored { Stored { size: @size, bytes: @bytes } }

// Pads an encoding with the one number that's needed to start reading it.
pub fn with_trailer(take bytes: List<u8>, trailer: Int) -> Encoded {
  claim result.size == (old bytes).size

  size = bytes.size
  bytes.put_le_i64(trailer)
  Encoded { size, bytes }
}

pub inline fn Stored.trailer(self) -> Int { Int(@bytes.load_le64(@size)) }

// Clears the bits outside from..to. Either end may lie outside the mask.
pub inline fn keep_between(mask: u64, from: Int, to: Int) -> u64 {
  claim every bit in 0..64 {
    ((result >> bit) & 1 == 1) == ((mask >> bit) & 1 == 1 and from <= bit < to)
  }

  mask & low_bits[to.clamp(0, mask_words)] & ~low_bits[from.clamp(0, mask_words)]
}

// Moves a mask's bits up, or down if the distance is negative, and loses those that leave it.
pub inline fn moved(mask: u64, distance: Int) -> u64 {
  keep_between(mask.rotate_left(distance & 63), distance, min(distance, 0) + mask_words)
}

// Repeats a mask every `stride` bits, for the copies that start below `end`. They mustn't overlap,
// so the product has no carries, and it's meant to lose what doesn't fit.
pub inline fn tiled(mask: u64, stride: Int, end: Int) -> u64 {
  mask *% keep_between(combs[min(stride, mask_words)], 0, end)
}

// For each stride, a mask with a bit at each of its multiples.
const combs = mask_table((stride, bit) => bit == 0 or (stride > 0 and bit % stride == 0))

// Finds the first of `count` rows whose key is at least `target`, or returns `count`. Each row
// takes `row_size` bytes and begins with its key, and the keys have to be in order.
pub inline fn search(rows: [u8], count: Int, row_size: Int, key_width: Width, target: u64) -> Int {
  if count == 0 { return 0 }

  // No branch here depends on a key, since half of those would be mispredicted.
  var low = 0, left = count
  while left > 1 {
    half = left / 2
    low += half * Int(read(rows, (low + half) * row_size, key_width) < target)
    left -= half
  }

  low + Int(read(rows, low * row_size, key_width) < target)
}
