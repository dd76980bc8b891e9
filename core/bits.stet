// The work on bits and packed numbers that the three encodings have in common.

part proofs/bits

import masks
import ./positions { between, is_ascending, marked, repeated, shifted }

// A mask has a bit for each of this many words.
pub const mask_words = 64

// A multiplier for hashes, which is 2^64 over the golden ratio.
pub const golden_ratio: u64 = 0x9e37_79b9_7f4a_7c15

// A word has 2^shift bytes.
pub type Shift = u8 where it < 63

// The number of bytes that a packed number takes.
pub type Width = Int where 0 <= it <= 8

// Returns the fewest bytes that can hold the number, which is none for 0.
pub fn width_of(number: u64) -> Width {
  claim result == 8 or number >> (8 * result) == 0
  claim result == 0 or number >> (8 * (result - 1)) != 0

  (number.bit_width() + 7) / 8
}

// The little-endian number in `width` bytes.
pub spec fn number_at(bytes: [u8], at: Int, width: Int) -> Int {
  opaque

  claim result >= 0

  if width <= 0 {
    0
  } else {
    Int(bytes.get(at) else 0) + 256 * number_at(bytes, at + 1, width - 1)
  }
}

// Writes a number and moves past it. It also overwrites what follows, up to eight bytes in all.
pub inline fn write(edit bytes: [u8], edit at: Int, number: u64, width: Width) {
  require number <= low_bits[8 * width]
  claim at == old at + width and 0 <= old at <= bytes.size - 8
  claim bytes[..old at] == (old bytes)[..old at]
  claim number_at(bytes, old at, width) == number

  bytes.store_le64(at, number)
  at += width
}

// Reads a number that `write` wrote. Eight bytes have to be left, whatever its width.
pub inline fn read(bytes: [u8], at: Int, width: Width) -> u64 {
  claim result == number_at(bytes, at, width) by { low_bytes(bytes, at, width) }

  bytes.load_le64(at) & low_bits[8 * width]
}

// The masks that have their lowest 0 to 64 bits set.
const low_bits = mask_table((count, bit) => bit < count)

// Makes a mask for each number from 0 to 64.
fn mask_table(has_bit: fn(Int, Int) -> Bool) -> [u64; mask_words + 1] {
  var entries = [u64(0); mask_words + 1]
  for number in 0..=mask_words {
    entries[number] = masks.bitmask_x64(bit => has_bit(number, bit))
  }

  entries
}

// An encoding of `size` bytes, and then up to eight more, so that it can be read eight at a time.
pub data Encoded { size: Int, bytes: List<u8> }

// A borrowed Encoded, which may have more padding. Its bytes always come from one of this package's
// encoders and never from a caller, so a scan doesn't validate them.
pub data Stored { size: Int, bytes: [u8] }

pub fn Encoded.stored(self) -> Stored { Stored { size: @size, bytes: @bytes } }

// Whether this is the same encoding, with any number of zeros after it.
pub spec fn Stored.pads(self, other: Stored) -> Bool {
  @size == other.size
    and other.bytes.is_prefix_of(@bytes)
    and every at in other.bytes.size..@bytes.size { @bytes[at] == 0 }
}

// Pads an encoding with the one number that's needed to start reading it.
pub fn with_trailer(take bytes: List<u8>, trailer: Int) -> Encoded {
  claim (old bytes).is_prefix_of(result.bytes)
  claim if trailer >= 0 { result.stored().has_trailer(trailer) }
  claim result.size == (old bytes).size

  size = bytes.size
  bytes.put_le_i64(trailer)
  Encoded { size, bytes }
}

pub spec fn Stored.has_trailer(self, trailer: Int) -> Bool {
  0 <= @size <= @bytes.size - 8 and @bytes.load_le64(@size) == trailer
}

pub inline fn Stored.trailer(self) -> Int { Int(@bytes.load_le64(@size)) }

// Clears the bits outside from..to. Either end may lie outside the mask.
pub inline fn keep_between(mask: u64, from: Int, to: Int) -> u64 {
  claim every bit in 0..64 {
    ((result >> bit) & 1 == 1) == ((mask >> bit) & 1 == 1 and from <= bit < to)
  }

  claim marked(result) == between(marked(mask), from, to) by {
    marked_between(mask, result, from, to)
  }

  mask & low_bits[to.clamp(0, mask_words)] & ~low_bits[from.clamp(0, mask_words)]
}

// Moves a mask's bits up, or down if the distance is negative, and loses those that leave it.
pub inline fn moved(mask: u64, distance: Int) -> u64 {
  claim every bit in 0..64 { has_bit(result, bit) == has_bit(mask, bit - distance) }

  proof rotated_bits(mask, distance & 63)

  keep_between(mask.rotate_left(distance & 63), distance, min(distance, 0) + mask_words)
}

// Repeats a mask every `stride` bits, for the copies that start below `end`. They mustn't overlap,
// so the product has no carries, and it's meant to lose what doesn't fit.
pub inline fn tiled(mask: u64, stride: Int, end: Int) -> u64 {
  claim if stride >= 1 and mask.bit_width() <= stride and end >= 0 {
    every bit in 0..64 {
      has_bit(result, bit) == repeated(marked(mask), 0, end.ceil_div(stride), stride).has(bit)
    }
  } by {
    comb_teeth(min(stride, mask_words))

    comb_product(mask, comb(stride, end), end.ceil_div(stride), stride)
  }

  mask *% comb(stride, end)
}

inline fn comb(stride: Int, end: Int) -> u64 {
  keep_between(combs[min(stride, mask_words)], 0, end)
}

// For each stride, a mask with a bit at each of its multiples.
const combs = mask_table((stride, bit) => bit == 0 or (stride > 0 and bit % stride == 0))

// Finds the first of `count` rows whose key is at least `target`, or returns `count`. Each row
// takes `row_size` bytes and begins with its key, and the keys have to be in order.
pub inline fn search(rows: [u8], count: Int, row_size: Int, key_width: Width, target: u64) -> Int {
  spec keys = keys_of(rows, count, row_size, key_width)

  claim if count >= 0 { 0 <= result <= count }
  claim if is_ascending(keys) {
    every index in 0..count { (index < result) == (keys[index] < target) }
  }

  if count == 0 { return 0 }

  // No branch here depends on a key, since half of those would be mispredicted.
  var low = 0, left = count
  while left > 1 {
    invariant count < 0 or (0 <= low and 1 <= left and low + left <= count)
    invariant if count > 0 and is_ascending(keys) {
      (low == 0 or keys[low] < target)
        and every index in low + left..count { keys[index] >= target }
    }

    half = left / 2
    low += half * Int(read(rows, (low + half) * row_size, key_width) < target)
    left -= half
  }

  low + Int(read(rows, low * row_size, key_width) < target)
}

pub spec fn keys_of(rows: [u8], count: Int, row_size: Int, key_width: Int) -> [Int] {
  opaque

  claim result.size == max(count, 0)
  claim every index in 0..count {
    result[index] == number_at(rows, index * row_size, key_width)
  }

  range_list(0, count).map(index => number_at(rows, index * row_size, key_width))
}
