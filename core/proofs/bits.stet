// Lemmas about masks and packed numbers.

part of bits

proof fn marked_between(mask: u64, kept: u64, from: Int, to: Int) {
  require every bit in 0..64 {
    has_bit(kept, bit) == (has_bit(mask, bit) and from <= bit < to)
  }

  claim marked(kept) == between(marked(mask), from, to)

  positions.between_members(marked(mask), from, to)
  positions.same_members(marked(kept), between(marked(mask), from, to))
}

// Masks that don't interleave can be merged.
pub proof fn marked_or(low: u64, high: u64) {
  require is_ascending(marked(low) + marked(high))
  claim marked(low | high) == marked(low) + marked(high)

  positions.same_members(marked(low | high), marked(low) + marked(high))
}

pub proof fn marked_shifted(mask: u64, distance: Int) {
  require 0 <= distance < 64, distance + mask.bit_width() <= 64
  claim marked(mask <<% distance) == shifted(marked(mask), distance)

  prove every bit in 0..64 {
    if has_bit(mask, bit) { bit < mask.bit_width() }
  }

  positions.shifted_members(marked(mask), distance)
  positions.same_members(marked(mask <<% distance), shifted(marked(mask), distance))
}

proof fn rotated_bits(mask: u64, turn: Int) {
  require 0 <= turn < 64
  claim every bit in 0..64 {
    has_bit(mask.rotate_left(turn), bit)
      == has_bit(mask, if bit < turn { bit - turn + 64 } else { bit - turn })
  } by bits
}

proof fn comb_teeth(stride: Int) {
  require 1 <= stride <= 64
  claim every bit in 0..64 { has_bit(combs[stride], bit) == (bit % stride == 0) } by bits
}

// The product that `tiled` takes has one more copy of the mask for each tooth of the comb.
proof fn comb_product(mask: u64, teeth: u64, count: Int, stride: Int) {
  require count >= 0, stride >= 1, mask.bit_width() <= stride
  require every bit in 0..64 {
    has_bit(teeth, bit) == (bit % stride == 0 and bit < count * stride)
  }

  decreases count
  claim every bit in 0..64 {
    has_bit(mask *% teeth, bit) == repeated(marked(mask), 0, count, stride).has(bit)
  }

  claim every bit in 0..64 {
    if has_bit(mask *% teeth, bit) { bit < count * stride }
  }

  if count == 0 {
    prove teeth == 0 or has_bit(teeth, teeth.bit_width() - 1)
    return
  }

  last = (count - 1) * stride
  positions.shifted_members(marked(mask), last)
  if last >= 64 {
    comb_product(mask, teeth, count - 1, stride)
    return
  }

  prove last % stride == 0
  prove every bit in last + 1..last + stride { bit % stride == bit - last }
  rest = teeth & ~(u64(1) <<% last)
  prove every bit in 0..64 { has_bit(rest, bit) == (has_bit(teeth, bit) and bit != last) }
  comb_product(mask, rest, count - 1, stride)
  one_more_tooth(mask, teeth, last)
  (before, added) = (mask *% rest, mask <<% last)
  prove every bit in 0..64 { has_bit(added, bit) == has_bit(mask, bit - last) }
  prove every bit in 0..64 {
    if has_bit(mask, bit) { bit < mask.bit_width() }
  }

  sum_without_carries(before, added)
}

// Tiling loses nothing if the last copy fits.
pub proof fn whole_tiles(mask: u64, whole: u64, count: Int, stride: Int) {
  spec copies = repeated(marked(mask), 0, count, stride)

  require mask & 1 == 1,
    mask.bit_width() <= stride,
    count >= 1,
    (count - 1) * stride + mask.bit_width() <= 64
  require every bit in 0..64 { has_bit(whole, bit) == copies.has(bit) }

  claim marked(whole) == copies and whole & 1 == 1

  positions.marked_ends(mask)
  positions.repeated_ends(marked(mask), 0, count, stride)
  positions.repeated_ascending(marked(mask), 0, count, stride)
  positions.same_members(marked(whole), copies)
}

proof fn one_more_tooth(mask: u64, teeth: u64, bit: Int) {
  require 0 <= bit < 64, has_bit(teeth, bit)
  claim mask *% teeth == (mask *% (teeth & ~(u64(1) <<% bit))) +% (mask <<% bit)

  tooth = u64(1) <<% bit
  rest = teeth & ~tooth
  prove teeth == rest + tooth by bits
  prove mask *% tooth == mask <<% bit
}

proof fn sum_without_carries(a: u64, b: u64) {
  require every bit in 0..64 { not (has_bit(a, bit) and has_bit(b, bit)) }
  claim every bit in 0..64 { has_bit(a +% b, bit) == (has_bit(a, bit) or has_bit(b, bit)) }

  top = (a & b).bit_width() - 1
  prove a & b == 0 or (has_bit(a, top) and has_bit(b, top)) by bits
}

// Only the bytes within its width count toward a number that's read eight at a time.
proof fn low_bytes(bytes: [u8], at: Int, width: Width) {
  require 0 <= at, at + 8 <= bytes.size
  claim bytes.load_le64(at) & low_bits[8 * width] == number_at(bytes, at, width)
}

pub proof fn same_number(a: [u8], a_at: Int, b: [u8], b_at: Int, width: Int) {
  require 0 <= a_at <= a.size - width, 0 <= b_at <= b.size - width
  require every at in a_at..a_at + width { a[at] == b[at - a_at + b_at] }
  decreases max(width, 0)
  claim number_at(a, a_at, width) == number_at(b, b_at, width)

  if width > 0 { same_number(a, a_at + 1, b, b_at + 1, width - 1) }
}
