// Lemmas about lists of positions.

part of positions

pub proof fn same_members(a: [Int], b: [Int]) {
  require is_ascending(a), is_ascending(b)
  require every position in a { b.has(position) }
  require every position in b { a.has(position) }
  claim a == b
}

pub proof fn ascending_join(a: [Int], b: [Int]) {
  claim is_ascending(a + b)
    == (is_ascending(a)
      and is_ascending(b)
      and (a.size == 0 or b.size == 0 or a[a.size - 1] < b[0]))
}

pub proof fn shifted_join(a: [Int], b: [Int], distance: Int) {
  claim shifted(a + b, distance) == shifted(a, distance) + shifted(b, distance)
}

pub proof fn shifted_members(positions: [Int], distance: Int) {
  claim every position in -(1 << 65)..1 << 65 {
    shifted(positions, distance).has(position) == positions.has(position - distance)
  }

  claim is_ascending(shifted(positions, distance)) == is_ascending(positions)
}

pub proof fn shifted_twice(positions: [Int], first: Int, second: Int) {
  claim shifted(shifted(positions, first), second) == shifted(positions, first + second)
}

pub proof fn scaled_join(a: [Int], b: [Int], word_size: Int) {
  claim scaled(a + b, word_size) == scaled(a, word_size) + scaled(b, word_size)
}

pub proof fn between_all(positions: [Int], from: Int, to: Int) {
  require lie_in(positions, from, to)
  claim between(positions, from, to) == positions
}

pub proof fn between_none(positions: [Int], from: Int, to: Int) {
  require every position in positions { not from <= position < to }
  claim between(positions, from, to) == []
}

pub proof fn between_alike(positions: [Int], from: Int, to: Int, first: Int, end: Int) {
  require every position in positions { (from <= position < to) == (first <= position < end) }
  claim between(positions, from, to) == between(positions, first, end)

  if positions.size > 0 {
    between_alike(positions[..positions.size - 1], from, to, first, end)
  }
}

pub proof fn between_members(positions: [Int], from: Int, to: Int) {
  claim every position in between(positions, from, to) {
    from <= position < to and positions.has(position)
  }

  claim every position in positions {
    if from <= position < to { between(positions, from, to).has(position) }
  }

  claim if is_ascending(positions) { is_ascending(between(positions, from, to)) }
}

pub proof fn between_shifted(positions: [Int], distance: Int, from: Int, to: Int) {
  claim between(shifted(positions, distance), from, to)
    == shifted(between(positions, from - distance, to - distance), distance)

  if positions.last() is some(last) {
    rest = positions[..positions.size - 1]
    between_shifted(rest, distance, from, to)
    shifted_join(rest, [last], distance)
  }
}

// Ranges that meet can be listed one after the other.
pub proof fn between_split(positions: [Int], from: Int, middle: Int, to: Int) {
  require is_ascending(positions), from <= middle <= to
  claim between(positions, from, to)
    == between(positions, from, middle) + between(positions, middle, to)

  (low, high) = (between(positions, from, middle), between(positions, middle, to))
  between_members(positions, from, middle)
  between_members(positions, middle, to)
  between_members(positions, from, to)
  ascending_join(low, high)
}

pub proof fn between_slice(positions: [Int], first: Int, end: Int, from: Int, to: Int) {
  require 0 <= first <= end <= positions.size
  require every at in 0..positions.size { (first <= at < end) == (from <= positions[at] < to) }
  claim between(positions, from, to) == positions[first..end]

  prove positions == positions[..first] + positions[first..end] + positions[end..]

  between_all(positions[first..end], from, to)
}

pub proof fn repeated_once(element: [Int], start: Int, stride: Int) {
  claim repeated(element, start, 1, stride) == shifted(element, start)
}

pub proof fn repeated_nothing(start: Int, count: Int, stride: Int) {
  claim repeated([], start, count, stride) == []

  if count > 0 { repeated_nothing(start, count - 1, stride) }
}

pub proof fn repeated_split(element: [Int], start: Int, first: Int, rest: Int, stride: Int) {
  require first >= 0, rest >= 0
  claim repeated(element, start, first + rest, stride)
    == repeated(element, start, first, stride)
      + repeated(element, start + first * stride, rest, stride)

  if rest > 0 { repeated_split(element, start, first, rest - 1, stride) }
}

pub proof fn repeated_prefix(element: [Int], fewer: Int, count: Int, stride: Int) {
  spec whole = repeated(element, 0, count, stride)

  require 0 <= fewer <= count

  claim 0 <= fewer * element.size <= whole.size
    and whole[..fewer * element.size] == repeated(element, 0, fewer, stride)

  repeated_size(element, fewer, stride)
}

proof fn repeated_size(element: [Int], count: Int, stride: Int) {
  require count >= 0
  claim repeated(element, 0, count, stride).size == count * element.size
}

pub proof fn repeated_shifted(element: [Int], start: Int, count: Int, stride: Int, distance: Int) {
  claim shifted(repeated(element, start, count, stride), distance)
    == repeated(element, start + distance, count, stride)
  claim repeated(shifted(element, distance), start, count, stride)
    == repeated(element, start + distance, count, stride)

  if count > 0 {
    last = start + (count - 1) * stride
    repeated_shifted(element, start, count - 1, stride, distance)
    shifted_join(repeated(element, start, count - 1, stride), shifted(element, last), distance)
  }
}

// An array of arrays is one long array, if nothing lies between them.
pub proof fn repeated_twice(element: [Int], start: Int, inner: Int, outer: Int, stride: Int) {
  require inner >= 0, outer >= 0
  claim repeated(repeated(element, 0, inner, stride), start, outer, inner * stride)
    == repeated(element, start, outer * inner, stride)

  if outer > 0 {
    repeated_twice(element, start, inner, outer - 1, stride)
    repeated_shifted(element, 0, inner, stride, start + (outer - 1) * (inner * stride))
    repeated_split(element, start, (outer - 1) * inner, inner, stride)
  }
}

pub proof fn repeated_ends(element: [Int], start: Int, count: Int, stride: Int) {
  spec whole = repeated(element, start, count, stride)

  require count >= 1, element.size >= 1

  claim whole.size == count * element.size and whole.size >= 1
  claim whole[0] == start + element[0]
  claim whole[whole.size - 1] == start + (count - 1) * stride + element[element.size - 1]

  if count > 1 { repeated_ends(element, start, count - 1, stride) }
}

// An array is in order just if its first element is, and ends before the second begins.
pub proof fn repeated_ascending(element: [Int], start: Int, count: Int, stride: Int) {
  require count >= 1, element.size >= 1
  claim is_ascending(repeated(element, start, count, stride))
    == (is_ascending(element) and (count == 1 or element[element.size - 1] < element[0] + stride))

  if count > 1 { repeated_ascending(element, start, count - 1, stride) }
}

// Positions in order have room for no more than one in each place.
proof fn spread_out(positions: [Int]) {
  require is_ascending(positions), positions.size >= 1
  claim positions[positions.size - 1] - positions[0] >= positions.size - 1

  if positions.size > 1 { spread_out(positions[..positions.size - 1]) }
}

// So if there are that many, they're an array with nothing between its elements.
pub proof fn without_gaps(positions: [Int]) {
  require is_ascending(positions), positions.size >= 1
  require positions[positions.size - 1] - positions[0] == positions.size - 1
  claim positions == repeated([0], positions[0], positions.size, 1)

  if positions.size > 1 {
    spread_out(positions[..positions.size - 1])
    without_gaps(positions[..positions.size - 1])
  }
}

pub proof fn marked_rank(mask: u64, bit: Int, end: Int) {
  require has_bit(mask, bit), bit < end <= 64
  claim marked_below(mask, end).get(count_ones(mask, bit)) == bit

  if bit < end - 1 { marked_rank(mask, bit, end - 1) }
}

pub proof fn marked_ends(mask: u64) {
  spec bits = marked(mask)
  claim (bits.size == 0) == (mask == 0)
  claim if mask != 0 { bits[bits.size - 1] == mask.bit_width() - 1 }
  claim if mask & 1 == 1 { bits[0] == 0 }

  prove if mask != 0 {
    has_bit(mask, mask.bit_width() - 1) and bits.has(mask.bit_width() - 1)
  }
}

pub proof fn shown_words(mask: u64, words: [Int], from: Int, to: Int) {
  require is_ascending(words), shows(mask, words, from, to)
  require every bit in 0..64 { bit < to - from or not has_bit(mask, bit) }
  claim shifted(marked(mask), from) == between(words, from, to)

  shown = shifted(marked(mask), from)
  between_members(words, from, to)

  same_members(shown, between(words, from, to))
}

pub proof fn shows_both(mask: u64, words: [Int], other: u64, others: [Int], from: Int, to: Int) {
  require shows(mask, words, from, to), shows(other, others, from, to)
  claim shows(mask | other, words + others, from, to)
}

pub proof fn repeated_bounds(element: [Int], start: Int, count: Int, stride: Int) {
  require stride >= 0, lie_in(element, 0, stride)
  claim lie_in(repeated(element, start, count, stride), start, start + count * stride)

  if count > 0 { repeated_bounds(element, start, count - 1, stride) }
}
