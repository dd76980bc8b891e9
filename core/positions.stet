// The terms in which claims say where references lie. Every type, pattern and encoding stands for
// a plain list of positions, with each array expanded. Nothing here is compiled.

part proofs/positions

// Each position is there once, and they're in order.
pub spec fn is_ascending(positions: [Int]) -> Bool {
  every later in 0..positions.size {
    every earlier in 0..later { positions[earlier] < positions[later] }
  }
}

pub spec fn lie_in(positions: [Int], from: Int, to: Int) -> Bool {
  every position in positions { from <= position < to }
}

// Those that lie in from..to, in the same order.
pub spec fn between(positions: [Int], from: Int, to: Int) -> [Int] {
  opaque
  positions.filter(position => from <= position < to)
}

pub spec fn shifted(positions: [Int], distance: Int) -> [Int] {
  opaque

  claim result.size == positions.size
  claim every at in 0..positions.size { result[at] == positions[at] + distance }

  positions.map(position => position + distance)
}

// The offsets in bytes of some words.
pub spec fn scaled(words: [Int], word_size: Int) -> [Int] {
  opaque

  claim result.size == words.size
  claim every at in 0..words.size { result[at] == words[at] * word_size }

  words.map(word => word * word_size)
}

// An array that begins at `start`, written out in full.
pub spec fn repeated(element: [Int], start: Int, count: Int, stride: Int) -> [Int] {
  if count <= 0 { return [] }
  repeated(element, start, count - 1, stride) + shifted(element, start + (count - 1) * stride)
}

// The bits that are set in a mask.
pub spec fn marked(mask: u64) -> [Int] {
  opaque

  claim is_ascending(result) and lie_in(result, 0, 64)
  claim every bit in result { has_bit(mask, bit) }
  claim every bit in 0..64 { result.has(bit) == has_bit(mask, bit) }

  marked_below(mask, 64)
}

pub spec fn marked_below(mask: u64, end: Int) -> [Int] {
  require 0 <= end <= 64
  claim is_ascending(result) and lie_in(result, 0, end)
  claim every bit in result { has_bit(mask, bit) }
  claim every bit in 0..end { result.has(bit) == has_bit(mask, bit) }
  claim result.size == count_ones(mask, end)

  if end == 0 { return [] }
  marked_below(mask, end - 1) + if has_bit(mask, end - 1) { [end - 1] } else { [] }
}

// Whether a mask's bits say which of from..to are among the words, with its lowest for `from`.
pub spec fn shows(mask: u64, words: [Int], from: Int, to: Int) -> Bool {
  every bit in 0..to - from { has_bit(mask, bit) == words.has(from + bit) }
}
