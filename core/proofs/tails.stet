// Lemmas about the copies of an open array's element.

part of tails

// What follows from a tail's numbers, at any length.
pub proof fn tail_shape(tail: Tail, length: Int) {
  spec (words, word_size) = (tail.words(length), tail.element.word_size())

  require length >= 0

  claim is_ascending(words) and words.size == length * tail.extent.count
  claim every word in words { word >= tail.start }
  claim (length <= tail.longest) == lie_in(words, 0, Int.max_value() / word_size)

  if length == 0 { return }
  positions.repeated_ascending(tail.element.words(), Int(tail.start), length, tail.stride)
}

proof fn cut_to_the_ends(tail: Tail, length: Int, from: Int, to: Int, first: Int, end: Int) {
  spec words = tail.words(length)

  require length >= 1, first == max(from, Int(tail.start))
  require end == min(to, tail.start + (length - 1) * tail.stride + tail.extent.last_word + 1)

  claim words.size > 0 and words[0] <= first and end <= words[words.size - 1] + 1
  claim between(words, from, to) == between(words, first, end)
  claim if first >= end { between(words, from, to) == [] }

  tail_shape(tail, length)
  positions.repeated_ends(tail.element.words(), Int(tail.start), length, tail.stride)
  positions.between_alike(words, from, to, first, end)
}

// A scan loses nothing by starting at a copy that begins before its range, or stopping at one
// after.
proof fn copies_outside(tail: Tail, length: Int, number: Int, from: Int, to: Int) {
  spec (before, cut) = (tail.words(number), tail.start + number * tail.stride)

  require 0 <= number <= length

  claim if cut <= from { between(before, from, to) == [] }
  claim if cut >= to {
    between(before, from, to) == between(tail.words(length), from, to)
  }

  rest = length - number
  positions.repeated_split(tail.element.words(), Int(tail.start), number, rest, tail.stride)
  if cut >= to {
    positions.between_none(repeated(tail.element.words(), cut, rest, tail.stride), from, to)
  }
}

proof fn copies_inside(tail: Tail, first: Int, number: Int, last: Int, from: Int, to: Int) {
  spec start = tail.start + number * tail.stride
  spec copies = repeated(tail.element.words(), start, last - number, tail.stride)

  require first < number < last
  require from <= tail.start + (first + 1) * tail.stride, tail.start + last * tail.stride <= to

  claim between(copies, from, to) == copies

  positions.repeated_bounds(tail.element.words(), start, last - number, tail.stride)
}

proof fn more_copies(tail: Tail, number: Int, more: Int, from: Int, to: Int, word_size: Int) {
  spec before = between(tail.words(number), from, to)
  spec added = between(
    repeated(tail.element.words(), tail.start + number * tail.stride, more, tail.stride),
    from,
    to,
  )

  require number >= 0, more >= 0

  claim scaled(between(tail.words(number + more), from, to), word_size)
    == scaled(before, word_size) + scaled(added, word_size)

  positions.repeated_split(tail.element.words(), Int(tail.start), number, more, tail.stride)
}

pub proof fn longest_fits(tail: Tail, length: Int) {
  spec word_size = tail.element.word_size()

  require length >= 0

  claim (length <= tail.longest) == every offset in scaled(tail.words(length), word_size) {
    offset + word_size <= Int.max_value()
  }

  words = tail.words(length)
  prove every at in 0..words.size {
    (words[at] < Int.max_value() / word_size)
      == (scaled(words, word_size)[at] + word_size <= Int.max_value())
  }
}
