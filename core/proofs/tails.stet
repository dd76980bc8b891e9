// Lemmas about the copies of an open array's element.

part of tails

// What follows from a tail's numbers, at any length.
pub proof fn tail_shape(tail: Tail, length: Int) {
  spec (words, word_size) = (tail.words(length), tail.element.word_size())

  require length >= 0

  claim is_ascending(words) and words.size == length * tail.extent.count
  claim every word in words { word >= tail.start }
  claim (length <= tail.longest) == lie_in(words, 0, Int.max_value() / word_size)

  if length == 0 { return }
  positions.repeated_ascending(tail.element.words(), Int(tail.start), length, tail.stride)
}

proof fn cut_to_the_ends(tail: Tail, length: Int, from: Int, to: Int, first: Int, end: Int) {
  spec words = tail.words(length)

  require length >= 1, first == max(from, Int(tail.start))
  require end == min(to, tail.start + (length - 1) * tail.stride + tail.extent.last_word + 1)

  claim words.size > 0 and words[0] <= first and end <= words[words.size - 1] + 1
  claim between(words, from, to) == between(words, first, end)
  claim if first >= end { between(words, from, to) == [] }

  tail_shape(tail, length)
  positions.repeated_ends(tail.element.words(), Int(tail.start), length, tail.stride)
  positions.between_alike(words, from, to, first, end)
}

// A scan loses nothing by starting at a copy that begins before its range, or stopping at one
// after.
proof fn copies_outside(element: [Int], run: Row, number: Int, from: Int, to: Int) {
  spec (before, cut) =
    (repeated(element, run.skip, number, run.stride), run.skip + number * run.stride)

  require lie_in(element, 0, run.stride), run.stride >= 0, 0 <= number <= run.repeats + 1

  claim if cut <= from { between(before, from, to) == [] }
  claim if cut >= to {
    between(before, from, to)
      == between(repeated(element, run.skip, run.repeats + 1, run.stride), from, to)
  }

  rest = run.repeats + 1 - number
  positions.repeated_split(element, run.skip, number, rest, run.stride)
  if cut >= to {
    positions.between_none(repeated(element, cut, rest, run.stride), from, to)
  }
}

proof fn copies_inside(
  element: [Int],
  run: Row,
  first: Int,
  number: Int,
  last: Int,
  from: Int,
  to: Int,
) {
  spec start = run.skip + number * run.stride
  spec copies = repeated(element, start, last - number, run.stride)

  require lie_in(element, 0, run.stride), run.stride >= 0, first < number < last
  require from <= run.skip + (first + 1) * run.stride, run.skip + last * run.stride <= to

  claim between(copies, from, to) == copies

  positions.repeated_bounds(element, start, last - number, run.stride)
}

proof fn more_copies(
  element: [Int],
  run: Row,
  number: Int,
  more: Int,
  from: Int,
  to: Int,
  word_size: Int,
) {
  spec before = between(repeated(element, run.skip, number, run.stride), from, to)
  spec added =
    between(repeated(element, run.skip + number * run.stride, more, run.stride), from, to)

  require number >= 0, more >= 0

  claim scaled(between(repeated(element, run.skip, number + more, run.stride), from, to), word_size)
    == scaled(before, word_size) + scaled(added, word_size)

  positions.repeated_split(element, run.skip, number, more, run.stride)
}

pub proof fn longest_fits(tail: Tail, length: Int) {
  spec word_size = tail.element.word_size()

  require length >= 0

  claim (length <= tail.longest) == every offset in scaled(tail.words(length), word_size) {
    offset + word_size <= Int.max_value()
  }

  words = tail.words(length)
  prove every at in 0..words.size {
    (words[at] < Int.max_value() / word_size)
      == (scaled(words, word_size)[at] + word_size <= Int.max_value())
  }
}
