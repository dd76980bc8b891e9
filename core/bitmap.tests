import random

fn bitmap_of(words: [Int]) -> Encoded {
  encode(words.max() else 0, from => {
    words.sum(word => if from <= word < from + 64 { u64(1) << (word - from) } else { u64(0) })
  })
}

test "the format, worked by hand" {
  expect bitmap_of([0, 2, 7]) == Encoded { size: 1, bytes: [0b1000_0101, 0, 0, 0, 0, 0, 0, 0] }
  expect bitmap_of([1, 16]) == Encoded { size: 3, bytes: [0b10, 0, 0b1, 0, 0, 0, 0, 0] }
}

test "a scan finds the marked words in its range" (marked: Set<u8>, from: u8, length: u8) {
  words = marked.map(word => Int(word)).sorted()
  to = Int(from) + length
  var found = List<Int>()
  marks = bitmap_of(words)
  if from < to {
    scan(marks.bytes, marks.size, from, to, 0, word => found.push(word))
  }

  expect found == words.filter(word => from <= word < to)
}

test "a long scan crosses batches and sections" (seed: u64, from: u16, length: u16) {
  var rng = random.new(seed)
  marks = encode(300 * 64 - 1, _ => [0, u64.max_value(), rng.next()][rng.below(3)])
  (first, end) = (Int(from) / 4, Int(from) / 4 + length + 1)
  for shift in [Shift(2), Shift(3)] {
    var found = List<Int>(), expected = List<Int>()
    scan(marks.bytes, marks.size, first, end, shift, offset => found.push(offset))
    for word in first..min(end, 8 * marks.bytes.size) {
      if (marks.bytes[word / 8] >> (word % 8)) & 1 == 1 { expected.push(word << shift) }
    }

    expect found == expected
  }
}
