fn bitmap_of(words: [Int]) -> Encoded {
  encode(words.max() else 0, from => {
    words.sum(word => if from <= word < from + 64 { u64(1) << (word - from) } else { u64(0) })
  })
}

test "the format, worked by hand" {
  expect bitmap_of([0, 2, 7]) == Encoded { size: 1, bytes: [0b1000_0101, 0, 0, 0, 0, 0, 0, 0] }
  expect bitmap_of([1, 16]) == Encoded { size: 3, bytes: [0b10, 0, 0b1, 0, 0, 0, 0, 0] }
}

test "a scan finds the marked words in its range" (marked: Set<u8>, from: u8, length: u8) {
  words = marked.map(word => Int(word)).sorted()
  to = Int(from) + length
  var found = List<Int>()
  marks = bitmap_of(words)
  scan(marks.bytes, marks.size, from, to, word => found.push(word))
  expect found == words.filter(word => from <= word < to)
}
