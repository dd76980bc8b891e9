fn bitmap_of(words: [Int]) -> Bitmap {
  var bitmap = Bitmap.new(words.max() else 0)
  for word in words { bitmap.mark(word) }
  bitmap
}

test "the format, worked by hand" {
  expect bitmap_of([0, 2, 7]).bytes == [0b1000_0101]
  expect bitmap_of([1, 16]).bytes == [0b10, 0, 0b1]
}

test "a scan finds the marked words in its range" (marked: Set<u8>, from: u8, length: u8) {
  words = marked.map(word => Int(word)).sorted()
  to = Int(from) + length
  var found = List<Int>()
  bitmap_of(words).scan(from, to, word => found.push(word))
  expect found == words.filter(word => from <= word < to)
}
