fn bytes_of(words: [Int]) -> List<u8> {
  list = encode(words)
  copy list.bytes[..list.size]
}

test "the format, worked by hand" {
  expect bytes_of([0]) == [0]
  expect bytes_of([3, 255]) == [3, 255]
  expect bytes_of([3, 256]) == [3, 0, 0, 1]
}

type Word = Int where it >= 0

test "a scan finds the listed words in its range" (listed: Set<Word>, from: Word, to: Word) {
  words = listed.map(word => Int(word)).sorted()
  list = encode(words)
  expect list.size == size_for(words.size, words.last() else 0)

  for start in [Int(from)] + words {
    var found = List<Int>()
    scan(list.bytes, list.size, start, to, word => found.push(word))
    expect found == words.filter(word => start <= word < to)
  }
}
