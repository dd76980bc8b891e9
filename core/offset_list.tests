fn list_of(words: [Int]) -> OffsetList {
  var list = OffsetList.new(words.size, words.last() else 0)
  for index, word in words { list.set(index, word) }
  list
}

test "the format, worked by hand" {
  expect list_of([0]).bytes == [0]
  expect list_of([3, 255]).bytes == [3, 255]
  expect list_of([3, 256]).bytes == [3, 0, 0, 1]
}

type Word = Int where it >= 0

test "a scan finds the listed words in its range" (listed: Set<Word>, from: Word, to: Word) {
  words = listed.map(word => Int(word)).sorted()
  list = list_of(words)
  expect list.bytes.size == size_for(words.size, words.last() else 0)

  for start in [Int(from)] + words {
    var found = List<Int>()
    list.scan(start, to, word => found.push(word))
    expect found == words.filter(word => start <= word < to)
  }
}
