import random
import ./helpers { offsets_from }

fn bytes_of(words: [Int]) -> List<u8> {
  list = encode(words)
  copy list.bytes[..list.size]
}

test "the format, worked by hand" {
  expect bytes_of([0]) == [0]
  expect bytes_of([3, 255]) == [3, 255]
  expect bytes_of([3, 256]) == [3, 0, 0, 1]
}

type Word = Int where it >= 0

test "a scan finds the listed words in its range" (listed: Set<Word>, from: Word, to: Word) {
  words = listed.map(word => Int(word)).sorted()
  list = encode(words)
  expect list.size == size_for(words.size, words.last() else 0)

  for start in [Int(from)] + words {
    found = offsets_from((edit trail, visit) => {
      scan(list.stored(), start, to, 0, 0, edit trail, visit)
    })

    expect found == words.filter(word => start <= word < to)
  }
}

// Where the gaps are uneven, a guess misses and the search has to start again.
test "a window into a long list has its words" (seed: u64, is_even: Bool) {
  var rng = random.new(seed), words = List<Int>()
  for _ in 0..100 + rng.below(400) {
    words.push(
      (words.last() else -1) + 1 + rng.below(if is_even { 40 } else { 1 << rng.below(50) })
    )
  }

  list = encode(words)
  for from in words.map(word => max(word + 1 - rng.below(3), 0)) + [Int.max_value() - 64] {
    inside = words[
      words.partition_point(word => word < from)..words.partition_point(word => word < from + 64)
    ]
    expect window(list.stored(), from, from + 64) == inside.sum(word => u64(1) << (word - from))
  }
}
