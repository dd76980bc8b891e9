import random
import ./helpers { offsets_from }

fn bitmap_of(words: [Int]) -> Encoded {
  var marks = blank(words.max() else 0)
  for word in words { marks.add(1, word) }
  marks.finish(words.max() else 0)
}

test "the format, worked by hand" {
  expect bitmap_of([0, 2, 7]) == Encoded { size: 1, bytes: [0b1000_0101, 0, 0, 0, 0, 0, 0, 0] }
  expect bitmap_of([1, 16]) == Encoded { size: 3, bytes: [0b10, 0, 0b1, 0, 0, 0, 0, 0] }
}

test "a scan finds the marked words in its range" (marked: Set<u8>, from: u8, length: u8) {
  words = marked.map(word => Int(word)).sorted()
  to = Int(from) + length
  marks = bitmap_of(words)
  found = offsets_from((edit trail, visit) => {
    if from < to { scan(marks.stored(), from, to, 0, 0, edit trail, visit) }
  })

  expect found == words.filter(word => from <= word < to)
}

test "a long scan crosses batches and sections" (seed: u64, from: u16, length: u16) {
  var rng = random.new(seed)
  var marks = bitmap_of([300 * 64 - 1])
  for at in 0..marks.size by 8 {
    marks.bytes.store_le64(at, [0, u64.max_value(), rng.next()][rng.below(3)])
  }

  (first, end) = (Int(from) / 4, Int(from) / 4 + length + 1)
  for shift in [Shift(2), Shift(3)] {
    found = offsets_from((edit trail, visit) => {
      scan(marks.stored(), first, end, 0, shift, edit trail, visit)
    })

    var expected = List<Int>()
    for word in first..min(end, 8 * marks.bytes.size) {
      if (marks.bytes[word / 8] >> (word % 8)) & 1 == 1 { expected.push(word << shift) }
    }

    expect found == expected
  }
}

test "a window reads back the mask that was marked there" (bits_above: u64, start: u8) {
  mask = bits_above | 1
  var marks = blank(Int(start) + mask.bit_width() - 1)
  marks.add(mask, start)
  expect window(marks.bytes, start) == mask
  expect marks.bytes.sum(byte => byte.count_ones()) == mask.count_ones()
}
