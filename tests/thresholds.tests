// Queries on both sides of each place where a tuned scan changes course, with each size of word.

import ptrmap { Encoding, Field, Layout, Registry }
import /core/helpers { scattered }
import ./ranges { expect_range }

// A type beside the words that hold its references.
data Sample { layout: Layout, words: List<Int> }

fn registry() -> Registry { Registry.new(each(1, 4, 8, 16)) }

fn placed(edit types: Registry, words: [Int], length: Int) -> Sample {
  fields = words.map(word => Field { offset: word * types.word_size, layout: types.reference() })
  Sample { layout: types.record_at(fields, length * types.word_size, 1), words }
}

// An array that begins at the word `start`.
fn repeated(edit types: Registry, element: Sample, count: Int, start: Int = 0) -> Sample {
  stride = element.layout.size / types.word_size
  array = types.array(element.layout, count)
  Sample {
    layout: types.record([types.scalar(start * types.word_size, 1), array]),
    words: List
      .filled_by(count, at => element.words.map(word => start + at * stride + word))
      .flatten(),
  }
}

// Tries ranges that begin or end around each of the words in `edges`. Their lengths lie on both
// sides of what one mask holds, and the longest reach the next edge.
fn check_around(edit types: Registry, sample: Sample, encoding: Encoding, edges: [Int]) {
  map = types.map_of(sample.layout)
  expect map.encoding() == encoding and map.count == sample.words.size

  word = Int(types.word_size)
  var spans: List<(Int, Int)> = [(0, Int.max_value() / word)]
  for index, edge in edges {
    for at in edge - 1..=edge + 1 {
      for length in [1, 64, 65, 200] { spans.extend([(at, at + length), (at - length, at)]) }
      if edges.get(index + 1) is some(next) { spans.push((at, next + at - edge)) }
    }
  }

  offsets = sample.words.map(at => at * word)
  for (from, to) in spans {
    first = sample.words.partition_point(at => at < from)
    end = sample.words.partition_point(at => at < to)
    expect_range(map, from * word, to * word, offsets[first..end])
  }
}

// A section has 8,192 words, and a batch is full once it has over 320 references.
test "a bitmap is exact across full batches and sections" {
  var types = registry()
  solid = List.filled_by(900, at => 7800 + at)
  words =
    scattered(4000, 3).filter(at => at < 7800) + solid + scattered(5000, 3).map(at => 8700 + at)
  last = words[words.size - 1]
  sample = placed(edit types, words, last + 1)
  check_around(edit types, sample, :bitmap, [0, 7808, 7808 + 320, 8192, 8192 + 384, 16_384, last])
}

test "a bitmap is exact when it ends at a mask or a section" {
  var types = registry()
  last = each(8191, 8192, 8255, 8256)
  sample = placed(edit types, scattered(4200, 3).filter(at => at < 8190) + [last], last + 1)
  check_around(edit types, sample, :bitmap, [8000, last])
}

// It takes five dense sections to keep the bitmap smaller than the program.
test "a bitmap is exact across a section that has no references" {
  var types = registry()
  words = scattered(25_000, 3).filter(at => not 8192 <= at < 16_384)
  sample = placed(edit types, words, 1 << 20)
  check_around(edit types, sample, :bitmap, [8192, 16_384])
}

// A list of over 128 begins with a guess, which misses if most of its words are crowded together.
test "a list is exact wherever its guess lands" {
  var types = registry()
  var words = scattered(each(127, 128, 129, 2000), 400)
  words.push(words[words.size - 1] + each(1, 900, 10_000))
  sample = placed(edit types, words, 1 << 20)
  edges = List.filled_by(12, at => words[at * (words.size - 1) / 11])
  check_around(edit types, sample, :list, edges)
}

// An array of over 16 calls is replayed if its body fits in a batch, which is doubled up to 384.
test "an array is exact whether or not its body fits in a batch" {
  var types = registry()
  words = scattered(each(12, 13, 96, 97, 192, 193, 320, 350, 385), 3)
  stride = words[words.size - 1] + 2
  element = placed(edit types, words, stride)
  sample = repeated(edit types, element, 40, start: 5)
  check_around(edit types, sample, :program, [5, 5 + 17 * stride, 5 + 40 * stride])
}

// Copies are tiled if two fit in a mask, and an array of over 16 masks is replayed.
test "an array of short copies is exact whether it's tiled or replayed" {
  var types = registry()
  stride = each(3, 21, 22, 32, 33, 63, 64, 65)
  element = placed(edit types, [0, stride - 1], stride)
  sample = repeated(edit types, element, 4000 / stride)
  check_around(edit types, sample, :program, [0, 1024, 2200, 4000 / stride * stride])
}

// An array isn't replayed if its stride is 2^24 words or more, and a batch reaches 2^28 words.
test "an array is exact when its copies are too far apart for a batch" {
  var types = registry()
  stride = each((1 << 24) - 1, 1 << 24, (1 << 28) + 1, (1 << 29) + 1)
  element = placed(edit types, [0, 1, stride - 2], stride)
  sample = repeated(edit types, element, 100)
  check_around(edit types, sample, :program, [0, 33 * stride, 100 * stride])
}

// With 8-byte words, these marks are at 2, 4 and 32 GB.
test "an array is exact across the marks where offsets outgrow 32 bits" {
  var types = registry()
  mark = each(1 << 28, 1 << 29, 1 << 32)
  element = placed(edit types, [0, 1], each(3, 70))
  sample = repeated(edit types, element, 1500, start: mark - 2000)
  check_around(edit types, sample, :program, [mark - 2000, mark, mark + 2000])
}

test "a list is exact across the marks where offsets outgrow 32 bits" {
  var types = registry()
  words = scattered(300, 1 << 25)
  sample = placed(edit types, words, 1 << 34)
  edges = [1 << 28, 1 << 29, 1 << 32].map(mark => words[words.partition_point(at => at < mark)])
  check_around(edit types, sample, :list, edges)
}

test "an array is exact at the very end of the largest object" {
  var types = registry()
  (stride, end) = (each(3, 70, 1 << 50), Int.max_value() / types.word_size)
  element = placed(edit types, [0, each(1, stride - 1)], stride)
  sample = repeated(edit types, element, 500, start: end - 500 * stride)
  map = types.map_of(sample.layout)
  offsets = sample.words.map(at => at * types.word_size)
  for first in [0, 1, 500, 990, 999] {
    expect_range(map, offsets[first], Int.max_value(), offsets[first..])
  }
}

test "an open object is exact whether or not it fits in one mask" {
  var types = registry()
  (start, stride, word) = (each(1, 2, 61, 63, 64, 65), each(1, 3, 62, 63), Int(types.word_size))
  header = placed(edit types, [start - 1], start)
  element = placed(edit types, [stride - 1], stride)
  map = types.open_map_of(types.record([header.layout, types.open_array(element.layout)]))
  for length in 0..=66 / stride + 1 {
    offsets = List.filled_by(length + 1, at => (start - 1 + at * stride) * word)
    expect_range(map.at_length(length), 0, Int.max_value(), offsets)
    expect_range(map.at_length(length), offsets[0] + 1, Int.max_value(), offsets[1..])
    expect_range(map.at_length(length), 0, offsets[length], offsets[..length])
  }
}
