// Checks types that can't be expanded, up to the largest size, against a plain version that finds
// one word or one reference at a time by walking down the description.

import ptrmap { Layout, Registry }
import random { Rng }
import ./ranges { expect_range }
import ./samples { Word }

// The numbers in a shape are the positions of earlier samples.
type Shape = reference | plain | array(Int) | record(List<Int>)
data Sample { layout: Layout, words: Int, count: Int, shape: Shape }

fn holds_reference(samples: [Sample], sample: Sample, word: Int) -> Bool {
  if not 0 <= word < sample.words { return false }
  match sample.shape {
    :reference => true
    :plain => false
    :array(element) => holds_reference(samples, samples[element], word % samples[element].words)
    :record(fields) => {
      var left = word
      for field in fields {
        if left < samples[field].words { return holds_reference(samples, samples[field], left) }
        left -= samples[field].words
      }

      false
    }
  }
}

// Returns the word of the reference that has `number` others before it.
fn nth_reference(samples: [Sample], sample: Sample, number: Int) -> Int {
  match sample.shape {
    :reference | :plain => 0
    :array(index) => {
      element = samples[index]
      number / element.count * element.words
        + nth_reference(samples, element, number % element.count)
    }
    :record(fields) => {
      var left = number, start = 0
      for index in fields {
        field = samples[index]
        if left < field.count { return start + nth_reference(samples, field, left) }
        left -= field.count
        start += field.words
      }

      panic("a record's count is the sum of its fields'")
    }
  }
}

// Returns a random type that's made of recent ones, or none if it would be too large.
fn next_sample(edit types: Registry, samples: [Sample], edit rng: Rng) -> Sample? {
  most_words = Int.max_value() / types.word_size
  parts = List.filled_by(1 + rng.below(6), _ => {
    if rng.below(3) == 0 { rng.below(3) } else { samples.size - 1 - rng.below(3) }
  })

  if parts is [element] {
    most = most_words / samples[element].words
    count = if rng.below(8) == 0 { most } else { min(most, 1 + rng.below(1 << rng.below(20))) }
    layout = types.array(samples[element].layout, count)
    return Sample {
      layout,
      words: count * samples[element].words,
      count: count * samples[element].count,
      shape: :array(element),
    }
  }

  words = parts.sum(part => i128(samples[part].words))
  if words > most_words { return none }
  layout = types.record(parts.map(part => samples[part].layout))
  count = parts.sum(part => samples[part].count)
  Sample { layout, words: Int(words), count, shape: :record(parts) }
}

fn random_types(edit types: Registry, edit rng: Rng) -> List<Sample> {
  word = Int(types.word_size)
  var samples: List<Sample> = [
    Sample { layout: types.scalar(word, word), words: 1, count: 0, shape: :plain },
    Sample { layout: types.scalar(70 * word, word), words: 70, count: 0, shape: :plain },
    Sample { layout: types.reference(), words: 1, count: 1, shape: :reference },
  ]

  for _ in 0..40 {
    sample = next_sample(edit types, samples, edit rng) else continue
    samples.push(sample)
  }

  samples
}

test "a window into a huge type has the plain version's references" (seed: u64, word: Word) {
  var types = Registry.new(word), rng = random.new(seed)
  samples = random_types(edit types, edit rng)
  for sample in samples {
    map = types.map_of(sample.layout)
    for length in [min(64, sample.words), min(100, sample.words)] {
      for from in [0, rng.below(sample.words - length + 1), sample.words - length] {
        words =
          List.filled_by(length, i => from + i).filter(at => holds_reference(samples, sample, at))
        expect_range(map, from * word, (from + length) * word, words.map(at => at * word))
      }
    }
  }
}

test "a long range of a huge type has the plain version's references" (seed: u64, word: Word) {
  var types = Registry.new(word), rng = random.new(seed)
  samples = random_types(edit types, edit rng)
  for sample in samples {
    map = types.map_of(sample.layout)
    expect map.count == sample.count
    if sample.count == 0 { continue }

    length = min(sample.count, 1 + rng.below(1 << rng.below(14)))
    first = [0, rng.below(sample.count - length + 1), sample.count - length][rng.below(3)]
    offsets = List.filled_by(length, at => nth_reference(samples, sample, first + at) * word)
    expect_range(map, offsets[0], offsets[length - 1] + 1, offsets)
  }
}

test "a huge open type has the plain version's references, up to its longest" (
  seed: u64,
  word: Word,
) {
  var types = Registry.new(word), rng = random.new(seed)
  samples = random_types(edit types, edit rng)
  for element in samples.filter(sample => sample.count > 0) {
    header = samples[rng.below(samples.size)]
    map = types.open_map_of(types.record([header.layout, types.open_array(element.layout)]))
    expect map.size() <= types.map_of(header.layout).size() + types.map_of(element.layout).size()

    room =
      Int.max_value() / word - header.words - nth_reference(samples, element, element.count - 1)
    longest = max(room, 0).ceil_div(element.words)
    if longest < Int.max_value() { expect map.at_length(longest + 1) fails :too_large }

    object = map.at_length(longest)
    expect object.count == header.count + longest * element.count
    if object.count == 0 { continue }

    size = min(object.count, 1 + rng.below(1 << rng.below(12)))
    latest = object.count - size
    first =
      [(header.count - size / 2).clamp(0, latest), rng.below(latest + 1), latest][rng.below(3)]
    offsets = List.filled_by(size, at => {
      number = first + at - header.count
      if number < 0 { return nth_reference(samples, header, first + at) * word }
      start = header.words + number / element.count * element.words
      (start + nth_reference(samples, element, number % element.count)) * word
    })

    to = if first == latest { Int.max_value() } else { offsets[size - 1] + 1 }
    expect_range(object, offsets[0], to, offsets)
  }
}

test "a huge open type is scanned at its largest size, and at none above" (seed: u64, word: Word) {
  var types = Registry.new(word), rng = random.new(seed)
  samples = random_types(edit types, edit rng)
  for element in samples {
    header = samples[rng.below(samples.size)]
    layout = types.record([header.layout, types.open_array(element.layout)])
    map = types.sized_map_of(layout)

    length = (Int.max_value() / word - header.words) / element.words
    size = (header.words + length * element.words) * word
    expect map.at_size(size).count == header.count + length * element.count
    if size < Int.max_value() {
      for larger in [size + 1, Int.max_value()] {
        expect map.at_size(larger) fails :impossible_size
      }
    }
  }
}
