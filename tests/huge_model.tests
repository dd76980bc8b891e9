// Checks types that can't be expanded, up to the largest size, against a plain version that looks
// at one word at a time by walking down the description.

import ptrmap { Layout, Registry }
import random { Rng }

// The numbers in a shape are the positions of earlier samples.
type Shape = reference | plain | array(Int) | record(List<Int>)
data Sample { layout: Layout, words: Int, shape: Shape }

fn holds_reference(samples: [Sample], sample: Sample, word: Int) -> Bool {
  if not 0 <= word < sample.words { return false }
  match sample.shape {
    :reference => true
    :plain => false
    :array(element) => holds_reference(samples, samples[element], word % samples[element].words)
    :record(fields) => {
      var left = word
      for field in fields {
        if left < samples[field].words { return holds_reference(samples, samples[field], left) }
        left -= samples[field].words
      }

      false
    }
  }
}

// Returns a random type that's made of recent ones, or none if it would be too large.
fn next_sample(edit types: Registry, samples: [Sample], edit rng: Rng) -> Sample? {
  most_words = Int.max_value() / types.word_size
  parts = List.filled_by(1 + rng.below(6), _ => {
    if rng.below(3) == 0 { rng.below(3) } else { samples.size - 1 - rng.below(3) }
  })

  if parts is [element] {
    most = most_words / samples[element].words
    count = if rng.below(8) == 0 { most } else { min(most, 1 + rng.below(1 << rng.below(20))) }
    layout = types.array(samples[element].layout, count)
    return Sample { layout, words: count * samples[element].words, shape: :array(element) }
  }

  words = parts.sum(part => i128(samples[part].words))
  if words > most_words { return none }
  layout = types.record(parts.map(part => samples[part].layout))
  Sample { layout, words: Int(words), shape: :record(parts) }
}

test "a window into a huge type has the plain version's references" (seed: u64, is_narrow: Bool) {
  word = if is_narrow { 1 } else { 8 }
  var types = Registry.new(word), rng = random.new(seed)
  var samples: List<Sample> = [
    Sample { layout: types.scalar(word, word), words: 1, shape: :plain },
    Sample { layout: types.scalar(70 * word, word), words: 70, shape: :plain },
    Sample { layout: types.reference(), words: 1, shape: :reference },
  ]

  for _ in 0..40 {
    sample = next_sample(edit types, samples, edit rng) else continue
    samples.push(sample)
    map = types.map_of(sample.layout)
    length = min(100, sample.words)
    for from in [0, rng.below(sample.words - length + 1), sample.words - length] {
      words =
        List.filled_by(length, i => from + i).filter(at => holds_reference(samples, sample, at))
      expect map.references(from * word, (from + length) * word) == words.map(at => at * word)
    }
  }
}
