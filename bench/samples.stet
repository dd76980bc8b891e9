// What the benchmarks have in common.

import ptrmap { Layout, Registry }
import random { Rng }

// A record of `count` references, with up to `most_words` of other data before each.
pub fn irregular(edit types: Registry, count: Int, most_words: Int, edit rng: Rng) -> Layout {
  var fields = List<Layout>()
  for _ in 0..count {
    fields.extend([types.scalar(8 * rng.below(most_words + 1), 8), types.reference()])
  }

  types.record(fields)
}

// The same, with gaps that don't depend on what the benchmark has drawn before.
pub fn seeded_irregular(edit types: Registry, count: Int, most_words: Int) -> Layout {
  var rng = random.new(1)
  irregular(edit types, count, most_words, edit rng)
}
