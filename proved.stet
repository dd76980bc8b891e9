// This file is only here for its proofs. It has the rules that take several calls, and one that
// depends on the closure that's passed.

import ./core/positions { is_ascending }
import ./ptrmap { Layout, PointerMap, Problem, Registry }

// A scan doesn't touch the heap unless its visitor does, so a collector can run one at any time.
pub fn count_between(map: PointerMap, from: Int, to: Int) -> Int {
  claim never allocates

  var count = 0
  map.each(from, to, _ => count += 1)
  count
}

// Two types share a map only if their references are in the same places. A third is mapped in
// between, to stand for whatever else the registry is asked.
pub fn is_shared(edit types: Registry, first: Layout, other: Layout, second: Layout) -> Bool
    fails Problem {
  claim if succeeds and result { types.offsets(first) == types.offsets(second) }

  first_map = types.map_of(first)
  _ = types.map_of(other)
  types.map_of(second).id == first_map.id
}

// A collector is never sent outside an object or into the middle of a word, never sees a reference
// twice, and never misses one.
pub fn queried(edit types: Registry, layout: Layout, from: Int, to: Int) -> List<Int>
    fails Problem {
  claim succeeds == (old types).knows(layout)
  claim if succeeds { is_ascending(result) }
  claim if succeeds {
    every offset in result {
      0 <= offset <= layout.size - types.word_size and offset % types.word_size == 0
    }
  }

  claim if succeeds {
    every offset: Int {
      result.has(offset) == (from <= offset < to and (old types).offsets(layout).has(offset))
    }
  }

  proof if types.knows(layout) { ptrmap.offsets_are_safe(types, layout) }
  types.map_of(layout).references(from, to)
}
