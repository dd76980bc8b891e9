// This file is only here for its proofs. It has the rules that take several calls, and one that
// depends on the closure that's passed.

import ./core/positions { is_ascending }
import ./ptrmap { Layout, OpenMap, PointerMap, Problem, Registry, SizedMap }

// A scan doesn't touch the heap unless its visitor does, so a collector can run one at any time.
pub fn count_between(map: PointerMap, from: Int, to: Int) -> Int {
  claim never allocates

  var count = 0
  map.each(from, to, _ => count += 1)
  count
}

// Two types share a map only if their references are in the same places. A third is mapped in
// between, to stand for whatever else the registry is asked.
pub fn is_shared(edit types: Registry, first: Layout, other: Layout, second: Layout) -> Bool
    fails Problem {
  claim if succeeds and result { types.offsets(first) == types.offsets(second) }

  first_map = types.map_of(first)
  _ = types.map_of(other)
  types.map_of(second).id == first_map.id
}

// A collector is never sent outside an object or into the middle of a word, never sees a reference
// twice, and never misses one.
pub fn queried(edit types: Registry, layout: Layout, from: Int, to: Int) -> List<Int>
    fails Problem {
  claim succeeds == ((old types).knows(layout) and not (old types).needs_length(layout))
  claim if succeeds { is_ascending(result) }
  claim if succeeds {
    every offset in result {
      0 <= offset <= layout.size - types.word_size and offset % types.word_size == 0
    }
  }

  claim if succeeds {
    every offset: Int {
      result.has(offset) == (from <= offset < to and (old types).offsets(layout).has(offset))
    }
  }

  proof if types.knows(layout) { ptrmap.offsets_are_safe(types, layout) }
  types.map_of(layout).references(from, to)
}

// Giving a length stores nothing, and nor does the scan that follows.
pub fn count_at_length(map: OpenMap, length: Int, from: Int, to: Int) -> Int fails Problem {
  claim never allocates

  var count = 0
  map.at_length(length).each(from, to, _ => count += 1)
  count
}

// Two types, open or fixed, share a map only if their references are the same at every length.
pub fn is_shared_at_every_length(
  edit types: Registry,
  first: Layout,
  other: Layout,
  second: Layout,
) -> Bool fails Problem {
  claim if succeeds and result {
    every length: Int {
      types.offsets_at(first, length) == types.offsets_at(second, length)
    }
  }

  first_map = types.open_map_of(first)
  _ = types.open_map_of(other)
  types.open_map_of(second).id == first_map.id
}

// The two kinds of map have one series of ids.
pub fn is_shared_with_fixed(edit types: Registry, fixed: Layout, open: Layout) -> Bool
    fails Problem {
  claim if succeeds and result {
    every length: Int { types.offsets_at(open, length) == types.offsets(fixed) }
  }

  fixed_map = types.map_of(fixed)
  types.open_map_of(open).id == fixed_map.id
}

// Any object that could be allocated can be scanned. Its collector is never sent outside it or into
// the middle of a word, never sees a reference twice, and never misses one.
pub fn queried_at_length(
  edit types: Registry,
  layout: Layout,
  length: Int,
  from: Int,
  to: Int,
) -> (Int, List<Int>)? fails Problem {
  claim if (old types).knows(layout) { succeeds }
  claim if succeeds and result is some((size, offsets)) {
    is_ascending(offsets) and every offset in offsets {
      0 <= offset <= size - types.word_size and offset % types.word_size == 0
    }
  }

  claim if succeeds and result is some((_, offsets)) {
    every offset: Int {
      offsets.has(offset)
        == (from <= offset < to and (old types).offsets_at(layout, length).has(offset))
    }
  }

  size = layout.size_at(length) catch _ { return none }
  proof if types.knows(layout) { ptrmap.offsets_at_are_safe(types, layout, length, size) }
  map = types.open_map_of(layout)
  (size, map.at_length(length).references(from, to))
}

// Giving a size stores nothing, and nor does the scan that follows.
pub fn count_at_size(map: SizedMap, size: Int, from: Int, to: Int) -> Int fails Problem {
  claim never allocates

  var count = 0
  map.at_size(size).each(from, to, _ => count += 1)
  count
}

// Whether two objects of a type can have this size, and different references.
spec fn is_ambiguous(types: Registry, layout: Layout, size: Int) -> Bool {
  any length: Int {
    any other: Int {
      layout.has_size_at(length, size)
        and layout.has_size_at(other, size)
        and types.offsets_at(layout, length) != types.offsets_at(layout, other)
    }
  }
}

// A size is scanned just if its type can have it, and it says where the references are. Whatever
// length the object was allocated with, the collector gets just its references. It's never sent
// past that size or into the middle of a word, and never sees a reference twice.
pub fn queried_at_size(
  edit types: Registry,
  layout: Layout,
  size: Int,
  from: Int,
  to: Int,
) -> List<Int> fails Problem {
  claim succeeds
    == ((old types).knows(layout)
      and layout.has_size(size)
      and not is_ambiguous(old types, layout, size))
  claim if succeeds {
    is_ascending(result) and every offset in result {
      0 <= offset <= size - types.word_size and offset % types.word_size == 0
    }
  }

  claim if succeeds {
    every length: Int {
      if layout.has_size_at(length, size) {
        result == (old types).offsets_at(layout, length).filter(offset => from <= offset < to)
      }
    }
  }

  proof ptrmap.greatest_length(layout, size)
  proof if types.knows(layout) and layout.has_size(size) {
    ptrmap.offsets_at_are_safe(types, layout, layout.elements_in(size), size)
  }

  map = types.sized_map_of(layout)
  prove map.is_ambiguous(size) == is_ambiguous(old types, layout, size)
  map.at_size(size).references(from, to)
}
