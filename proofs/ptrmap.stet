// Lemmas that take what's known of words to what's claimed of offsets in bytes.

part of ptrmap

proof fn whole_words(word_size: WordSize, size: Int) {
  spec words = size >> word_size.trailing_zeros()

  require 0 <= size <= Int.max_value()

  claim word_size >= 1
    and word_size.trailing_zeros() < 63
    and word_size == 1 << word_size.trailing_zeros()
  claim words == size / word_size and size & (word_size - 1) == size % word_size
}

// A layout's references are in order, and each is a whole word inside it.
pub proof fn offsets_are_safe(types: Registry, layout: Layout) {
  require types.knows(layout)
  claim is_ascending(types.offsets(layout))
  claim every offset in types.offsets(layout) {
    0 <= offset <= layout.size - types.word_size and offset % types.word_size == 0
  }

  fixed_offsets_are_safe(types, types.head(layout))
}

proof fn fixed_offsets_are_safe(types: Registry, layout: FixedLayout) {
  spec offsets = scaled(types.patterns.words(layout.references), types.word_size)

  require is_known(types.patterns, types.word_size, layout)

  claim is_ascending(offsets)
  claim every offset in offsets {
    0 <= offset <= layout.size - types.word_size and offset % types.word_size == 0
  }

  unfold is_known(types.patterns, types.word_size, layout)
  patterns.handle_shape(types.patterns, layout.references)
}

// The same goes for an object of any length, whose array ends within `size`.
pub proof fn offsets_at_are_safe(types: Registry, layout: Layout, length: Int, size: Int) {
  require types.knows(layout), length >= 0
  require size >= layout.size, size >= layout.array_start() + length * layout.element_size()
  claim is_ascending(types.offsets_at(layout, length))
  claim every offset in types.offsets_at(layout, length) {
    0 <= offset <= size - types.word_size and offset % types.word_size == 0
  }

  known_head(types, layout)
  fixed_offsets_are_safe(types, types.head(layout))
  if types.parts(layout) is some(parts) { fixed_offsets_are_safe(types, parts.element) }
  (element, start, stride) =
    (types.element_offsets(layout), layout.array_start(), layout.element_size())
  elements_are_safe(element, start, length, stride, types.word_size)
}

proof fn own_map_stays_inside(types: Registry, layout: Layout, map: OpenMap) {
  require types.knows(layout), map.word_size() == types.word_size
  require every length: Int { map.offsets_at(length) == types.offsets_at(layout, length) }
  claim map.stays_inside(layout)

  prove every length: Int {
    length < 0 or every offset in types.offsets_at(layout, length) {
      0 <= offset <= layout.object_size(length) - types.word_size
    }
  } by {
    if length >= 0 {
      offsets_at_are_safe(types, layout, length, layout.object_size(length))
    }
  }
}

proof fn elements_are_safe(element: [Int], start: Int, count: Int, size: Int, word_size: Int) {
  spec offsets = repeated(element, start, count, size)

  require count >= 0, start >= 0, size >= 0, word_size >= 1, is_ascending(element)
  require element.size == 0 or (start % word_size == 0 and size % word_size == 0)
  require every offset in element { 0 <= offset <= size - word_size and offset % word_size == 0 }

  claim is_ascending(offsets)
  claim every offset in offsets {
    start <= offset <= start + count * size - word_size and offset % word_size == 0
  }

  if count == 0 { return }
  last = start + (count - 1) * size
  elements_are_safe(element, start, count - 1, size, word_size)
  prove every at in 0..element.size { shifted(element, last)[at] % word_size == 0 }
}

// Filling an object with as many elements as fit loses none, and doesn't change its size.
proof fn filled_up(layout: Layout, length: Int, size: Int) {
  spec most = layout.elements_in(size)

  require length >= 0, layout.object_size(length) == size

  claim size >= layout.size and most >= 0 and layout.object_size(most) == size
  claim length <= most or layout.element_size() == 0
}

// A type has a size just if it has it with as many elements as fit.
pub proof fn greatest_length(layout: Layout, size: Int) {
  spec most = layout.elements_in(size)

  claim layout.has_size(size)
    == (size >= layout.size and most >= 0 and layout.object_size(most) == size)

  prove every length: Int {
    if length >= 0 and layout.object_size(length) == size {
      size >= layout.size and most >= 0 and layout.object_size(most) == size
    }
  } by {
    filled_up(layout, length, size)
  }
}

proof fn sizes_grow(layout: Layout, shorter: Int, longer: Int) {
  require shorter <= longer
  claim layout.object_size(shorter) <= layout.object_size(longer)
}

// A size is ambiguous just if elements hold references, and its last one could be padding.
proof fn ambiguous_sizes(map: SizedMap, size: Int) {
  spec (layout, most) = (map.layout, map.layout.elements_in(size))
  spec is_shared = layout.has_size(size) and layout.has_size_at(most - 1, size)

  claim map.is_ambiguous(size) == (map.open_map.code.tail is not none and is_shared)

  tail = map.open_map.code.tail else return
  greatest_length(layout, size)
  if is_shared {
    tails.tail_shape(tail, most - 1)
    tails.tail_shape(tail, most)

    // The two lengths' references differ, since the greater has more.
    prove map.open_map.offsets_at(most - 1).size < map.open_map.offsets_at(most).size
  } else {
    prove every length: Int {
      if layout.has_size_at(length, size) { length == most }
    } by {
      sizes_grow(layout, most - 1, most)
      if length < most { sizes_grow(layout, length, most - 1) }
    }
  }
}

proof fn elements_take_room(types: Registry, layout: Layout) {
  require types.knows(layout)
  claim if types.needs_length(layout) { layout.element_size() > 0 }

  known_head(types, layout)
  element = types.element_offsets(layout)
  prove element.size == 0 or 0 <= element[0] < layout.element_size()
}

// A layout's head is a fixed layout, which stands for it at length 0.
proof fn known_head(types: Registry, layout: Layout) {
  spec head = types.head(layout)

  require types.knows(layout)

  claim is_known(types.patterns, types.word_size, head) and head.size <= layout.size
  claim if layout.is_open() {
    types.parts(layout) is some(parts)
      and types.are_parts(parts)
      and (layout.array_start(), layout.element_size()) == (head.size, parts.element.size)
      and types.needs_length(layout) == not parts.element.references.is_empty()
  }

  if types.parts(layout) is some(parts) {
    patterns.handle_shape(types.patterns, parts.element.references)
  }
}

proof fn same_at_every_length(types: Registry, layout: Layout) {
  require not types.needs_length(layout)
  claim every length: Int { types.offsets_at(layout, length) == types.offsets(layout) } by {
    positions.repeated_nothing(layout.array_start(), length, layout.element_size())
  }
}

// An element's first reference is `skip` words in, which a tail counts toward its start.
proof fn scaled_tail(
  element: [Int],
  skip: Int,
  offset: Int,
  count: Int,
  size: Int,
  word_size: Int,
) {
  spec (start, stride) = (offset / word_size + skip, size / word_size)

  require word_size >= 1, offset % word_size == 0, size % word_size == 0

  claim scaled(repeated(element, start, count, stride), word_size)
    == repeated(scaled(shifted(element, skip), word_size), offset, count, size)

  if count <= 0 { return }
  last = shifted(element, start + (count - 1) * stride)
  scaled_tail(element, skip, offset, count - 1, size, word_size)
  prove scaled(last, word_size)
    == shifted(scaled(shifted(element, skip), word_size), offset + (count - 1) * size)
}

proof fn keeps_layouts(earlier: Registry, later: Registry) {
  require later.word_size == earlier.word_size, later.patterns.keeps_routines_of(earlier.patterns)
  require every key, parts in earlier.open_parts { later.open_parts.get(key) == parts }
  claim later.keeps_layouts_of(earlier)

  still_known(earlier.patterns, later.patterns, later.word_size)
  prove every layout: Layout {
    if earlier.knows(layout) {
      later.knows(layout)
        and later.offsets(layout) == earlier.offsets(layout)
        and later.element_offsets(layout) == earlier.element_offsets(layout)
    }
  } by {
    known_head(earlier, layout)
    prove later.parts(layout) == earlier.parts(layout)
  }
}

proof fn still_known(earlier: Patterns, later: Patterns, word_size: WordSize) {
  require later.keeps_routines_of(earlier)
  claim every layout: FixedLayout {
    if is_known(earlier, word_size, layout) {
      is_known(later, word_size, layout)
        and later.words(layout.references) == earlier.words(layout.references)
    }
  } by {
    patterns.still_has(earlier, later, layout.references)
  }
}

proof fn still_right(
  earlier: Patterns,
  later: Patterns,
  fewer: Set<MapCode>,
  more: Set<MapCode>,
  word_size: Int,
) {
  require remembers_rightly(earlier, fewer, word_size),
    later.extends(earlier),
    keeps_ids(more, fewer)
  claim remembers_rightly(later, more, word_size)

  same_handles(earlier, later)
}

proof fn same_handles(earlier: Patterns, later: Patterns) {
  require later.library().extends(earlier.library())
  claim every handle: Handle {
    if earlier.has(handle) {
      later.has(handle) and later.words(handle) == earlier.words(handle)
    }
  } by {
    patterns.still_has(earlier, later, handle)
  }
}

proof fn scaled_array(element: [Int], count: Int, stride: Int, word_size: Int, size: Int) {
  require count <= 1 or element.size == 0 or size == stride * word_size
  claim scaled(repeated(element, 0, count, stride), word_size)
    == repeated(scaled(element, word_size), 0, count, size)
  claim if element.size == 0 { repeated(element, 0, count, stride) == [] }

  if count <= 0 { return }
  last = shifted(element, (count - 1) * stride)
  scaled_array(element, count - 1, stride, word_size, size)
  prove scaled(last, word_size) == shifted(scaled(element, word_size), (count - 1) * size)
}

proof fn array_fits(element: [Int], count: Int, word_size: Int, size: Int) {
  spec words = repeated(element, 0, count, size / word_size)

  require count >= 1,
    word_size >= 1,
    size >= 0,
    element.size > 0,
    is_ascending(element),
    lie_in(element, 0, size / word_size)

  claim is_ascending(words) and lie_in(words, 0, size * count / word_size)

  prove count * (size / word_size) <= size * count / word_size
}

// Whether each id that's remembered for a pattern is that of the right code for it.
spec fn remembers_rightly(made: Patterns, shared_codes: Set<MapCode>, word_size: Int) -> Bool {
  opaque

  every handle: Handle {
    every id: Size {
      if made.remembers(handle, id) {
        made.has(handle)
          and id < shared_codes.size
          and shared_codes.key_at(id).is_for(made.words(handle), word_size)
      }
    }
  }
}

spec fn keeps_ids(later: Set<MapCode>, earlier: Set<MapCode>) -> Bool {
  earlier.size <= later.size
    and every id in 0..earlier.size { later.key_at(id) == earlier.key_at(id) }
}
