// Maps that are given an object's size in bytes before they're scanned.

part of ptrmap

// One type's map and its sizes. Types of different sizes can share a map, so a scan by size needs
// both. Only `sized_map_of` can put them together, so they're always of the same type.
pub type SizedMap { pub readonly open_map: OpenMap, pub readonly layout: Layout }
  claim @open_map.stays_inside(@layout)

// Whether each reference is a whole word inside an object of this layout, at every length.
spec fn OpenMap.stays_inside(self, layout: Layout) -> Bool {
  every length: Int {
    length < 0 or every offset in @offsets_at(length) {
      0 <= offset <= layout.object_size(length) - @word_size()
    }
  }
}

// Returns what's needed to scan a layout's objects by their size. Its map is the one that
// `open_map_of` gives.
pub fn Registry.sized_map_of(edit self, layout: Layout) -> SizedMap fails Problem {
  claim fails == not (old self).knows(layout)
  claim if succeeds {
    result.layout == layout
      and @issued_open(result.open_map)
      and result.open_map.word_size() == @word_size
  }

  claim if succeeds {
    every length: Int {
      result.open_map.offsets_at(length) == (old self).offsets_at(layout, length)
    }
  }

  open_map = @open_map_of(layout)
  proof own_map_stays_inside(old self, layout, open_map)
  SizedMap { open_map, layout }
}

// Returns the map of an object of this whole size, with as many elements as fit in it. It fails if
// the type has that size at no length.
pub inline fn SizedMap.at_size(self, size: Int) -> ObjectMap fails Problem {
  claim fails == not @layout.has_size(size)
  claim (fails :impossible_size) == not @layout.has_size(size)
  claim if succeeds {
    result.offsets() == @open_map.offsets_at(@layout.elements_in(size))
      and result.count == result.offsets().size
  }

  // Whatever length the object was allocated with, these are just its references.
  claim if succeeds {
    every length: Int {
      if length >= 0 and @layout.object_size(length) == size {
        result.offsets() == @open_map.offsets_at(length)
      }
    }
  }

  // Whatever it's passed, a collector is never sent outside the object.
  claim if succeeds {
    every offset in result.offsets() { 0 <= offset <= size - @open_map.word_size() }
  }

  proof greatest_length(@layout, size)
  length = @layout.length_in(size) else fail :impossible_size
  @open_map.at_length(length)
}
