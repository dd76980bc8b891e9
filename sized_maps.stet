// Maps that are given an object's size in bytes before they're scanned.

part of ptrmap

// One type's map and its sizes. Types of different sizes can share a map, so a scan by size needs
// both. Only `sized_map_of` can put them together, so they're always of the same type.
pub type SizedMap { pub readonly open_map: OpenMap, pub readonly layout: Layout }
  claim @open_map.stays_inside(@layout)
  claim @open_map.code.tail is none or @layout.element_size() > 0

// Whether each reference is a whole word inside an object of this layout, at every length.
spec fn OpenMap.stays_inside(self, layout: Layout) -> Bool {
  every length: Int {
    length < 0 or every offset in @offsets_at(length) {
      0 <= offset <= layout.object_size(length) - @word_size()
    }
  }
}

// Returns what's needed to scan a layout's objects by their size. Its map is the one that
// `open_map_of` gives.
pub fn Registry.sized_map_of(edit self, layout: Layout) -> SizedMap fails Problem {
  claim fails == not (old self).knows(layout)
  claim if succeeds {
    result.layout == layout
      and @issued_open(result.open_map)
      and result.open_map.word_size() == @word_size
  }

  claim if succeeds {
    every length: Int {
      result.open_map.offsets_at(length) == (old self).offsets_at(layout, length)
    }
  }

  open_map = @open_map_of(layout)
  proof own_map_stays_inside(old self, layout, open_map)
  proof elements_take_room(old self, layout)
  SizedMap { open_map, layout }
}

// Whether two lengths that have this size have different references.
pub spec fn SizedMap.is_ambiguous(self, size: Int) -> Bool {
  any length: Int {
    any other: Int {
      @layout.has_size_at(length, size)
        and @layout.has_size_at(other, size)
        and @open_map.offsets_at(length) != @open_map.offsets_at(other)
    }
  }
}

// Returns the map of an object of this whole size. It fails if the type has that size at no length,
// or at two whose references differ.
pub inline fn SizedMap.at_size(self, size: Int) -> ObjectMap fails Problem {
  claim succeeds == (@layout.has_size(size) and not @is_ambiguous(size))
  claim (fails :impossible_size) == not @layout.has_size(size)
  claim (fails :ambiguous_size) == @is_ambiguous(size)
  claim if succeeds {
    result.offsets() == @open_map.offsets_at(@layout.elements_in(size))
      and result.count == result.offsets().size
  }

  // Whatever length the object was allocated with, these are just its references.
  claim if succeeds {
    every length: Int {
      if @layout.has_size_at(length, size) { result.offsets() == @open_map.offsets_at(length) }
    }
  }

  // Whatever it's passed, a collector is never sent outside the object.
  claim if succeeds {
    every offset in result.offsets() { 0 <= offset <= size - @open_map.word_size() }
  }

  proof ambiguous_sizes(self, size)
  length = @layout.length_in(size) else fail :impossible_size

  // This is the greatest length that has the size. If another has it, then the one before does.
  if @open_map.code.tail is not none and length > 0 and @layout.size_at(length - 1) == size {
    fail :ambiguous_size
  }

  @open_map.at_length(length)
}

pub spec fn Layout.has_size_at(self, length: Int, size: Int) -> Bool {
  length >= 0 and @object_size(length) == size
}

// Whether a type has this size at any length.
pub spec fn Layout.has_size(self, size: Int) -> Bool {
  opaque

  any length: Int { @has_size_at(length, size) }
}

// How many elements fit in an object of this size. It's 0 if they take no room, or there's no
// array.
pub spec fn Layout.elements_in(self, size: Int) -> Int {
  if @element_size() == 0 { 0 } else { (size - @array_start()) / @element_size() }
}

// Returns how many elements fit in an object of this size, if the type has that size at any length.
inline fn Layout.length_in(self, size: Int) -> Int? {
  claim (result is not none) == @has_size(size)
  claim if result is some(length) { length == @elements_in(size) }

  proof greatest_length(self, size)
  if size < @size { return none }
  length = match @kind() {
    :open(array) if array.element_size > 0 => (size - array.start) / array.element_size
    else => 0
  }

  // If any length has this size, then the greatest that fits does.
  size_at_length = @size_at(length) catch _ { return none }
  if size_at_length == size { length } else { none }
}
