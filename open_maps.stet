// Maps that are given an object's length before they're scanned.

part of ptrmap

// Returns one map for all of a layout's lengths. If the references don't depend on the length, as
// in a fixed layout, it has the id that `map_of` gives.
pub fn Registry.open_map_of(edit self, layout: Layout) -> OpenMap fails Problem {
  claim fails == not (old self).knows(layout)
  claim if succeeds { @issued_open(result) and result.word_size() == @word_size }
  claim if succeeds {
    every length: Int {
      result.offsets_at(length) == (old self).offsets_at(layout, length)
    }
  }

  claim if succeeds {
    (result.code.tail is not none) == (old self).needs_length(layout)
  }

  // Each of its two parts has the smallest encoding, with the element counted from its first
  // reference.
  claim if succeeds {
    result.code.head.is_for((old self).words(layout), @word_size)
  }

  claim if succeeds and result.code.tail is some(tail) {
    tail.element.is_for(tail.element.words(), @word_size)
  }

  if not @accepts(layout) { fail :foreign_layout }
  proof known_head(self, layout)
  proof if not @needs_length(layout) { same_at_every_length(self, layout) }
  Parts { head, element } = @growing_parts(layout) else return @map_of(layout).as_open()

  head_count = @patterns.count(head.references)
  tail = Frozen.of(@tail_of(element, head.size))
  proof patterns.still_has(old @patterns, @patterns, head.references)
  code = MapCode { head: @encode(head.references), tail }
  id = @share(code)
  proof keeps_layouts(old self, self)
  OpenMap { id, head_count, code: @codes.key_at(id) }
}

// Returns a layout's parts if its references depend on its length.
inline fn Registry.growing_parts(self, layout: Layout) -> Parts? {
  proved require @knows(layout)
  claim result == if @needs_length(layout) { @parts(layout) } else { none }

  proof known_head(self, layout)
  parts = try @parts(layout)
  if parts.element.references.is_empty() { none } else { parts }
}

// Encodes an open array that begins at `offset`.
fn Registry.tail_of(edit self, element: FixedLayout, offset: Int) -> Tail {
  proved require is_known(@patterns, @word_size, element), not element.references.is_empty()
  proved require offset >= 0, offset % @word_size == 0, element.size % @word_size == 0
  claim @patterns.extends(old @patterns) and result.start >= offset / @word_size
  claim result.element.is_for(result.element.words(), @word_size)
  claim every length: Int {
    scaled(result.words(length), @word_size)
      == repeated((old self).fixed_offsets(element), offset, length, element.size)
  } by {
    scaled_tail(
      result.element.words(),
      element.references.offset,
      offset,
      length,
      element.size,
      @word_size,
    )
  }

  proof {
    whole_words(@word_size, offset)
    whole_words(@word_size, element.size)
    patterns.moved_handle(@patterns, element.references)
  }

  (references, shift) = (element.references.moved_to_start(), @shift())
  start = u64(offset >> shift) + u64(element.references.offset)
  extent = @patterns.extent(@patterns.step(references))
  Tail.new(@encode(references), extent, start, element.size >> shift, shift)
}

// Where a type's references are at every length. It can't be scanned until it's given a length.
// Like a PointerMap, it never changes and doesn't need its Registry, and copies of it share their
// bytes.
pub type OpenMap {
  pub readonly id: Int,  // This is from the same series as a PointerMap's.
  head_count: Int,
  code: MapCode,
}
  claim @code.is_sound() and @head_count == @code.head.all_offsets().size

// The offsets that a map's bytes stand for at a length.
pub spec fn OpenMap.offsets_at(self, length: Int) -> [Int] { @code.all_offsets(length) }

pub spec fn OpenMap.word_size(self) -> Int { @code.head.word_size() }

// Returns the same map as one that takes any length from 0 up, and ignores it.
pub fn PointerMap.as_open(self) -> OpenMap {
  claim result.id == @id and every length: Int { result.offsets_at(length) == @offsets() }

  OpenMap { id: @id, head_count: @count, code: MapCode { head: @code } }
}

// Returns the size of the encodings of what comes before the array, and of one element.
pub fn OpenMap.size(self) -> Int { @code.size() }

// Returns the map of one object. It fails if the length is negative, or the references wouldn't fit
// in the largest object.
pub inline fn OpenMap.at_length(self, length: Int) -> ObjectMap fails Problem {
  spec fits = every offset in @code.tail_offsets(length) {
    offset + @word_size() <= Int.max_value()
  }

  claim succeeds == (length >= 0 and fits)
  claim if succeeds {
    result.offsets() == @offsets_at(length) and result.count == @offsets_at(length).size
  }

  if length < 0 { fail :negative_count }
  var count = @head_count
  if @code.tail is some(tail) {
    proof tails.longest_fits(tail, length)
    proof tails.tail_shape(tail, length)
    if length > tail.longest { fail :too_large }
    count += length * tail.extent.count
  }

  ObjectMap { count, length, code: @code }
}

// Where one object's references are. It only borrows its OpenMap, so nothing is stored for it.
pub type ObjectMap {
  pub readonly count: Int,  // How many references there are.
  length: Int,
  code: read MapCode,
}
  claim @code.is_sound() and @code.takes(@length)

pub spec fn ObjectMap.offsets(self) -> [Int] { @code.all_offsets(@length) }

// Calls `visit` with the offset of each reference that starts in from..to, in order. The range may
// reach outside the object. It stops at the first call that fails.
pub fn ObjectMap.each<E>(self, from: Int, to: Int, visit: fn(Int) fails E) fails E {
  _ = @trail_of_each(from, to, visit)
}

// This is `each`, with a result that lets a claim say what `visit` was given.
inline fn ObjectMap.trail_of_each<E>(self, from: Int, to: Int, visit: fn(Int) fails E) -> Unkept
    fails E {
  claim if succeeds {
    result.offsets() == @offsets().filter(offset => from <= offset < to)
  }

  var trail = Unkept.new()
  @code.each(@length, from, to, edit trail, noted => visit(noted.offset))
  trail
}

// Returns the offsets that `each` would visit.
pub fn ObjectMap.references(self, from: Int = 0, to: Int = Int.max_value()) -> List<Int> {
  claim result == @offsets().filter(offset => from <= offset < to)

  @code.offsets(@length, from, to)
}
