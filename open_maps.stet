// Maps that are given an object's length before they're scanned.

part of ptrmap

// Returns one map for all of a layout's lengths. If the references don't depend on the length, as
// in a fixed layout, it has the id that `map_of` gives.
pub fn Registry.open_map_of(edit self, layout: Layout) -> OpenMap fails Problem {
  if not @accepts(layout) { fail :foreign_layout }
  Parts { head, element } = @growing_parts(layout) else return @map_of(layout).as_open()

  head_count = @patterns.count(head.references())
  tail = Frozen.of(@tail_of(element, head.size))
  code = OpenCode { head: codes.form_of(edit @patterns, head.references(), @shift()), tail }
  id = share(edit @codes, code)
  OpenMap { id, head_count, code: @codes.key_at(id) }
}

// Returns a layout's parts if its references depend on its length.
inline fn Registry.growing_parts(self, layout: Layout) -> Parts? {
  parts = try @parts(layout)
  if parts.element.references().is_empty() { none } else { parts }
}

// Encodes an open array that begins at `offset`.
fn Registry.tail_of(edit self, element: Layout, offset: Int) -> Tail {
  (references, shift) = (element.references().moved_to_start(), @shift())
  start = u64(offset >> shift) + u64(element.references().offset)
  extent = @patterns.extent(@patterns.step(references))
  Tail.new(
    codes.form_of(edit @patterns, references, shift),
    extent,
    start,
    element.size >> shift,
    shift,
  )
}

// Where a type's references are at every length. It can't be scanned until it's given one. Like a
// PointerMap, it never changes and doesn't need its Registry, and copies of it share their bytes.
pub type OpenMap {
  pub readonly id: Int,  // This is from the same series as a PointerMap's.
  head_count: Int,
  code: OpenCode,
}

// Returns the same map as one that takes any length from 0 up, and ignores it.
pub fn PointerMap.as_open(self) -> OpenMap {
  OpenMap { id: @id, head_count: @count, code: OpenCode { head: @code } }
}

// Returns the size of the encodings of what comes before the array, and of one element.
pub fn OpenMap.size(self) -> Int { @code.size() }

// Returns the map of one object. It fails if the length is negative, or the references wouldn't fit
// in the largest object.
pub inline fn OpenMap.at_length(self, length: Int) -> ObjectMap fails Problem {
  if length < 0 { fail :negative_count }
  var count = @head_count
  if @code.tail is some(tail) {
    if length > tail.longest { fail :too_large }
    count += length * tail.extent.count
  }

  ObjectMap { count, length, code: @code }
}

// Where one object's references are. It only borrows its OpenMap, so nothing is stored for it.
pub type ObjectMap {
  pub readonly count: Int,  // How many references there are.
  length: Int,
  code: read OpenCode,
}

// Calls `visit` with the offset of each reference that starts in from..to, in order. The range may
// reach outside the object. It stops at the first call that fails.
pub fn ObjectMap.each<E>(self, from: Int, to: Int, visit: fn(Int) fails E) fails E {
  _ = @trail_of_each(from, to, visit)
}

// This is `each`, with a result that lets a claim say what `visit` was given.
inline fn ObjectMap.trail_of_each<E>(self, from: Int, to: Int, visit: fn(Int) fails E) -> Unkept
    fails E {
  var trail = Unkept.new()
  @code.each(@length, from, to, edit trail, noted => visit(noted.offset))
  trail
}

// Returns the offsets that `each` would visit.
pub fn ObjectMap.references(self, from: Int = 0, to: Int = Int.max_value()) -> List<Int> {
  @code.offsets(@length, from, to)
}
