// Layouts that end with an array whose length is only known at run time.

part of ptrmap

// An open layout as two fixed ones. The head is all that comes before the array, so its size is
// where the array starts.
data Parts { head: FixedLayout, element: FixedLayout }

inline fn Registry.parts(self, layout: Layout) -> Parts? {
  if layout.kind() is :open(array) { @open_parts.get(array.parts_key) } else { none }
}

// Where the references are in one element of a layout's open array.
pub spec fn Registry.element_offsets(self, layout: Layout) -> [Int] {
  parts = @parts(layout) else return []
  scaled(@patterns.words(parts.element.references), @word_size)
}

// Whether a layout's references depend on its length.
pub spec fn Registry.needs_length(self, layout: Layout) -> Bool {
  @element_offsets(layout).size > 0
}

// An object's references are those before its array, and then those of that many elements.
pub spec fn Registry.offsets_at(self, layout: Layout, length: Int) -> [Int] {
  @offsets(layout)
    + repeated(@element_offsets(layout), layout.array_start(), length, layout.element_size())
}

spec fn Registry.knows_open(self, layout: Layout) -> Bool {
  opaque

  parts = @parts(layout) else return false
  (layout.array_start(), layout.element_size()) == (parts.head.size, parts.element.size)
    and parts.head.size <= layout.size
    and @are_parts(parts)
}

spec fn Registry.are_parts(self, parts: Parts) -> Bool {
  is_known(@patterns, @word_size, parts.head)
    and is_known(@patterns, @word_size, parts.element)
    and (parts.element.references.is_empty()
      or (parts.head.size % @word_size == 0 and parts.element.size % @word_size == 0))
}

// An array whose length each object gives for itself. It can stand alone, or end a record.
pub fn Registry.open_array(edit self, element: Layout) -> Layout fails Problem {
  spec is_misaligned =
    not (old self).head(element).references.is_empty() and element.size % (old @word_size) != 0

  claim fails == (not (old self).knows(element) or element.is_open() or is_misaligned)
  claim if succeeds {
    result.is_open() and result.size == 0 and result.align == element.align
  }

  claim if succeeds {
    result.array_start() == 0 and result.element_size() == element.size
  }

  claim if succeeds {
    @knows(result)
      and @offsets(result) == []
      and @element_offsets(result) == (old self).offsets(element)
  }

  if not @accepts(element) { fail :foreign_layout }
  :fixed(fixed) = element.kind() else fail :open_element
  if not fixed.references.is_empty() and element.size % @word_size != 0 {
    fail :misaligned_elements
  }

  @open_layout(0, element.align, Parts { head: @stamped(0, 1, no_references), element: fixed })
}

// The key to a layout's parts starts as their hash, so that it means the same or nothing in another
// registry. It moves on if other parts have taken that key.
fn Registry.open_layout(edit self, size: Int, align: Int, parts: Parts) -> Layout {
  proved require @are_parts(parts), parts.head.size <= size, is_possible(size, align)
  claim @keeps_layouts_of(old self) and (result.size, result.align) == (size, align)
  claim @knows(result) and result.is_open()
  claim (result.array_start(), result.element_size()) == (parts.head.size, parts.element.size)
  claim @offsets(result) == (old self).fixed_offsets(parts.head)
    and @element_offsets(result) == (old self).fixed_offsets(parts.element)

  var key = parts.element.mixed_into(parts.head.mixed_into(0))
  while @open_parts.get(key) is some(other) and other != parts { key = key +% 1 }

  @open_parts[key] = parts
  proof keeps_layouts(old self, self)
  array = OpenArray { start: parts.head.size, element_size: parts.element.size, parts_key: key }
  Layout.of_open(size, align, array)
}

fn FixedLayout.mixed_into(self, hash: u64) -> u64 {
  with_size = mixed(mixed(hash ^ @stamp) ^ u64(@size))
  mixed(mixed(with_size ^ u64.wrap(@references.offset)) ^ @references.body)
}

fn Registry.accepts_open(self, layout: Layout) -> Bool {
  claim result == @knows_open(layout)

  :open(array) = layout.kind() else return false
  Parts { head, element } = @open_parts.get(array.parts_key) else return false
  (array.start, array.element_size) == (head.size, element.size)
    and head.size <= layout.size
    and @accepts_fixed(head)
    and @accepts_fixed(element)
    and (element.references.is_empty()
      or (head.size % @word_size == 0 and element.size % @word_size == 0))
}

// An object ends where its array does, rounded up to its alignment, or at its size at length 0 if
// that's larger.
pub spec fn Layout.object_size(self, length: Int) -> Int {
  opaque

  array_end = @array_start() + max(length, 0) * @element_size()
  if @is_open() { max(aligned(array_end, @align), @size) } else { @size }
}

// Returns the size of an object whose open array has this length. A fixed layout ignores the
// length.
pub fn Layout.size_at(self, length: Int) -> Int fails Problem {
  claim fails == (length < 0 or @object_size(length) > Int.max_value())
  claim if succeeds { result == @object_size(length) }

  if length < 0 { fail :negative_count }
  :open(array) = @kind() else return @size
  array_size = array.element_size.checked_mul(length) else fail :too_large
  end = array.start.checked_add(array_size) else fail :too_large
  max(padded(end, @align), @size)
}
