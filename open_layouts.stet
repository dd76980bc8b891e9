// Layouts that end with an array whose length is only known at run time.

part of ptrmap

// An open layout as two fixed ones. The head is all that comes before the array, so its size is
// where the array starts.
data Parts { head: Layout, element: Layout }

// Whether the layout ends with an open array.
pub inline fn Layout.is_open(self) -> Bool { @slot.is_pair() }

inline fn Registry.parts(self, layout: Layout) -> Parts? {
  if layout.is_open() { @open_parts.get(layout.stamp) } else { none }
}

// The fixed layout that has a layout's references at length 0.
inline fn Registry.head(self, layout: Layout) -> Layout { @parts(layout)?.head else layout }

// An array whose length each object gives for itself. It can stand alone, or end a record.
pub fn Registry.open_array(edit self, element: Layout) -> Layout fails Problem {
  if not @accepts(element) { fail :foreign_layout }
  if element.is_open() { fail :open_element }
  if not element.references().is_empty() and element.size % @word_size != 0 {
    fail :misaligned_elements
  }

  @open_layout(0, element.align, Parts { head: @layout(0, 1, no_references), element })
}

// Returns the position of a record's open field, if it has one. No other may get in its way.
fn open_field(fields: [Field]) -> Int? fails Problem {
  open = try fields.find_where(field => field.layout.is_open())
  for index, field in fields {
    if index == open { continue }
    if field.layout.is_open() or field.offset + field.layout.size > fields[open].offset {
      fail :open_field_not_last(open)
    }
  }

  open
}

// Finishes a record whose field at `index` is open. The steps are its references at length 0.
fn Registry.open_record_of(
  edit self,
  take steps: List<Step>,
  size: Int,
  align: Int,
  index: Int,
  field: Field,
) -> Layout fails Problem {
  inner = @parts(field.layout) else panic("an open field's parts are known")
  if not inner.element.references().is_empty() and field.offset % @word_size != 0 {
    fail :misaligned_field(index)
  }

  head = @record_of(steps, field.offset + inner.head.size, 1)
  @open_layout(size, align, Parts { head, element: inner.element })
}

// An open layout's stamp is the key to its parts. It starts as their hash, so that it means the
// same or nothing in another registry, and moves on if other parts have taken that key.
fn Registry.open_layout(edit self, size: Int, align: Int, parts: Parts) -> Layout {
  var stamp = parts.element.mixed_into(parts.head.mixed_into(0))
  while @open_parts.get(stamp) is some(other) and other != parts { stamp = stamp +% 1 }

  @open_parts[stamp] = parts
  Layout { size, align, slot: Slot.of_pair(parts.head.size, parts.element.size), stamp }
}

fn Layout.mixed_into(self, hash: u64) -> u64 {
  @slot.mixed_into(mixed(mixed(hash ^ @stamp) ^ u64(@size)))
}

fn Registry.accepts_open(self, layout: Layout) -> Bool {
  Parts { head, element } = @parts(layout) else return false
  layout.slot.pair() == (head.size, element.size)
    and head.size <= layout.size
    and @accepts_fixed(head)
    and @accepts_fixed(element)
    and (element.references().is_empty()
      or (head.size % @word_size == 0 and element.size % @word_size == 0))
}

// Returns the size of an object whose open array has this length. A fixed layout ignores the
// length.
pub fn Layout.size_at(self, length: Int) -> Int fails Problem {
  if length < 0 { fail :negative_count }
  (start, element_size) = @slot.pair() else return @size
  array_size = element_size.checked_mul(length) else fail :too_large
  end = start.checked_add(array_size) else fail :too_large
  max(padded(end, @align), @size)
}
