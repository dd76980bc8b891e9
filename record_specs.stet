// The terms in which claims say what a record's layout should be. Nothing here is compiled.

part of ptrmap

// C puts each field at the first multiple of its alignment after the field before.
spec fn c_end(fields: [Layout]) -> Int {
  claim result >= 0

  last = fields.last() else return 0
  aligned(c_end(fields[..fields.size - 1]), last.align) + last.size
}

spec fn c_align(fields: [Layout]) -> Int {
  claim result >= 1

  last = fields.last() else return 1
  max(c_align(fields[..fields.size - 1]), last.align)
}

spec fn Registry.c_offsets(self, fields: [Layout]) -> [Int] {
  last = fields.last() else return []
  @c_offsets(fields[..fields.size - 1]) + shifted(@offsets(last), c_end(fields) - last.size)
}

spec fn Registry.are_c_fields(self, fields: [Layout]) -> Bool {
  every index, field in fields {
    @may_start_at(field, c_end(fields[..index + 1]) - field.size)
      and (index == fields.size - 1 or not field.is_open())
  }
}

spec fn Registry.may_start_at(self, layout: Layout, offset: Int) -> Bool {
  @head_may_start_at(layout, offset) and (not @needs_length(layout) or offset % @word_size == 0)
}

spec fn Registry.head_may_start_at(self, layout: Layout, offset: Int) -> Bool {
  @knows(layout) and (@head(layout).references.is_empty() or offset % @word_size == 0)
}

spec fn Registry.has_reference(self, field: Field, offset: Int) -> Bool {
  @offsets(field.layout).has(offset - field.offset)
}

spec fn are_inside_and_apart(fields: [Field], size: Int) -> Bool {
  (every field in fields {
    0 <= field.offset and field.offset + field.layout.size <= size
  })
    and every i in 0..fields.size {
      every j in 0..fields.size { i == j or are_apart(fields[i], fields[j]) }
    }
}

spec fn are_apart(a: Field, b: Field) -> Bool {
  a.layout.size == 0
    or b.layout.size == 0
    or a.offset + a.layout.size <= b.offset
    or b.offset + b.layout.size <= a.offset
}

// Whether any open field is the only one, and no other field ends after it starts.
spec fn has_open_field_last(fields: [Field]) -> Bool {
  every i, open in fields {
    not open.layout.is_open() or every j, other in fields {
      i == j or (not other.layout.is_open() and other.offset + other.layout.size <= open.offset)
    }
  }
}

// Whether a record ends with the open array of a field that's at this offset.
spec fn Registry.has_array_of(self, record: Layout, field: Layout, offset: Int) -> Bool {
  record.is_open()
    and record.array_start() == offset + field.array_start()
    and record.element_size() == field.element_size()
    and @element_offsets(record) == @element_offsets(field)
}
