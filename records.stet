// The layouts of records. Each call here checks its fields and works out where they lie, and then
// drafts.stet collects their references. The terms that the claims use are in record_specs.stet.

part of ptrmap

pub data Field { offset: Int, layout: Layout }

inline fn Field.end(self) -> Int { @offset + @layout.size }

// A record that's laid out as C would: in order, with padding to align each field and the whole.
// Only the last field may be open.
pub simd fn Registry.record(edit self, fields: [Layout]) -> Layout fails Problem {
  claim succeeds
    == ((old self).are_c_fields(fields)
      and aligned(c_end(fields), c_align(fields)) <= Int.max_value())
  claim if succeeds {
    @knows(result) and @offsets(result) == (old self).c_offsets(fields)
  }

  claim if succeeds {
    result.align == c_align(fields) and result.size == aligned(c_end(fields), result.align)
  }

  claim if succeeds {
    if fields.last() is some(last) and last.is_open() {
      @has_array_of(result, last, c_end(fields) - last.size)
    } else {
      not result.is_open()
    }
  }

  var draft = Draft.new(room: @prefetch_and_count(fields)), end = 0, align = 1
  for index, field in fields {
    invariant @is_c_draft(draft, fields, index, end, align)

    proof c_end_grows(fields, index)
    if not @accepts(field) { fail :foreign_layout }
    if field.is_open() and index < fields.size - 1 { fail :open_field_not_last(index) }
    offset = padded(end, field.align)
    end = offset.checked_add(field.size) else fail :too_large
    align = max(align, field.align)
    @add_field(edit draft, index, Field { offset, layout: field })
  }

  @finish(draft, padded(end, align), align, open_c_field(fields, end))
}

// Starts loading what the fixed fields will need, and counts those that hold references.
inline fn Registry.prefetch_and_count(self, fields: [Layout]) -> Int {
  var count = 0
  for field in fields {
    :fixed(fixed) = field.kind() else continue
    @patterns.prefetch(fixed.references)
    count += Int(not fixed.references.is_empty())
  }

  count
}

// Returns the last of some fields that end at `end`, if it's open.
inline fn open_c_field(fields: [Layout], end: Int) -> OpenField? {
  last = try fields.last()
  if not last.is_open() { return none }
  OpenField { index: fields.size - 1, field: Field { offset: end - last.size, layout: last } }
}

// A record that you've laid out yourself. The fields may come in any order, and bytes that aren't
// in any of them hold no references. One may be open, if no other ends after it starts.
pub fn Registry.record_at(edit self, fields: [Field], size: Int, align: Int) -> Layout
    fails Problem {
  claim succeeds
    == (is_possible(size, align)
      and are_inside_and_apart(fields, size)
      and has_open_field_last(fields)
      and every field in fields { (old self).may_start_at(field.layout, field.offset) })
  claim if succeeds { result.size == size and result.align == align }

  claim if succeeds {
    @knows(result) and every offset: Int {
      @offsets(result).has(offset)
        == any field in fields { (old self).has_reference(field, offset) }
    }
  }

  claim if succeeds {
    result.is_open() == any field in fields { field.layout.is_open() }
  }

  claim if succeeds {
    every field in fields {
      not field.layout.is_open() or @has_array_of(result, field.layout, field.offset)
    }
  }

  check_size(size, align)
  if not fields.all(field => @accepts(field.layout)) { fail :foreign_layout }
  order = in_memory_order(fields, size)
  open = open_field(fields)

  var draft = Draft.new(room: order.size)
  for done, index in order {
    invariant @is_placed_draft(draft, fields, order[..done])

    @add_field(edit draft, index, fields[index])
  }

  proof all_placed(self, fields, order)
  @finish(draft, size, align, open)
}

// Returns the positions of the fields that take up room, from the lowest offset to the highest. An
// overlap is refused, since a collector could take one field's number for another's reference.
fn in_memory_order(fields: [Field], size: Int) -> List<Int> fails Problem {
  claim if succeeds { are_inside_and_apart(fields, size) }
  claim if fails { not are_inside_and_apart(fields, size) }
  claim if succeeds {
    every index, field in fields { field.layout.size == 0 or result.has(index) }
  }

  claim if succeeds {
    (every index in result { 0 <= index < fields.size }) and every at in 1..result.size {
      fields[result[at - 1]].offset + fields[result[at - 1]].layout.size
        <= fields[result[at]].offset
    }
  }

  var order = taking_room(fields, size)
  order.sort_by(index => fields[index].offset)
  for at in 1..order.size {
    invariant are_in_sequence(fields, order[..min(at, order.size)])

    (earlier, later) = (order[at - 1], order[at])
    if fields[earlier].end() > fields[later].offset { fail :fields_overlap(earlier, later) }
  }

  // No field overlaps the next one in the order, so none overlaps any other.
  proof all_apart(fields, order)
  order
}

// Returns the positions of the fields whose size isn't 0. It refuses any that's outside the record.
inline fn taking_room(fields: [Field], size: Int) -> List<Int> fails Problem {
  claim succeeds == every field in fields { 0 <= field.offset <= size - field.layout.size }
  claim if succeeds { are_taking_room(fields, result) }

  var found = List<Int>()
  found.reserve_exact(fields.size)
  for index, field in fields {
    if not 0 <= field.offset <= size - field.layout.size { fail :field_outside(index) }
    if field.layout.size > 0 { found.push(index) }
  }

  found
}

// Returns a record's open field, if it has one. No other may get in its way.
fn open_field(fields: [Field]) -> OpenField? fails Problem {
  claim succeeds == has_open_field_last(fields)
  claim if succeeds {
    every index, field in fields { field.layout.is_open() == (result?.index == index) }
  }

  claim if succeeds and result is some(open) { fields.get(open.index) == open.field }

  open = try fields.find_where(field => field.layout.is_open())
  for index, field in fields {
    if index == open { continue }
    if field.layout.is_open() or field.end() > fields[open].offset {
      fail :open_field_not_last(open)
    }
  }

  OpenField { index: open, field: fields[open] }
}
