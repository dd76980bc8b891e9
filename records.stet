// The layouts of records. The terms that their claims use are in record_specs.stet.

part of ptrmap

pub data Field { offset: Int, layout: Layout }

// A record that's laid out as C would: in order, with padding to align each field and the whole.
// Only the last field may be open.
pub simd fn Registry.record(edit self, fields: [Layout]) -> Layout fails Problem {
  claim succeeds
    == ((old self).are_c_fields(fields)
      and aligned(c_end(fields), c_align(fields)) <= Int.max_value())
  claim if succeeds {
    @knows(result) and @offsets(result) == (old self).c_offsets(fields)
  }

  claim if succeeds {
    result.align == c_align(fields) and result.size == aligned(c_end(fields), result.align)
  }

  claim if succeeds {
    if fields.last() is some(last) and last.is_open() {
      @has_array_of(result, last, c_end(fields) - last.size)
    } else {
      not result.is_open()
    }
  }

  var with_references = 0
  for field in fields {
    :fixed(fixed) = field.kind() else continue
    with_references += Int(not fixed.references.is_empty())
    @patterns.prefetch(fixed.references)
  }

  // Whether a field holds references is hard to predict. So each one's step is written, and the
  // next overwrites it if it's empty.
  var steps = List.filled(with_references + 1, patterns.reference)
  var kept = 0, end = 0, align = 1, misaligned: Int? = none
  (shift, word_size) = (@shift(), @word_size)
  spec var head_end = 0
  for index, field in fields {
    invariant 0 <= kept <= steps.size and end == c_end(fields[..index])
    invariant align == c_align(fields[..index]) and align.is_power_of_two()
    invariant (misaligned is none) == every earlier in 0..index {
      @head_may_start_at(fields[earlier], c_end(fields[..earlier + 1]) - fields[earlier].size)
    }

    invariant misaligned is not none
      or @has_steps(steps[..kept], @c_offsets(fields[..index]), head_end)
    invariant every earlier in 0..index { @knows(fields[earlier]) }
    invariant every earlier in 0..min(index, fields.size - 1) { not fields[earlier].is_open() }
    invariant head_end <= end
    invariant index == 0 or head_end == end - fields[index - 1].size + @head(fields[index - 1]).size

    proof c_end_grows(fields, index)
    prove fields[..index + 1][..index] == fields[..index]
    if not @accepts(field) { fail :foreign_layout }
    if field.is_open() and index < fields.size - 1 { fail :open_field_not_last(index) }
    spec (done, last_end) = (steps[..kept], head_end)
    proof known_head(self, field)
    offset = padded(end, field.align)
    end = offset.checked_add(field.size) else fail :too_large
    align = max(align, field.align)

    references = @references_of(field)
    has_references = Int(not references.is_empty())
    if (offset & (word_size - 1)) * has_references != 0 { misaligned = misaligned else index }
    proof whole_words(word_size, offset)
    steps[kept] = @patterns.step_at(references, offset >> shift)
    proof if misaligned is none {
      one_more_field(
        self,
        done,
        @c_offsets(fields[..index]),
        last_end,
        Field { offset, layout: field },
        steps[kept],
      )
    }

    kept += has_references
    spec head_end = offset + @head(field).size
  }

  size = padded(end, align)
  if misaligned is some(index) { fail :misaligned_field(index) }
  steps.truncate(kept)
  if fields.last() is some(last) and last.is_open() {
    field = Field { offset: end - last.size, layout: last }
    return @open_record_of(steps, size, align, fields.size - 1, field)
  }

  Layout.of_fixed(@record_of(steps, size, align))
}

// A record that you've laid out yourself. The fields may come in any order, and bytes that aren't
// in any of them hold no references. One may be open, if no other ends after it starts.
pub fn Registry.record_at(edit self, fields: [Field], size: Int, align: Int) -> Layout
    fails Problem {
  claim succeeds
    == (is_possible(size, align)
      and are_inside_and_apart(fields, size)
      and has_open_field_last(fields)
      and every field in fields { (old self).may_start_at(field.layout, field.offset) })
  claim if succeeds { result.size == size and result.align == align }

  claim if succeeds {
    @knows(result) and every offset: Int {
      @offsets(result).has(offset)
        == any field in fields { (old self).has_reference(field, offset) }
    }
  }

  claim if succeeds {
    result.is_open() == any field in fields { field.layout.is_open() }
  }

  claim if succeeds {
    every field in fields {
      not field.layout.is_open() or @has_array_of(result, field.layout, field.offset)
    }
  }

  check_size(size, align)
  for index, field in fields {
    invariant every earlier in 0..index { @knows(fields[earlier].layout) }

    if not @accepts(field.layout) { fail :foreign_layout }
  }

  order = in_memory_order(fields, size)
  open = open_field(fields)
  var steps = List<Step>()
  spec var end = 0
  for done, index in order {
    invariant @has_steps(steps, @placed(fields, order[..done]), end) and end <= size
    invariant done > 0 or end == 0
    invariant if open is some(at) { end <= fields[at].offset + @head(fields[at].layout).size }

    field = fields[index]
    spec before = steps
    proof known_head(self, field.layout)
    references = @references_of(field.layout)
    if not references.is_empty() {
      if field.offset % @word_size != 0 { fail :misaligned_field(index) }
      steps.push(@patterns.step_at(references, field.offset / @word_size))
    }

    proof one_more_field(
      self,
      before,
      @placed(fields, order[..done]),
      end,
      field,
      steps.last() else patterns.reference,
    )
    spec end = field.offset + @head(field.layout).size
  }

  proof all_placed(self, fields, order)
  if open is some(index) {
    return @open_record_of(steps, size, align, index, fields[index])
  }

  Layout.of_fixed(@record_of(steps, size, align))
}

// Returns the positions of the fields that take up room, from the lowest offset to the highest. An
// overlap is refused, since a collector could take one field's number for another's reference.
fn in_memory_order(fields: [Field], size: Int) -> List<Int> fails Problem {
  claim if succeeds { are_inside_and_apart(fields, size) }
  claim if fails { not are_inside_and_apart(fields, size) }
  claim if succeeds {
    every index, field in fields { field.layout.size == 0 or result.has(index) }
  }

  claim if succeeds {
    (every index in result { 0 <= index < fields.size }) and every at in 1..result.size {
      fields[result[at - 1]].offset + fields[result[at - 1]].layout.size
        <= fields[result[at]].offset
    }
  }

  var order = List<Int>()
  for index, field in fields {
    invariant is_ascending(order)
      and every earlier in order { 0 <= earlier < index and fields[earlier].layout.size > 0 }

    if not 0 <= field.offset <= size - field.layout.size { fail :field_outside(index) }
    if field.layout.size > 0 { order.push(index) }
  }

  order.sort_by(index => fields[index].offset)
  for at in 1..order.size {
    invariant every later in 0..min(at, order.size) {
      every earlier in 0..later {
        fields[order[earlier]].offset + fields[order[earlier]].layout.size
          <= fields[order[later]].offset
      }
    }

    (before, after) = (fields[order[at - 1]], fields[order[at]])
    if before.offset + before.layout.size > after.offset {
      prove order[at - 1] != order[at] and not are_apart(before, after)
      fail :fields_overlap(order[at - 1], order[at])
    }
  }

  // Each field that takes up room is in the order. Saying so spares the prover a long search.
  prove every index, field in fields { field.layout.size == 0 or order.has(index) }

  // Of any two in the order, the earlier ends before the later begins.
  prove every i in order {
    every j in order { i == j or are_apart(fields[i], fields[j]) }
  }

  // So any two fields are apart.
  prove every i in 0..fields.size {
    every j in 0..fields.size { i == j or are_apart(fields[i], fields[j]) }
  }

  order
}

// Returns the position of a record's open field, if it has one. No other may get in its way.
fn open_field(fields: [Field]) -> Int? fails Problem {
  claim succeeds == has_open_field_last(fields)
  claim if succeeds {
    every index, field in fields { field.layout.is_open() == (result == index) }
  }

  claim if succeeds and result is some(index) { 0 <= index < fields.size }

  open = try fields.find_where(field => field.layout.is_open())
  for index, field in fields {
    if index == open { continue }
    if field.layout.is_open() or field.offset + field.layout.size > fields[open].offset {
      fail :open_field_not_last(open)
    }
  }

  open
}

inline fn Registry.record_of(
  edit self,
  take steps: List<Step>,
  size: Int,
  align: Int,
) -> FixedLayout {
  spec words = (old @patterns).library().words(old steps)

  proved require @patterns.library().are_steps(steps), is_ascending(words)
  proved require lie_in(words, 0, size / @word_size), is_possible(size, align)
  claim @keeps_layouts_of(old self) and result.size == size and result.align == align
  claim is_known(@patterns, @word_size, result)
    and @fixed_offsets(result) == scaled(words, @word_size)

  references = @patterns.record(steps)
  proof keeps_layouts(old self, self)
  @stamped(size, align, references)
}

// Finishes a record whose field at `index` is open. The steps are its references at length 0.
fn Registry.open_record_of(
  edit self,
  take steps: List<Step>,
  size: Int,
  align: Int,
  index: Int,
  field: Field,
) -> Layout fails Problem {
  spec words = (old @patterns).library().words(old steps)

  proved require @patterns.library().are_steps(steps), is_ascending(words), is_possible(size, align)
  proved require @knows(field.layout),
    field.layout.is_open(),
    0 <= field.offset <= size - field.layout.size
  proved require lie_in(words, 0, (field.offset + @head(field.layout).size) / @word_size)
  claim @keeps_layouts_of(old self)
  claim fails == ((old self).needs_length(field.layout) and field.offset % @word_size != 0)
  claim if succeeds {
    @knows(result)
      and @offsets(result) == scaled(words, @word_size)
      and (result.size, result.align) == (size, align)
      and @has_array_of(result, field.layout, field.offset)
  }

  proof known_head(self, field.layout)
  inner = @parts(field.layout) else panic("an open field's parts are known")
  if not inner.element.references.is_empty() and field.offset % @word_size != 0 {
    fail :misaligned_field(index)
  }

  head = @record_of(steps, field.offset + inner.head.size, 1)
  @open_layout(size, align, Parts { head, element: inner.element })
}
