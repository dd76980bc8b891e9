// Lemmas about a record's fields and steps.

part of ptrmap

proof fn c_end_grows(fields: [Layout], index: Int) {
  require 0 <= index < fields.size
  claim c_end(fields[..index + 1]) <= c_end(fields)

  if index + 1 < fields.size { c_end_grows(fields[..fields.size - 1], index) }
}

// Whether these steps are the references of a record's fields so far, which end at the byte `end`.
spec fn Registry.has_steps(self, steps: [Step], offsets: [Int], end: Int) -> Bool {
  opaque

  words = @patterns.library().words(steps)
  @patterns.library().are_steps(steps)
    and end >= 0
    and is_ascending(words)
    and lie_in(words, 0, end / @word_size)
    and scaled(words, @word_size) == offsets
}

proof fn one_more_field(
  types: Registry,
  steps: [Step],
  offsets: [Int],
  end: Int,
  field: Field,
  step: Step,
) {
  spec head = types.head(field.layout)
  spec more = offsets + shifted(types.offsets(field.layout), field.offset)
  spec (library, words) = (types.patterns.library(), types.patterns.words(head.references))
  spec start = field.offset / types.word_size
  spec is_empty = head.references.is_empty()

  require types.has_steps(steps, offsets, end),
    is_known(types.patterns, types.word_size, head),
    end <= field.offset
  require is_empty
    or (field.offset % types.word_size == 0 and library.means(step, shifted(words, start)))

  claim types.has_steps(
    if is_empty { steps } else { steps + [step] },
    more,
    field.offset + head.size,
  )

  word_size = Int(types.word_size)
  new_end = field.offset + head.size
  unfold types.has_steps(steps, offsets, end)
  unfold is_known(types.patterns, types.word_size, head)
  patterns.handle_shape(types.patterns, head.references)
  prove end / word_size <= start and start <= new_end / word_size
  if is_empty {
    unfold types.has_steps(steps, more, new_end)
    return
  }

  libraries.words_push(library, steps, step)
  positions.shifted_members(words, start)
  positions.ascending_join(library.words(steps), shifted(words, start))
  positions.scaled_join(library.words(steps), shifted(words, start), word_size)
  prove field.offset == start * word_size
  prove scaled(shifted(words, start), word_size) == shifted(scaled(words, word_size), field.offset)
  prove new_end / word_size == start + head.size / word_size
  unfold types.has_steps(steps + [step], more, new_end)
}

// The references of the fields at these positions, one field after another.
spec fn Registry.placed(self, fields: [Field], order: [Int]) -> [Int] {
  index = order.last() else return []
  field = fields.get(index) else return []
  @placed(fields, order[..order.size - 1]) + shifted(@offsets(field.layout), field.offset)
}

proof fn placed_members(types: Registry, fields: [Field], order: [Int], offset: Int) {
  require every index in order { 0 <= index < fields.size },
    Int.min_value() <= offset <= Int.max_value()
  claim types.placed(fields, order).has(offset)
    == any index in order { types.has_reference(fields[index], offset) }

  if order.last() is some(index) {
    placed_members(types, fields, order[..order.size - 1], offset)
    positions.shifted_members(types.offsets(fields[index].layout), fields[index].offset)
  }
}

// A field that's left out of the order takes up no room, so it has no references.
proof fn all_placed(types: Registry, fields: [Field], order: [Int]) {
  require every index in order { 0 <= index < fields.size },
    every field in fields { types.knows(field.layout) }
  require every index, field in fields { field.layout.size == 0 or order.has(index) }
  claim every field in fields {
    field.layout.size > 0 or types.head(field.layout).references.is_empty()
  }

  claim every offset: Int {
    types.placed(fields, order).has(offset)
      == any field in fields { types.has_reference(field, offset) }
  }

  prove every field in fields {
    field.layout.size > 0
      or (types.offsets(field.layout).size == 0 and types.head(field.layout).references.is_empty())
  } by {
    known_head(types, field.layout)
    patterns.handle_shape(types.patterns, types.head(field.layout).references)
    words = types.words(field.layout)
    prove words.size == 0 or 0 <= words[0] < types.head(field.layout).size / types.word_size
  }

  prove every offset: Int {
    types.placed(fields, order).has(offset)
      == any field in fields { types.has_reference(field, offset) }
  } by {
    placed_members(types, fields, order, offset)
  }
}
