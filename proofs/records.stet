// Lemmas about a record's fields and steps.

part of ptrmap

proof fn c_end_grows(fields: [Layout], index: Int) {
  require 0 <= index < fields.size
  claim c_end(fields[..index + 1]) <= c_end(fields)
  claim fields[..index + 1][..index] == fields[..index]

  if index + 1 < fields.size { c_end_grows(fields[..fields.size - 1], index) }
}

// Whether these steps are the references of a record's fields so far, which end at the byte `end`.
spec fn Registry.has_steps(self, steps: [Step], offsets: [Int], end: Int) -> Bool {
  opaque

  words = @patterns.library().words(steps)
  @patterns.library().are_steps(steps)
    and end >= 0
    and is_ascending(words)
    and lie_in(words, 0, end / @word_size)
    and scaled(words, @word_size) == offsets
}

spec fn Registry.offsets_in(self, draft: Draft) -> [Int] {
  scaled(@patterns.library().words(draft.steps), @word_size)
}

// Once a field is off a word, the steps no longer matter.
spec fn Registry.is_draft(self, draft: Draft) -> Bool {
  draft.misaligned is not none or @has_steps(draft.steps, @offsets_in(draft), draft.end)
}

// Whether a record of this size, whose draft ends at `end`, can have this as its open field.
spec fn Registry.may_end_with(self, field: Field, end: Int, size: Int) -> Bool {
  @knows(field.layout)
    and field.layout.is_open()
    and 0 <= field.offset <= size - field.layout.size
    and end <= field.offset + @head(field.layout).size
}

// What `record` knows after its first `done` fields.
spec fn Registry.is_c_draft(
  self,
  draft: Draft,
  fields: [Layout],
  done: Int,
  end: Int,
  align: Int,
) -> Bool {
  0 <= done <= fields.size
    and end == c_end(fields[..done])
    and align == c_align(fields[..done])
    and align.is_power_of_two()
    and (every index in 0..done { @knows(fields[index]) })
    and (every index in 0..min(done, fields.size - 1) { not fields[index].is_open() })
    and @is_draft(draft)
    and 0 <= draft.end <= end
    and (done == 0 or draft.end == end - fields[done - 1].size + @head(fields[done - 1]).size)
    and (draft.misaligned is not none or @offsets_in(draft) == @c_offsets(fields[..done]))
    and (draft.misaligned is none) == every index in 0..done {
      @head_may_start_at(fields[index], c_end(fields[..index + 1]) - fields[index].size)
    }
}

// What `record_at` knows after the fields at these positions.
spec fn Registry.is_placed_draft(self, draft: Draft, fields: [Field], done: [Int]) -> Bool {
  (every index in done { 0 <= index < fields.size })
    and @is_draft(draft)
    and draft.end >= 0
    and (if done.last() is some(last) {
      draft.end == fields[last].offset + @head(fields[last].layout).size
        and @head(fields[last].layout).size <= fields[last].layout.size
    } else {
      draft.end == 0
    })
    and (draft.misaligned is not none or @offsets_in(draft) == @placed(fields, done))
    and (draft.misaligned is none) == every index in done {
      @head_may_start_at(fields[index].layout, fields[index].offset)
    }
}

proof fn one_more_field(
  types: Registry,
  steps: [Step],
  offsets: [Int],
  end: Int,
  field: Field,
  step: Step,
) {
  spec head = types.head(field.layout)
  spec more = offsets + shifted(types.offsets(field.layout), field.offset)
  spec (library, words) = (types.patterns.library(), types.patterns.words(head.references))
  spec start = field.offset / types.word_size
  spec is_empty = head.references.is_empty()

  require types.has_steps(steps, offsets, end),
    is_known(types.patterns, types.word_size, head),
    end <= field.offset
  require is_empty
    or (field.offset % types.word_size == 0 and library.means(step, shifted(words, start)))

  claim types.has_steps(
    if is_empty { steps } else { steps + [step] },
    more,
    field.offset + head.size,
  )

  word_size = Int(types.word_size)
  new_end = field.offset + head.size
  unfold types.has_steps(steps, offsets, end)
  unfold is_known(types.patterns, types.word_size, head)
  patterns.handle_shape(types.patterns, head.references)
  prove end / word_size <= start and start <= new_end / word_size
  if is_empty {
    unfold types.has_steps(steps, more, new_end)
    return
  }

  libraries.words_push(library, steps, step)
  positions.shifted_members(words, start)
  positions.ascending_join(library.words(steps), shifted(words, start))
  positions.scaled_join(library.words(steps), shifted(words, start), word_size)
  prove field.offset == start * word_size
  prove scaled(shifted(words, start), word_size) == shifted(scaled(words, word_size), field.offset)
  prove new_end / word_size == start + head.size / word_size
  unfold types.has_steps(steps + [step], more, new_end)
}

// The references of the fields at these positions, one field after another.
spec fn Registry.placed(self, fields: [Field], order: [Int]) -> [Int] {
  index = order.last() else return []
  field = fields.get(index) else return []
  @placed(fields, order[..order.size - 1]) + shifted(@offsets(field.layout), field.offset)
}

proof fn placed_members(types: Registry, fields: [Field], order: [Int], offset: Int) {
  require every index in order { 0 <= index < fields.size },
    Int.min_value() <= offset <= Int.max_value()
  claim types.placed(fields, order).has(offset)
    == any index in order { types.has_reference(fields[index], offset) }

  if order.last() is some(index) {
    placed_members(types, fields, order[..order.size - 1], offset)
    positions.shifted_members(types.offsets(fields[index].layout), fields[index].offset)
  }
}

// A field that's left out of the order takes up no room, so it has no references.
proof fn all_placed(types: Registry, fields: [Field], order: [Int]) {
  require every index in order { 0 <= index < fields.size },
    every field in fields { types.knows(field.layout) }
  require every index, field in fields { field.layout.size == 0 or order.has(index) }
  claim every field in fields {
    field.layout.size > 0 or types.head(field.layout).references.is_empty()
  }

  claim every offset: Int {
    types.placed(fields, order).has(offset)
      == any field in fields { types.has_reference(field, offset) }
  }

  prove every field in fields {
    field.layout.size > 0
      or (types.offsets(field.layout).size == 0 and types.head(field.layout).references.is_empty())
  } by {
    known_head(types, field.layout)
    patterns.handle_shape(types.patterns, types.head(field.layout).references)
    words = types.words(field.layout)
    prove words.size == 0 or 0 <= words[0] < types.head(field.layout).size / types.word_size
  }

  prove every offset: Int {
    types.placed(fields, order).has(offset)
      == any field in fields { types.has_reference(field, offset) }
  } by {
    placed_members(types, fields, order, offset)
  }
}

// Whether these are the positions of just the fields that take up room, in the order given.
spec fn are_taking_room(fields: [Field], positions: [Int]) -> Bool {
  is_ascending(positions)
    and (every index in positions { 0 <= index < fields.size and fields[index].layout.size > 0 })
    and every index, field in fields { field.layout.size == 0 or positions.has(index) }
}

// Whether each of the fields at these positions ends before all the later ones begin.
spec fn are_in_sequence(fields: [Field], order: [Int]) -> Bool {
  (every index in order { 0 <= index < fields.size }) and every later in 0..order.size {
    every earlier in 0..later {
      fields[order[earlier]].offset + fields[order[earlier]].layout.size
        <= fields[order[later]].offset
    }
  }
}

proof fn all_apart(fields: [Field], order: [Int]) {
  require are_in_sequence(fields, order)
  require every index, field in fields { field.layout.size == 0 or order.has(index) }
  claim every i in 0..fields.size {
    every j in 0..fields.size { i == j or are_apart(fields[i], fields[j]) }
  }

  // Of any two in the order, the earlier ends before the later begins.
  prove every i in order {
    every j in order { i == j or are_apart(fields[i], fields[j]) }
  }
}
