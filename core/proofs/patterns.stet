// Lemmas for each way in which the patterns rewrite steps.

part of patterns

proof fn still_stored(earlier: Routines, later: Routines) {
  require every id in 0..earlier.count() { is_stored(earlier, id) }
  require later.extends(earlier)
  claim every id in 0..earlier.count() { is_stored(later, id) } by {
    libraries.still_a_body(library_of(earlier), library_of(later), routine_body(id))
  }
}

// A routine holds its steps' words, counted from the first.
proof fn added_routine(earlier: Routines, later: Routines, id: RoutineId, steps: [Step]) {
  spec (was, now) = (library_of(earlier), library_of(later))

  require every other in 0..earlier.count() { is_stored(earlier, other) }
  require later.extends(earlier), was.is_series(steps), id <= earlier.count(), id < later.count()
  require later.contents[id] == rows.counted_from(steps, steps[0].offset)

  claim now.is_body(routine_body(id))
  claim now.body_words(routine_body(id)) == shifted(was.words(steps), -steps[0].offset)

  (body, stored) = (routine_body(id), later.contents[id])
  libraries.still_spells(was, now, steps)
  libraries.series_order(now, steps)

  libraries.moved_steps(now, steps, stored, -steps[0].offset)
  libraries.routine_body(now, body)
  if id < earlier.count() {
    libraries.still_a_body(was, now, body)
  } else {
    prove every step in steps { libraries.may_use(body, step.body) } by {
      libraries.step_shape(was, step)
    }
  }
}

proof fn body_is_stored(stored: Routines, body: u64) {
  require library_of(stored).is_body(body)
  claim is_mask(body) or (body % 4 == 0 and 1 <= body / 4 <= stored.count())
}

pub proof fn handle_shape(patterns: Patterns, handle: Handle) {
  spec words = patterns.words(handle)

  require patterns.has(handle)

  claim is_ascending(words) and (words.size == 0) == handle.is_empty()
  claim every word in words { word >= 0 }

  if handle.is_empty() { return }
  single_copy(patterns, handle)
}

pub proof fn first_handles(patterns: Patterns) {
  claim patterns.words(no_references) == [] and patterns.words(one_reference) == [0]
}

pub proof fn moved_handle(patterns: Patterns, handle: Handle) {
  spec moved = handle.moved_to_start()

  require patterns.has(handle), not handle.is_empty()

  claim patterns.has(moved) and patterns.words(moved).first() == 0
  claim patterns.words(handle) == shifted(patterns.words(moved), handle.offset)
}

// A handle has no mask just if its references reach past the first 64 words.
pub proof fn handle_as_mask(patterns: Patterns, handle: Handle) {
  spec words = patterns.words(handle)

  require patterns.has(handle)

  claim if handle.as_mask() is some(mask) {
    marked(mask) == words
  } else {
    words.last() is some(last) and last >= mask_words
  }

  if handle.is_empty() { return }
  single_copy(patterns, handle)
  libraries.step_shape(patterns.library(), handle.call())
  if is_mask(handle.body) {
    libraries.mask_body(patterns.library(), handle.body)
    if handle.as_mask() is not none { bits.marked_shifted(handle.body, handle.offset) }
  }
}

proof fn single_copy(patterns: Patterns, handle: Handle) {
  require patterns.has(handle), not handle.is_empty()
  claim patterns.library().means(handle.call(), patterns.words(handle))

  if is_mask(handle.body) {} else { prove is_stored(patterns.routines, Int(handle.body / 4) - 1) }
}

// A call of a routine that has one step stands for the same words as that step.
proof fn call_of_one(library: Library, call: Step, inner: Step, moved: Step) {
  require library.is_step(call), call.count == 1, not is_mask(call.body)
  require library.steps(call.body) == [inner], moved.is_copy_of(inner, call.offset)
  claim library.means(moved, library.step_words(call))

  inlined_call(library, call, [moved])
}

proof fn inlined_call(library: Library, call: Step, moved: [Step]) {
  spec steps = library.steps(call.body)

  require library.is_step(call), call.count == 1, not is_mask(call.body)
  require moved.size == steps.size,
    every at in 0..steps.size { moved[at].is_copy_of(steps[at], call.offset) }

  claim library.spells(moved, library.step_words(call))

  libraries.routine_body(library, call.body)
  moved_forward(library, steps, moved, call.offset)
}

proof fn moved_forward(library: Library, steps: [Step], moved: [Step], distance: Int) {
  require library.are_steps(steps), distance >= 0
  require moved.size == steps.size,
    every at in 0..steps.size { moved[at].is_copy_of(steps[at], distance) }
  claim library.spells(moved, shifted(library.words(steps), distance))

  libraries.moved_steps(library, steps, moved, distance)
}

pub proof fn still_has(earlier: Patterns, later: Patterns, handle: Handle) {
  require later.library().extends(earlier.library()), earlier.has(handle)
  claim later.has(handle) and later.words(handle) == earlier.words(handle)

  if handle.is_empty() { return }
  single_copy(earlier, handle)
  libraries.still_means(earlier.library(), later.library(), handle.call())
}

// Any step that isn't one mask is longer than a mask. So if the two ends fit in one, they all do.
proof fn step_of_a_series(library: Library, steps: [Step], at: Int) {
  spec words = library.words(steps)
  spec step = steps[at]

  require library.is_series(steps), 0 <= at < steps.size

  claim words.size > 0 and words[0] == steps[0].offset and steps[0].offset <= step.offset
  claim step.offset + (if step.is_one_mask() { step.body.bit_width() - 1 } else { mask_words })
    <= words[words.size - 1]
  claim if at == steps.size - 1 and step.is_one_mask() {
    words[words.size - 1] == step.offset + step.body.bit_width() - 1
  }

  libraries.series_order(library, steps)
  libraries.step_shape(library, step)
  libraries.words_ends(library, steps[..at + 1])
  if is_mask(step.body) { libraries.mask_body(library, step.body) }
}

// A mask that starts at `offset` can take in a later one that fits.
proof fn merged(library: Library, offset: Int, mask: u64, next: Step) {
  spec distance = next.offset - offset
  spec both = shifted(marked(mask), offset) + library.step_words(next)

  require library.is_step(next), next.is_one_mask(), is_ascending(both)
  require 0 <= distance < 64, distance + next.body.bit_width() <= 64

  claim shifted(marked(mask | (next.body <<% distance)), offset) == both

  high = next.body <<% distance
  libraries.step_shape(library, next)
  bits.marked_shifted(next.body, distance)
  positions.shifted_twice(marked(next.body), distance, offset)
  bits.marked_or(mask, high)
}

proof fn merged_last(library: Library, done: [Step], last: Step, next: Step, mask: u64) {
  spec distance = next.offset - last.offset
  spec words = library.words(done + [last]) + library.step_words(next)

  require library.are_steps(done + [last]), library.is_step(next), is_ascending(words)
  require last.is_one_mask(),
    next.is_one_mask(),
    0 <= distance < 64,
    distance + next.body.bit_width() <= 64
  require mask == last.body | (next.body <<% distance)

  claim library.spells(done + [Step { ..last, body: mask }], words)

  libraries.step_shape(library, last)
  libraries.one_mask(library, last)
  libraries.one_mask(library, Step { ..last, body: mask })
  libraries.words_push(library, done, last)
  merged(library, last.offset, last.body, next)
}

proof fn top_of_stack(library: Library, stack: [Step]) {
  spec (top, rest) = (stack[stack.size - 1], stack[..stack.size - 1])

  require stack.size > 0

  claim library.words(stack.reversed()) == library.step_words(top) + library.words(rest.reversed())

  prove stack.reversed() == [top] + rest.reversed()
}

proof fn first_period(mask: u64, unit: u64, period: Int) {
  require is_mask(mask), period >= 1
  require every bit in 0..64 { has_bit(unit, bit) == (has_bit(mask, bit) and bit < period) }
  claim is_mask(unit) and unit.bit_width() <= period

  prove has_bit(unit, unit.bit_width() - 1)
}

// Repeating a mask that's made of equal parts is the same as repeating one of those parts.
proof fn finer_copies(library: Library, step: Step, finer: Step, parts: Int) {
  require library.is_step(step), step.count > 1, parts >= 1, is_mask(step.body), is_mask(finer.body)
  require finer.offset == step.offset,
    finer.count == step.count * parts,
    parts * finer.stride == step.stride
  require finer.body.bit_width() <= finer.stride
  require marked(step.body) == repeated(marked(finer.body), 0, parts, finer.stride)
  claim library.means(finer, library.step_words(step))

  libraries.step_shape(library, step)
  libraries.mask_body(library, step.body)
  libraries.mask_body(library, finer.body)
  positions.repeated_twice(marked(finer.body), step.offset, parts, step.count, finer.stride)
}

// The steps that are yet to be folded still mean what they did before any routine was added.
proof fn next_steps(was: Library, now: Library, steps: [Step], from: Int, to: Int) {
  spec part = steps[from..to]

  require now.extends(was), was.is_series(steps), 0 <= from < to <= steps.size

  claim now.is_series(part) and was.words(steps[..to]) == was.words(steps[..from]) + now.words(part)
  claim if to == from + 1 { now.means(steps[from], now.words(part)) }

  libraries.still_spells(was, now, part)
}

// Steps that each copy the one a block before are an array of that block.
proof fn repeated_block(library: Library, steps: [Step], length: Int, count: Int, stride: Int) {
  spec block = library.words(steps[..length])

  require length >= 1, count >= 1, steps.size == length * count, length <= steps.size
  require every at in length..steps.size { steps[at].is_copy_of(steps[at - length], stride) }
  decreases count

  claim library.words(steps) == repeated(block, 0, count, stride)

  if count == 1 { return }
  fewer = steps[..steps.size - length]
  repeated_block(library, fewer, length, count - 1, stride)
  libraries.moved_steps(library, fewer, steps[length..], stride)
}
