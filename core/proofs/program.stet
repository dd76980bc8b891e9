// Lemmas about writing and scanning a program.

part of program

// A step means the same wherever its body does.
proof fn same_step(source: Library, step: Step, target: Library, written: Step) {
  require source.is_step(step), written == Step { ..step, body: written.body }
  require if is_mask(step.body) {
    written == step
  } else {
    target.is_body(written.body) and target.body_words(written.body) == source.body_words(step.body)
  }

  claim target.means(written, source.step_words(step))
}

proof fn appended_routine(before: [u8], after: [u8], steps: [Step]) {
  spec (was, now) = (Library.packed(before), Library.packed(after))

  require before.is_prefix_of(after), after.size < Int.max_value(), was.is_series(steps)
  require rows.packs(after[before.size..], rows.counted_from(steps, 0))

  claim has_routine(after, before.size, was.words(steps))

  body = u64(2 * before.size)
  rows.reads_back(after[before.size..], steps)
  prove every step in steps { libraries.may_use(body, step.body) } by {
    if not is_mask(step.body) { routine_in(before, step.body) }
  }

  libraries.still_spells(was, now, steps)
  libraries.routine_body(now, body)
}

// What a scan can rely on when it follows a call.
proof fn routine_in(bytes: [u8], body: u64) {
  spec library = Library.packed(bytes)
  spec steps = rows.steps_in(bytes[Int(body / 2)..])

  require library.is_body(body), not is_mask(body)

  claim body / 2 < bytes.size
    and library.is_series(steps)
    and rows.are_in_order(steps)
    and library.words(steps) == library.body_words(body)

  libraries.routine_body(library, body)
  libraries.series_order(library, steps)
}

pub proof fn ignores_padding(stored: Stored, padded: Stored) {
  require is_sound(stored), padded.pads(stored)
  claim is_sound(padded) and words_in(padded) == words_in(stored)

  libraries.still_a_body(
    Library.packed(stored.bytes),
    Library.packed(padded.bytes),
    main_body(stored),
  )
}

// A step's first `number` copies end before the next begins, and the others don't begin earlier.
proof fn copies_cut(body: [Int], start: Int, count: Int, stride: Int, number: Int) {
  spec cut = start + number * stride
  spec (before, rest) =
    (repeated(body, start, number, stride), repeated(body, cut, count - number, stride))

  require 0 <= number <= count, stride >= 0, lie_in(body, 0, stride)

  claim repeated(body, start, count, stride) == before + rest
  claim every word in before { word < cut }
  claim every word in rest { word >= cut }
}

proof fn shows_shifted(mask: u64, words: [Int], distance: Int, from: Int, to: Int) {
  require shows(mask, words, from - distance, to - distance), Int.min_value() <= from, to <= 1 << 64
  claim shows(mask, shifted(words, distance), from, to)
}

// A window into a repeated mask has the copy that it begins in, and then the others.
proof fn copies_window(step: Step, from: Int, first: Int, others: u64, low: u64, high: u64) {
  spec (body, start, to) = (marked(step.body), first * step.stride, from + mask_words)
  spec later = repeated(body, 0, step.count - 1 - first, step.stride)

  require is_mask(step.body),
    step.body.bit_width() <= step.stride,
    Int.min_value() <= from <= Int.max_value()
  require 0 <= first < step.count,
    first == 0 or start <= from,
    first == step.count - 1 or from < start + step.stride
  require every bit in 0..64 { has_bit(others, bit) == later.has(bit) }
  require every bit in 0..64 {
    has_bit(low, bit) == has_bit(step.body, bit - (start - from))
  }

  require every bit in 0..64 {
    has_bit(high, bit) == has_bit(others, bit - (start - from + step.stride))
  }

  claim shows(low | high, repeated(body, 0, step.count, step.stride), from, to)

  next = start + step.stride
  positions.repeated_bounds(body, 0, step.count - 1 - first, step.stride)
  shows_shifted(low, body, start, from, to)
  shows_shifted(high, later, next, from, to)

  positions.repeated_shifted(body, 0, step.count - 1 - first, step.stride, next)
  positions.repeated_once(body, start, step.stride)
  positions.repeated_split(body, start, 1, step.count - 1 - first, step.stride)
  copies_cut(body, 0, step.count, step.stride, first)
}

proof fn answer_join(query: Query, a: [Int], b: [Int]) {
  claim query.answer(a + b) == query.answer(a) + query.answer(b)
}

proof fn one_more_row(bytes: [u8], steps: [Step], base: Int, at: Int) {
  spec (library, step) = (Library.packed(bytes), steps[at])

  require 0 <= at < steps.size

  claim shifted(library.words(steps[..at + 1]), base)
    == shifted(library.words(steps[..at]), base)
      + repeated(library.body_words(step.body), base + step.offset, step.count, step.stride)

  positions.repeated_shifted(
    library.body_words(step.body),
    step.offset,
    step.count,
    step.stride,
    base,
  )
}

// A scan loses nothing by starting at a row that begins before its range, or stopping at one after.
proof fn rows_outside(query: Query, steps: [Step], base: Int, at: Int) {
  spec library = Library.packed(query.bytes)
  spec before = shifted(library.words(steps[..at]), base)

  require library.is_series(steps), 0 <= at < steps.size

  claim if at == 0 or base + steps[at].offset <= query.from { query.answer(before) == [] }
  claim if base + steps[at].offset >= query.to {
    query.answer(before) == query.answer(shifted(library.words(steps), base))
  }

  rest = shifted(library.words(steps[at..]), base)
  libraries.series_cut(library, steps, at)

  if base + steps[at].offset >= query.to { positions.between_none(rest, query.from, query.to) }
}

// The same goes for the copies in a step.
proof fn copies_outside(query: Query, step: Step, start: Int, number: Int) {
  spec (before, cut) = (copies_of(query.bytes, step, start, number), start + number * step.stride)

  require Library.packed(query.bytes).is_step(step), step.count > 1, 0 <= number <= step.count

  claim if number == 0 or cut <= query.from { query.answer(before) == [] }
  claim if cut >= query.to {
    query.answer(before) == query.answer(copies_of(query.bytes, step, start, step.count))
  }

  body = Library.packed(query.bytes).body_words(step.body)
  rest = repeated(body, cut, step.count - number, step.stride)
  copies_cut(body, start, step.count, step.stride, number)
  answer_join(query, before, rest)
  if number == 0 or cut <= query.from { positions.between_none(before, query.from, query.to) }
}

proof fn more_copies(query: Query, step: Step, start: Int, number: Int, more: Int) {
  spec (before, cut) = (copies_of(query.bytes, step, start, number), start + number * step.stride)
  spec added = copies_of(query.bytes, step, cut, more)

  require number >= 0, more >= 0

  claim added == shifted(copies_of(query.bytes, step, 0, more), cut)
  claim query.answer(copies_of(query.bytes, step, start, number + more))
    == query.answer(before) + query.answer(added)

  body = Library.packed(query.bytes).body_words(step.body)
  positions.repeated_split(body, start, number, more, step.stride)
  answer_join(query, before, added)
}

// A repeated mask that's longer than one mask keeps a step's rules.
pub proof fn mask_step(bytes: [u8], step: Step) {
  spec words = words_of(bytes, step)

  require can_scan(bytes, step), is_mask(step.body)

  claim Library.packed(bytes).body_words(step.body) == marked(step.body)
  claim words.size > 0 and is_ascending(words)
  claim if words[words.size - 1] - words[0] >= mask_words { Library.packed(bytes).is_step(step) }

  libraries.mask_body(Library.packed(bytes), step.body)
  positions.repeated_ends(marked(step.body), step.offset, step.count, step.stride)
  positions.repeated_ascending(marked(step.body), step.offset, step.count, step.stride)
}

proof fn window_of_step(bytes: [u8], step: Step, mask: u64, from: Int, to: Int) {
  spec copies = copies_of(bytes, step, 0, step.count)

  require can_scan(bytes, step), Int.min_value() <= from < to <= Int.max_value()
  require shows(mask, copies, from - step.offset, to - step.offset)
  require every bit in 0..64 { bit < to - from or not has_bit(mask, bit) }

  claim shifted(marked(mask), from) == between(words_of(bytes, step), from, to)

  library = Library.packed(bytes)
  if is_mask(step.body) { mask_step(bytes, step) } else { libraries.step_shape(library, step) }
  shows_shifted(mask, copies, step.offset, from, to)
  positions.repeated_shifted(library.body_words(step.body), 0, step.count, step.stride, step.offset)
  positions.shown_words(mask, words_of(bytes, step), from, to)
}

proof fn copies_of_copies(
  bytes: [u8],
  inner: Step,
  start: Int,
  count: Int,
  stride: Int,
  whole: Step,
) {
  spec library = Library.packed(bytes)

  require library.is_step(inner), start >= 0, count >= 1, stride >= 1
  require inner.count * inner.stride == stride
  require whole.body == inner.body, whole.stride == inner.stride
  require whole.offset == start + inner.offset, whole.count == count * inner.count

  claim can_scan(bytes, whole)
  claim words_of(bytes, whole) == repeated(library.step_words(inner), start, count, stride)

  body = library.body_words(inner.body)
  libraries.step_shape(library, inner)
  if is_mask(inner.body) { libraries.mask_body(library, inner.body) }
  prove whole.count >= inner.count and inner.count > 1
  positions.repeated_shifted(body, 0, inner.count, inner.stride, inner.offset)
  positions.repeated_shifted(
    repeated(body, 0, inner.count, inner.stride),
    start,
    count,
    stride,
    inner.offset,
  )
  positions.repeated_twice(body, whole.offset, inner.count, count, inner.stride)
}
