// Lemmas about writing a program.

part of program

// A step means the same wherever its body does.
proof fn same_step(source: Library, step: Step, target: Library, written: Step) {
  require source.is_step(step), written == Step { ..step, body: written.body }
  require if is_mask(step.body) {
    written == step
  } else {
    target.is_body(written.body) and target.body_words(written.body) == source.body_words(step.body)
  }

  claim target.means(written, source.step_words(step))

  if is_mask(step.body) {
    libraries.mask_body(source, step.body)
    libraries.mask_body(target, step.body)
  }
}

proof fn appended_routine(before: [u8], after: [u8], steps: [Step]) {
  spec (was, now) = (Library.packed(before), Library.packed(after))

  require before.is_prefix_of(after), after.size < Int.max_value(), was.is_series(steps)
  require rows.packs(after[before.size..], rows.counted_from(steps, 0))

  claim has_routine(after, before.size, was.words(steps))

  body = u64(2 * before.size)
  prove rows.counted_from(steps, 0) == steps
  rows.reads_back(after[before.size..], steps)
  prove now.steps(body) == steps
  prove every step in steps { libraries.may_use(body, step.body) } by {
    libraries.step_shape(was, step)
    if not is_mask(step.body) { routine_in(before, step.body) }
  }

  libraries.still_spells(was, now, steps)
  libraries.routine_body(now, body)
  routine_in(after, body)
}

// What a scan can rely on when it follows a call.
proof fn routine_in(bytes: [u8], body: u64) {
  spec library = Library.packed(bytes)
  spec steps = rows.steps_in(bytes[Int(body / 2)..])

  require library.is_body(body), not is_mask(body)

  claim body / 2 < bytes.size
    and library.is_series(steps)
    and rows.are_in_order(steps)
    and library.words(steps) == library.body_words(body)

  libraries.routine_body(library, body)
  unfold library.steps(body)
  unfold rows.packs(bytes[Int(body / 2)..], steps)
  libraries.series_order(library, steps)
}

proof fn still_agrees(earlier: Writer, later: Writer, source: Library) {
  require earlier.agrees_with(source),
    earlier.bytes.is_prefix_of(later.bytes),
    identical(earlier.addresses, later.addresses)
  claim later.agrees_with(source)

  prove every routine, address in earlier.addresses {
    has_routine(later.bytes, address, source.body_words(routine))
  } by {
    libraries.still_a_body(
      Library.packed(earlier.bytes),
      Library.packed(later.bytes),
      u64(2 * address),
    )
  }
}
