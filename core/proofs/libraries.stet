// Lemmas about the words that steps stand for.

part of libraries

spec fn rank(body: u64) -> Int {
  if is_mask(body) { 0 } else { Int(body) + 1 }
}

pub proof fn mask_body(library: Library, body: u64) {
  spec words = library.body_words(body)

  require is_mask(body)

  claim library.is_body(body) and words == marked(body)
  claim words.size == body.count_ones() and words.size > 0
  claim words[0] == 0 and words[words.size - 1] == body.bit_width() - 1

  positions.marked_ends(body)
}

// A call stands for its routine's steps.
pub proof fn routine_body(library: Library, body: u64) {
  spec steps = library.steps(body)
  spec calls_earlier = every step in steps { may_use(body, step.body) }

  require not is_mask(body)

  claim if calls_earlier { library.body_words(body) == library.words(steps) }
  claim library.is_body(body) == (calls_earlier and library.is_series(steps))

  if calls_earlier { routine_steps(library, body, steps) }
}

proof fn routine_steps(library: Library, routine: u64, steps: [Step]) {
  require every step in steps { may_use(routine, step.body) }
  claim library.routine_words(routine, steps) == library.words(steps)

  if steps.size == 0 { return }
  last = steps.size - 1
  routine_steps(library, routine, steps[..last])
  words_push(library, steps[..last], steps[last])
}

pub proof fn step_shape(library: Library, step: Step) {
  spec body = library.body_words(step.body)
  spec words = library.step_words(step)

  require library.is_step(step)

  claim library.is_body(step.body) and keeps_rules(step, body) and is_ascending(body)
  claim is_ascending(words) and words.size == step.count * body.size and words.size > 0
  claim words[0] == step.offset
  claim words[words.size - 1] == step.offset + (step.count - 1) * step.stride + body[body.size - 1]
  claim if step.count == 1 { words == shifted(body, step.offset) }

  positions.repeated_ends(body, step.offset, step.count, step.stride)
  positions.repeated_ascending(body, step.offset, step.count, step.stride)
}

pub proof fn one_mask(library: Library, step: Step) {
  require step.is_one_mask(), step.offset >= 0, step.stride == 0
  claim library.means(step, shifted(marked(step.body), step.offset))
}

pub proof fn words_join(library: Library, a: [Step], b: [Step]) {
  claim library.words(a + b) == library.words(a) + library.words(b)
}

pub proof fn no_words(library: Library) { claim library.words([]) == [] }

pub proof fn words_push(library: Library, steps: [Step], step: Step) {
  claim library.words([step]) == library.step_words(step)
  claim library.words(steps + [step]) == library.words(steps) + library.step_words(step)
}

// The words of steps[from..to] come after those of the steps before, and are part of the whole.
pub proof fn words_between(library: Library, steps: [Step], from: Int, to: Int) {
  spec part = library.words(steps[from..to])

  require 0 <= from <= to <= steps.size

  claim library.words(steps[..to]) == library.words(steps[..from]) + part
  claim if to == from + 1 { part == library.step_words(steps[from]) }
  claim if is_ascending(library.words(steps)) {
    is_ascending(library.words(steps[..to])) and is_ascending(part)
  }
}

pub proof fn words_ends(library: Library, steps: [Step]) {
  spec words = library.words(steps)

  require steps.size > 0, library.are_steps(steps)

  claim words.size > 0 and words[0] == steps[0].offset and words[0] >= 0
  claim words.last() == library.step_words(steps[steps.size - 1]).last()

  words_between(library, steps, 0, 1)
  words_between(library, steps, steps.size - 1, steps.size)
  step_shape(library, steps[0])
  step_shape(library, steps[steps.size - 1])
}

// In a series, the words before a step are just those of the steps before it.
pub proof fn series_cut(library: Library, steps: [Step], at: Int) {
  spec (before, rest) = (library.words(steps[..at]), library.words(steps[at..]))

  require library.is_series(steps), 0 <= at < steps.size

  claim library.words(steps) == before + rest
  claim every word in before { word < steps[at].offset }
  claim every word in rest { word >= steps[at].offset }

  words_ends(library, steps[at..])
}

pub proof fn series_order(library: Library, steps: [Step]) {
  require library.is_series(steps)
  claim rows.are_in_order(steps)

  prove every later in 1..steps.size { steps[later - 1].offset < steps[later].offset } by {
    series_cut(library, steps, later)
  }
}

pub proof fn moved_step(library: Library, step: Step, moved: Step, distance: Int) {
  require moved.is_copy_of(step, distance)
  claim library.step_words(moved) == shifted(library.step_words(step), distance)
  claim if library.is_step(step) and moved.offset >= 0 { library.is_step(moved) }

  positions.repeated_shifted(
    library.body_words(step.body),
    step.offset,
    step.count,
    step.stride,
    distance,
  )
}

pub proof fn moved_steps(library: Library, steps: [Step], moved: [Step], distance: Int) {
  require moved.size == steps.size,
    every at in 0..steps.size { moved[at].is_copy_of(steps[at], distance) }
  claim library.words(moved) == shifted(library.words(steps), distance)
  claim if library.are_steps(steps) and (every step in moved { step.offset >= 0 }) {
    library.are_steps(moved)
  }

  if steps.size == 0 { return }
  last = steps.size - 1
  moved_steps(library, steps[..last], moved[..last], distance)
  moved_step(library, steps[last], moved[last], distance)
}

// Adding routines doesn't change what any step stands for.
pub proof fn still_spells(earlier: Library, later: Library, steps: [Step]) {
  require later.extends(earlier), earlier.are_steps(steps)
  claim later.spells(steps, earlier.words(steps))

  prove every step in steps { later.means(step, earlier.step_words(step)) } by {
    still_means(earlier, later, step)
  }

  same_words(earlier, steps, later, steps)
}

pub proof fn still_means(earlier: Library, later: Library, step: Step) {
  require later.extends(earlier), earlier.is_step(step)
  claim later.means(step, earlier.step_words(step))

  still_a_body(earlier, later, step.body)
}

pub proof fn still_a_body(earlier: Library, later: Library, body: u64) {
  require later.extends(earlier), earlier.is_body(body)
  decreases rank(body)
  claim later.is_body(body) and later.body_words(body) == earlier.body_words(body)

  if is_mask(body) { return }

  steps = earlier.steps(body)
  routine_body(earlier, body)
  still_has_steps(earlier, later, body)
  prove every step in steps { later.means(step, earlier.step_words(step)) } by {
    still_a_body(earlier, later, step.body)
  }

  same_words(earlier, steps, later, steps)
}

proof fn still_has_steps(earlier: Library, later: Library, body: u64) {
  require later.extends(earlier), earlier.steps(body).size > 0
  claim later.steps(body) == earlier.steps(body)

  unfold later.steps(body)
  if (earlier, later) is (:packed(fewer), :packed(more)) {
    rows.still_packs(fewer[Int(body / 2)..], more[Int(body / 2)..], earlier.steps(body))
  }
}

pub proof fn same_words(library: Library, steps: [Step], other: Library, others: [Step]) {
  require steps.size == others.size
  require every at in 0..steps.size {
    library.step_words(steps[at]) == other.step_words(others[at])
  }

  claim library.words(steps) == other.words(others)

  if steps.size == 0 { return }
  last = steps.size - 1
  same_words(library, steps[..last], other, others[..last])
}
