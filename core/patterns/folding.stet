// Finds the repeats that a description spells out, such as a thousand fields that might have been
// an array. This only makes programs shorter, so a repeat that's missed does no harm to the
// answers.

part of patterns

// Folds the steps in place, and returns how many are left.
fn Patterns.fold(edit self, edit steps: [Step]) -> Int {
  spec words = (old self).library().words(old steps)

  proved require @library().is_series(steps)
  claim 1 <= result <= steps.size and @library().spells(steps[..result], words)

  var size = steps.size, finder = Finder.new(steps.size)
  loop {
    // Each pass leaves fewer steps for the same words.
    invariant @extends(old self)
      and 1 <= size <= steps.size
      and @library().spells(steps[..size], words)

    finder.prepare(steps[..size])

    // allow(may-not-terminate): each call that this leads to gets at most half of the steps.
    shorter = @fold_once(edit steps[..size], finder)
    if shorter == size { return size }
    size = shorter
  }
}

simd fn Patterns.fold_once(edit self, edit steps: [Step], finder: Finder) -> Int {
  spec was = (old self).library()

  proved require was.is_series(steps)
  claim 1 <= result <= steps.size and @library().spells(steps[..result], was.words(old steps))

  var size = 0, at = 0
  while at < steps.size {
    invariant @extends(old self) and min(at, 1) <= size <= at <= steps.size and at >= 0
    invariant steps[at..] == (old steps)[at..]
    invariant @library().spells(steps[..size], was.words((old steps)[..at]))

    spec (before, start, done) = (@library(), at, steps[..size])
    var step = steps[at]
    found = finder.longest_repeat(steps, at)

    // A short repeat mustn't take the first step of a longer one.
    if found.count > 1 and found.covered() >= finder.longest_repeat(steps, at + 1).covered() {
      end = at + found.covered()
      proof next_steps(was, before, old steps, at, end)
      step = @folded(edit steps[at..end], found)
      at = end
    } else {
      proof next_steps(was, before, old steps, at, at + 1)
      at += 1
    }

    proof libraries.still_spells(before, @library(), done)
    size = @push_joined(edit steps, size, step)
  }

  size
}

// Returns one step for those that a repeat covers, which it may overwrite.
inline fn Patterns.folded(edit self, edit steps: [Step], found: Repeat) -> Step {
  spec was = (old self).library()

  proved require was.is_series(steps), found.begins(steps), steps.size == found.length * found.count
  claim @library().means(result, was.words(old steps))

  proof repeated_block(was, steps, found.length, found.count, found.stride)
  block = if found.length > 1 { @combine_in_place(edit steps[..found.length]) } else { steps[0] }
  @repeat(block, found.count, found.stride)
}

// Puts a step after the first `size`, and returns how many there are then. The step may continue a
// repeated one that comes before it, or repeat what those steps begin.
inline fn Patterns.push_joined(self, edit steps: [Step], size: Int, next: Step) -> Int {
  spec library = @library()
  spec words = library.words((old steps)[..size]) + library.step_words(next)

  proved require 0 <= size < steps.size, library.are_steps(steps[..size]), library.is_step(next)
  claim 1 <= result <= size + 1 and library.spells(steps[..result], words)
  claim steps[size + 1..] == (old steps)[size + 1..]

  var kept = size, step = next
  while kept > 0 and max(steps[kept - 1].count, step.count) > 1 {
    invariant library.words(steps[..kept]) + library.step_words(step) == words

    last = steps[kept - 1]
    step = @joined(last, step, last) else @joined(last, step, step) else break
    kept -= 1
  }

  proof libraries.words_push(library, steps[..kept], step)
  steps[kept] = step
  kept + 1
}

// Returns two steps as one, if both are made of the copies that `model` repeats, with no break
// between.
fn Patterns.joined(self, first: Step, second: Step, model: Step) -> Step? {
  spec library = @library()

  proved require library.is_step(first), library.is_step(second), model == first or model == second
  claim if result is some(both) {
    library.means(both, library.step_words(first) + library.step_words(second))
  }

  if model.count == 1 { return none }
  before = try @copies_in(first, model)
  after = try @copies_in(second, model)
  if i128(before) * model.stride != second.offset - first.offset { return none }
  proof {
    positions.repeated_split(
      library.body_words(model.body),
      first.offset,
      before,
      after,
      model.stride,
    )
  }

  Step { ..model, offset: first.offset, count: before + after }
}

// Counts the copies of the model's body, at the model's stride, that a step is made of.
fn Patterns.copies_in(self, step: Step, model: Step) -> Int? {
  spec library = @library()
  spec body = library.body_words(model.body)

  proved require library.is_step(step), library.is_step(model), model.count != 1
  claim if step == model { result == model.count }
  claim if result is some(copies) {
    copies >= 1 and library.step_words(step) == repeated(body, step.offset, copies, model.stride)
  }

  proof libraries.step_shape(library, step)
  proof libraries.step_shape(library, model)
  if step.body == model.body and (step.count == 1 or step.stride == model.stride) {
    return step.count
  }

  if not is_mask(model.body) {
    inner = step.moved(-step.offset)
    if @routines.only_step(routine_id(model.body)) != inner { return none }
    proof {
      libraries.routine_body(library, model.body)
      libraries.words_push(library, [], inner)
      libraries.moved_step(library, inner, step, step.offset)
    }

    return 1
  }

  if not step.is_one_mask() { return none }
  copies = step.body.count_ones() / model.body.count_ones()
  proof {
    libraries.mask_body(library, step.body)
    libraries.mask_body(library, model.body)
    positions.repeated_shifted(body, 0, copies, model.stride, step.offset)
  }

  if copies > 1 and tile(model.body, copies, model.stride) == step.body { copies } else { none }
}
