// Finds the repeats that a description spells out, such as a thousand fields that might have been
// an array. This only makes programs shorter, so a repeat that's missed does no harm to the
// answers.

part of patterns

// Folds the steps in place, and returns how many are left.
fn Patterns.fold(edit self, edit steps: [Step]) -> Int {
  var size = steps.size, finder = Finder.new(steps.size)
  loop {
    finder.prepare(steps[..size])

    // allow(may-not-terminate): each call that this leads to gets at most half of the steps.
    shorter = @fold_once(edit steps[..size], finder)
    if shorter == size { return size }
    size = shorter
  }
}

simd fn Patterns.fold_once(edit self, edit steps: [Step], finder: Finder) -> Int {
  var size = 0, at = 0
  while at < steps.size {
    var step = steps[at]
    found = finder.longest_repeat(steps, at)

    // A short repeat mustn't take the first step of a longer one.
    if found.count > 1 and found.covered() >= finder.longest_repeat(steps, at + 1).covered() {
      if found.length > 1 { step = @combined(edit steps[at..at + found.length]) }
      step = @repeat(step, found.count, found.stride)
      at += found.covered()
    } else {
      at += 1
    }

    // The step may continue a run that comes before it, or be a run that those steps begin.
    while size > 0 and max(steps[size - 1].count, step.count) > 1 {
      last = steps[size - 1]
      step = @joined(last, step, last) else @joined(last, step, step) else break
      size -= 1
    }

    steps[size] = step
    size += 1
  }

  size
}

// Returns two steps as one, if both are made of the copies that `run` repeats, with no break
// between.
fn Patterns.joined(self, first: Step, second: Step, run: Step) -> Step? {
  if run.count == 1 { return none }
  before = try @copies_in(first, run)
  after = try @copies_in(second, run)
  if i128(before) * run.stride != second.offset - first.offset { return none }
  Step { ..run, offset: first.offset, count: before + after }
}

// Counts the copies of a run's body, at the run's stride, that a step is made of.
fn Patterns.copies_in(self, step: Step, run: Step) -> Int? {
  if step.body == run.body and (step.count == 1 or step.stride == run.stride) { return step.count }
  if not is_mask(run.body) {
    return if @routines.only_step(id_of(run.body)) == step.moved(-step.offset) { 1 } else { none }
  }

  if not step.is_one_mask() { return none }
  copies = step.body.count_ones() / run.body.count_ones()
  if copies > 1 and tile(run.body, copies, run.stride) == step.body { copies } else { none }
}
