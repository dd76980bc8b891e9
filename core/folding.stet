// Finds the repeats that a description spells out, such as a thousand fields that might have been
// an array. This only makes programs shorter, so a repeat that's missed does no harm to the
// answers.

part of patterns

// The search tries blocks of up to this many steps, which keeps it linear. A longer block can still
// be found on a later pass, once the repeats inside it have been folded.
const longest_block = 32

// A block of `length` steps that comes `count` times in a row, `stride` words apart.
type Repeat { length: Int, count: Int, stride: Int }

fn Repeat.covered(self) -> Int { @length * @count }

fn Patterns.fold(edit self, steps: [Step]) -> List<Step> {
  var folded = copy steps
  loop {
    // allow(may-not-terminate): each call that this leads to gets at most half of the steps.
    shorter = @fold_once(folded)
    if shorter.size == folded.size { return folded }
    folded = shorter
  }
}

fn Patterns.fold_once(edit self, steps: [Step]) -> List<Step> {
  var folded = List<Step>(), at = 0
  while at < steps.size {
    // A short repeat mustn't take the first step of a longer one.
    if longest_repeat(steps[at..]) is some(found)
        and found.covered() >= (longest_repeat(steps[at + 1..])?.covered() else 0) {
      block = @sequence(steps[at..at + found.length])
      step = @repeat(block, found.count, found.stride)
      @push_joined(edit folded, step)
      at += found.covered()
    } else {
      @push_joined(edit folded, steps[at])
      at += 1
    }
  }

  folded
}

// Returns the repeat that covers the most steps from the start, with the shortest block that does.
fn longest_repeat(steps: [Step]) -> Repeat? {
  var best: Repeat? = none
  for length in 1..=min(longest_block, steps.size / 2) {
    stride = steps[length].offset - steps[0].offset
    var end = length
    while end < steps.size and steps[end].moved(-stride) == steps[end - length] { end += 1 }
    if end < 2 * length { continue }

    found = Repeat { length, count: end / length, stride }
    if found.covered() > (best?.covered() else 0) { best = found }
    if found.covered() == steps.size { break }
  }

  best
}

// Adds a step, as part of a longer run if it continues those before it.
fn Patterns.push_joined(self, edit steps: List<Step>, take step: Step) {
  while steps.last() is some(last)
      and (@joined(last, step, last) else @joined(last, step, step)) is some(run) {
    step = run
    _ = steps.pop()
  }

  steps.push(step)
}

// Returns two steps as one, if both are made of the copies that `run` repeats, with no break
// between.
fn Patterns.joined(self, first: Step, second: Step, run: Step) -> Step? {
  if run.count == 1 { return none }
  before = try @copies_in(first, run)
  after = try @copies_in(second, run)
  if i128(before) * run.stride != second.offset - first.offset { return none }
  Step { ..run, offset: first.offset, count: before + after }
}

// Counts the copies of a run's body, at the run's stride, that a step is made of.
fn Patterns.copies_in(self, step: Step, run: Step) -> Int? {
  if step.body == run.body and (step.count == 1 or step.stride == run.stride) { return step.count }
  if not is_mask(run.body) {
    return if @routines.only_step(address_of(run.body)) == step.moved(-step.offset) {
      1
    } else {
      none
    }
  }

  if not step.is_one_mask() { return none }
  copies = step.body.count_ones() / run.body.count_ones()
  if copies > 1 and tile(run.body, copies, run.stride) == step.body { copies } else { none }
}
