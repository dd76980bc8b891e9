// The arithmetic on steps whose bodies are masks: repeating them, and merging those that are near.

part of patterns

// A repeated mask has one spelling: a single mask if it all fits, and otherwise its shortest
// period.
inline fn Patterns.repeat_body(self, offset: Int, count: Int, stride: Int, body: u64) -> Step {
  spec element = @library().body_words(body)

  proved require @library().is_step(Step { offset, body }),
    count > 1,
    element.last() is some(last) and last < stride
  claim @library().means(result, repeated(element, offset, count, stride))

  if not is_mask(body) { return Step { offset, count, stride, body } }
  proof libraries.mask_body(@library(), body)
  if tile(body, count, stride) is some(whole) {
    proof libraries.one_mask(@library(), Step { offset, body: whole })
    proof positions.repeated_shifted(element, 0, count, stride, offset)
    return Step { offset, body: whole }
  }

  @with_shortest_period(Step { offset, count, stride, body })
}

fn Patterns.with_shortest_period(self, step: Step) -> Step {
  proved require @library().is_step(step), step.count > 1, is_mask(step.body)
  claim @library().means(result, @library().step_words(step))

  proof libraries.step_shape(@library(), step)
  for parts in reverse 2..=step.body.count_ones() {
    if step.stride % parts != 0 { continue }
    period = step.stride / parts
    unit = bits.keep_between(step.body, 0, period)
    if tile(unit, parts, period) == step.body {
      finer = Step { offset: step.offset, count: step.count * parts, stride: period, body: unit }
      proof first_period(step.body, unit, period)
      proof finer_copies(@library(), step, finer, parts)
      return finer
    }
  }

  step
}

// Returns `count` copies of a mask as one mask, or none if they don't fit in one.
pub inline fn tile(mask: u64, count: Int, stride: Int) -> u64? {
  spec are_apart = is_mask(mask) and mask.bit_width() <= stride and count >= 1

  claim if are_apart {
    (result is none) == ((count - 1) * stride + mask.bit_width() > mask_words)
  }

  claim if are_apart and result is some(whole) {
    is_mask(whole) and marked(whole) == repeated(marked(mask), 0, count, stride)
  } by {
    bits.whole_tiles(mask, result else 0, count, stride)
  }

  last_start = try (count - 1).checked_mul(stride)
  if last_start > mask.leading_zeros() { none } else { bits.tiled(mask, stride, last_start + 1) }
}

inline fn Patterns.as_one_mask(self, steps: [Step]) -> Step {
  spec words = @library().words(steps)

  proved require @library().is_series(steps),
    words.last() is some(last) and last < steps[0].offset + mask_words
  claim @library().means(result, words)

  offset = steps[0].offset
  var body = u64(0)
  for done, step in steps {
    invariant shifted(marked(body), offset) == @library().words(steps[..done])

    proof {
      step_of_a_series(@library(), steps, done)
      libraries.words_between(@library(), steps, done, done + 1)
      merged(@library(), offset, body, step)
    }

    body |= step.body << (step.offset - offset)
  }

  proof libraries.words_ends(@library(), steps)
  proof libraries.one_mask(@library(), Step { offset, body })
  Step { offset, body }
}

// Merges neighboring masks wherever they fit in one, and returns how many steps are left.
simd fn Patterns.pack_masks(self, edit steps: [Step]) -> Int {
  spec library = @library()

  proved require library.is_series(steps)
  claim 1 <= result <= steps.size and library.spells(steps[..result], library.words(old steps))

  var size = 0, last = steps[0]
  for at in 1..steps.size {
    invariant 0 <= size < at <= steps.size and steps[at..] == (old steps)[at..]
    invariant library.spells(steps[..size] + [last], library.words((old steps)[..at]))

    proof libraries.words_between(library, old steps, at, at + 1)
    if merged_mask(last, steps[at]) is some(mask) {
      proof merged_last(library, steps[..size], last, steps[at], mask)
      last.body = mask
    } else {
      steps[size] = last
      size += 1
      last = steps[at]
    }
  }

  steps[size] = last
  size + 1
}

inline fn merged_mask(first: Step, second: Step) -> u64? {
  distance = second.offset - first.offset
  fits = distance <= second.body.leading_zeros() and first.is_one_mask() and second.is_one_mask()
  if fits { first.body | (second.body << distance) } else { none }
}
