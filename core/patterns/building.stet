// Makes one step for an array, or for a record's fields.

part of patterns

// Returns a step for `count` copies of another, as in an array. They mustn't overlap.
pub inline fn Patterns.repeat(edit self, step: Step, count: Int, stride: Int) -> Step {
  spec was = (old self).library()
  spec words = repeated(was.step_words(step), 0, count, stride)

  require count >= 1, stride >= 1
  proved require was.is_step(step), is_ascending(words)
  claim @library().means(result, words)

  spec body = was.body_words(step.body)
  proof libraries.step_shape(was, step)
  proof positions.repeated_ascending(was.step_words(step), 0, count, stride)
  if count == 1 { return step }

  if step.count == 1 {
    proof positions.repeated_shifted(body, 0, count, stride, step.offset)
    return @repeat_body(step.offset, count, stride, step.body)
  }

  // If each copy picks up where the one before left off, they make one step with a larger count.
  if i128(step.count) * step.stride == stride {
    proof {
      positions.repeated_shifted(body, 0, step.count, step.stride, step.offset)
      positions.repeated_shifted(
        repeated(body, 0, step.count, step.stride),
        0,
        count,
        stride,
        step.offset,
      )
      positions.repeated_twice(body, step.offset, step.count, count, step.stride)
    }

    return Step { ..step, count: step.count * count }
  }

  routine = @add_repeated(step)
  proof positions.repeated_shifted(@library().body_words(routine), 0, count, stride, step.offset)
  Step { offset: step.offset, count, stride, body: routine }
}

// Returns one step for several, as in a record. Each has to end before the next one begins.
pub fn Patterns.combine(edit self, take steps: List<Step>) -> Step {
  proved require @library().is_series(steps)
  claim @library().means(result, (old self).library().words(steps))

  @combine_in_place(edit steps)
}

// This is `combine`, for steps that it may overwrite.
simd fn Patterns.combine_in_place(edit self, edit steps: [Step]) -> Step {
  require not steps.is_empty()
  proved require @library().is_series(steps)
  claim @library().means(result, (old self).library().words(old steps))

  // Any step that isn't one mask is longer than a mask. So if the two ends fit in one, they all do.
  first = steps[0]
  proof step_of_a_series(@library(), steps, 0)
  proof step_of_a_series(@library(), steps, steps.size - 1)
  if merged_mask(first, steps[steps.size - 1]) is not none { return @as_one_mask(steps) }

  size = @shorten(edit steps)
  proof libraries.words_between(@library(), steps, 0, size)
  if size == 1 { return steps[0] }
  proof libraries.words_ends(@library(), steps[..size])
  Step { offset: first.offset, body: @add_routine(steps[..size]) }
}

// Folds the steps and merges their masks, and returns how many are left.
fn Patterns.shorten(edit self, edit steps: [Step]) -> Int {
  proved require @library().is_series(steps)
  claim 1 <= result <= steps.size
    and @library().spells(steps[..result], (old self).library().words(old steps))

  size = @fold(edit steps)
  @pack_masks(edit steps[..size])
}
