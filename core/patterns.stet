// Describes where references lie as steps that skip and repeat, without expanding any array. All
// offsets and strides here count words.

part folding

import ./bits { mask_words }

pub type RoutineId = Int where it >= 0

// What a step repeats: up to 64 words as a mask, or a routine, which is a list of further steps. A
// body always begins with a reference, so that padding can't make two equal patterns look
// different.
pub type Body = mask(u64) | routine(RoutineId)

// Skips to `offset`, and then repeats the body `count` times, `stride` words apart. Each copy ends
// before the next one begins. The stride of a single copy is 0.
pub data Step { offset: Int, count: Int = 1, stride: Int = 0, body: Body }

// One reference, at the very start.
pub const reference = Step { offset: 0, body: :mask(1) }

pub fn Step.moved(self, distance: Int) -> Step { Step { ..self, offset: @offset + distance } }

// How many references there are, and which word has the last.
pub data Extent { count: Int, last_word: Int }

// Holds each routine once. Its id is its position.
pub type Patterns { routines: Map<List<Step>, Extent> }

pub fn Patterns.new() -> Patterns { Patterns { routines: Map() } }

pub fn Patterns.steps(self, routine: RoutineId) -> [Step] { @routines.key_at(routine) }

pub fn Patterns.extent(self, step: Step) -> Extent {
  body = match step.body {
    :mask(mask) => Extent { count: mask.count_ones(), last_word: mask.bit_width() - 1 }
    :routine(routine) => @routines.value_at(routine)
  }

  Extent {
    count: step.count * body.count,
    last_word: step.offset + (step.count - 1) * step.stride + body.last_word,
  }
}

// Returns a step for `count` copies of another, as in an array. They mustn't overlap.
pub fn Patterns.repeat(edit self, step: Step, count: Int, stride: Int) -> Step {
  require count >= 1, stride >= 1

  if count == 1 { return step }
  if step.count == 1 { return repeat_body(step.offset, count, stride, step.body) }

  // If each run picks up where the one before left off, they make one long run.
  if i128(step.count) * step.stride == stride { return Step { ..step, count: step.count * count } }
  Step { offset: step.offset, count, stride, body: @add_routine([step]) }
}

// Returns one step for several, as in a record. Each has to end before the next one begins.
pub fn Patterns.sequence(edit self, steps: [Step]) -> Step {
  require not steps.is_empty()

  packed = pack_masks(@fold(steps))
  if packed is [only] { return only }
  Step { offset: packed[0].offset, body: @add_routine(packed) }
}

// Returns the same pattern with its main routine's steps brought up to the top, and folded
// together. A record then gets much the same program however its fields were grouped.
pub fn Patterns.regrouped(edit self, step: Step) -> List<Step> {
  steps = @flattened([step])
  pack_masks(@fold(steps))
}

// Replaces a call by the routine's own steps, for as long as one call has most of the references.
// Whatever is still called then has at most half of them, as a repeated body does anyway. So calls
// nest fewer than 64 deep however deep the type is, while a routine that many steps use stays
// shared.
pub fn Patterns.flattened(self, steps: [Step]) -> List<Step> {
  half = steps.sum(step => @extent(step).count) / 2
  var flat = List<Step>(), pending = steps.reversed()
  while pending.pop() is some(step) {
    if step.count == 1 and step.body is :routine(routine) and @extent(step).count > half {
      for inner in reverse @steps(routine) { pending.push(inner.moved(step.offset)) }
    } else {
      flat.push(step)
    }
  }

  pack_masks(flat)
}

fn Patterns.add_routine(edit self, steps: [Step]) -> Body {
  routine = steps.map(step => step.moved(-steps[0].offset))
  extent = Extent {
    count: routine.sum(step => @extent(step).count),
    last_word: @extent(routine[routine.size - 1]).last_word,
  }

  :routine(@routines.position_or_insert(routine, extent))
}

// A repeated mask has one spelling: a single mask if it all fits, and otherwise its shortest
// period.
fn repeat_body(offset: Int, count: Int, stride: Int, body: Body) -> Step {
  :mask(mask) = body else return Step { offset, count, stride, body }
  if tile(mask, count, stride) is some(whole) { return Step { offset, body: :mask(whole) } }

  for parts in reverse 2..=mask.count_ones() {
    if stride % parts != 0 { continue }
    period = stride / parts
    unit = bits.keep_between(mask, 0, period)
    if tile(unit, parts, period) == mask {
      return Step { offset, count: count * parts, stride: period, body: :mask(unit) }
    }
  }

  Step { offset, count, stride, body }
}

// Returns `count` copies of a mask as one mask, or none if they don't fit in one.
fn tile(mask: u64, count: Int, stride: Int) -> u64? {
  if i128(count - 1) * stride + mask.bit_width() > mask_words { return none }
  var whole = u64(0)
  for index in 0..count { whole |= mask << (index * stride) }
  whole
}

// Merges neighboring masks wherever they fit in one.
fn pack_masks(steps: [Step]) -> List<Step> {
  var packed = List<Step>()
  for step in steps {
    if edit packed.last() is some(last) and merged_mask(last, step) is some(mask) {
      last.body = :mask(mask)
    } else {
      packed.push(step)
    }
  }

  packed
}

fn merged_mask(first: Step, second: Step) -> u64? {
  if first.count > 1 or second.count > 1 { return none }
  (:mask(low), :mask(high)) = (first.body, second.body) else return none
  distance = second.offset - first.offset
  if distance > mask_words - high.bit_width() { none } else { low | (high << distance) }
}
