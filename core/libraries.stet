// Says which words a step stands for, in a registry or in a program. Nothing here is compiled.

part proofs/libraries

import ./bits { mask_words }
import ./positions { is_ascending, marked, repeated, shifted }
import ./rows { Step, is_mask }

// The routines that steps can call. A registry's are listed by id, and a program's are packed.
pub spec type Library = listed([[Step]]) | packed([u8])

// The steps of the routine that a body names, or none if there's no such routine.
pub spec fn Library.steps(self, body: u64) -> [Step] {
  opaque

  match self {
    :listed(routines) => if body % 4 == 0 { routines.get(Int(body / 4) - 1) else [] } else { [] }
    :packed(bytes) => if body / 2 <= bytes.size {
      rows.steps_in(bytes[Int(body / 2)..])
    } else {
      []
    }
  }
}

// A routine only calls earlier ones.
pub spec fn may_use(routine: u64, body: u64) -> Bool { is_mask(body) or body < routine }

pub spec fn Library.body_words(self, body: u64) -> [Int] {
  opaque
  if is_mask(body) { marked(body) } else { @routine_words(body, @steps(body)) }
}

spec fn Library.routine_words(self, routine: u64, steps: [Step]) -> [Int] {
  decreases (routine, steps.size)

  step = steps.last() else return []
  body = if is_mask(step.body) {
    marked(step.body)
  } else if step.body < routine {
    @routine_words(step.body, @steps(step.body))
  } else {
    []
  }

  @routine_words(routine, steps[..steps.size - 1])
    + repeated(body, step.offset, step.count, step.stride)
}

pub spec fn Library.step_words(self, step: Step) -> [Int] {
  repeated(@body_words(step.body), step.offset, step.count, step.stride)
}

pub spec fn Library.words(self, steps: [Step]) -> [Int] {
  opaque
  steps.flat_map(step => @step_words(step))
}

// Whether a body is a mask, or a routine whose steps are in order and keep the rules.
pub spec fn Library.is_body(self, body: u64) -> Bool {
  opaque

  decreases rank(body)

  if is_mask(body) { return true }
  @steps(body).size > 0 and is_ascending(@body_words(body)) and every step in @steps(body) {
    may_use(body, step.body) and @is_body(step.body) and keeps_rules(step, @body_words(step.body))
  }
}

// These are the rules that Step describes, and that only one mask can be as short as a mask.
pub spec fn keeps_rules(step: Step, body: [Int]) -> Bool {
  last = body.last() else return false
  body[0] == 0
    and step.offset >= 0
    and step.count >= 1
    and (if step.count == 1 { step.stride == 0 } else { last < step.stride })
    and (step.is_one_mask() or (step.count - 1) * step.stride + last >= mask_words)
}

pub spec fn Library.is_step(self, step: Step) -> Bool {
  opaque
  @is_body(step.body) and keeps_rules(step, @body_words(step.body))
}

pub spec fn Library.are_steps(self, steps: [Step]) -> Bool {
  every step in steps { @is_step(step) }
}

// Whether a step keeps the rules, and stands for just these words.
pub spec fn Library.means(self, step: Step, words: [Int]) -> Bool {
  @is_step(step) and @step_words(step) == words
}

// The same, of several steps in a row.
pub spec fn Library.spells(self, steps: [Step], words: [Int]) -> Bool {
  @are_steps(steps) and @words(steps) == words
}

// Whether there's at least one step, and each ends before the next one begins.
pub spec fn Library.is_series(self, steps: [Step]) -> Bool {
  steps.size > 0 and @are_steps(steps) and is_ascending(@words(steps))
}

pub spec fn Library.extends(self, earlier: Library) -> Bool {
  match (earlier, self) {
    (:listed(fewer), :listed(more)) => fewer.is_prefix_of(more)
    (:packed(fewer), :packed(more)) => fewer.is_prefix_of(more)
    else => false
  }
}
