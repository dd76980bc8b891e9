// Describes where references lie as steps that skip and repeat, without expanding any array. All
// offsets and strides here count words.

part folding

import ./bits { mask_words }
import ./repeats { Finder }
import ./routines { Extent, RoutineId, Routines }
import ./rows { Step, is_mask }

// One reference, at the very start.
pub const reference = Step { offset: 0, body: 1 }

pub type Patterns { routines: Routines, other_map_ids: Map<Handle, Size> }

pub fn Patterns.new() -> Patterns { Patterns { routines: Routines.new(), other_map_ids: Map() } }

// A routine's body is a multiple of 4, and isn't 0, which leaves the other even numbers to a
// Handle.
fn body_for(id: RoutineId) -> u64 { 4 * u64(id + 1) }

fn id_of(body: u64) -> RoutineId { Int(body / 4) - 1 }

// A step or none, in half the room, since every Layout has one. A single copy keeps its body. A run
// is stored as a routine of one step, and has 2 added to that routine's body.
pub type Handle { offset: Int, body: u64 }

pub const no_references = Handle { offset: 0, body: 0 }
pub const one_reference = Handle { offset: reference.offset, body: reference.body }

pub inline fn Handle.is_empty(self) -> Bool { @body == 0 }

inline fn Handle.names_a_routine(self) -> Bool { (@body != 0) & (not is_mask(@body)) }

// A handle's id would stand for something else among other patterns, so a stamp says what it means.
pub inline fn Patterns.stamp(self, handle: Handle) -> u64 {
  if handle.names_a_routine() { @routines.stamp(id_of(handle.body)) } else { 0 }
}

// Whether a handle that may come from anywhere has this stamp here, and ends within `length` words.
pub inline fn Patterns.accepts(self, handle: Handle, stamp: u64, length: Int) -> Bool {
  if not handle.names_a_routine() {
    return handle.is_empty() | ((stamp == 0) & (handle.body.bit_width() <= length - handle.offset))
  }

  id = id_of(handle.body)
  id < @routines.count()
    and @routines.stamp(id) == stamp
    and @routines.extent(id).last_word < length - handle.offset
}

pub inline fn Patterns.handle(edit self, step: Step) -> Handle {
  Handle {
    offset: step.offset,
    body: if step.count == 1 { step.body } else { @add_routine([step]) + 2 },
  }
}

// Returns the step that a handle was made from. For an empty one, its body is 0.
pub inline fn Patterns.step(self, handle: Handle) -> Step {
  if handle.body % 4 == 2 {
    run = @routines.only_step(id_of(handle.body)) else panic("a run is stored as one step")
    return run.moved(handle.offset)
  }

  Step { offset: handle.offset, body: handle.body }
}

// Remembers the id of a handle's map, which saves encoding it a second time. Nearly every routine
// is mapped at just one small offset, so its note holds the id, above a byte for that offset
// plus 1.
pub fn Patterns.remember_map(edit self, handle: Handle, id: Size) {
  if not is_mask(handle.body) and handle.offset < 255 and @routines.note(id_of(handle.body)) == 0 {
    @routines.set_note(id_of(handle.body), 256 * u64(id) + u64(handle.offset + 1))
  } else {
    @other_map_ids[handle] = id
  }
}

pub fn Patterns.map_id(self, handle: Handle) -> Size? {
  if not is_mask(handle.body) and handle.offset < 255 {
    note = @routines.note(id_of(handle.body))
    if note == 0 { return none }
    if Int(note % 256) == handle.offset + 1 { return Size(note / 256) }
  }

  @other_map_ids.get(handle)
}

// Starts loading a handle's routine. For a mask it loads the first routine, to do without a branch.
pub inline fn Patterns.prefetch(self, handle: Handle) {
  @routines.prefetch((Int(handle.body / 4) - 1) * Int(not is_mask(handle.body)))
}

pub inline fn Patterns.extent(self, step: Step) -> Extent {
  body = if is_mask(step.body) {
    Extent { count: step.body.count_ones(), last_word: step.body.bit_width() - 1 }
  } else {
    @routines.extent(id_of(step.body))
  }

  Extent {
    count: step.count * body.count,
    last_word: step.offset + (step.count - 1) * step.stride + body.last_word,
  }
}

// Returns a step for `count` copies of another, as in an array. They mustn't overlap.
pub inline fn Patterns.repeat(edit self, step: Step, count: Int, stride: Int) -> Step {
  require count >= 1, stride >= 1

  if count == 1 { return step }
  if step.count == 1 { return repeat_body(step.offset, count, stride, step.body) }

  // If each run picks up where the one before left off, they make one long run.
  if i128(step.count) * step.stride == stride { return Step { ..step, count: step.count * count } }
  Step { offset: step.offset, count, stride, body: @add_routine([step]) }
}

// Returns the handle for a record's steps, of which there may be none.
pub fn Patterns.record(edit self, take steps: List<Step>) -> Handle {
  if steps.is_empty() { return no_references }
  step = @sequence(steps)
  @handle(step)
}

// Returns one step for several, as in a record. Each has to end before the next one begins.
pub fn Patterns.sequence(edit self, take steps: List<Step>) -> Step { @combined(edit steps) }

// This is `sequence`, for steps that it may overwrite.
simd fn Patterns.combined(edit self, edit steps: [Step]) -> Step {
  require not steps.is_empty()

  // Any step that isn't one mask is longer than a mask. So if the two ends fit in one, they all do.
  first = steps[0]
  if merged_mask(first, steps[steps.size - 1]) is not none {
    var body = u64(0)
    for step in steps { body |= step.body << (step.offset - first.offset) }
    return Step { offset: first.offset, body }
  }

  size = @shorten(edit steps)
  if size == 1 { return steps[0] }
  Step { offset: first.offset, body: @add_routine(steps[..size]) }
}

// Folds the steps and merges their masks, and returns how many are left.
fn Patterns.shorten(edit self, edit steps: [Step]) -> Int {
  size = @fold(edit steps)
  pack_masks(edit steps[..size])
}

// Returns the same pattern with its main routine's steps brought up to the top, and folded
// together. A record then gets much the same program however its fields were grouped.
pub fn Patterns.regrouped(edit self, step: Step) -> List<Step> {
  if step.count > 1 or is_mask(step.body) { return [step] }
  var steps = @flattened(step.body)
  for edit inner in steps { inner.offset += step.offset }
  size = @shorten(edit steps)
  steps.truncate(size)
  steps
}

// Returns a routine's steps. A call is replaced by the steps that it stands for, for as long as one
// call has most of the references. Whatever is still called then has at most half of them, as a
// repeated body does anyway. So calls nest fewer than 64 deep however deep the type is, while a
// routine that many steps use stays shared.
pub fn Patterns.flattened(self, routine: u64) -> List<Step> {
  half = @routines.extent(id_of(routine)).count / 2
  steps = @routines.steps(id_of(routine))
  if not steps.any(step => @is_call_over(step, half)) { return steps }

  var flat = List<Step>(), pending = steps.reversed()
  while pending.pop() is some(step) {
    if @is_call_over(step, half) {
      for inner in reverse @routines.steps(id_of(step.body)) {
        pending.push(inner.moved(step.offset))
      }
    } else {
      flat.push(step)
    }
  }

  size = pack_masks(edit flat)
  flat.truncate(size)
  flat
}

inline fn Patterns.is_call_over(self, step: Step, count: Int) -> Bool {
  not is_mask(step.body) and step.count == 1 and @extent(step).count > count
}

fn Patterns.add_routine(edit self, steps: [Step]) -> u64 {
  extent = Extent {
    count: steps.sum(step => @extent(step).count),
    last_word: @extent(steps[steps.size - 1]).last_word - steps[0].offset,
  }

  body_for(@routines.add(steps, extent))
}

// A repeated mask has one spelling: a single mask if it all fits, and otherwise its shortest
// period.
inline fn repeat_body(offset: Int, count: Int, stride: Int, body: u64) -> Step {
  if not is_mask(body) { return Step { offset, count, stride, body } }
  if tile(body, count, stride) is some(whole) { return Step { offset, body: whole } }
  with_shortest_period(offset, count, stride, body)
}

fn with_shortest_period(offset: Int, count: Int, stride: Int, body: u64) -> Step {
  for parts in reverse 2..=body.count_ones() {
    if stride % parts != 0 { continue }
    period = stride / parts
    unit = bits.keep_between(body, 0, period)
    if tile(unit, parts, period) == body {
      return Step { offset, count: count * parts, stride: period, body: unit }
    }
  }

  Step { offset, count, stride, body }
}

// Returns `count` copies of a mask as one mask, or none if they don't fit in one.
inline fn tile(mask: u64, count: Int, stride: Int) -> u64? {
  last_start = try (count - 1).checked_mul(stride)
  if last_start > mask.leading_zeros() { none } else { bits.tiled(mask, stride, last_start + 1) }
}

// Merges neighboring masks wherever they fit in one, and returns how many steps are left.
simd fn pack_masks(edit steps: [Step]) -> Int {
  var size = 0, last = steps[0]
  for at in 1..steps.size {
    if merged_mask(last, steps[at]) is some(mask) {
      last.body = mask
    } else {
      steps[size] = last
      size += 1
      last = steps[at]
    }
  }

  steps[size] = last
  size + 1
}

inline fn merged_mask(first: Step, second: Step) -> u64? {
  distance = second.offset - first.offset
  fits = distance <= second.body.leading_zeros() and first.is_one_mask() and second.is_one_mask()
  if fits { first.body | (second.body << distance) } else { none }
}
