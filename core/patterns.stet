// Describes where references lie as steps that skip and repeat, without expanding any array. All
// offsets and strides here count words.
//
// Each rewrite claims to keep the words that its steps stand for, as libraries.stet defines them.
// Some helpers take `self` only to say so.

part folding, uses, proofs/patterns

import ./bits { mask_words }
import ./libraries { Library }
import ./positions { is_ascending, lie_in, marked, repeated, shifted }
import ./repeats { Finder, Repeat }
import ./routines { Extent, RoutineId, Routines }
import ./rows { Step, is_mask }

// One reference, at the very start.
pub const reference = Step { offset: 0, body: 1 }

pub type Patterns { routines: Routines, other_map_ids: Map<Handle, Size> }
  claim every id in 0..@routines.count() { is_stored(@routines, id) }
  claim every method except [remember_map] { @extends(old self) }

// A routine keeps the rules, begins with a reference, is longer than a mask, and has its true
// extent.
spec fn is_stored(stored: Routines, id: Int) -> Bool {
  require 0 <= id < stored.count()

  (library, body) = (library_of(stored), routine_body(id))
  library.is_body(body)
    and library.body_words(body).first() == 0
    and stored.extent(id).describes(library.body_words(body))
    and stored.extent(id).last_word >= mask_words
}

spec fn routine_body(id: Int) -> u64 {
  require 0 <= id <= 1 << 56

  u64(4 * (id + 1))
}

spec fn library_of(stored: Routines) -> Library { :listed(stored.contents) }

pub spec fn Patterns.library(self) -> Library { library_of(@routines) }

// Whether these differ from the earlier patterns only by having more routines.
pub spec fn Patterns.extends(self, earlier: Patterns) -> Bool {
  @routines.extends(earlier.routines) and identical(@other_map_ids, earlier.other_map_ids)
}

// This also allows for remembering more maps.
pub spec fn Patterns.keeps_routines_of(self, earlier: Patterns) -> Bool {
  @library().extends(earlier.library()) and every id in 0..earlier.routines.count() {
    @routines.stamp(id) == earlier.routines.stamp(id)
  }
}

pub fn Patterns.new() -> Patterns { Patterns { routines: Routines.new(), other_map_ids: Map() } }

// A routine's body is a multiple of 4, and isn't 0, which leaves the other even numbers to a
// Handle.
fn body_for(id: RoutineId) -> u64 { 4 * u64(id + 1) }

fn id_of(body: u64) -> RoutineId { Int(body / 4) - 1 }

// A step or none, in half the room, since every Layout has one. A single copy keeps its body. A run
// is stored as a routine of one step, and has 2 added to that routine's body.
pub type Handle { pub readonly offset: Int, pub readonly body: u64 }
  claim @offset >= 0

pub inline fn Handle.new(offset: Int, body: u64) -> Handle {
  proved require offset >= 0

  Handle { offset, body }
}

// One copy of the mask or the routine that a handle names.
inline fn Handle.call(self) -> Step {
  Step { offset: @offset, body: if @body % 4 == 2 { @body - 2 } else { @body } }
}

pub spec fn Patterns.has(self, handle: Handle) -> Bool {
  handle.body == 0 or is_mask(handle.body) or 1 <= handle.body / 4 <= @routines.count()
}

pub spec fn Patterns.words(self, handle: Handle) -> [Int] {
  opaque
  if handle.body == 0 { [] } else { @library().step_words(handle.call()) }
}

pub const no_references = Handle { offset: 0, body: 0 }
pub const one_reference = Handle { offset: reference.offset, body: reference.body }

pub inline fn Handle.is_empty(self) -> Bool { @body == 0 }

// The same pattern, with its first reference in word 0.
pub fn Handle.moved_to_start(self) -> Handle { Handle { ..self, offset: 0 } }

inline fn Handle.names_a_routine(self) -> Bool { (@body != 0) & (not is_mask(@body)) }

// A handle's id would stand for something else among other patterns, so a stamp says what it means.
pub inline fn Patterns.stamp(self, handle: Handle) -> u64 {
  claim @has_stamp(handle, result)

  if handle.names_a_routine() { @routines.stamp(id_of(handle.body)) } else { 0 }
}

pub spec fn Patterns.has_stamp(self, handle: Handle, stamp: u64) -> Bool {
  @has(handle)
    and (handle.body == 0
      or stamp == if is_mask(handle.body) { 0 } else { @routines.stamp(Int(handle.body / 4) - 1) })
}

// Whether a handle that may come from anywhere has this stamp here, and ends within `length` words.
pub inline fn Patterns.accepts(self, handle: Handle, stamp: u64, length: Int) -> Bool {
  claim if result { @has(handle) }
  claim if @has(handle) {
    result == (@has_stamp(handle, stamp) and lie_in(@words(handle), 0, length))
  } by {
    handle_shape(self, handle)
    if not handle.is_empty() {
      single_copy(self, handle)
      libraries.step_shape(@library(), handle.call())
      if is_mask(handle.body) {
        libraries.mask_body(@library(), handle.body)
      } else {
        prove is_stored(@routines, Int(handle.body / 4) - 1)
      }
    }
  }

  if not handle.names_a_routine() {
    return handle.is_empty() | ((stamp == 0) & (handle.body.bit_width() <= length - handle.offset))
  }

  id = id_of(handle.body)
  id < @routines.count()
    and @routines.stamp(id) == stamp
    and @routines.extent(id).last_word < length - handle.offset
}

pub inline fn Patterns.handle(edit self, step: Step) -> Handle {
  proved require @library().is_step(step)
  claim @has(result) and @words(result) == (old self).library().step_words(step)

  proof body_is_stored(@routines, step.body)
  Handle { offset: step.offset, body: if step.count == 1 { step.body } else { @add_run(step) + 2 } }
}

// Returns the step that a handle was made from. For an empty one, its body is 0.
pub inline fn Patterns.step(self, handle: Handle) -> Step {
  proved require @has(handle)
  claim handle.is_empty() or @library().means(result, @words(handle))

  if handle.body % 4 == 2 {
    run = @routines.only_step(id_of(handle.body)) else panic("a run is stored as one step")
    moved = run.moved(handle.offset)
    proof call_of_one(@library(), handle.call(), run, moved)
    return moved
  }

  // The steps that a field calls are likely to be compiled soon.
  if handle.names_a_routine() { @routines.prefetch_steps(id_of(handle.body)) }
  Step { offset: handle.offset, body: handle.body }
}

// Returns a handle's step for a field that begins at the word `start`.
pub inline fn Patterns.step_at(self, handle: Handle, start: Int) -> Step {
  proved require @has(handle), start >= 0
  claim handle.is_empty() or @library().means(result, shifted(@words(handle), start))

  step = @step(handle)
  moved = step.moved(start)
  proof if not handle.is_empty() { libraries.moved_step(@library(), step, moved, start) }

  moved
}

pub spec fn Patterns.remembers(self, handle: Handle, id: Size) -> Bool {
  @other_map_ids.get(handle) == id
    or (handle.names_a_routine()
      and @has(handle)
      and handle.offset < 255
      and @routines.note(Int(handle.body / 4) - 1) == 256 * id + handle.offset + 1)
}

// Whether all that's newly remembered is this id, for handles that have this one's words.
pub spec fn Patterns.has_learned(self, earlier: Patterns, handle: Handle, id: Size) -> Bool {
  every other: Handle {
    every other_id: Size {
      if @remembers(other, other_id) and not earlier.remembers(other, other_id) {
        other_id == id and @has(other) and @words(other) == @words(handle)
      }
    }
  }
}

// Remembers the id of a handle's map, which saves encoding it a second time. Nearly every routine
// is mapped at just one small offset, so its note holds the id, above a byte for that offset
// plus 1.
pub fn Patterns.remember_map(edit self, handle: Handle, id: Size) {
  proved require @has(handle)
  claim @keeps_routines_of(old self)
  claim @has_learned(old self, handle, id)

  if not is_mask(handle.body) and handle.offset < 255 and @routines.note(id_of(handle.body)) == 0 {
    @routines.set_note(id_of(handle.body), 256 * u64(id) + u64(handle.offset + 1))
  } else {
    @other_map_ids[handle] = id
  }
}

pub fn Patterns.map_id(self, handle: Handle) -> Size? {
  proved require @has(handle)
  claim if result is some(id) { @remembers(handle, id) }

  if not is_mask(handle.body) and handle.offset < 255 {
    note = @routines.note(id_of(handle.body))
    if note == 0 { return none }
    if Int(note % 256) == handle.offset + 1 { return Size(note / 256) }
  }

  @other_map_ids.get(handle)
}

// Starts loading a routine's extent and stamp. For a mask it loads the first routine's, to do
// without a branch.
pub inline fn Patterns.prefetch(self, handle: Handle) {
  @routines.prefetch((Int(handle.body / 4) - 1) * Int(not is_mask(handle.body)))
}

// Counts a handle's references.
pub inline fn Patterns.count(self, handle: Handle) -> Int {
  proved require @has(handle)
  claim result == @words(handle).size

  if handle.is_empty() { return 0 }
  @extent(handle.call()).count
}

pub inline fn Patterns.extent(self, step: Step) -> Extent {
  claim if @library().is_step(step) { result.describes(@library().step_words(step)) } by {
    libraries.step_shape(@library(), step)
    body_is_stored(@routines, step.body)
    if is_mask(step.body) { libraries.mask_body(@library(), step.body) }
  }

  body = if is_mask(step.body) {
    Extent { count: step.body.count_ones(), last_word: step.body.bit_width() - 1 }
  } else {
    @routines.extent(id_of(step.body))
  }

  Extent {
    count: step.count * body.count,
    last_word: step.offset + (step.count - 1) * step.stride + body.last_word,
  }
}

// Returns a step for `count` copies of another, as in an array. They mustn't overlap.
pub inline fn Patterns.repeat(edit self, step: Step, count: Int, stride: Int) -> Step {
  spec was = (old self).library()
  spec words = repeated(was.step_words(step), 0, count, stride)

  require count >= 1, stride >= 1
  proved require was.is_step(step), is_ascending(words)
  claim @library().means(result, words)

  spec body = was.body_words(step.body)
  proof libraries.step_shape(was, step)
  proof positions.repeated_ascending(was.step_words(step), 0, count, stride)
  if count == 1 { return step }

  if step.count == 1 {
    proof positions.repeated_shifted(body, 0, count, stride, step.offset)
    return @repeat_body(step.offset, count, stride, step.body)
  }

  // If each run picks up where the one before left off, they make one long run.
  if i128(step.count) * step.stride == stride {
    proof {
      positions.repeated_shifted(body, 0, step.count, step.stride, step.offset)
      positions.repeated_shifted(
        repeated(body, 0, step.count, step.stride),
        0,
        count,
        stride,
        step.offset,
      )
      positions.repeated_twice(body, step.offset, step.count, count, step.stride)
    }

    return Step { ..step, count: step.count * count }
  }

  routine = @add_run(step)
  proof positions.repeated_shifted(@library().body_words(routine), 0, count, stride, step.offset)
  Step { offset: step.offset, count, stride, body: routine }
}

// Returns the handle for a record's steps, of which there may be none.
pub fn Patterns.record(edit self, take steps: List<Step>) -> Handle {
  proved require steps.is_empty() or @library().is_series(steps)
  claim @has(result) and @words(result) == (old self).library().words(steps)

  if steps.is_empty() { return no_references }
  step = @sequence(steps)
  @handle(step)
}

// Returns one step for several, as in a record. Each has to end before the next one begins.
pub fn Patterns.sequence(edit self, take steps: List<Step>) -> Step {
  proved require @library().is_series(steps)
  claim @library().means(result, (old self).library().words(steps))

  @combined(edit steps)
}

// This is `sequence`, for steps that it may overwrite.
simd fn Patterns.combined(edit self, edit steps: [Step]) -> Step {
  require not steps.is_empty()
  proved require @library().is_series(steps)
  claim @library().means(result, (old self).library().words(old steps))

  // Any step that isn't one mask is longer than a mask. So if the two ends fit in one, they all do.
  first = steps[0]
  proof step_of_a_series(@library(), steps, 0)
  proof step_of_a_series(@library(), steps, steps.size - 1)
  if merged_mask(first, steps[steps.size - 1]) is not none { return @as_one_mask(steps) }

  size = @shorten(edit steps)
  proof libraries.words_between(@library(), steps, 0, size)
  if size == 1 { return steps[0] }
  proof libraries.words_ends(@library(), steps[..size])
  Step { offset: first.offset, body: @add_routine(steps[..size]) }
}

inline fn Patterns.as_one_mask(self, steps: [Step]) -> Step {
  spec words = @library().words(steps)

  proved require @library().is_series(steps),
    words.last() is some(last) and last < steps[0].offset + mask_words
  claim @library().means(result, words)

  offset = steps[0].offset
  var body = u64(0)
  for done, step in steps {
    invariant shifted(marked(body), offset) == @library().words(steps[..done])

    proof {
      step_of_a_series(@library(), steps, done)
      libraries.words_between(@library(), steps, done, done + 1)
      merged(@library(), offset, body, step)
    }

    body |= step.body << (step.offset - offset)
  }

  proof libraries.words_ends(@library(), steps)
  proof libraries.one_mask(@library(), Step { offset, body })
  Step { offset, body }
}

// Folds the steps and merges their masks, and returns how many are left.
fn Patterns.shorten(edit self, edit steps: [Step]) -> Int {
  proved require @library().is_series(steps)
  claim 1 <= result <= steps.size
    and @library().spells(steps[..result], (old self).library().words(old steps))

  size = @fold(edit steps)
  @pack_masks(edit steps[..size])
}

// Returns the same pattern with its main routine's steps brought up to the top, and folded
// together. A record then gets much the same program however its fields were grouped.
pub fn Patterns.regrouped(edit self, step: Step) -> List<Step> {
  proved require @library().is_step(step)
  claim @library().is_series(result)
    and @library().words(result) == (old self).library().step_words(step)

  proof libraries.step_shape(@library(), step)
  if @unbroken_run(step) is some(run) { return [run] }
  if step.count > 1 or is_mask(step.body) { return [step] }

  // A routine that has most of all the references can't be called from anywhere else.
  var steps = @flattened(step.body, _ => true)
  spec flat = steps
  for edit inner in steps { inner.offset += step.offset }
  proof moved_forward(@library(), flat, steps, step.offset)
  size = @shorten(edit steps)
  steps.truncate(size)
  steps
}

// If a step's references are one unbroken run that's longer than a mask, returns the step that one
// array of them has. A shorter run is always one mask already.
//
// This is only for a whole map. Rewriting a field could hide a repeat in the record around it, and
// so make that one's map larger.
fn Patterns.unbroken_run(self, step: Step) -> Step? {
  proved require @library().is_step(step)
  claim if result is some(run) { @library().means(run, @library().step_words(step)) }

  Extent { count, last_word } = @extent(step)
  if count <= mask_words or last_word - step.offset != count - 1 { return none }
  run = Step { ..reference, offset: step.offset, count, stride: 1 }
  proof {
    libraries.step_shape(@library(), step)
    libraries.mask_body(@library(), reference.body)
    positions.without_gaps(@library().step_words(step))
  }

  run
}

// Returns a routine's steps. A call is replaced by the steps that it stands for, for as long as one
// call has most of the references and `may_copy` allows it. Any other call has at most half of
// them, as a repeated body does anyway, or is one of the few levels that uses.stet leaves. So
// however deep a type is, its calls nest no deeper than about the square of its size's logarithm.
pub fn Patterns.flattened(self, routine: u64, may_copy: fn(u64) -> Bool) -> List<Step> {
  spec library = @library()

  proved require library.is_body(routine), not is_mask(routine)
  claim library.is_series(result) and library.words(result) == library.body_words(routine)

  half = @routines.extent(id_of(routine)).count / 2
  steps = @steps_of(routine)
  proof libraries.routine_body(library, routine)
  if not steps.any(step => @is_call_over(step, half)) { return steps }

  var flat = List<Step>(), pending = steps.reversed()
  proof libraries.no_words(library)
  proof reversed_twice(steps)
  while pending.last() is some(step) {
    invariant library.are_steps(flat) and library.are_steps(pending)
    invariant library.words(flat) + library.words(pending.reversed()) == library.words(steps)

    proof top_of_stack(library, pending)
    _ = pending.pop()
    if @is_call_over(step, half) and may_copy(step.body) {
      @push_called(edit pending, step)
    } else {
      proof libraries.words_push(library, flat, step)
      flat.push(step)
    }
  }

  proof libraries.words_ends(library, steps)
  size = @pack_masks(edit flat)
  flat.truncate(size)
  flat
}

// Pushes the steps that a call stands for, with the first on top.
inline fn Patterns.push_called(self, edit stack: List<Step>, call: Step) {
  spec library = @library()

  proved require library.are_steps(stack),
    library.is_step(call),
    call.count == 1,
    not is_mask(call.body)
  claim library.are_steps(stack)
  claim library.words(stack.reversed())
    == library.step_words(call) + library.words((old stack).reversed())

  var steps = @steps_of(call.body)
  for edit inner in steps { inner.offset += call.offset }
  spec moved = steps
  proof inlined_call(library, call, moved)
  proof libraries.words_join(library, moved, stack.reversed())
  steps.reverse()
  stack.append(steps)
}

inline fn Patterns.steps_of(self, routine: u64) -> List<Step> {
  proved require @library().is_body(routine), not is_mask(routine)
  claim result == @library().steps(routine)

  @routines.steps(id_of(routine))
}

inline fn Patterns.is_call_over(self, step: Step, count: Int) -> Bool {
  not is_mask(step.body) and step.count == 1 and @extent(step).count > count
}

inline fn Patterns.add_run(edit self, run: Step) -> u64 {
  proved require @library().is_step(run), run.count > 1
  claim @is_routine_for(result, run.offset, (old self).library().step_words(run))

  proof libraries.step_shape(@library(), run)
  @add_routine([run])
}

fn Patterns.add_routine(edit self, steps: [Step]) -> u64 {
  spec words = (old self).library().words(steps)

  proved require @library().is_series(steps),
    words.last() is some(last) and last >= steps[0].offset + mask_words
  claim @is_routine_for(result, steps[0].offset, words)

  extent = Extent {
    count: @count_in(steps),
    last_word: @extent(steps[steps.size - 1]).last_word - steps[0].offset,
  }

  proof libraries.words_ends(@library(), steps)
  id = @routines.add(steps, extent)
  proof {
    still_stored(old @routines, @routines)
    added_routine(old @routines, @routines, id, steps)
    prove is_stored(@routines, id)
    prove shifted(shifted(words, -steps[0].offset), steps[0].offset) == words
    positions.repeated_once(shifted(words, -steps[0].offset), steps[0].offset, 0)
  }

  body_for(id)
}

// Whether a call of this routine at `offset` stands for these words.
spec fn Patterns.is_routine_for(self, body: u64, offset: Int, words: [Int]) -> Bool {
  body % 4 == 0
    and 1 <= body / 4 <= @routines.count()
    and @library().means(Step { offset, body }, words)
    and shifted(@library().body_words(body), offset) == words
}

inline fn Patterns.count_in(self, steps: [Step]) -> Int {
  proved require @library().are_steps(steps)
  claim result == @library().words(steps).size

  var count = 0
  for step in steps { count += @extent(step).count }

  count
}

// A repeated mask has one spelling: a single mask if it all fits, and otherwise its shortest
// period.
inline fn Patterns.repeat_body(self, offset: Int, count: Int, stride: Int, body: u64) -> Step {
  spec element = @library().body_words(body)

  proved require @library().is_step(Step { offset, body }),
    count > 1,
    element.last() is some(last) and last < stride
  claim @library().means(result, repeated(element, offset, count, stride))

  if not is_mask(body) { return Step { offset, count, stride, body } }
  proof libraries.mask_body(@library(), body)
  if tile(body, count, stride) is some(whole) {
    proof libraries.one_mask(@library(), Step { offset, body: whole })
    proof positions.repeated_shifted(element, 0, count, stride, offset)
    return Step { offset, body: whole }
  }

  @with_shortest_period(Step { offset, count, stride, body })
}

fn Patterns.with_shortest_period(self, run: Step) -> Step {
  proved require @library().is_step(run), run.count > 1, is_mask(run.body)
  claim @library().means(result, @library().step_words(run))

  proof libraries.step_shape(@library(), run)
  for parts in reverse 2..=run.body.count_ones() {
    if run.stride % parts != 0 { continue }
    period = run.stride / parts
    unit = bits.keep_between(run.body, 0, period)
    if tile(unit, parts, period) == run.body {
      finer = Step { offset: run.offset, count: run.count * parts, stride: period, body: unit }
      proof first_period(run.body, unit, period)
      proof finer_run(@library(), run, finer, parts)
      return finer
    }
  }

  run
}

// Returns `count` copies of a mask as one mask, or none if they don't fit in one.
pub inline fn tile(mask: u64, count: Int, stride: Int) -> u64? {
  spec are_apart = is_mask(mask) and mask.bit_width() <= stride and count >= 1

  claim if are_apart {
    (result is none) == ((count - 1) * stride + mask.bit_width() > mask_words)
  }

  claim if are_apart and result is some(whole) {
    is_mask(whole) and marked(whole) == repeated(marked(mask), 0, count, stride)
  } by {
    bits.whole_tiles(mask, result else 0, count, stride)
  }

  last_start = try (count - 1).checked_mul(stride)
  if last_start > mask.leading_zeros() { none } else { bits.tiled(mask, stride, last_start + 1) }
}

// Merges neighboring masks wherever they fit in one, and returns how many steps are left.
simd fn Patterns.pack_masks(self, edit steps: [Step]) -> Int {
  spec library = @library()

  proved require library.is_series(steps)
  claim 1 <= result <= steps.size and library.spells(steps[..result], library.words(old steps))

  var size = 0, last = steps[0]
  for at in 1..steps.size {
    invariant 0 <= size < at <= steps.size and steps[at..] == (old steps)[at..]
    invariant library.spells(steps[..size] + [last], library.words((old steps)[..at]))

    proof libraries.words_between(library, old steps, at, at + 1)
    if merged_mask(last, steps[at]) is some(mask) {
      proof merged_last(library, steps[..size], last, steps[at], mask)
      last.body = mask
    } else {
      steps[size] = last
      size += 1
      last = steps[at]
    }
  }

  steps[size] = last
  size + 1
}

inline fn merged_mask(first: Step, second: Step) -> u64? {
  distance = second.offset - first.offset
  fits = distance <= second.body.leading_zeros() and first.is_one_mask() and second.is_one_mask()
  if fits { first.body | (second.body << distance) } else { none }
}
