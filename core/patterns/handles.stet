// A pattern in the small form that a layout holds.

part of patterns

// A step or none, in half the room, since every Layout has one. A single copy keeps its body. A
// repeated step is stored as a routine of its own, and its body has a tag to say so.
pub type Handle { pub readonly offset: Int, pub readonly body: u64 }
  claim @offset >= 0

pub inline fn Handle.new(offset: Int, body: u64) -> Handle {
  proved require offset >= 0

  Handle { offset, body }
}

pub const no_references = Handle { offset: 0, body: 0 }
pub const one_reference = Handle { offset: reference.offset, body: reference.body }

pub inline fn Handle.is_empty(self) -> Bool { @body == 0 }

// The same pattern, with its first reference in word 0.
pub fn Handle.moved_to_start(self) -> Handle { Handle { ..self, offset: 0 } }

// Returns the references as a mask that starts at word 0, if they're all in the first 64 words.
pub inline fn Handle.as_mask(self) -> u64? {
  if @is_empty() { return 0 }
  if is_mask(@body) and @offset <= @body.leading_zeros() { @body << @offset } else { none }
}

inline fn Handle.names_a_routine(self) -> Bool { (@body != 0) & (not is_mask(@body)) }

// One copy of the mask or the routine that a handle names.
inline fn Handle.call(self) -> Step { Step { offset: @offset, body: without_repeated_tag(@body) } }

pub spec fn Patterns.has(self, handle: Handle) -> Bool {
  handle.body == 0 or is_mask(handle.body) or 1 <= handle.body / 4 <= @routines.count()
}

pub spec fn Patterns.words(self, handle: Handle) -> [Int] {
  opaque
  if handle.body == 0 { [] } else { @library().step_words(handle.call()) }
}

pub inline fn Patterns.handle(edit self, step: Step) -> Handle {
  proved require @library().is_step(step)
  claim @has(result) and @words(result) == (old self).library().step_words(step)

  proof body_is_stored(@routines, step.body)
  body = if step.count == 1 { step.body } else { with_repeated_tag(@add_repeated(step)) }
  Handle { offset: step.offset, body }
}

// Returns the step that a handle was made from. For an empty one, its body is 0.
pub inline fn Patterns.step(self, handle: Handle) -> Step {
  proved require @has(handle)
  claim handle.is_empty() or @library().means(result, @words(handle))

  if has_repeated_tag(handle.body) {
    stored =
      @routines.only_step(routine_id(handle.body)) else panic("a tagged routine has one step")
    moved = stored.moved(handle.offset)
    proof call_of_one(@library(), handle.call(), stored, moved)
    return moved
  }

  // The steps that a field calls are likely to be compiled soon.
  if handle.names_a_routine() { @routines.prefetch_steps(routine_id(handle.body)) }
  Step { offset: handle.offset, body: handle.body }
}

// Returns a handle's step for a field that begins at the word `start`.
pub inline fn Patterns.step_at(self, handle: Handle, start: Int) -> Step {
  proved require @has(handle), start >= 0
  claim handle.is_empty() or @library().means(result, shifted(@words(handle), start))

  step = @step(handle)
  moved = step.moved(start)
  proof if not handle.is_empty() { libraries.moved_step(@library(), step, moved, start) }

  moved
}

// Starts loading a routine's extent and stamp. For a mask it loads the first routine's, to do
// without a branch.
pub inline fn Patterns.prefetch(self, handle: Handle) {
  @routines.prefetch(routine_id(handle.body) * Int(not is_mask(handle.body)))
}

// Counts a handle's references.
pub inline fn Patterns.count(self, handle: Handle) -> Int {
  proved require @has(handle)
  claim result == @words(handle).size

  if handle.is_empty() { return 0 }
  @extent(handle.call()).count
}
