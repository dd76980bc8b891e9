// Chooses the steps that a program's routines get, which may be grouped unlike the description.

part of patterns

// Returns the steps of the main routine in a pattern's program. An unbroken run always gets the
// same one step, and any other pattern is regrouped.
pub fn Patterns.main_steps(edit self, step: Step) -> List<Step> {
  proved require @library().is_step(step)
  claim @library().is_series(result)
    and @library().words(result) == (old self).library().step_words(step)

  proof libraries.step_shape(@library(), step)
  if @unbroken_run(step) is some(run) { [run] } else { @regrouped(step) }
}

// Returns the same pattern with its main routine's steps brought up to the top, and folded
// together. A record then gets much the same program however its fields were grouped.
fn Patterns.regrouped(edit self, step: Step) -> List<Step> {
  proved require @library().is_step(step)
  claim @library().is_series(result)
    and @library().words(result) == (old self).library().step_words(step)

  proof libraries.step_shape(@library(), step)
  if step.count > 1 or is_mask(step.body) { return [step] }

  // A routine that has most of all the references can't be called from anywhere else.
  var steps = @flattened(step.body, _ => true)
  spec flat = steps
  for edit inner in steps { inner.offset += step.offset }
  proof moved_forward(@library(), flat, steps, step.offset)
  size = @shorten(edit steps)
  steps.truncate(size)
  steps
}

// If a step's references are one unbroken run that's longer than a mask, returns the step that one
// array of them has. A shorter run is always one mask already.
//
// This is only for a whole map. Rewriting a field could hide a repeat in the record around it, and
// so make that one's map larger.
fn Patterns.unbroken_run(self, step: Step) -> Step? {
  proved require @library().is_step(step)
  claim if result is some(run) { @library().means(run, @library().step_words(step)) }

  Extent { count, last_word } = @extent(step)
  if count <= mask_words or last_word - step.offset != count - 1 { return none }
  run = Step { ..reference, offset: step.offset, count, stride: 1 }
  proof {
    libraries.step_shape(@library(), step)
    libraries.mask_body(@library(), reference.body)
    positions.without_gaps(@library().step_words(step))
  }

  run
}

// Returns a routine's steps. A call is replaced by the steps that it stands for, for as long as one
// call has most of the references and `may_copy` allows it. Any other call has at most half of
// them, as a repeated body does anyway, or is one of the few levels that uses.stet leaves. So
// however deep a type is, its calls nest no deeper than about the square of its size's logarithm.
pub fn Patterns.flattened(self, routine: u64, may_copy: fn(u64) -> Bool) -> List<Step> {
  spec library = @library()

  proved require library.is_body(routine), not is_mask(routine)
  claim library.is_series(result) and library.words(result) == library.body_words(routine)

  half = @routines.extent(routine_id(routine)).count / 2
  steps = @steps_of(routine)
  proof libraries.routine_body(library, routine)
  if not steps.any(step => @is_call_over(step, half)) { return steps }

  var flat = List<Step>(), pending = steps.reversed()
  proof libraries.no_words(library)
  proof reversed_twice(steps)
  while pending.last() is some(step) {
    invariant library.are_steps(flat) and library.are_steps(pending)
    invariant library.words(flat) + library.words(pending.reversed()) == library.words(steps)

    proof top_of_stack(library, pending)
    _ = pending.pop()
    if @is_call_over(step, half) and may_copy(step.body) {
      @push_called(edit pending, step)
    } else {
      proof libraries.words_push(library, flat, step)
      flat.push(step)
    }
  }

  proof libraries.words_ends(library, steps)
  size = @pack_masks(edit flat)
  flat.truncate(size)
  flat
}

// Pushes the steps that a call stands for, with the first on top.
inline fn Patterns.push_called(self, edit stack: List<Step>, call: Step) {
  spec library = @library()

  proved require library.are_steps(stack),
    library.is_step(call),
    call.count == 1,
    not is_mask(call.body)
  claim library.are_steps(stack)
  claim library.words(stack.reversed())
    == library.step_words(call) + library.words((old stack).reversed())

  var steps = @steps_of(call.body)
  for edit inner in steps { inner.offset += call.offset }
  spec moved = steps
  proof inlined_call(library, call, moved)
  proof libraries.words_join(library, moved, stack.reversed())
  steps.reverse()
  stack.append(steps)
}

inline fn Patterns.is_call_over(self, step: Step, count: Int) -> Bool {
  not is_mask(step.body) and step.count == 1 and @extent(step).count > count
}
