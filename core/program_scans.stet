// Scans a program over a range of words.

part of program

spec fn is_routine(bytes: [u8], address: Int) -> Bool {
  0 <= address <= Int.max_value() and Library.packed(bytes).is_body(u64(2 * address))
}

spec fn routine_words(bytes: [u8], address: Int) -> [Int] {
  if 0 <= address <= Int.max_value() {
    Library.packed(bytes).body_words(u64(2 * address))
  } else {
    []
  }
}

// The words of a step's first `count` copies, if the first begins at `start`.
spec fn copies_of(bytes: [u8], step: Step, start: Int, count: Int) -> [Int] {
  repeated(Library.packed(bytes).body_words(step.body), start, count, step.stride)
}

// Visits the offsets of the program's words in from..to, in order, each moved on by `base` words.
pub fn scan<E>(
  stored: Stored,
  from: Int,
  to: Int,
  base: Int,
  shift: Shift,
  edit trail: any Trail,
  visit: fn(Noted) fails E,
) fails E {
  spec words = between(words_in(stored), from, to)

  require 0 <= from < to
  proved require is_sound(stored)
  claim if succeeds {
    has_gained(trail.offsets(), (old trail).offsets(), shifted(words, base), shift)
  }

  query = Query { bytes: stored.bytes, from: base + from, to: base + to, shift }
  proof positions.between_shifted(words_in(stored), base, query.from, query.to)
  query.scan_routine(stored.trailer(), base, edit trail, visit)
}

// Whether a step that isn't stored can be scanned. Unlike a stored one, it may be a repeated mask
// that would fit in one.
pub spec fn can_scan(bytes: [u8], step: Step) -> Bool {
  step.offset >= 0
    and step.count >= 1
    and if is_mask(step.body) {
      step.body.bit_width() <= step.stride
    } else {
      Library.packed(bytes).is_step(step)
    }
}

pub spec fn words_of(bytes: [u8], step: Step) -> [Int] {
  copies_of(bytes, step, step.offset, step.count)
}

// Returns one step for `count` copies of the program from the word `start`, if it's itself one
// repeated step, and each copy picks up where the one before left off.
pub inline fn joined_step(stored: Stored, start: Int, count: Int, stride: Int) -> Step? {
  proved require is_sound(stored), start >= 0, count >= 1, stride >= 1
  claim if result is some(joined) {
    can_scan(stored.bytes, joined)
      and words_of(stored.bytes, joined) == repeated(words_in(stored), start, count, stride)
  }

  proof routine_in(stored.bytes, main_body(stored))
  routine = Routine.at(stored.bytes, stored.trailer())
  if routine.row_count > 1 { return none }
  step = routine.step(0)
  if i128(step.count) * step.stride != stride { return none }
  whole = Step { ..step, offset: start + step.offset, count: count * step.count }

  prove Library.packed(stored.bytes).means(step, words_in(stored))
  proof copies_of_copies(stored.bytes, step, start, count, stride, whole)
  whole
}

// This is `scan`, for a step that isn't stored, though it may call the routines in `bytes`.
pub simd fn scan_step<E>(
  bytes: [u8],
  step: Step,
  from: Int,
  to: Int,
  shift: Shift,
  edit trail: any Trail,
  visit: fn(Noted) fails E,
) fails E {
  spec words = words_of(bytes, step)

  proved require can_scan(bytes, step),
    words.size > 0,
    words[0] <= from < to <= words[words.size - 1] + 1
  claim if succeeds {
    has_gained(trail.offsets(), (old trail).offsets(), between(words, from, to), shift)
  }

  proof if is_mask(step.body) { mask_step(bytes, step) }
  if to - from > mask_words {
    return Query { bytes, from, to, shift }.scan_step(step, step.offset, edit trail, visit)
  }

  found = if is_mask(step.body) {
    masks_window(step, from - step.offset)
  } else {
    step_window(bytes, step, from - step.offset, to - step.offset)
  }

  mask = bits.keep_between(found, 0, to - from)
  proof window_of_step(bytes, step, mask, from, to)
  visits.mask(mask, from, shift, edit trail, visit)
}

// The bound on `to` spares each mask a test for overflow.
type Query { bytes: [u8], from: Int, to: Int, shift: Shift } where to >= 0

// What the query should visit, out of these words.
spec fn Query.answer(self, words: [Int]) -> [Int] {
  scaled(between(words, @from, @to), 1 << @shift)
}

// Scans the copy of a routine that begins at the word `base`.
simd fn Query.scan_routine<E>(
  self,
  address: Int,
  base: Int,
  edit trail: any Trail,
  visit: fn(Noted) fails E,
) fails E {
  proved require is_routine(@bytes, address), @from < @to
  claim if succeeds {
    trail.offsets()
      == (old trail).offsets() + @answer(shifted(routine_words(@bytes, address), base))
  }

  spec library = Library.packed(@bytes)
  proof routine_in(@bytes, u64(2 * address))
  routine = Routine.at(@bytes, address)
  first = routine.first_row(@from - base)
  proof rows_outside(self, routine.steps, base, first)
  for index in first..routine.row_count {
    invariant trail.offsets()
      == (old trail).offsets() + @answer(shifted(library.words(routine.steps[..index]), base))

    step = routine.step(index)
    if base + step.offset >= @to {
      proof rows_outside(self, routine.steps, base, index)
      return
    }

    @scan_step(step, base + step.offset, edit trail, visit)
    proof one_more_row(@bytes, routine.steps, base, index)
    proof answer_join(
      self,
      shifted(library.words(routine.steps[..index]), base),
      copies_of(@bytes, step, base + step.offset, step.count),
    )
  }
}

// A repeated step is replayed if that saves about this many masks or calls.
const fewest_replayed = 16

// Scans the copies of a step's body that may reach into the range.
inline fn Query.scan_step<E>(
  self,
  step: Step,
  first_start: Int,
  edit trail: any Trail,
  visit: fn(Noted) fails E,
) fails E {
  proved require Library.packed(@bytes).is_step(step), @from < @to
  claim if succeeds {
    trail.offsets()
      == (old trail).offsets() + @answer(copies_of(@bytes, step, first_start, step.count))
  }

  spec body = Library.packed(@bytes).body_words(step.body)
  proof libraries.step_shape(Library.packed(@bytes), step)
  if step.count == 1 { return @scan_body(step.body, first_start, edit trail, visit) }

  var number = step.copy_at(@from - first_start)
  last = step.copy_at(@to - 1 - first_start)
  prove number <= last
  proof copies_outside(self, step, first_start, number)
  copies_at_once = copies_in_a_mask(step)
  if last - number > fewest_replayed * copies_at_once
      and step.stride < batches.longest_replayed_stride {
    // The range may begin inside the first copy and end inside the last, so those aren't replayed.
    @scan_body(step.body, first_start + number * step.stride, edit trail, visit)
    proof answer_join(
      self,
      repeated(body, first_start, number, step.stride),
      shifted(body, first_start + number * step.stride),
    )
    number += 1
    proof more_copies(self, step, first_start, number, last - number)
    if @replay(step, first_start + number * step.stride, last - number, edit trail, visit) {
      number = last
    }
  }

  while number <= last {
    invariant 0 <= number <= last + 1
    invariant trail.offsets()
      == (old trail).offsets() + @answer(copies_of(@bytes, step, first_start, number))

    copies = min(copies_at_once, last - number + 1)
    @scan_body(
      body_of_copies(@bytes, step, copies),
      first_start + number * step.stride,
      edit trail,
      visit,
    )
    proof more_copies(self, step, first_start, number, copies)
    number += copies
  }

  proof copies_outside(self, step, first_start, last + 1)
}

inline fn Query.scan_body<E>(
  self,
  body: u64,
  start: Int,
  edit trail: any Trail,
  visit: fn(Noted) fails E,
) fails E {
  spec words = shifted(Library.packed(@bytes).body_words(body), start)

  proved require Library.packed(@bytes).is_body(body), @from < @to
  claim if succeeds { trail.offsets() == (old trail).offsets() + @answer(words) }

  // allow(may-not-terminate): calls never nest deeply, as Patterns.flattened explains.
  if not is_mask(body) {
    return @scan_routine(Int(body / 2), start, edit trail, visit)
  }

  is_inside = start >= @from and start <= @to - mask_words
  mask = if is_inside { body } else { bits.keep_between(body, @from - start, @to - start) }
  proof {
    libraries.mask_body(Library.packed(@bytes), body)
    positions.between_shifted(marked(body), start, @from, @to)
    if is_inside {
      positions.between_all(marked(body), @from - start, @to - start)
    }
  }

  batches.visit_mask(mask, start, @shift, edit trail, visit)
}

// Unpacks a step's body once, and visits that many copies of it. It returns false, and visits
// nothing, if the body doesn't fit in a batch.
simd fn Query.replay<E>(
  self,
  step: Step,
  start: Int,
  copies: Int,
  edit trail: any Trail,
  visit: fn(Noted) fails E,
) -> Bool fails E {
  spec words = copies_of(@bytes, step, start, copies)

  proved require Library.packed(@bytes).is_step(step), step.count > 1
  proved require copies >= 0, @from <= start, start + copies * step.stride <= @to
  claim if succeeds {
    trail.offsets() == (old trail).offsets() + if result { @answer(words) } else { [] }
  }

  spec body = Library.packed(@bytes).body_words(step.body)
  proof {
    positions.repeated_bounds(body, start, copies, step.stride)
    positions.between_all(words, @from, @to)
  }

  var batch = Batch.new()
  each_body_mask(@bytes, step.body, 0, edit batch) catch _ { return false }
  batch.replay(start, copies, step.stride, @shift, edit trail, visit)
  true
}

// Returns how many copies of a step's body can be handled as one.
inline fn copies_in_a_mask(step: Step) -> Int {
  claim result == 1 or (result > 1 and is_mask(step.body) and result * step.stride <= mask_words)

  if 0 < step.stride <= mask_words and is_mask(step.body) { mask_words / step.stride } else { 1 }
}

inline fn body_of_copies(_bytes: [u8], step: Step, copies: Int) -> u64 {
  spec library = Library.packed(_bytes)

  proved require library.is_step(step), 1 <= copies <= min(step.count, copies_in_a_mask(step))
  claim library.is_body(result) and library.body_words(result) == copies_of(_bytes, step, 0, copies)

  proof libraries.step_shape(library, step)
  if copies == 1 { return step.body }

  whole = bits.tiled(step.body, step.stride, copies * step.stride)
  proof {
    libraries.mask_body(library, step.body)
    prove (copies * step.stride).ceil_div(step.stride) == copies
    bits.whole_tiles(step.body, whole, copies, step.stride)
  }

  whole
}

// Returns a mask of the program's words in from..to, whose lowest bit stands for `from`. It may
// also mark some that come after.
pub fn window(stored: Stored, from: Int, to: Int) -> u64 {
  require 0 <= from < to, to - from <= mask_words
  proved require is_sound(stored)
  claim shows(result, words_in(stored), from, to)

  routine_window(stored.bytes, stored.trailer(), from, to)
}

// Here the range counts from the routine's start, so `from` may be negative.
simd fn routine_window(bytes: [u8], address: Int, from: Int, to: Int) -> u64 {
  proved require is_routine(bytes, address), to - from <= mask_words
  claim shows(result, routine_words(bytes, address), from, to)

  spec library = Library.packed(bytes)
  proof routine_in(bytes, u64(2 * address))
  routine = Routine.at(bytes, address)
  first = routine.first_row(from)
  proof libraries.series_cut(library, routine.steps, first)

  var found = u64(0)
  for index in first..routine.row_count {
    invariant shows(found, library.words(routine.steps[..index]), from, to)

    step = routine.step(index)
    if step.offset >= to {
      proof libraries.series_cut(library, routine.steps, index)
      return found
    }

    more = step_window(bytes, step, from - step.offset, to - step.offset)
    proof {
      shows_shifted(more, copies_of(bytes, step, 0, step.count), step.offset, from, to)
      positions.repeated_shifted(
        library.body_words(step.body),
        0,
        step.count,
        step.stride,
        step.offset,
      )
      libraries.words_between(library, routine.steps, index, index + 1)
      positions.shows_both(
        found,
        library.words(routine.steps[..index]),
        more,
        library.step_words(step),
        from,
        to,
      )
    }

    found |= more
  }

  found
}

inline fn step_window(bytes: [u8], step: Step, from: Int, to: Int) -> u64 {
  proved require Library.packed(bytes).is_step(step), to - from <= mask_words
  claim shows(result, copies_of(bytes, step, 0, step.count), from, to)

  spec body = Library.packed(bytes).body_words(step.body)
  proof libraries.step_shape(Library.packed(bytes), step)
  if is_mask(step.body) {
    proof libraries.mask_body(Library.packed(bytes), step.body)
    return masks_window(step, from)
  }

  first = step.copy_at(from)
  proof if step.count > 1 { copies_cut(body, 0, step.count, step.stride, first) }
  var found = u64(0)
  for number in first..step.count {
    invariant shows(found, copies_of(bytes, step, 0, number), from, to)

    start = number * step.stride
    if start >= to {
      proof if step.count > 1 { copies_cut(body, 0, step.count, step.stride, number) }

      return found
    }

    // allow(may-not-terminate): calls never nest deeply, as Patterns.flattened explains.
    more = routine_window(bytes, Int(step.body / 2), from - start, to - start)
    proof shows_shifted(more, body, start, from, to)
    found |= more
  }

  found
}

// This is `step_window`, for a step whose body is a mask.
inline fn masks_window(step: Step, from: Int) -> u64 {
  spec body = marked(step.body)

  proved require is_mask(step.body),
    step.count == 1 or (step.count > 1 and step.body.bit_width() <= step.stride)
  claim shows(result, repeated(body, 0, step.count, step.stride), from, from + mask_words)

  if step.count == 1 {
    prove repeated(body, 0, 1, step.stride) == body

    return bits.moved(step.body, -from)
  }

  // Only the first of these copies can begin before the window does.
  first = step.copy_at(from)
  start = first * step.stride - from
  others = bits.tiled(step.body, step.stride, (step.count - 1 - first) * step.stride)
  (low, high) = (bits.moved(step.body, start), bits.moved(others, start + step.stride))
  prove ((step.count - 1 - first) * step.stride).ceil_div(step.stride) == step.count - 1 - first
  proof copies_window(step, from, first, others, low, high)
  low | high
}

// Adds all the program's words to a trail, a mask at a time.
pub fn each_mask<T: MaskTrail>(stored: Stored, edit trail: T) fails T.Failure {
  proved require is_sound(stored)
  claim if succeeds { trail.words() == (old trail).words() + words_in(stored) }

  each_routine_mask(stored.bytes, stored.trailer(), 0, edit trail)
}

simd fn each_routine_mask<T: MaskTrail>(bytes: [u8], address: Int, base: Int, edit trail: T)
    fails T.Failure {
  proved require is_routine(bytes, address)
  claim if succeeds {
    trail.words() == (old trail).words() + shifted(routine_words(bytes, address), base)
  }

  proof routine_in(bytes, u64(2 * address))
  routine = Routine.at(bytes, address)
  for index in 0..routine.row_count {
    invariant trail.words()
      == (old trail).words() + shifted(Library.packed(bytes).words(routine.steps[..index]), base)

    step = routine.step(index)
    each_step_mask(bytes, step, base + step.offset, edit trail)
    proof one_more_row(bytes, routine.steps, base, index)
  }
}

inline fn each_step_mask<T: MaskTrail>(bytes: [u8], step: Step, first_start: Int, edit trail: T)
    fails T.Failure {
  proved require Library.packed(bytes).is_step(step)
  claim if succeeds {
    trail.words() == (old trail).words() + copies_of(bytes, step, first_start, step.count)
  }

  spec body = Library.packed(bytes).body_words(step.body)
  copies_at_once = copies_in_a_mask(step)
  var number = 0
  while number < step.count {
    // The trail has gained the copies before this one.
    invariant trail.words() == (old trail).words() + copies_of(bytes, step, first_start, number)

    (copies, start) = (min(copies_at_once, step.count - number), first_start + number * step.stride)
    each_body_mask(bytes, body_of_copies(bytes, step, copies), start, edit trail)
    proof positions.repeated_shifted(body, 0, copies, step.stride, start)
    proof positions.repeated_split(body, first_start, number, copies, step.stride)
    number += copies
  }
}

inline fn each_body_mask<T: MaskTrail>(bytes: [u8], body: u64, start: Int, edit trail: T)
    fails T.Failure {
  proved require Library.packed(bytes).is_body(body)
  claim if succeeds {
    trail.words() == (old trail).words() + shifted(Library.packed(bytes).body_words(body), start)
  }

  // allow(may-not-terminate): calls never nest deeply, as Patterns.flattened explains.
  if not is_mask(body) {
    return each_routine_mask(bytes, Int(body / 2), start, edit trail)
  }

  trail.add(body, start)
}
