// Runs a program over a range of words.

part of program

spec fn is_routine(bytes: [u8], address: Int) -> Bool {
  0 <= address <= Int.max_value() and Library.packed(bytes).is_body(u64(2 * address))
}

spec fn routine_words(bytes: [u8], address: Int) -> [Int] {
  if 0 <= address <= Int.max_value() {
    Library.packed(bytes).body_words(u64(2 * address))
  } else {
    []
  }
}

// The words of a row's first `count` copies, if the first begins at `start`.
spec fn copies_of(bytes: [u8], row: Row, start: Int, count: Int) -> [Int] {
  repeated(Library.packed(bytes).body_words(row.body), start, count, row.stride)
}

// Visits the offsets of the program's words in from..to, in order, each moved on by `base` words.
pub fn scan<E>(
  stored: Stored,
  from: Int,
  to: Int,
  base: Int,
  shift: Shift,
  edit trail: any Trail,
  visit: fn(Noted) fails E,
) fails E {
  spec words = between(words_in(stored), from, to)

  require 0 <= from < to
  proved require is_sound(stored)
  claim if succeeds {
    has_gained(trail.offsets(), (old trail).offsets(), shifted(words, base), shift)
  }

  query = Query { bytes: stored.bytes, from: base + from, to: base + to, shift }
  proof positions.between_shifted(words_in(stored), base, query.from, query.to)
  query.run_routine(stored.trailer(), base, edit trail, visit)
}

// Whether a row that isn't stored can be scanned. Unlike a step, a run of masks may be short.
pub spec fn is_row(bytes: [u8], row: Row) -> Bool {
  row.skip >= 0
    and 0 <= row.repeats < Int.max_value()
    and if is_mask(row.body) {
      row.body.bit_width() <= row.stride
    } else {
      Library.packed(bytes).is_step(row.step())
    }
}

pub spec fn row_words(bytes: [u8], row: Row) -> [Int] {
  copies_of(bytes, row, row.skip, row.repeats + 1)
}

// Returns one row for a run of copies of the program, if it's itself one run, and each copy picks
// up where the one before left off.
pub inline fn joined_row(stored: Stored, run: Row) -> Row? {
  proved require is_sound(stored), run.skip >= 0, run.repeats >= 0, run.stride >= 1
  claim if result is some(joined) {
    is_row(stored.bytes, joined)
      and row_words(stored.bytes, joined)
        == repeated(words_in(stored), run.skip, run.repeats + 1, run.stride)
  }

  proof routine_in(stored.bytes, main_body(stored))
  routine = Routine.at(stored.bytes, stored.trailer())
  if routine.row_count > 1 { return none }
  row = routine.row(0)
  if i128(row.repeats + 1) * row.stride != run.stride { return none }
  whole = Row {
    ..row,
    skip: run.skip + row.skip,
    repeats: (run.repeats + 1) * (row.repeats + 1) - 1,
  }

  prove Library.packed(stored.bytes).means(row.step(), words_in(stored))
  proof run_of_runs(stored.bytes, row, run, whole)
  whole
}

// This is `scan`, for a row that isn't stored, though it may call the routines in `bytes`.
pub simd fn scan_row<E>(
  bytes: [u8],
  row: Row,
  from: Int,
  to: Int,
  shift: Shift,
  edit trail: any Trail,
  visit: fn(Noted) fails E,
) fails E {
  spec words = row_words(bytes, row)

  proved require is_row(bytes, row),
    words.size > 0,
    words[0] <= from < to <= words[words.size - 1] + 1
  claim if succeeds {
    has_gained(trail.offsets(), (old trail).offsets(), between(words, from, to), shift)
  }

  proof if is_mask(row.body) { mask_row(bytes, row) }
  if to - from > mask_words {
    return Query { bytes, from, to, shift }.run_row(row, row.skip, edit trail, visit)
  }

  found = if is_mask(row.body) {
    masks_window(row, from - row.skip)
  } else {
    row_window(bytes, row, from - row.skip, to - row.skip)
  }

  mask = bits.keep_between(found, 0, to - from)
  proof window_of_row(bytes, row, mask, from, to)
  visits.mask(mask, from, shift, edit trail, visit)
}

type Query { bytes: [u8], from: Int, to: Int, shift: Shift }

// What the query should visit, out of these words.
spec fn Query.answer(self, words: [Int]) -> [Int] {
  scaled(between(words, @from, @to), 1 << @shift)
}

// Runs the copy of a routine that begins at the word `base`.
simd fn Query.run_routine<E>(
  self,
  address: Int,
  base: Int,
  edit trail: any Trail,
  visit: fn(Noted) fails E,
) fails E {
  proved require is_routine(@bytes, address), @from < @to
  claim if succeeds {
    trail.offsets()
      == (old trail).offsets() + @answer(shifted(routine_words(@bytes, address), base))
  }

  spec library = Library.packed(@bytes)
  proof routine_in(@bytes, u64(2 * address))
  routine = Routine.at(@bytes, address)
  first = routine.first_row(@from - base)
  proof rows_outside(self, routine.steps, base, first)
  for index in first..routine.row_count {
    invariant trail.offsets()
      == (old trail).offsets() + @answer(shifted(library.words(routine.steps[..index]), base))

    row = routine.row(index)
    if base + row.skip >= @to {
      proof rows_outside(self, routine.steps, base, index)
      return
    }

    @run_row(row, base + row.skip, edit trail, visit)
    proof one_more_row(@bytes, routine.steps, base, index)
    proof answer_join(
      self,
      shifted(library.words(routine.steps[..index]), base),
      copies_of(@bytes, row, base + row.skip, row.repeats + 1),
    )
  }
}

// A run is replayed if that saves about this many masks or calls.
const fewest_replayed = 16

// Runs the copies of a row's body that may reach into the range.
inline fn Query.run_row<E>(
  self,
  row: Row,
  first_start: Int,
  edit trail: any Trail,
  visit: fn(Noted) fails E,
) fails E {
  proved require Library.packed(@bytes).is_step(row.step()), @from < @to
  claim if succeeds {
    trail.offsets()
      == (old trail).offsets() + @answer(copies_of(@bytes, row, first_start, row.repeats + 1))
  }

  spec body = Library.packed(@bytes).body_words(row.body)
  proof libraries.step_shape(Library.packed(@bytes), row.step())
  if row.repeats == 0 { return @run_body(row.body, first_start, edit trail, visit) }

  var number = row.copy_at(@from - first_start)
  last = row.copy_at(@to - 1 - first_start)
  prove number <= last
  proof copies_outside(self, row, first_start, number)
  copies_at_once = copies_in_a_mask(row)
  if last - number > fewest_replayed * copies_at_once
      and row.stride < batches.longest_replayed_stride {
    // The range may begin inside the first copy and end inside the last, so those are run apart.
    @run_body(row.body, first_start + number * row.stride, edit trail, visit)
    proof answer_join(
      self,
      repeated(body, first_start, number, row.stride),
      shifted(body, first_start + number * row.stride),
    )
    number += 1
    proof more_copies(self, row, first_start, number, last - number)
    if @replay(row, first_start + number * row.stride, last - number, edit trail, visit) {
      number = last
    }
  }

  while number <= last {
    invariant 0 <= number <= last + 1
    invariant trail.offsets()
      == (old trail).offsets() + @answer(copies_of(@bytes, row, first_start, number))

    copies = min(copies_at_once, last - number + 1)
    @run_body(
      body_of_copies(@bytes, row, copies),
      first_start + number * row.stride,
      edit trail,
      visit,
    )
    proof more_copies(self, row, first_start, number, copies)
    number += copies
  }

  proof copies_outside(self, row, first_start, last + 1)
}

inline fn Query.run_body<E>(
  self,
  body: u64,
  start: Int,
  edit trail: any Trail,
  visit: fn(Noted) fails E,
) fails E {
  spec words = shifted(Library.packed(@bytes).body_words(body), start)

  proved require Library.packed(@bytes).is_body(body), @from < @to
  claim if succeeds { trail.offsets() == (old trail).offsets() + @answer(words) }

  // allow(may-not-terminate): calls never nest deeply, as Patterns.flattened explains.
  if not is_mask(body) { return @run_routine(Int(body / 2), start, edit trail, visit) }
  is_inside = start >= @from and start <= @to - mask_words
  mask = if is_inside { body } else { bits.keep_between(body, @from - start, @to - start) }
  proof {
    libraries.mask_body(Library.packed(@bytes), body)
    positions.between_shifted(marked(body), start, @from, @to)
    if is_inside {
      positions.between_all(marked(body), @from - start, @to - start)
    }
  }

  batches.visit_mask(mask, start, @shift, edit trail, visit)
}

// Unpacks a row's body once, and visits that many copies of it. It returns false, and visits
// nothing, if the body doesn't fit in a batch.
simd fn Query.replay<E>(
  self,
  row: Row,
  start: Int,
  copies: Int,
  edit trail: any Trail,
  visit: fn(Noted) fails E,
) -> Bool fails E {
  spec words = copies_of(@bytes, row, start, copies)

  proved require Library.packed(@bytes).is_step(row.step()), row.repeats > 0
  proved require copies >= 0, @from <= start, start + copies * row.stride <= @to
  claim if succeeds {
    trail.offsets() == (old trail).offsets() + if result { @answer(words) } else { [] }
  }

  spec body = Library.packed(@bytes).body_words(row.body)
  proof {
    positions.repeated_bounds(body, start, copies, row.stride)
    positions.between_all(words, @from, @to)
  }

  var batch = Batch.new()
  each_body_mask(@bytes, row.body, 0, edit batch) catch _ { return false }
  batch.replay(start, copies, row.stride, @shift, edit trail, visit)
  true
}

// Returns how many copies of a row's body can be handled as one.
inline fn copies_in_a_mask(row: Row) -> Int {
  claim result == 1 or (result > 1 and is_mask(row.body) and result * row.stride <= mask_words)

  if 0 < row.stride <= mask_words and is_mask(row.body) { mask_words / row.stride } else { 1 }
}

inline fn body_of_copies(_bytes: [u8], row: Row, copies: Int) -> u64 {
  spec library = Library.packed(_bytes)

  proved require library.is_step(row.step()),
    1 <= copies <= min(row.repeats + 1, copies_in_a_mask(row))
  claim library.is_body(result) and library.body_words(result) == copies_of(_bytes, row, 0, copies)

  proof libraries.step_shape(library, row.step())
  if copies == 1 { return row.body }

  whole = bits.tiled(row.body, row.stride, copies * row.stride)
  proof {
    libraries.mask_body(library, row.body)
    prove (copies * row.stride).ceil_div(row.stride) == copies
    bits.whole_tiles(row.body, whole, copies, row.stride)
  }

  whole
}

// Returns a mask of the program's words in from..to, whose lowest bit stands for `from`. It may
// also mark some that come after.
pub fn window(stored: Stored, from: Int, to: Int) -> u64 {
  require 0 <= from < to, to - from <= mask_words
  proved require is_sound(stored)
  claim shows(result, words_in(stored), from, to)

  routine_window(stored.bytes, stored.trailer(), from, to)
}

// Here the range counts from the routine's start, so `from` may be negative.
simd fn routine_window(bytes: [u8], address: Int, from: Int, to: Int) -> u64 {
  proved require is_routine(bytes, address), to - from <= mask_words
  claim shows(result, routine_words(bytes, address), from, to)

  spec library = Library.packed(bytes)
  proof routine_in(bytes, u64(2 * address))
  routine = Routine.at(bytes, address)
  first = routine.first_row(from)
  proof libraries.series_cut(library, routine.steps, first)

  var found = u64(0)
  for index in first..routine.row_count {
    invariant shows(found, library.words(routine.steps[..index]), from, to)

    row = routine.row(index)
    if row.skip >= to {
      proof libraries.series_cut(library, routine.steps, index)
      return found
    }

    more = row_window(bytes, row, from - row.skip, to - row.skip)
    proof {
      shows_shifted(more, copies_of(bytes, row, 0, row.repeats + 1), row.skip, from, to)
      positions.repeated_shifted(
        library.body_words(row.body),
        0,
        row.repeats + 1,
        row.stride,
        row.skip,
      )
      libraries.words_between(library, routine.steps, index, index + 1)
      positions.shows_both(
        found,
        library.words(routine.steps[..index]),
        more,
        library.step_words(row.step()),
        from,
        to,
      )
    }

    found |= more
  }

  found
}

inline fn row_window(bytes: [u8], row: Row, from: Int, to: Int) -> u64 {
  proved require Library.packed(bytes).is_step(row.step()), to - from <= mask_words
  claim shows(result, copies_of(bytes, row, 0, row.repeats + 1), from, to)

  spec body = Library.packed(bytes).body_words(row.body)
  proof libraries.step_shape(Library.packed(bytes), row.step())
  if is_mask(row.body) {
    proof libraries.mask_body(Library.packed(bytes), row.body)
    return masks_window(row, from)
  }

  first = row.copy_at(from)
  proof if row.repeats > 0 { run_cut(body, 0, row.repeats + 1, row.stride, first) }
  var found = u64(0)
  for number in first..row.repeats + 1 {
    invariant shows(found, copies_of(bytes, row, 0, number), from, to)

    start = number * row.stride
    if start >= to {
      proof if row.repeats > 0 { run_cut(body, 0, row.repeats + 1, row.stride, number) }

      return found
    }

    // allow(may-not-terminate): calls never nest deeply, as Patterns.flattened explains.
    more = routine_window(bytes, Int(row.body / 2), from - start, to - start)
    proof shows_shifted(more, body, start, from, to)
    found |= more
  }

  found
}

// This is `row_window`, for a row whose body is a mask.
inline fn masks_window(row: Row, from: Int) -> u64 {
  spec body = marked(row.body)

  proved require is_mask(row.body),
    row.repeats == 0 or (row.repeats > 0 and row.body.bit_width() <= row.stride)
  claim shows(result, repeated(body, 0, row.repeats + 1, row.stride), from, from + mask_words)

  if row.repeats == 0 {
    prove repeated(body, 0, 1, row.stride) == body

    return bits.moved(row.body, -from)
  }

  // Only the first of these copies can begin before the window does.
  first = row.copy_at(from)
  start = first * row.stride - from
  others = bits.tiled(row.body, row.stride, (row.repeats - first) * row.stride)
  (low, high) = (bits.moved(row.body, start), bits.moved(others, start + row.stride))
  prove ((row.repeats - first) * row.stride).ceil_div(row.stride) == row.repeats - first
  proof run_window(row, from, first, others, low, high)
  low | high
}

// Adds all the program's words to a trail, a mask at a time.
pub fn each_mask<T: MaskTrail>(stored: Stored, edit trail: T) fails T.Failure {
  proved require is_sound(stored)
  claim if succeeds { trail.words() == (old trail).words() + words_in(stored) }

  each_routine_mask(stored.bytes, stored.trailer(), 0, edit trail)
}

simd fn each_routine_mask<T: MaskTrail>(bytes: [u8], address: Int, base: Int, edit trail: T)
    fails T.Failure {
  proved require is_routine(bytes, address)
  claim if succeeds {
    trail.words() == (old trail).words() + shifted(routine_words(bytes, address), base)
  }

  proof routine_in(bytes, u64(2 * address))
  routine = Routine.at(bytes, address)
  for index in 0..routine.row_count {
    invariant trail.words()
      == (old trail).words() + shifted(Library.packed(bytes).words(routine.steps[..index]), base)

    row = routine.row(index)
    each_row_mask(bytes, row, base + row.skip, edit trail)
    proof one_more_row(bytes, routine.steps, base, index)
  }
}

inline fn each_row_mask<T: MaskTrail>(bytes: [u8], row: Row, first_start: Int, edit trail: T)
    fails T.Failure {
  proved require Library.packed(bytes).is_step(row.step())
  claim if succeeds {
    trail.words() == (old trail).words() + copies_of(bytes, row, first_start, row.repeats + 1)
  }

  spec body = Library.packed(bytes).body_words(row.body)
  copies_at_once = copies_in_a_mask(row)
  var number = 0
  while number <= row.repeats {
    // The trail has gained the copies before this one.
    invariant trail.words() == (old trail).words() + copies_of(bytes, row, first_start, number)

    (copies, start) =
      (min(copies_at_once, row.repeats - number + 1), first_start + number * row.stride)
    each_body_mask(bytes, body_of_copies(bytes, row, copies), start, edit trail)
    proof positions.repeated_shifted(body, 0, copies, row.stride, start)
    proof positions.repeated_split(body, first_start, number, copies, row.stride)
    number += copies
  }
}

inline fn each_body_mask<T: MaskTrail>(bytes: [u8], body: u64, start: Int, edit trail: T)
    fails T.Failure {
  proved require Library.packed(bytes).is_body(body)
  claim if succeeds {
    trail.words() == (old trail).words() + shifted(Library.packed(bytes).body_words(body), start)
  }

  // allow(may-not-terminate): calls never nest deeply, as Patterns.flattened explains.
  if not is_mask(body) {
    return each_routine_mask(bytes, Int(body / 2), start, edit trail)
  }

  trail.add(body, start)
}
