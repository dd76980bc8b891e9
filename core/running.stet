// Runs a program over a range of words.

part of program

// Visits the offsets of the program's words in from..to, in order.
pub fn scan<E>(
  stored: Stored,
  from: Int,
  to: Int,
  shift: Shift,
  edit trail: any Trail,
  visit: fn(Noted) fails E,
) fails E {
  require 0 <= from < to

  query = Query { bytes: stored.bytes, from, to, shift }
  query.run_routine(stored.trailer(), 0, edit trail, visit)
}

type Query { bytes: [u8], from: Int, to: Int, shift: Shift }

// Runs the copy of a routine that begins at the word `base`.
simd fn Query.run_routine<E>(
  self,
  address: Int,
  base: Int,
  edit trail: any Trail,
  visit: fn(Noted) fails E,
) fails E {
  routine = Routine.at(@bytes, address)
  for index in routine.first_row(@from - base)..routine.row_count {
    row = routine.row(index)
    if base + row.skip >= @to { return }
    @run_row(row, base + row.skip, edit trail, visit)
  }
}

// A run is replayed if that saves about this many masks or calls.
const fewest_replayed = 16

// Runs the copies of a row's body that may reach into the range.
inline fn Query.run_row<E>(
  self,
  row: Row,
  first_start: Int,
  edit trail: any Trail,
  visit: fn(Noted) fails E,
) fails E {
  if row.repeats == 0 { return @run_body(row.body, first_start, edit trail, visit) }

  var number = row.copy_at(@from - first_start)
  last = row.copy_at(@to - 1 - first_start)
  copies_at_once = copies_in_a_mask(row)
  if last - number > fewest_replayed * copies_at_once
      and row.stride < batches.longest_replayed_stride {
    // The range may begin inside the first copy and end inside the last, so those are run apart.
    @run_body(row.body, first_start + number * row.stride, edit trail, visit)
    number += 1
    if @replay(row, first_start + number * row.stride, last - number, edit trail, visit) {
      number = last
    }
  }

  for next in number..=last by copies_at_once {
    body = body_of_copies(row, min(copies_at_once, last - next + 1))
    @run_body(body, first_start + next * row.stride, edit trail, visit)
  }
}

inline fn Query.run_body<E>(
  self,
  body: u64,
  start: Int,
  edit trail: any Trail,
  visit: fn(Noted) fails E,
) fails E {
  // allow(may-not-terminate): calls nest fewer than 64 deep, as Patterns.flattened explains.
  if not is_mask(body) { return @run_routine(Int(body / 2), start, edit trail, visit) }
  is_inside = start >= @from and start <= @to - mask_words
  mask = if is_inside { body } else { bits.keep_between(body, @from - start, @to - start) }
  batches.visit_mask(mask, start, @shift, edit trail, visit)
}

// Unpacks a row's body once, and visits that many copies of it. It returns false, and visits
// nothing, if the body doesn't fit in a batch.
simd fn Query.replay<E>(
  self,
  row: Row,
  start: Int,
  copies: Int,
  edit trail: any Trail,
  visit: fn(Noted) fails E,
) -> Bool fails E {
  var batch = Batch.new()
  one_copy = Row { skip: 0, repeats: 0, stride: 0, body: row.body }
  each_row_mask(@bytes, one_copy, 0, (mask, at) => batch.add(mask, at)) catch _ { return false }
  batch.replay(start, copies, row.stride, @shift, edit trail, visit)
  true
}

// Returns how many copies of a row's body can be handled as one.
inline fn copies_in_a_mask(row: Row) -> Int {
  if 0 < row.stride <= mask_words and is_mask(row.body) { mask_words / row.stride } else { 1 }
}

inline fn body_of_copies(row: Row, copies: Int) -> u64 {
  if copies == 1 { row.body } else { bits.tiled(row.body, row.stride, copies * row.stride) }
}

// Returns a mask of the program's words in from..to, whose lowest bit stands for `from`. It may
// also mark some that come after.
pub fn window(stored: Stored, from: Int, to: Int) -> u64 {
  require 0 <= from < to, to - from <= mask_words
  proved require is_sound(stored)
  claim shows(result, words_in(stored), from, to)

  routine_window(stored.bytes, stored.trailer(), from, to)
}

spec fn is_routine(bytes: [u8], address: Int) -> Bool {
  0 <= address <= Int.max_value() and Library.packed(bytes).is_body(u64(2 * address))
}

spec fn routine_words(bytes: [u8], address: Int) -> [Int] {
  if 0 <= address <= Int.max_value() {
    Library.packed(bytes).body_words(u64(2 * address))
  } else {
    []
  }
}

// The words of a row's first `count` copies, if the first begins at `start`.
spec fn copies_of(bytes: [u8], row: Row, start: Int, count: Int) -> [Int] {
  repeated(Library.packed(bytes).body_words(row.body), start, count, row.stride)
}

// Here the range counts from the routine's start, so `from` may be negative.
simd fn routine_window(bytes: [u8], address: Int, from: Int, to: Int) -> u64 {
  proved require is_routine(bytes, address), to - from <= mask_words
  claim shows(result, routine_words(bytes, address), from, to)

  spec library = Library.packed(bytes)
  proof routine_in(bytes, u64(2 * address))
  routine = Routine.at(bytes, address)
  first = routine.first_row(from)
  proof libraries.series_cut(library, routine.steps, first)

  var found = u64(0)
  for index in first..routine.row_count {
    invariant shows(found, library.words(routine.steps[..index]), from, to)

    row = routine.row(index)
    if row.skip >= to {
      proof libraries.series_cut(library, routine.steps, index)
      return found
    }

    more = row_window(bytes, row, from - row.skip, to - row.skip)
    proof {
      shows_shifted(more, copies_of(bytes, row, 0, row.repeats + 1), row.skip, from, to)
      positions.repeated_shifted(
        library.body_words(row.body),
        0,
        row.repeats + 1,
        row.stride,
        row.skip,
      )
      libraries.words_between(library, routine.steps, index, index + 1)
      positions.shows_both(
        found,
        library.words(routine.steps[..index]),
        more,
        library.step_words(row.step()),
        from,
        to,
      )
    }

    found |= more
  }

  found
}

inline fn row_window(bytes: [u8], row: Row, from: Int, to: Int) -> u64 {
  proved require Library.packed(bytes).is_step(row.step()), to - from <= mask_words
  claim shows(result, copies_of(bytes, row, 0, row.repeats + 1), from, to)

  spec body = Library.packed(bytes).body_words(row.body)
  proof libraries.step_shape(Library.packed(bytes), row.step())
  if is_mask(row.body) {
    proof libraries.mask_body(Library.packed(bytes), row.body)
    return masks_window(row, from)
  }

  first = row.copy_at(from)
  proof if row.repeats > 0 { run_cut(body, 0, row.repeats + 1, row.stride, first) }
  var found = u64(0)
  for number in first..row.repeats + 1 {
    invariant shows(found, copies_of(bytes, row, 0, number), from, to)

    start = number * row.stride
    if start >= to {
      proof if row.repeats > 0 {
        run_cut(body, 0, row.repeats + 1, row.stride, number)
      } else {
        positions.repeated_once(body, 0, 0)
      }

      return found
    }

    // allow(may-not-terminate): calls nest fewer than 64 deep, as Patterns.flattened explains.
    more = routine_window(bytes, Int(row.body / 2), from - start, to - start)
    proof shows_shifted(more, body, start, from, to)
    proof positions.shows_both(
      found,
      copies_of(bytes, row, 0, number),
      more,
      shifted(body, start),
      from,
      to,
    )
    found |= more
  }

  found
}

// This is `row_window`, for a row whose body is a mask.
inline fn masks_window(row: Row, from: Int) -> u64 {
  spec body = marked(row.body)

  proved require is_mask(row.body),
    row.repeats == 0 or (row.repeats > 0 and row.body.bit_width() <= row.stride)
  claim shows(result, repeated(body, 0, row.repeats + 1, row.stride), from, from + mask_words)

  if row.repeats == 0 {
    prove repeated(body, 0, 1, row.stride) == body by {
      positions.repeated_once(body, 0, row.stride)
    }

    return bits.moved(row.body, -from)
  }

  // Only the first of these copies can begin before the window does.
  first = row.copy_at(from)
  start = first * row.stride - from
  others = bits.tiled(row.body, row.stride, (row.repeats - first) * row.stride)
  (low, high) = (bits.moved(row.body, start), bits.moved(others, start + row.stride))
  prove ((row.repeats - first) * row.stride).ceil_div(row.stride) == row.repeats - first
  proof run_window(row, from, first, others, low, high)
  low | high
}

// Passes all the program's words to `add`, as masks and the words that their lowest bits stand for.
pub fn each_mask(stored: Stored, add: fn(u64, Int)) {
  each_routine_mask(stored.bytes, stored.trailer(), 0, add)
}

simd fn each_routine_mask<E>(bytes: [u8], address: Int, base: Int, add: fn(u64, Int) fails E)
    fails E {
  routine = Routine.at(bytes, address)
  for index in 0..routine.row_count { each_row_mask(bytes, routine.row(index), base, add) }
}

inline fn each_row_mask<E>(bytes: [u8], row: Row, base: Int, add: fn(u64, Int) fails E) fails E {
  copies_at_once = copies_in_a_mask(row)
  for number in 0..=row.repeats by copies_at_once {
    start = base + row.skip + number * row.stride
    if is_mask(row.body) {
      add(body_of_copies(row, min(copies_at_once, row.repeats - number + 1)), start)
    } else {
      // allow(may-not-terminate): calls nest fewer than 64 deep, as Patterns.flattened explains.
      each_routine_mask(bytes, Int(row.body / 2), start, add)
    }
  }
}
