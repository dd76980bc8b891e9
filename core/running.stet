// Runs a program over a range of words.

part of program

import hint

// Visits the offsets of the program's words in from..to, in order.
pub fn scan<E>(bytes: [u8], size: Int, from: Int, to: Int, shift: Shift, visit: fn(Int) fails E)
    fails E {
  require 0 <= from < to

  hint.no_inline()  // This keeps the batch off the stack of a caller that has no program to run.
  var batch = Batch.new(shift)
  query = Query { bytes, from, to }
  query.run_routine(bits.trailer(bytes, size), 0, edit batch, visit)
  batch.flush(visit)
}

type Query { bytes: [u8], from: Int, to: Int }

// Runs the copy of a routine that begins at the word `base`.
simd fn Query.run_routine<E>(
  self,
  address: Int,
  base: Int,
  edit batch: Batch,
  visit: fn(Int) fails E,
) fails E {
  routine = Routine.at(@bytes, address)
  for index in routine.first_row(@from - base)..routine.row_count {
    row = routine.row(index)
    start = base + row.skip
    if start >= @to { return }
    if row.repeats == 0 {
      @run_body(row.body, start, edit batch, visit)
    } else {
      @run_copies(row, start, edit batch, visit)
    }
  }
}

inline fn Query.run_body<E>(self, body: u64, start: Int, edit batch: Batch, visit: fn(Int) fails E)
    fails E {
  if is_mask(body) {
    batch.add(bits.keep_between(body, @from - start, @to - start), start, visit)
  } else {
    // allow(may-not-terminate): calls nest fewer than 64 deep, as Patterns.flattened explains.
    @run_routine(Int(body / 2), start, edit batch, visit)
  }
}

// Returns how many copies of a row's body can be handled as one.
inline fn copies_in_a_mask(row: Row) -> Int {
  if row.repeats > 0 and is_mask(row.body) { max(mask_words / row.stride, 1) } else { 1 }
}

// A run is replayed if that saves unpacking about this many masks.
const fewest_replayed_masks = 8

// Runs the copies of a row's body that may reach into the range.
simd fn Query.run_copies<E>(
  self,
  row: Row,
  first_start: Int,
  edit batch: Batch,
  visit: fn(Int) fails E,
) fails E {
  var number = max(@from - first_start, 0) / row.stride
  last = min(row.repeats, (@to - 1 - first_start) / row.stride)
  copies_at_once = copies_in_a_mask(row)
  var may_replay = last - number >= fewest_replayed_masks * copies_at_once
  while number <= last {
    start = first_start + number * row.stride
    if may_replay and start >= @from {
      // The last copy is left out, since the range may end inside it.
      may_replay = false
      mark = batch.start_copy(start, visit)
      @run_body(row.body, start, edit batch, visit)
      number += if batch.replay(mark, last - number, row.stride, visit) { last - number } else { 1 }
    } else {
      copies = min(copies_at_once, last - number + 1)
      body = bits.tiled(row.body, row.stride, (copies - 1) * row.stride + 1)
      @run_body(body, start, edit batch, visit)
      number += copies
    }
  }
}

// Returns a mask of the program's words in from..to, whose lowest bit stands for `from`. It may
// also mark some that come after.
pub fn window(bytes: [u8], size: Int, from: Int, to: Int) -> u64 {
  require 0 <= from < to, to - from <= mask_words

  routine_window(bytes, bits.trailer(bytes, size), from, to)
}

// Here the range counts from the routine's start, so `from` may be negative.
simd fn routine_window(bytes: [u8], address: Int, from: Int, to: Int) -> u64 {
  routine = Routine.at(bytes, address)
  var found = u64(0)
  for index in routine.first_row(from)..routine.row_count {
    row = routine.row(index)
    if row.skip >= to { break }
    found |= row_window(bytes, row, from - row.skip, to - row.skip)
  }

  found
}

inline fn row_window(bytes: [u8], row: Row, from: Int, to: Int) -> u64 {
  if is_mask(row.body) and row.repeats == 0 { return bits.moved(row.body, -from) }

  first = if row.repeats > 0 { min(max(from, 0) / row.stride, row.repeats) } else { 0 }
  if is_mask(row.body) {
    // Only the first of these copies can begin before the window does.
    start = first * row.stride - from
    others = bits.tiled(row.body, row.stride, (row.repeats - first) * row.stride)
    return bits.moved(row.body, start) | bits.moved(others, start + row.stride)
  }

  var found = u64(0)
  for number in first..=row.repeats {
    start = number * row.stride
    if start >= to { break }

    // allow(may-not-terminate): calls nest fewer than 64 deep, as Patterns.flattened explains.
    found |= routine_window(bytes, Int(row.body / 2), from - start, to - start)
  }

  found
}

// Passes all the program's words to `add`, as masks and the words that their lowest bits stand for.
pub fn each_mask(program: Encoded, add: fn(u64, Int)) {
  each_routine_mask(program.bytes, bits.trailer(program.bytes, program.size), 0, add)
}

simd fn each_routine_mask(bytes: [u8], address: Int, base: Int, add: fn(u64, Int)) {
  routine = Routine.at(bytes, address)
  for index in 0..routine.row_count {
    row = routine.row(index)
    copies_at_once = copies_in_a_mask(row)
    for number in 0..=row.repeats by copies_at_once {
      start = base + row.skip + number * row.stride
      if is_mask(row.body) {
        more_copies = min(copies_at_once - 1, row.repeats - number)
        add(bits.tiled(row.body, row.stride, more_copies * row.stride + 1), start)
      } else {
        // allow(may-not-terminate): calls nest fewer than 64 deep, as Patterns.flattened explains.
        each_routine_mask(bytes, Int(row.body / 2), start, add)
      }
    }
  }
}
