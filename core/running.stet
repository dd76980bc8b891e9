// Runs a program over a range of words.

part of program

// Visits the offsets of the program's words in from..to, in order.
pub fn scan<E>(bytes: [u8], size: Int, from: Int, to: Int, shift: Shift, visit: fn(Int) fails E)
    fails E {
  require 0 <= from < to

  var batch = Batch.new(shift)
  query = Query { bytes, from, to }
  query.run_routine(bits.trailer(bytes, size), 0, edit batch, visit)
  batch.flush(visit)
}

type Query { bytes: [u8], from: Int, to: Int }

// Runs the copy of a routine that begins at the word `base`.
simd fn Query.run_routine<E>(
  self,
  address: Int,
  base: Int,
  edit batch: Batch,
  visit: fn(Int) fails E,
) fails E {
  routine = Routine.at(@bytes, address)
  for index in routine.first_row(@from - base)..routine.row_count {
    row = routine.row(index)
    start = base + row.skip
    if start >= @to { return }
    if row.repeats == 0 {
      @run_body(row.body, start, edit batch, visit)
    } else {
      @run_copies(row, start, edit batch, visit)
    }
  }
}

inline fn Query.run_body<E>(self, body: u64, start: Int, edit batch: Batch, visit: fn(Int) fails E)
    fails E {
  if body & 1 == 1 {
    batch.add(bits.keep_between(body, @from - start, @to - start), start, visit)
  } else {
    // allow(may-not-terminate): calls nest fewer than 64 deep, as Patterns.flattened explains.
    @run_routine(Int(body / 2), start, edit batch, visit)
  }
}

// A run is replayed if that saves unpacking about this many masks.
const fewest_replayed_masks = 8

// Runs the copies of a row's body that may reach into the range.
simd fn Query.run_copies<E>(
  self,
  row: Row,
  first_start: Int,
  edit batch: Batch,
  visit: fn(Int) fails E,
) fails E {
  var number = max(@from - first_start, 0) / row.stride
  last = min(row.repeats, (@to - 1 - first_start) / row.stride)
  copies_at_once = if row.body & 1 == 1 { max(mask_words / row.stride, 1) } else { 1 }
  var may_replay = last - number >= fewest_replayed_masks * copies_at_once
  while number <= last {
    start = first_start + number * row.stride
    if may_replay and start >= @from {
      // The last copy is left out, since the range may end inside it.
      may_replay = false
      mark = batch.start_copy(start, visit)
      @run_body(row.body, start, edit batch, visit)
      number += if batch.replay(mark, last - number, row.stride, visit) { last - number } else { 1 }
    } else {
      copies = min(copies_at_once, last - number + 1)
      body = bits.tiled(row.body, row.stride, (copies - 1) * row.stride + 1)
      @run_body(body, start, edit batch, visit)
      number += copies
    }
  }
}
