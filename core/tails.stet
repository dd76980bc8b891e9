// The references of an open array: one element's code, which a scan repeats for any length. All
// offsets and strides here count words.

import ./batches { Batch }
import ./bits { Shift }
import ./codes { Code }
import ./patterns
import ./program
import ./routines { Extent }
import ./rows { Row }
import ./trails { Noted, Trail }

// The element counts from its first reference, so it doesn't matter whether the plain data before
// that was described as the element's or the header's.
pub type Tail {
  pub readonly element: Code,
  pub readonly extent: Extent,  // The element's.
  start: u64,  // The array's first reference. It can be past any Int, and then `longest` is 0.
  stride: Int,
  pub readonly longest: Int,  // The greatest length at which the references fit in an object.
}

pub fn Tail.new(take element: Code, extent: Extent, start: u64, stride: Int, shift: Shift) -> Tail {
  room = i128(Int.max_value() >> shift) - start - extent.last_word - 1
  Tail {
    element,
    extent,
    start,
    stride,
    longest: if room < 0 { 0 } else { Int(room) / stride + 1 },
  }
}

// Returns the references of `length` elements as a mask, if they're all in the first 64 words.
pub inline fn Tail.mask(self, length: Int) -> u64? {
  if length == 0 { return 0 }
  :inline_bitmap(_, element) = @element else return none
  copies = try patterns.tile(element, length, @stride)
  if @start > copies.leading_zeros() { none } else { copies << @start }
}

// Visits the offsets of the words in from..to that `length` elements have references in, in order.
pub fn Tail.each<E>(
  self,
  length: Int,
  from: Int,
  to: Int,
  shift: Shift,
  edit trail: any Trail,
  visit: fn(Noted) fails E,
) fails E {
  if length == 0 { return }
  run = Row { skip: Int(@start), repeats: length - 1, stride: @stride, body: 0 }
  first = max(from, run.skip)
  end = min(to, run.skip + run.repeats * @stride + @extent.last_word + 1)
  if first >= end { return }

  if @element.as_row(run) is some((row, bytes)) {
    program.scan_row(bytes, row, first, end, shift, edit trail, visit)
  } else {
    @scan_copies(run, first, end, shift, edit trail, visit)
  }
}

// Unpacking an element for a replay takes about as long as scanning this many.
const fewest_replayed = 8

// Scans a run of any stored element.
simd fn Tail.scan_copies<E>(
  self,
  run: Row,
  from: Int,
  to: Int,
  shift: Shift,
  edit trail: any Trail,
  visit: fn(Noted) fails E,
) fails E {
  (first, last) = (run.copy_at(from - run.skip), run.copy_at(to - 1 - run.skip))
  is_replayed = last - first > fewest_replayed
    and @extent.count <= batches.capacity
    and @stride < batches.longest_replayed_stride

  var number = first
  while number <= last {
    start = run.skip + number * @stride

    // The range may begin inside the first copy and end inside the last, so those aren't replayed.
    if is_replayed and first < number < last {
      var batch = Batch.new()
      @element.each_in_copy(0, 0, @stride, 0, edit batch, _ => {})
      batch.replay(start, last - number, @stride, shift, edit trail, visit)
      number = last
    } else {
      @element.each_in_copy(start, from, to, shift, edit trail, visit)
      number += 1
    }
  }
}
