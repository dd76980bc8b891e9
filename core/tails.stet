// The references of an open array: one element's code, which a scan repeats for any length. All
// offsets and strides here count words.

part proofs/tails

import ./batches { Batch }
import ./bits { Shift }
import ./codes { Code }
import ./patterns
import ./positions { between, is_ascending, lie_in, marked, repeated, scaled, shifted }
import ./program
import ./routines { Extent }
import ./rows { copy_at }
import ./trails { Noted, Trail }
import ./visits { has_gained }

// The element counts from its first reference, so it doesn't matter whether the plain data before
// that was described as the element's or the header's.
pub type Tail {
  pub readonly element: Code,
  pub readonly extent: Extent,  // The element's.
  pub readonly start: u64,  // The first reference. It can be past any Int, and then `longest` is 0.
  stride: Int,
  pub readonly longest: Int,  // The greatest length at which the references fit in an object.
}
  claim is_element(@element, @extent, @stride)
  claim @longest == longest_for(@start + @extent.last_word, @stride, @element.word_size())

pub spec fn is_element(code: Code, extent: Extent, stride: Int) -> Bool {
  code.is_sound()
    and extent.describes(code.words())
    and code.words().first() == 0
    and lie_in(code.words(), 0, stride)
}

// How many copies fit in the largest object, if the first one's last reference is in this word.
spec fn longest_for(last_word: Int, stride: Int, word_size: Int) -> Int {
  if stride < 1 or word_size < 1 { return 0 }
  room = Int.max_value() / word_size - last_word - 1
  if room < 0 { 0 } else { room / stride + 1 }
}

pub spec fn Tail.words(self, length: Int) -> [Int] {
  repeated(@element.words(), Int(@start), length, @stride)
}

pub fn Tail.new(take element: Code, extent: Extent, start: u64, stride: Int, shift: Shift) -> Tail {
  proved require is_element(element, extent, stride), element.word_size() == 1 << shift
  claim result.element == old element
  claim every length: Int {
    result.words(length) == repeated((old element).words(), Int(start), length, stride)
  }

  room = i128(Int.max_value() >> shift) - start - extent.last_word - 1
  Tail {
    element,
    extent,
    start,
    stride,
    longest: if room < 0 { 0 } else { Int(room) / stride + 1 },
  }
}

// Returns the references of `length` elements as a mask, if they're all in the first 64 words.
pub inline fn Tail.mask(self, length: Int) -> u64? {
  proved require length >= 0
  claim if result is some(mask) { marked(mask) == @words(length) }

  if length == 0 { return 0 }
  :inline_bitmap(_, element) = @element else return none
  proof positions.marked_ends(element)
  copies = try patterns.tile(element, length, @stride)
  if @start > copies.leading_zeros() { return none }
  proof bits.marked_shifted(copies, Int(@start))
  proof positions.repeated_shifted(marked(element), 0, length, @stride, Int(@start))
  copies << @start
}

// Visits the offsets of the words in from..to that `length` elements have references in, in order.
pub fn Tail.each<E>(
  self,
  length: Int,
  from: Int,
  to: Int,
  shift: Shift,
  edit trail: any Trail,
  visit: fn(Noted) fails E,
) fails E {
  proved require length >= 0
  claim if succeeds {
    has_gained(trail.offsets(), (old trail).offsets(), between(@words(length), from, to), shift)
  }

  if length == 0 { return }
  start = Int(@start)
  first = max(from, start)
  end = min(to, start + (length - 1) * @stride + @extent.last_word + 1)
  proof cut_to_the_ends(self, length, from, to, first, end)
  if first >= end { return }

  if @element.as_step(start, length, @stride) is some((step, bytes)) {
    program.scan_step(bytes, step, first, end, shift, edit trail, visit)
  } else {
    @scan_copies(length, first, end, shift, edit trail, visit)
  }
}

// Unpacking an element for a replay takes about as long as scanning this many.
const fewest_replayed = 8

// Scans `length` copies of any stored element.
simd fn Tail.scan_copies<E>(
  self,
  length: Int,
  from: Int,
  to: Int,
  shift: Shift,
  edit trail: any Trail,
  visit: fn(Noted) fails E,
) fails E {
  spec element = @element.words()

  proved require @element is not :inline_bitmap(_, _), length >= 1
  proved require @start <= from < to
  claim if succeeds {
    has_gained(trail.offsets(), (old trail).offsets(), between(@words(length), from, to), shift)
  }

  offset = Int(@start)
  first = copy_at(from - offset, length, @stride)
  last = copy_at(to - 1 - offset, length, @stride)
  is_replayed = last - first > fewest_replayed
    and @extent.count <= batches.replay_capacity
    and @stride < batches.longest_replayed_stride

  proof copies_outside(self, length, first, from, to)
  var number = first
  while number <= last {
    invariant first <= number <= last + 1

    // The trail has gained what the range holds of the copies before this one.
    invariant has_gained(
      trail.offsets(),
      (old trail).offsets(),
      between(@words(number), from, to),
      shift,
    )

    start = offset + number * @stride

    // The range may begin inside the first copy and end inside the last, so those aren't replayed.
    if is_replayed and first < number < last {
      var batch = Batch.new()
      @element.each_in_copy(0, 0, @stride, 0, edit batch, _ => {})
      proof positions.between_all(element, 0, @stride)
      prove shifted(element, 0) == element and scaled(element, 1) == element
      prove batch.words() == element
      batch.replay(start, last - number, @stride, shift, edit trail, visit)
      proof copies_inside(self, first, number, last, from, to)
      proof more_copies(self, number, last - number, from, to, 1 << shift)
      number = last
    } else {
      @element.each_in_copy(start, from, to, shift, edit trail, visit)
      proof more_copies(self, number, 1, from, to, 1 << shift)
      number += 1
    }
  }

  proof copies_outside(self, length, last + 1, from, to)
}
