// Finds the blocks of steps that come several times in a row, evenly spaced.

import masks
import ./bits { golden_ratio }
import ./rows { Step }

// The search tries blocks of up to this many steps, which keeps it linear. A longer block can still
// be found on a later pass, once the repeats inside it have been folded.
const longest_block = 32

// A block of `length` steps that comes `count` times in a row, `stride` words apart.
pub data Repeat { length: Int, count: Int, stride: Int }

pub inline fn Repeat.covered(self) -> Int { @length * @count }

// Whether the steps really do begin with this repeat.
pub spec fn Repeat.begins(self, steps: [Step]) -> Bool {
  1 <= @length <= @length * @count <= steps.size
    and every at in @length..@length * @count { steps[at].is_copy_of(steps[at - @length], @stride) }
}

// Rules out nearly every length of block before any steps are compared.
//
// A link is a byte that's hashed from a step, the next one and the distance between them. A block
// of n steps can only repeat if its n - 1 links do, and then bit n - 1 of its `lengths` is set.
pub type Finder { links: List<u8>, lengths: List<u32> }

pub fn Finder.new(most_steps: Int) -> Finder {
  Finder {
    links: List.filled(most_steps + longest_block, u8(0)),
    lengths: List.filled(most_steps, u32(0)),
  }
}

// Gets ready to search these steps. It tries all the lengths at once, one in each lane.
pub simd fn Finder.prepare(edit self, steps: [Step]) {
  edit links = @links[..steps.size + longest_block]
  edit lengths = @lengths[..steps.size]
  for at in 1..steps.size { links[at - 1] = link(steps[at - 1], steps[at]) }

  // For each length, this counts down the links that have yet to match.
  var unmatched = [u8(0); longest_block]
  for lane in 0..longest_block { unmatched[lane] = u8(lane) }
  for at in reverse 0..steps.size {
    for lane in 0..longest_block {
      is_match = links[at + 1 + lane] == links[at]
      unmatched[lane] = if is_match { unmatched[lane].saturating_sub(1) } else { u8(lane) }
    }

    matched = masks.bitmask_x32(lane => unmatched[lane] == 0)
    lengths[at] = u32(bits.keep_between(matched, 0, (steps.size - at) / 2))
  }
}

inline fn link(step: Step, next: Step) -> u8 {
  distance = u64.wrap(next.offset -% step.offset)
  u8(((distance +% step.body.rotate_left(9) +% next.body.rotate_left(23)) *% golden_ratio) >> 56)
}

// Returns the repeat that covers the most steps from `at`, with the shortest block that does. Its
// count is 1 if there's none. The steps from there on have to be as they were for `prepare`.
pub inline fn Finder.longest_repeat(self, steps: [Step], at: Int) -> Repeat {
  claim if result.count > 1 { 0 <= at <= steps.size and result.begins(steps[at..]) }

  rest = steps[at..]
  if rest.size < 2 { return Repeat { length: 1, count: 1, stride: 0 } }
  var best = repeat_of(rest, 1)

  // A block that lies inside the copies of one step stops repeating where those copies do.
  var lengths = bits.keep_between(@lengths[at], max(best.count - 1, 1), longest_block)
  while lengths != 0 and best.covered() < rest.size {
    found = repeat_of(rest, masks.first_set_bit(lengths) + 1)
    if found.count > 1 and found.covered() > best.covered() { best = found }
    lengths = masks.clear_first_set_bit(lengths)
  }

  best
}

inline fn repeat_of(steps: [Step], length: Int) -> Repeat {
  proved require length >= 1
  claim result.begins(steps)

  stride = steps[length].offset - steps[0].offset
  var end = length
  while end < steps.size and is_copy(steps[end], steps[end - length], stride) { end += 1 }

  Repeat { length, count: end / length, stride }
}

inline fn is_copy(step: Step, earlier: Step, stride: Int) -> Bool {
  ((step.body == earlier.body) & (step.offset - earlier.offset == stride))
    and step.count == earlier.count
    and step.stride == earlier.stride
}
