// Lets an open layout fit in the room that a fixed one takes. Describing a runtime's types copies
// millions of layouts, and was measurably slower when each had even a tag's worth more.

part of patterns

// A handle, or else a pair of numbers that aren't negative. The first number's sign says which.
pub type Slot { first: Int, second: u64 }

pub inline fn Slot.of_handle(handle: Handle) -> Slot {
  claim not result.is_pair() and result.handle() == handle

  Slot { first: handle.offset, second: handle.body }
}

pub inline fn Slot.of_pair(first: Int, second: Int) -> Slot {
  require first >= 0, second >= 0
  claim result.pair() == (first, second)

  Slot { first: -1 - first, second: u64(second) << 1 }
}

pub inline fn Slot.is_pair(self) -> Bool { @first < 0 }

// A pair's handle is empty.
pub inline fn Slot.handle(self) -> Handle {
  if @is_pair() { no_references } else { Handle { offset: @first, body: @second } }
}

pub inline fn Slot.pair(self) -> (Int, Int)? {
  if @is_pair() { (-1 - @first, Int(@second >> 1)) } else { none }
}

pub fn Slot.mixed_into(self, hash: u64) -> u64 {
  routines.mixed(routines.mixed(hash ^ u64.wrap(@first)) ^ @second)
}
