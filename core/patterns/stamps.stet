// Tells whether a handle that was made elsewhere means the same among these patterns.

part of patterns

// A handle's id would stand for something else among other patterns, so a stamp says what it means.
pub inline fn Patterns.stamp(self, handle: Handle) -> u64 {
  claim @has_stamp(handle, result)

  if handle.names_a_routine() { @routines.stamp(routine_id(handle.body)) } else { 0 }
}

pub spec fn Patterns.has_stamp(self, handle: Handle, stamp: u64) -> Bool {
  @has(handle)
    and (handle.body == 0
      or stamp == if is_mask(handle.body) { 0 } else { @routines.stamp(Int(handle.body / 4) - 1) })
}

// Whether a handle that may come from anywhere has this stamp here, and ends within `length` words.
pub inline fn Patterns.accepts(self, handle: Handle, stamp: u64, length: Int) -> Bool {
  claim if result { @has(handle) }
  claim if @has(handle) {
    result == (@has_stamp(handle, stamp) and lie_in(@words(handle), 0, length))
  } by {
    handle_shape(self, handle)
    if not handle.is_empty() {
      single_copy(self, handle)
      libraries.step_shape(@library(), handle.call())
      if is_mask(handle.body) {
        libraries.mask_body(@library(), handle.body)
      } else {
        prove is_stored(@routines, Int(handle.body / 4) - 1)
      }
    }
  }

  if not handle.names_a_routine() {
    return handle.is_empty() | ((stamp == 0) & (handle.body.bit_width() <= length - handle.offset))
  }

  id = routine_id(handle.body)
  id < @routines.count()
    and @routines.stamp(id) == stamp
    and @routines.extent(id).last_word < length - handle.offset
}
