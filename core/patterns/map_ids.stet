// Remembers the id of each handle's map, which saves encoding it a second time.
//
// Nearly every routine is mapped at just one small offset. So the first such map is kept in the
// routine's note, and any other in `other_map_ids`.

part of patterns

// The map that a routine has at one offset. It's packed as the id above a byte for the offset plus
// 1, which leaves 0 to mean that there's no note.
data Note { offset: Int, map_id: Size }

const byte_values = 256
const largest_noted_offset = byte_values - 2

inline fn Note.packed(self) -> u64 { byte_values * u64(@map_id) + u64(@offset + 1) }

inline fn Note.unpacked(packed: u64) -> Note? {
  if packed == 0 { return none }
  Note { offset: Int(packed % byte_values) - 1, map_id: Size(packed / byte_values) }
}

inline fn Handle.fits_a_note(self) -> Bool {
  not is_mask(@body) and @offset <= largest_noted_offset
}

inline fn Patterns.note(self, handle: Handle) -> Note? {
  Note.unpacked(@routines.note(routine_id(handle.body)))
}

pub spec fn Patterns.remembers(self, handle: Handle, id: Size) -> Bool {
  @other_map_ids.get(handle) == id
    or (handle.names_a_routine()
      and @has(handle)
      and handle.offset < 255
      and @routines.note(Int(handle.body / 4) - 1) == 256 * id + handle.offset + 1)
}

// Whether all that's newly remembered is this id, for handles that have this one's words.
pub spec fn Patterns.has_learned(self, earlier: Patterns, handle: Handle, id: Size) -> Bool {
  every other: Handle {
    every other_id: Size {
      if @remembers(other, other_id) and not earlier.remembers(other, other_id) {
        other_id == id and @has(other) and @words(other) == @words(handle)
      }
    }
  }
}

pub fn Patterns.remember_map(edit self, handle: Handle, id: Size) {
  proved require @has(handle)
  claim @keeps_routines_of(old self)
  claim @has_learned(old self, handle, id)

  if handle.fits_a_note() and @note(handle) is none {
    @routines.set_note(routine_id(handle.body), Note { offset: handle.offset, map_id: id }.packed())
  } else {
    @other_map_ids[handle] = id
  }
}

pub fn Patterns.map_id(self, handle: Handle) -> Size? {
  proved require @has(handle)
  claim if result is some(id) { @remembers(handle, id) }

  if handle.fits_a_note() {
    note = try @note(handle)
    if note.offset == handle.offset { return note.map_id }
  }

  @other_map_ids.get(handle)
}
