// Remembers the id of each handle's map, which saves encoding it a second time.

part of patterns

pub spec fn Patterns.remembers(self, handle: Handle, id: Size) -> Bool {
  @other_map_ids.get(handle) == id
    or (handle.names_a_routine()
      and @has(handle)
      and handle.offset < 255
      and @routines.note(Int(handle.body / 4) - 1) == 256 * id + handle.offset + 1)
}

// Whether all that's newly remembered is this id, for handles that have this one's words.
pub spec fn Patterns.has_learned(self, earlier: Patterns, handle: Handle, id: Size) -> Bool {
  every other: Handle {
    every other_id: Size {
      if @remembers(other, other_id) and not earlier.remembers(other, other_id) {
        other_id == id and @has(other) and @words(other) == @words(handle)
      }
    }
  }
}

// Remembers the id of a handle's map, which saves encoding it a second time. Nearly every routine
// is mapped at just one small offset, so its note holds the id, above a byte for that offset
// plus 1.
pub fn Patterns.remember_map(edit self, handle: Handle, id: Size) {
  proved require @has(handle)
  claim @keeps_routines_of(old self)
  claim @has_learned(old self, handle, id)

  if not is_mask(handle.body) and handle.offset < 255 and @routines.note(id_of(handle.body)) == 0 {
    @routines.set_note(id_of(handle.body), 256 * u64(id) + u64(handle.offset + 1))
  } else {
    @other_map_ids[handle] = id
  }
}

pub fn Patterns.map_id(self, handle: Handle) -> Size? {
  proved require @has(handle)
  claim if result is some(id) { @remembers(handle, id) }

  if not is_mask(handle.body) and handle.offset < 255 {
    note = @routines.note(id_of(handle.body))
    if note == 0 { return none }
    if Int(note % 256) == handle.offset + 1 { return Size(note / 256) }
  }

  @other_map_ids.get(handle)
}
