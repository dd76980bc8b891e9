// Gives each distinct map one id, so that the layouts which have the same encoding share it.

part of ptrmap

// Returns how many distinct maps have been made.
pub fn Registry.map_count(self) -> Int { @codes.size }

// Whether a map's id stands for its code. That includes the word size, so two such maps that have
// the same id are read in the same way from the same bytes.
pub spec fn Registry.issued(self, map: PointerMap) -> Bool {
  0 <= map.id < @codes.size and @codes.key_at(map.id) == MapCode { head: map.code }
}

// Whether an open map's id stands for its code.
pub spec fn Registry.issued_open(self, map: OpenMap) -> Bool {
  0 <= map.id < @codes.size and @codes.key_at(map.id) == map.code
}

// Returns the id of a pattern's fixed map, and only encodes it if that isn't remembered.
inline fn Registry.fixed_map_id(edit self, handle: Handle) -> Int {
  spec words = (old @patterns).words(handle)

  proved require @patterns.has(handle), lie_in(words, 0, Int.max_value())
  claim 0 <= result < @codes.size and @codes.key_at(result).is_for(words, @word_size)
  claim @patterns.keeps_routines_of(old @patterns) and keeps_ids(@codes, old @codes)
  claim if result >= (old @codes).size and @codes.key_at(result).head.size() > 0 {
    any program.encode returned compiled { @codes.key_at(result).head.size() <= compiled.size }
  }

  // An inline bitmap is quicker to make again than to look up.
  is_worth_remembering = handle.as_mask() is none
  if is_worth_remembering and @patterns.map_id(handle) is some(id) { return id }

  code = MapCode { head: @encode(handle) }
  id = @share(code)
  if is_worth_remembering {
    proof patterns.still_has(old @patterns, @patterns, handle)
    @patterns.remember_map(handle, id)
  }

  id
}

// Encodes a fixed map, or one part of an open map. This alone gives it no id.
inline fn Registry.encode(edit self, handle: Handle) -> Code {
  spec words = (old @patterns).words(handle)

  proved require @patterns.has(handle), lie_in(words, 0, Int.max_value())
  claim result.is_for(words, @word_size) and @patterns.extends(old @patterns)
  claim if result.size() > 0 {
    any program.encode returned compiled { result.size() <= compiled.size }
  }

  shift = @shift()
  code = codes.encode(edit @patterns, handle, shift)
  proof still_right(old @patterns, @patterns, @codes, @codes, @word_size)
  code
}

// Returns a code's id, after giving it the next one if it's new. Whole codes are compared, so a
// clash of hashes can't give a type another's map.
fn Registry.share(edit self, code: MapCode) -> Int {
  claim 0 <= result < @codes.size and @codes.key_at(result) == code
  claim @codes.size == (old @codes).size + Int(not (old @codes).has(code))
  claim keeps_ids(@codes, old @codes)

  if @codes.position(code) is some(id) { return id }
  @codes.add(code)
  @codes.size - 1
}
