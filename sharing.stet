// Gives each distinct map one id, so that the layouts which have the same encoding share it.

part of ptrmap

// Returns how many distinct maps have been made.
pub fn Registry.map_count(self) -> Int { @codes.size }

// Whether a map's id stands for its code. That includes the word size, so two such maps that have
// the same id are read in the same way from the same bytes.
pub spec fn Registry.issued(self, map: PointerMap) -> Bool {
  0 <= map.id < @codes.size and @codes.key_at(map.id) == OpenCode { head: map.code }
}

// Whether an open map's id stands for its code.
pub spec fn Registry.issued_open(self, map: OpenMap) -> Bool {
  0 <= map.id < @codes.size and @codes.key_at(map.id) == map.code
}

inline fn Registry.id_for(edit self, handle: Handle) -> Int {
  spec words = (old @patterns).words(handle)

  proved require @patterns.has(handle), lie_in(words, 0, Int.max_value())
  claim 0 <= result < @codes.size and @codes.key_at(result).is_for(words, @word_size)
  claim @patterns.keeps_routines_of(old @patterns) and keeps_ids(@codes, old @codes)
  claim if result >= (old @codes).size and @codes.key_at(result).head.size() > 0 {
    any program.encode returned compiled { @codes.key_at(result).head.size() <= compiled.size }
  }

  shift = @shift()
  proof whole_words(@word_size, 0)
  if handle.is_empty() { return @id_of(OpenCode { head: codes.empty_form(shift) }) }

  step = @patterns.step(handle)
  proof libraries.step_shape(@patterns.library(), step)
  proof if step.is_one_mask() { libraries.mask_body(@patterns.library(), step.body) }
  if codes.inline_form(step, shift) is some(code) { return @id_of(OpenCode { head: code }) }

  if @patterns.map_id(handle) is some(id) { return id }

  code = codes.stored_form(edit @patterns, step, shift)
  id = share(edit @codes, OpenCode { head: code })
  spec compiled_from = @patterns
  proof patterns.still_has(old @patterns, @patterns, handle)
  @patterns.remember_map(handle, id)
  proof one_more_map(compiled_from, @patterns, @codes, @word_size, handle, id)
  id
}

inline fn Registry.id_of(edit self, code: OpenCode) -> Int {
  id = share(edit @codes, code)
  proof still_right(@patterns, @patterns, old @codes, @codes, @word_size)
  id
}

// Returns the position of a code, after adding it if it's new. Whole codes are compared, so a clash
// of hashes can't give a type another's map.
fn share(edit shared_codes: Set<OpenCode>, code: OpenCode) -> Int {
  claim 0 <= result < shared_codes.size and shared_codes.key_at(result) == code
  claim shared_codes.size == (old shared_codes).size + Int(not (old shared_codes).has(code))
  claim keeps_ids(shared_codes, old shared_codes)

  if shared_codes.position(code) is some(id) { return id }
  shared_codes.add(code)
  shared_codes.size - 1
}

// Encodes one part of an open map. It gets no id of its own.
fn Registry.code_for(edit self, handle: Handle) -> Code {
  spec words = (old @patterns).words(handle)

  proved require @patterns.has(handle), lie_in(words, 0, Int.max_value())
  claim result.is_for(words, @word_size) and @patterns.extends(old @patterns)

  shift = @shift()
  code = codes.form_of(edit @patterns, handle, shift)
  proof still_right(old @patterns, @patterns, @codes, @codes, @word_size)
  code
}
