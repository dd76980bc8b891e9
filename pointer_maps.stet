// Maps of the types whose references don't depend on a length.

part of ptrmap

// Returns a layout's map, in the smallest of the encodings. If an earlier layout had the same
// encoding, the two share one map. If its references depend on a length, it needs `open_map_of`.
pub fn Registry.map_of(edit self, layout: Layout) -> PointerMap fails Problem {
  spec words = (old self).words(layout)

  claim fails == (not (old self).knows(layout) or (old self).needs_length(layout))
  claim if succeeds {
    @issued(result) and result.offsets() == (old self).offsets(layout)
  }

  claim if succeeds { codes.is_smallest(result.encoding(), result.size(), words) }
  claim if succeeds { result.code.is_for(words, @word_size) }

  // A map that's stored for the first time is also no larger than the layout's program.
  claim if succeeds and result.id >= (old self).map_count() and result.size() > 0 {
    any program.encode returned compiled { result.size() <= compiled.size }
  }

  if not @accepts(layout) { fail :foreign_layout }
  if @growing_parts(layout) is not none { fail :length_needed }
  references = @references_of(layout)
  count = @patterns.count(references)
  id = @fixed_map_id(references)
  proof keeps_layouts(old self, self)
  PointerMap { id, count, code: @codes.key_at(id).head }
}

// Where an object's references are. It never changes and doesn't need its Registry, and copies of
// it share their bytes.
pub type PointerMap {
  pub readonly id: Int,  // Maps from one Registry are numbered from 0, and a shared map has one id.
  pub readonly count: Int,  // How many references there are.
  code: Code,
}
  claim @code.is_sound() and @count == @code.all_offsets().size

// The offsets that a map's bytes stand for.
pub spec fn PointerMap.offsets(self) -> [Int] { @code.all_offsets() }

pub fn PointerMap.encoding(self) -> Encoding { @code.encoding() }

// Returns the size of the encoding, which is 0 for a bitmap that's held in the PointerMap itself.
pub fn PointerMap.size(self) -> Int { @code.size() }

// Calls `visit` with the offset of each reference that starts in from..to, in order. The range may
// reach outside the object. It stops at the first call that fails.
pub fn PointerMap.each<E>(self, from: Int, to: Int, visit: fn(Int) fails E) fails E {
  _ = @trail_of_each(from, to, visit)
}

// This is `each`, with a result that lets a claim say what `visit` was given.
inline fn PointerMap.trail_of_each<E>(self, from: Int, to: Int, visit: fn(Int) fails E) -> Unkept
    fails E {
  claim if succeeds {
    result.offsets() == @offsets().filter(offset => from <= offset < to)
  }

  var trail = Unkept.new()
  @code.each(from, to, edit trail, noted => visit(noted.offset))
  trail
}

// Returns the offsets that `each` would visit.
pub fn PointerMap.references(self, from: Int = 0, to: Int = Int.max_value()) -> List<Int> {
  claim result == @offsets().filter(offset => from <= offset < to)

  @code.offsets(from, to)
}
