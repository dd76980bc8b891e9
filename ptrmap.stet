// Compact maps of where the references lie in an object.
//
// Describe a type to a Registry, from the inside out, and ask for its map. Arrays are never
// expanded, so the work depends on the size of the description and not of the object. All sizes and
// offsets here are in bytes.

pub module

part open_layouts, open_maps, sized_maps, proofs/ptrmap

import ./core/bits { Shift }
import ./core/codes { Code }
import ./core/libraries
import ./core/open_codes { OpenCode }
import ./core/patterns { Handle, Patterns, Slot, no_references, one_reference }
import ./core/positions { between, is_ascending, lie_in, repeated, scaled, shifted }
import ./core/program
import ./core/routines { mixed }
import ./core/rows { Step }
import ./core/tails { Tail }
import ./core/trails { Trail, Unkept }

pub type Encoding = codes.Encoding

// The size of a reference, which is also its alignment.
pub type WordSize = Int where it.is_power_of_two()

// A type's size, its alignment and where its references are. It's small and cheap to copy. Use it
// with the Registry that made it, since another refuses it unless it means the same there.
pub type Layout {
  pub readonly size: Int,  // For an open layout, this is the size at length 0.
  pub readonly align: Int,
  slot: Slot,  // A fixed layout's references, or an open array's start and the size of its element.
  stamp: u64 = 0,
} where size >= 0 and align >= 1
  claim @align.is_power_of_two()
  claim @size % @align == 0 and @array_start() <= @size

inline fn Layout.references(self) -> Handle { @slot.handle() }

pub data Field { offset: Int, layout: Layout }

// Why a description, a length or a size was refused. A field is named by its position in the
// caller's list. More cases may be added, so give a `match` on it an `else`.
pub type Problem =
  | negative_size
  | negative_count
  | bad_alignment
  | too_large
  | misaligned_elements
  | misaligned_field(Int)
  | field_outside(Int)
  | fields_overlap(Int, Int)
  | foreign_layout
  | open_element
  | open_field_not_last(Int)
  | length_needed
  | impossible_size
  | ambiguous_size

Problem is Shown {
  fn text(self) -> Text {
    match self {
      :negative_size => "a size can't be negative"
      :negative_count => "an array's length can't be negative"
      :bad_alignment => "an alignment has to be a power of two that divides the size"
      :too_large => "the type's size doesn't fit in an Int"
      :misaligned_elements => "the elements hold references, but aren't a whole number of words"
      :misaligned_field(field) => "field {field} holds references, but doesn't start on a word"
      :field_outside(field) => "field {field} doesn't lie inside its record"
      :fields_overlap(first, second) => "fields {first} and {second} overlap"
      :foreign_layout => "a layout was made by another registry"
      :open_element => "an array's element can't be open"
      :open_field_not_last(field) => "field {field} is open, but doesn't come after all the others"
      :length_needed => "the references depend on a length, so the layout needs an open map"
      :impossible_size => "no object of this type has that size"
      :ambiguous_size => "two lengths with different references have that size"
    }
  }
}

// Makes the layouts and maps for one word size.
pub type Registry {
  pub readonly word_size: WordSize,
  patterns: Patterns,
  open_parts: Map<u64, Parts>,  // Each open layout's parts, by its stamp.
  codes: Set<OpenCode>,         // Each distinct map's code. Its position is the map's id.
}
  // A layout that a registry has made stays good, and its references never move.
  claim every pub method { @keeps_layouts_of(old self) }
  // An id never comes to stand for another map.
  claim every pub method {
    every map: PointerMap { not (old self).issued(map) or @issued(map) }
  }
  claim every pub method {
    every map: OpenMap { not (old self).issued_open(map) or @issued_open(map) }
  }
  // A map that's remembered for a layout is the right one for it.
  claim remembers_rightly(@patterns, @codes, @word_size)

spec fn Registry.keeps_layouts_of(self, earlier: Registry) -> Bool {
  @word_size == earlier.word_size and every layout: Layout {
    if earlier.knows(layout) {
      @knows(layout)
        and @offsets(layout) == earlier.offsets(layout)
        and @element_offsets(layout) == earlier.element_offsets(layout)
    }
  }
}

// Where a layout's references are, at length 0 if it's open. Each call that makes a layout says
// what this is for its result.
pub spec fn Registry.offsets(self, layout: Layout) -> [Int] { scaled(@words(layout), @word_size) }

spec fn Registry.words(self, layout: Layout) -> [Int] {
  @patterns.words(@head(layout).references())
}

// Whether this registry takes a layout as one of its own.
pub spec fn Registry.knows(self, layout: Layout) -> Bool {
  if layout.is_open() { @knows_open(layout) } else { is_known(@patterns, @word_size, layout) }
}

spec fn is_known(made: Patterns, word_size: WordSize, layout: Layout) -> Bool {
  opaque

  not layout.is_open()
    and made.has_stamp(layout.references(), layout.stamp ^ u64(word_size))
    and lie_in(made.words(layout.references()), 0, layout.size / word_size)
}

pub fn Registry.new(word_size: WordSize = 8) -> Registry {
  Registry { word_size, patterns: Patterns.new(), open_parts: Map(), codes: Set() }
}

fn Registry.shift(self) -> Shift { Shift(@word_size.trailing_zeros()) }

// A handle counts words, so the stamp covers their size too.
inline fn Registry.layout(self, size: Int, align: Int, references: Handle) -> Layout {
  proved require is_possible(size, align), lie_in(@patterns.words(references), 0, size / @word_size)
  claim not result.is_open()
  claim @knows(result)
    and (result.size, result.align, result.references()) == (size, align, references)

  stamp = @patterns.stamp(references) ^ u64(@word_size)
  Layout { size, align, slot: Slot.of_handle(references), stamp }
}

inline fn Registry.accepts(self, layout: Layout) -> Bool {
  claim result == @knows(layout)
  claim if result { @patterns.has(@head(layout).references()) }

  if layout.is_open() { @accepts_open(layout) } else { @accepts_fixed(layout) }
}

inline fn Registry.accepts_fixed(self, layout: Layout) -> Bool {
  claim result == is_known(@patterns, @word_size, layout)
  claim if result { @patterns.has(layout.references()) }

  not layout.is_open()
    and @patterns.accepts(
      layout.references(),
      layout.stamp ^ u64(@word_size),
      layout.size >> @shift(),
    )
}

// One word that holds a reference.
pub fn Registry.reference(self) -> Layout {
  claim @knows(result)
    and @offsets(result) == [0]
    and result.size == @word_size
    and result.align == @word_size
  claim not result.is_open()

  proof patterns.first_handles(@patterns)

  @layout(@word_size, @word_size, one_reference)
}

// Any data that holds no references, such as a number.
pub fn Registry.scalar(self, size: Int, align: Int) -> Layout fails Problem {
  claim fails == not is_possible(size, align)
  claim if succeeds { not result.is_open() }
  claim if succeeds {
    @knows(result) and @offsets(result) == [] and result.size == size and result.align == align
  }

  check_size(size, align)
  Layout { size, align, slot: Slot.of_handle(no_references) }
}

// `count` elements, with nothing between them.
pub fn Registry.array(edit self, element: Layout, count: Int) -> Layout fails Problem {
  spec is_misaligned =
    count > 1 and not element.references().is_empty() and element.size % (old @word_size) != 0

  claim fails
    == (not (old self).knows(element)
      or element.is_open()
      or count < 0
      or element.size * count > Int.max_value()
      or is_misaligned)
  claim if succeeds {
    result.size == element.size * count and result.align == element.align and not result.is_open()
  }

  claim if succeeds {
    @knows(result)
      and @offsets(result) == repeated((old self).offsets(element), 0, count, element.size)
  }

  if not @accepts(element) { fail :foreign_layout }
  if element.is_open() { fail :open_element }
  if count < 0 { fail :negative_count }
  size = element.size.checked_mul(count) else fail :too_large
  spec words = @patterns.words(element.references())
  proof {
    whole_words(@word_size, element.size)
    patterns.first_handles(@patterns)
    patterns.handle_shape(@patterns, element.references())
  }

  if count == 0 or element.references().is_empty() {
    proof scaled_array(words, count, 0, @word_size, element.size)
    return @layout(size, element.align, no_references)
  }

  if count > 1 and element.size & (@word_size - 1) != 0 { fail :misaligned_elements }
  proof {
    array_fits(words, count, @word_size, element.size)
    scaled_array(words, count, element.size / @word_size, @word_size, element.size)
  }

  step = @patterns.repeat(@patterns.step(element.references()), count, element.size >> @shift())
  references = @patterns.handle(step)
  proof still_right(old @patterns, @patterns, @codes, @codes, @word_size)
  proof keeps_layouts(old self, self)
  @layout(size, element.align, references)
}

// A record that's laid out as C would: in order, with padding to align each field and the whole.
// Only the last field may be open.
pub simd fn Registry.record(edit self, fields: [Layout]) -> Layout fails Problem {
  claim succeeds
    == ((old self).are_c_fields(fields)
      and aligned(c_end(fields), c_align(fields)) <= Int.max_value())
  claim if succeeds {
    @knows(result) and @offsets(result) == (old self).c_offsets(fields)
  }

  claim if succeeds {
    result.align == c_align(fields) and result.size == aligned(c_end(fields), result.align)
  }

  claim if succeeds {
    if fields.last() is some(last) and last.is_open() {
      @has_array_of(result, last, c_end(fields) - last.size)
    } else {
      not result.is_open()
    }
  }

  var with_references = 0
  for field in fields {
    with_references += Int(not field.references().is_empty())
    @patterns.prefetch(field.references())
  }

  // Whether a field holds references is hard to predict. So each one's step is written, and the
  // next overwrites it if it's empty.
  var steps = List.filled(with_references + 1, patterns.reference)
  var kept = 0, end = 0, align = 1, misaligned: Int? = none
  (shift, word_size) = (@shift(), @word_size)
  spec var head_end = 0
  for index, field in fields {
    invariant 0 <= kept <= steps.size and end == c_end(fields[..index])
    invariant align == c_align(fields[..index]) and align.is_power_of_two()
    invariant (misaligned is none) == every earlier in 0..index {
      @head_may_start_at(fields[earlier], c_end(fields[..earlier + 1]) - fields[earlier].size)
    }

    invariant misaligned is not none
      or @has_steps(steps[..kept], @c_offsets(fields[..index]), head_end)
    invariant every earlier in 0..index { @knows(fields[earlier]) }
    invariant every earlier in 0..min(index, fields.size - 1) { not fields[earlier].is_open() }
    invariant head_end <= end
    invariant index == 0 or head_end == end - fields[index - 1].size + @head(fields[index - 1]).size

    proof c_end_grows(fields, index)
    prove fields[..index + 1][..index] == fields[..index]
    if not @accepts(field) { fail :foreign_layout }
    if field.is_open() and index < fields.size - 1 { fail :open_field_not_last(index) }
    spec (done, last_end) = (steps[..kept], head_end)
    proof known_head(self, field)
    offset = padded(end, field.align)
    end = offset.checked_add(field.size) else fail :too_large
    align = max(align, field.align)

    references = @head(field).references()
    has_references = Int(not references.is_empty())
    if (offset & (word_size - 1)) * has_references != 0 { misaligned = misaligned else index }
    proof whole_words(word_size, offset)
    steps[kept] = @patterns.step_at(references, offset >> shift)
    proof if misaligned is none {
      one_more_field(
        self,
        done,
        @c_offsets(fields[..index]),
        last_end,
        Field { offset, layout: @head(field) },
        steps[kept],
      )
    }

    kept += has_references
    spec head_end = offset + @head(field).size
  }

  size = padded(end, align)
  if misaligned is some(index) { fail :misaligned_field(index) }
  steps.truncate(kept)
  if fields.last() is some(last) and last.is_open() {
    field = Field { offset: end - last.size, layout: last }
    return @open_record_of(steps, size, align, fields.size - 1, field)
  }

  @record_of(steps, size, align)
}

// C puts each field at the first multiple of its alignment after the field before.
spec fn c_end(fields: [Layout]) -> Int {
  claim result >= 0

  last = fields.last() else return 0
  aligned(c_end(fields[..fields.size - 1]), last.align) + last.size
}

spec fn Registry.c_offsets(self, fields: [Layout]) -> [Int] {
  last = fields.last() else return []
  @c_offsets(fields[..fields.size - 1]) + shifted(@offsets(last), c_end(fields) - last.size)
}

spec fn Registry.are_c_fields(self, fields: [Layout]) -> Bool {
  every index, field in fields {
    @may_start_at(field, c_end(fields[..index + 1]) - field.size)
      and (index == fields.size - 1 or not field.is_open())
  }
}

spec fn Registry.may_start_at(self, layout: Layout, offset: Int) -> Bool {
  @head_may_start_at(layout, offset) and (not @needs_length(layout) or offset % @word_size == 0)
}

spec fn Registry.head_may_start_at(self, layout: Layout, offset: Int) -> Bool {
  @knows(layout) and (@head(layout).references().is_empty() or offset % @word_size == 0)
}

spec fn c_align(fields: [Layout]) -> Int {
  claim result >= 1

  last = fields.last() else return 1
  max(c_align(fields[..fields.size - 1]), last.align)
}

spec fn aligned(offset: Int, align: Int) -> Int {
  opaque

  require offset >= 0, align >= 1
  claim result >= offset

  (offset + align - 1) / align * align
}

inline fn Registry.record_of(edit self, take steps: List<Step>, size: Int, align: Int) -> Layout {
  spec words = (old @patterns).library().words(old steps)

  proved require @patterns.library().are_steps(steps), is_ascending(words)
  proved require lie_in(words, 0, size / @word_size), is_possible(size, align)
  claim @keeps_layouts_of(old self) and result.size == size and result.align == align
  claim @knows(result) and @offsets(result) == scaled(words, @word_size) and not result.is_open()

  references = @patterns.record(steps)
  proof keeps_layouts(old self, self)
  @layout(size, align, references)
}

// A record that you've laid out yourself. The fields may come in any order, and bytes that aren't
// in any of them hold no references. One may be open, if no other ends after it starts.
pub fn Registry.record_at(edit self, fields: [Field], size: Int, align: Int) -> Layout
    fails Problem {
  claim succeeds
    == (is_possible(size, align)
      and are_inside_and_apart(fields, size)
      and has_open_field_last(fields)
      and every field in fields { (old self).may_start_at(field.layout, field.offset) })
  claim if succeeds { result.size == size and result.align == align }

  claim if succeeds {
    @knows(result) and every offset: Int {
      @offsets(result).has(offset)
        == any field in fields { (old self).has_reference(field, offset) }
    }
  }

  claim if succeeds {
    result.is_open() == any field in fields { field.layout.is_open() }
  }

  claim if succeeds {
    every field in fields {
      not field.layout.is_open() or @has_array_of(result, field.layout, field.offset)
    }
  }

  check_size(size, align)
  for index, field in fields {
    invariant every earlier in 0..index { @knows(fields[earlier].layout) }

    if not @accepts(field.layout) { fail :foreign_layout }
  }

  order = in_memory_order(fields, size)
  open = open_field(fields)
  var steps = List<Step>()
  spec var end = 0
  for done, index in order {
    invariant @has_steps(steps, @placed(fields, order[..done]), end) and end <= size
    invariant done > 0 or end == 0
    invariant if open is some(at) { end <= fields[at].offset + @head(fields[at].layout).size }

    field = fields[index]
    spec before = steps
    proof known_head(self, field.layout)
    references = @head(field.layout).references()
    if not references.is_empty() {
      if field.offset % @word_size != 0 { fail :misaligned_field(index) }
      steps.push(@patterns.step_at(references, field.offset / @word_size))
    }

    proof one_more_field(
      self,
      before,
      @placed(fields, order[..done]),
      end,
      Field { ..field, layout: @head(field.layout) },
      steps.last() else patterns.reference,
    )
    spec end = field.offset + @head(field.layout).size
  }

  proof all_placed(self, fields, order)
  if open is some(index) {
    return @open_record_of(steps, size, align, index, fields[index])
  }

  @record_of(steps, size, align)
}

spec fn Registry.has_reference(self, field: Field, offset: Int) -> Bool {
  @offsets(field.layout).has(offset - field.offset)
}

spec fn is_possible(size: Int, align: Int) -> Bool {
  size >= 0 and align.is_power_of_two() and size % align == 0
}

fn check_size(size: Int, align: Int) fails Problem {
  claim fails == not is_possible(size, align)

  if size < 0 { fail :negative_size }
  if not align.is_power_of_two() or size & (align - 1) != 0 { fail :bad_alignment }
}

// Rounds up to a power of two. The sum overflows just when the answer would.
inline fn padded(offset: Int, align: Int) -> Int fails Problem {
  proved require offset >= 0, align.is_power_of_two()
  claim fails == (aligned(offset, align) > Int.max_value())
  claim if succeeds { result == aligned(offset, align) }

  above = offset.checked_add(align - 1) else fail :too_large
  above & ~(align - 1)
}

// Returns the positions of the fields that take up room, from the lowest offset to the highest. An
// overlap is refused, since a collector could take one field's number for another's reference.
fn in_memory_order(fields: [Field], size: Int) -> List<Int> fails Problem {
  claim if succeeds { are_inside_and_apart(fields, size) }
  claim if fails { not are_inside_and_apart(fields, size) }
  claim if succeeds {
    every index, field in fields { field.layout.size == 0 or result.has(index) }
  }

  claim if succeeds {
    (every index in result { 0 <= index < fields.size }) and every at in 1..result.size {
      fields[result[at - 1]].offset + fields[result[at - 1]].layout.size
        <= fields[result[at]].offset
    }
  }

  var order = List<Int>()
  for index, field in fields {
    invariant is_ascending(order)
      and every earlier in order { 0 <= earlier < index and fields[earlier].layout.size > 0 }

    if not 0 <= field.offset <= size - field.layout.size { fail :field_outside(index) }
    if field.layout.size > 0 { order.push(index) }
  }

  order.sort_by(index => fields[index].offset)
  for at in 1..order.size {
    invariant every later in 0..min(at, order.size) {
      every earlier in 0..later {
        fields[order[earlier]].offset + fields[order[earlier]].layout.size
          <= fields[order[later]].offset
      }
    }

    (before, after) = (fields[order[at - 1]], fields[order[at]])
    if before.offset + before.layout.size > after.offset {
      prove order[at - 1] != order[at] and not are_apart(before, after)
      fail :fields_overlap(order[at - 1], order[at])
    }
  }

  // Each field that takes up room is in the order. Saying so spares the prover a long search.
  prove every index, field in fields { field.layout.size == 0 or order.has(index) }

  // Of any two in the order, the earlier ends before the later begins.
  prove every i in order {
    every j in order { i == j or are_apart(fields[i], fields[j]) }
  }

  // So any two fields are apart.
  prove every i in 0..fields.size {
    every j in 0..fields.size { i == j or are_apart(fields[i], fields[j]) }
  }

  order
}

spec fn are_inside_and_apart(fields: [Field], size: Int) -> Bool {
  (every field in fields {
    0 <= field.offset and field.offset + field.layout.size <= size
  })
    and every i in 0..fields.size {
      every j in 0..fields.size { i == j or are_apart(fields[i], fields[j]) }
    }
}

spec fn are_apart(a: Field, b: Field) -> Bool {
  a.layout.size == 0
    or b.layout.size == 0
    or a.offset + a.layout.size <= b.offset
    or b.offset + b.layout.size <= a.offset
}

// Returns a layout's map, in the smallest of the encodings. If an earlier layout had the same
// encoding, the two share one map. If its references depend on a length, it needs `open_map_of`.
pub fn Registry.map_of(edit self, layout: Layout) -> PointerMap fails Problem {
  spec words = (old self).words(layout)

  claim fails == (not (old self).knows(layout) or (old self).needs_length(layout))
  claim if succeeds {
    @issued(result) and result.offsets() == (old self).offsets(layout)
  }

  claim if succeeds { codes.is_smallest(result.encoding(), result.size(), words) }
  claim if succeeds { result.code.is_for(words, @word_size) }

  // A map that's stored for the first time is also no larger than the layout's program.
  claim if succeeds and result.id >= (old self).map_count() and result.size() > 0 {
    any program.encode returned compiled { result.size() <= compiled.size }
  }

  if not @accepts(layout) { fail :foreign_layout }
  if @growing_parts(layout) is not none { fail :length_needed }
  proof known_head(self, layout)
  references = @head(layout).references()
  count = @patterns.count(references)
  id = @id_for(references)
  proof keeps_layouts(old self, self)
  PointerMap { id, count, code: @codes.key_at(id).head }
}

inline fn Registry.id_for(edit self, handle: Handle) -> Int {
  spec words = (old @patterns).words(handle)

  proved require @patterns.has(handle), lie_in(words, 0, Int.max_value())
  claim 0 <= result < @codes.size and @codes.key_at(result).is_for(words, @word_size)
  claim @patterns.keeps_routines_of(old @patterns) and keeps_ids(@codes, old @codes)
  claim if result >= (old @codes).size and @codes.key_at(result).head.size() > 0 {
    any program.encode returned compiled { @codes.key_at(result).head.size() <= compiled.size }
  }

  shift = @shift()
  proof whole_words(@word_size, 0)
  if handle.is_empty() { return @id_of(OpenCode { head: codes.empty_form(shift) }) }

  step = @patterns.step(handle)
  proof libraries.step_shape(@patterns.library(), step)
  proof if step.is_one_mask() { libraries.mask_body(@patterns.library(), step.body) }
  if codes.inline_form(step, shift) is some(code) { return @id_of(OpenCode { head: code }) }

  if @patterns.map_id(handle) is some(id) { return id }

  code = codes.stored_form(edit @patterns, step, shift)
  id = share(edit @codes, OpenCode { head: code })
  spec compiled_from = @patterns
  proof patterns.still_has(old @patterns, @patterns, handle)
  @patterns.remember_map(handle, id)
  proof one_more_map(compiled_from, @patterns, @codes, @word_size, handle, id)
  id
}

inline fn Registry.id_of(edit self, code: OpenCode) -> Int {
  id = share(edit @codes, code)
  proof still_right(@patterns, @patterns, old @codes, @codes, @word_size)
  id
}

// Whether a map's id stands for its code. That includes the word size, so two such maps that have
// the same id are read in the same way from the same bytes.
pub spec fn Registry.issued(self, map: PointerMap) -> Bool {
  0 <= map.id < @codes.size and @codes.key_at(map.id) == OpenCode { head: map.code }
}

// Returns the position of a code, after adding it if it's new. Whole codes are compared, so a clash
// of hashes can't give a type another's map.
fn share(edit shared_codes: Set<OpenCode>, code: OpenCode) -> Int {
  claim 0 <= result < shared_codes.size and shared_codes.key_at(result) == code
  claim shared_codes.size == (old shared_codes).size + Int(not (old shared_codes).has(code))
  claim keeps_ids(shared_codes, old shared_codes)

  if shared_codes.position(code) is some(id) { return id }
  shared_codes.add(code)
  shared_codes.size - 1
}

// Returns how many distinct maps have been made.
pub fn Registry.map_count(self) -> Int { @codes.size }

// Where an object's references are. It never changes and doesn't need its Registry, and copies of
// it share their bytes.
pub type PointerMap {
  pub readonly id: Int,  // Maps from one Registry are numbered from 0, and a shared map has one id.
  pub readonly count: Int,  // How many references there are.
  code: Code,
}
  claim @code.is_sound() and @count == @code.all_offsets().size

// The offsets that a map's bytes stand for.
pub spec fn PointerMap.offsets(self) -> [Int] { @code.all_offsets() }

pub fn PointerMap.encoding(self) -> Encoding { @code.encoding() }

// Returns the size of the encoding, which is 0 for a bitmap that's held in the PointerMap itself.
pub fn PointerMap.size(self) -> Int { @code.size() }

// Calls `visit` with the offset of each reference that starts in from..to, in order. The range may
// reach outside the object. It stops at the first call that fails.
pub fn PointerMap.each<E>(self, from: Int, to: Int, visit: fn(Int) fails E) fails E {
  _ = @trail_of_each(from, to, visit)
}

// This is `each`, with a result that lets a claim say what `visit` was given.
inline fn PointerMap.trail_of_each<E>(self, from: Int, to: Int, visit: fn(Int) fails E) -> Unkept
    fails E {
  claim if succeeds {
    result.offsets() == @offsets().filter(offset => from <= offset < to)
  }

  var trail = Unkept.new()
  @code.each(from, to, edit trail, noted => visit(noted.offset))
  trail
}

// Returns the offsets that `each` would visit.
pub fn PointerMap.references(self, from: Int = 0, to: Int = Int.max_value()) -> List<Int> {
  claim result == @offsets().filter(offset => from <= offset < to)

  @code.offsets(from, to)
}
