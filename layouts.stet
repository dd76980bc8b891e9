// How a registry recognizes its own layouts, and makes those of references, plain data and arrays.

part of ptrmap

// Where a layout's references are, at length 0 if it's open. Each call that makes a layout says
// what this is for its result.
pub spec fn Registry.offsets(self, layout: Layout) -> [Int] { scaled(@words(layout), @word_size) }

spec fn Registry.words(self, layout: Layout) -> [Int] { @patterns.words(@head(layout).references) }

spec fn Registry.fixed_offsets(self, fixed: FixedLayout) -> [Int] {
  scaled(@patterns.words(fixed.references), @word_size)
}

// The fixed layout that has a layout's references at length 0.
spec fn Registry.head(self, layout: Layout) -> FixedLayout {
  if layout.kind() is :fixed(fixed) { return fixed }
  unknown = FixedLayout { size: layout.size, align: 1, references: no_references, stamp: 0 }
  @parts(layout)?.head else unknown
}

// Returns a layout's references at length 0, which are its header's if it's open.
inline fn Registry.references_of(self, layout: Layout) -> Handle {
  proved require @knows(layout)
  claim result == @head(layout).references

  match layout.kind() {
    :fixed(fixed) => fixed.references
    :open(array) => @open_parts[array.parts_key].head.references
  }
}

// Whether this registry takes a layout as one of its own.
pub spec fn Registry.knows(self, layout: Layout) -> Bool {
  match layout.kind() {
    :fixed(fixed) => is_known(@patterns, @word_size, fixed)
    :open(_) => @knows_open(layout)
  }
}

spec fn is_known(made: Patterns, word_size: WordSize, fixed: FixedLayout) -> Bool {
  opaque

  made.has_stamp(fixed.references, fixed.stamp ^ u64(word_size))
    and lie_in(made.words(fixed.references), 0, fixed.size / word_size)
}

// A handle counts words, so the stamp covers their size too.
inline fn Registry.stamped(self, size: Int, align: Int, references: Handle) -> FixedLayout {
  proved require size >= 0, align >= 1, lie_in(@patterns.words(references), 0, size / @word_size)
  claim is_known(@patterns, @word_size, result)
    and (result.size, result.align, result.references) == (size, align, references)

  FixedLayout { size, align, references, stamp: @patterns.stamp(references) ^ u64(@word_size) }
}

inline fn Registry.accepts(self, layout: Layout) -> Bool {
  claim result == @knows(layout)
  claim if result { @patterns.has(@head(layout).references) }

  match layout.kind() {
    :fixed(fixed) => @accepts_fixed(fixed)
    :open(_) => @accepts_open(layout)
  }
}

inline fn Registry.accepts_fixed(self, fixed: FixedLayout) -> Bool {
  claim result == is_known(@patterns, @word_size, fixed)
  claim if result { @patterns.has(fixed.references) }

  @patterns.accepts(fixed.references, fixed.stamp ^ u64(@word_size), fixed.size >> @shift())
}

// One word that holds a reference.
pub fn Registry.reference(self) -> Layout {
  claim @knows(result)
    and @offsets(result) == [0]
    and result.size == @word_size
    and result.align == @word_size
  claim not result.is_open()

  proof patterns.first_handles(@patterns)

  Layout.of_fixed(@stamped(@word_size, @word_size, one_reference))
}

// Any data that holds no references, such as a number.
pub fn Registry.scalar(self, size: Int, align: Int) -> Layout fails Problem {
  claim fails == not is_possible(size, align)
  claim if succeeds { not result.is_open() }
  claim if succeeds {
    @knows(result) and @offsets(result) == [] and result.size == size and result.align == align
  }

  check_size(size, align)
  Layout.of_fixed(FixedLayout { size, align, references: no_references, stamp: 0 })
}

// `count` elements, with nothing between them.
pub fn Registry.array(edit self, element: Layout, count: Int) -> Layout fails Problem {
  spec is_misaligned = count > 1
    and not (old self).head(element).references.is_empty()
    and element.size % (old @word_size) != 0

  claim fails
    == (not (old self).knows(element)
      or element.is_open()
      or count < 0
      or element.size * count > Int.max_value()
      or is_misaligned)
  claim if succeeds {
    result.size == element.size * count and result.align == element.align and not result.is_open()
  }

  claim if succeeds {
    @knows(result)
      and @offsets(result) == repeated((old self).offsets(element), 0, count, element.size)
  }

  if not @accepts(element) { fail :foreign_layout }
  :fixed(fixed) = element.kind() else fail :open_element
  if count < 0 { fail :negative_count }
  size = element.size.checked_mul(count) else fail :too_large
  spec words = @patterns.words(fixed.references)
  proof {
    whole_words(@word_size, element.size)
    patterns.handle_shape(@patterns, fixed.references)
  }

  if count == 0 or fixed.references.is_empty() {
    proof scaled_array(words, count, 0, @word_size, element.size)
    return Layout.of_fixed(@stamped(size, element.align, no_references))
  }

  if count > 1 and element.size & (@word_size - 1) != 0 { fail :misaligned_elements }
  proof {
    array_fits(words, count, @word_size, element.size)
    scaled_array(words, count, element.size / @word_size, @word_size, element.size)
  }

  step = @patterns.repeat(@patterns.step(fixed.references), count, element.size >> @shift())
  references = @patterns.handle(step)
  proof still_right(old @patterns, @patterns, @codes, @codes, @word_size)
  proof keeps_layouts(old self, self)
  Layout.of_fixed(@stamped(size, element.align, references))
}

spec fn is_possible(size: Int, align: Int) -> Bool {
  size >= 0 and align.is_power_of_two() and size % align == 0
}

fn check_size(size: Int, align: Int) fails Problem {
  claim fails == not is_possible(size, align)

  if size < 0 { fail :negative_size }
  if not align.is_power_of_two() or size & (align - 1) != 0 { fail :bad_alignment }
}

spec fn aligned(offset: Int, align: Int) -> Int {
  opaque

  require offset >= 0, align >= 1
  claim result >= offset

  (offset + align - 1) / align * align
}

// Rounds up to a power of two. The sum overflows just when the answer would.
inline fn padded(offset: Int, align: Int) -> Int fails Problem {
  proved require offset >= 0, align.is_power_of_two()
  claim fails == (aligned(offset, align) > Int.max_value())
  claim if succeeds { result == aligned(offset, align) }

  above = offset.checked_add(align - 1) else fail :too_large
  above & ~(align - 1)
}
