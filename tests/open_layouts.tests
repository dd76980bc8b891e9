// Describing open layouts: their sizes, and what's refused.

import ptrmap { Field, Layout, Registry }
import ./samples { vector }

fn at(offset: Int, layout: Layout) -> Field { Field { offset, layout } }

test "a vector grows by an element at a time, alone or at the end of a record" {
  var types = Registry.new()
  inner = vector(edit types)
  expect inner.is_open() and inner.size == 16 and inner.size_at(0) == 16 and inner.size_at(3) == 40

  outer = types.record([types.scalar(8, 8), inner])
  expect outer.is_open() and outer.size_at(2) == 40

  alone = types.open_array(types.scalar(32, 16))
  expect alone.align == 16 and alone.size == 0 and alone.size_at(3) == 96
}

test "a string's bytes start in its header's padding, and it has a fixed map" {
  var types = Registry.new()
  pointer = types.reference()
  string = types.record([pointer, types.scalar(4, 4), types.open_array(types.scalar(1, 1))])
  expect string.size_at(0) == 16 and string.size_at(4) == 16 and string.size_at(5) == 24
  expect types.map_of(string).id == types.map_of(pointer).id

  nested = types.record([pointer, string])
  expect nested.size_at(4) == 24 and nested.size_at(5) == 32
  expect types.map_of(nested).references() == [0, 8]
}

test "a given size is the least, and a larger one is rounded up to the given alignment" {
  var types = Registry.new()
  pointer = types.reference()
  record = types.record_at([at(16, types.open_array(pointer)), at(0, pointer)], 32, 16)
  expect record.size_at(0) == 32 and record.size_at(1) == 32 and record.size_at(3) == 48
}

test "a fixed layout, or one whose elements are empty, has one size at every length" {
  var types = Registry.new()
  pointer = types.reference()
  layout = each(pointer, types.record([pointer, types.open_array(types.scalar(0, 1))]))
  expect layout.size_at(each(0, 7, Int.max_value())) == 8
  expect layout.size_at(-1) fails :negative_count
}

test "a negative length is refused, and so is a size that's too large" {
  var types = Registry.new()
  layout = vector(edit types)
  expect layout.size_at((1 << 60) - 3) == Int.max_value() - 7
  expect layout.size_at(each((1 << 60) - 2, 1 << 61, Int.max_value())) fails :too_large
  expect layout.size_at(each(-1, Int.min_value())) fails :negative_count

  // Only its padding is too much.
  string = types.record([types.reference(), types.open_array(types.scalar(1, 1))])
  expect string.size_at(Int.max_value() - 15) == Int.max_value() - 7
  expect string.size_at(Int.max_value() - 14) fails :too_large
}

test "an open layout can't be an element" {
  var types = Registry.new()
  element = each(vector(edit types), types.open_array(types.scalar(1, 1)))
  expect types.array(element, each(0, 1, 2)) fails :open_element
  expect types.open_array(element) fails :open_element
}

test "nothing can come after an open field" {
  var types = Registry.new()
  (open, number) = (types.open_array(types.reference()), types.scalar(8, 8))
  other = each(number, open, types.scalar(0, 1))
  expect types.record([open, other]) fails :open_field_not_last(0)
  expect types.record_at([at(0, open), at(8, other)], 16, 8) fails :open_field_not_last(0)
  expect types.record_at([at(16, open), at(16, open)], 16, 8) fails :open_field_not_last(0)
  expect types.record_at([at(4, number), at(8, open)], 16, 8) fails :open_field_not_last(1)
  expect types.record_at([at(8, open), at(8, types.scalar(0, 1))], 16, 8).size_at(2) == 24
}

test "an open field has to lie inside its record at length 0" {
  var types = Registry.new()
  field = each(at(24, types.open_array(types.reference())), at(8, vector(edit types)))
  expect types.record_at([field], 16, 8) fails :field_outside(0)
}

test "a reference that would be off a word at any length is refused" {
  var types = Registry.new()
  pointer = types.reference()
  expect types.open_array(types.record_at([at(0, pointer)], 12, 4)) fails :misaligned_elements
  expect types.record_at([at(4, types.open_array(pointer))], 16, 8) fails :misaligned_field(0)

  packed = types.open_array(types.record_at([at(0, pointer)], 8, 1))
  last = each(packed, types.record([types.scalar(8, 1), packed]))
  expect types.record([types.scalar(1, 1), last]) fails :misaligned_field(1)
}

test "a layout whose references depend on its length has no fixed map" {
  var types = Registry.new()
  expect types.map_of(vector(edit types)) fails :length_needed
  expect types.map_count() == 0
}

test "an open field's header has to start on a word, even if its elements are plain" {
  var types = Registry.new()
  (byte, number) = (types.scalar(1, 1), types.scalar(8, 8))
  string = types.record_at([at(0, types.reference()), at(8, types.open_array(byte))], 8, 1)
  expect types.record([byte, string]) fails :misaligned_field(1)

  aligned = types.record([number, string])
  expect types.map_of(aligned).references() == [8] and aligned.size_at(3) == 24
}

test "an open field that isn't last is named before the first field that's off a word" {
  var types = Registry.new()
  (byte, number) = (types.scalar(1, 1), types.scalar(8, 8))
  packed = types.record_at([at(0, types.reference())], 8, 1)
  array = types.open_array(types.reference())
  expect types.record([byte, packed, array, number]) fails :open_field_not_last(2)
  expect types.record([byte, packed, packed, array]) fails :misaligned_field(1)
}
