import ptrmap { Field, Registry }

test "a record is padded as C would pad it" {
  var types = Registry.new()
  (flag, pointer) = (types.scalar(1, 1), types.reference())
  record = types.record([flag, pointer, types.scalar(4, 4), flag, pointer, flag])
  expect record.size == 40 and record.align == 8
  expect types.map_of(record).references() == [8, 24]
}

test "references can be four bytes" {
  var types = Registry.new(word_size: 4)
  record = types.record([types.reference(), types.scalar(8, 8), types.reference()])
  expect types.map_of(types.array(record, 2)).references() == [0, 16, 24, 40]
}

test "placed fields can come in any order, and an empty one can be anywhere" {
  var types = Registry.new()
  (pointer, empty) = (types.reference(), types.array(types.reference(), 0))
  fields = [
    Field { offset: 24, layout: pointer },
    Field { offset: 3, layout: empty },
    Field { offset: 0, layout: pointer },
    Field { offset: 32, layout: empty },
  ]

  expect types.map_of(types.record_at(fields, 32, 8)).references() == [0, 24]
}

test "a type with no references has an empty map" {
  var types = Registry.new()
  for layout in [types.record([]), types.array(types.scalar(8, 8), 1 << 50)] {
    map = types.map_of(layout)
    expect map.count == 0 and map.size() == 0 and map.references().is_empty()
  }
}

test "a range holds the references that start in it" {
  var types = Registry.new()
  map = types.map_of(types.array(types.reference(), each(4, 1000)))
  expect map.references(8, 16) == [8]
  expect map.references(7, 17) == [8, 16]
  expect map.references(9, 16).is_empty()
  expect map.references(16, 8).is_empty()
  expect map.references(Int.min_value(), 1) == [0]
  expect map.references(Int.max_value(), Int.min_value()).is_empty()
}

data Found { offset: Int }

test "a visit that fails stops the scan" {
  var types = Registry.new()
  map = types.map_of(types.array(types.reference(), 1 << 50))
  expect map.each(1, 1 << 53, offset => fail Found { offset }) fails Found { offset: 8 }
}

test "the largest object can be queried at its end" {
  word = each(1, 4, 8)
  var types = Registry.new(word)
  count = Int.max_value() / word
  map = types.map_of(types.array(types.reference(), count))
  last = (count - 1) * word
  expect map.count == count and map.references(last - word) == [last - word, last]
}

test "impossible sizes are refused" {
  var types = Registry.new()
  pointer = types.reference()
  expect types.scalar(-1, 1) fails :negative_size
  expect types.scalar(12, each(-4, 0, 3, 8)) fails :bad_alignment
  expect types.record_at([], -8, 8) fails :negative_size
  expect types.array(pointer, -1) fails :negative_count
  expect types.array(pointer, 1 << 60) fails :too_large

  huge = types.scalar(Int.max_value() - 8, 1)
  expect types.record([pointer, huge]) fails :too_large
  expect types.record([huge, pointer]) fails :too_large
}

test "a field that's outside its record, or on top of another, is refused" {
  var types = Registry.new()
  (pointer, number) = (types.reference(), types.scalar(4, 4))
  outside = Field { offset: each(Int.min_value(), -8, 16, Int.max_value()), layout: pointer }
  expect types.record_at([outside], 20, 4) fails :field_outside(0)

  fields = [Field { offset: 12, layout: number }, Field { offset: 8, layout: pointer }]
  expect types.record_at(fields, 16, 8) fails :fields_overlap(1, 0)
}

test "a packed record is accepted until a reference would straddle two words" {
  var types = Registry.new()
  pointer = types.reference()
  expect types.record_at([Field { offset: 1, layout: pointer }], 9, 1) fails :misaligned_field(0)

  packed = types.record_at([Field { offset: 0, layout: pointer }], 9, 1)
  expect types.map_of(types.array(packed, 1)).references() == [0]
  expect types.array(packed, 2) fails :misaligned_elements
  expect types.record([packed, packed]) fails :misaligned_field(1)
}

test "a refusal names the fields" {
  expect "{ptrmap.Problem.fields_overlap(1, 0)}" == "fields 1 and 0 overlap"
}

// This wouldn't compile if a layout owned any memory.
test "a layout is a plain value" {
  types = Registry.new()
  var layouts = [types.scalar(1, 1)]
  layouts[..].copy_from([types.reference()])
  expect layouts[0].size == 8
}

test "a record with several faults is refused for its bounds, then an overlap, then alignment" {
  var types = Registry.new()
  (pointer, number) = (types.reference(), types.scalar(8, 8))
  off_a_word = Field { offset: 4, layout: pointer }
  expect types.record_at(
    [off_a_word, Field { offset: 8, layout: number }],
    16,
    8,
  ) fails :fields_overlap(0, 1)
  expect types.record_at(
    [off_a_word, Field { offset: 16, layout: pointer }],
    16,
    8,
  ) fails :field_outside(1)

  // Of two that are off a word, the first in memory is named.
  expect types.record_at(
    [Field { offset: 20, layout: pointer }, off_a_word],
    32,
    8,
  ) fails :misaligned_field(1)
}
