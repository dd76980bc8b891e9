// Scanning an object by its size in bytes.

import ptrmap { Field, Layout, Problem, Registry, SizedMap }
import ./ranges { expect_range }
import ./samples { ending_with, vector }

fn sized_map(edit types: Registry, header: [Layout], element: [Layout]) -> SizedMap {
  layout = ending_with(edit types, header, element)
  types.sized_map_of(layout)
}

// Its registry is gone by the time that it's scanned.
fn vector_map() -> SizedMap {
  var types = Registry.new()
  types.sized_map_of(vector(edit types))
}

fn expect_references(map: SizedMap, size: Int, expected: [Int]) {
  object = map.at_size(size)
  expect object.count == expected.size
  expect_range(object, Int.min_value(), Int.max_value(), expected)
}

// A refusal returns no ObjectMap, so nothing can be visited.
fn expect_impossible(map: SizedMap, sizes: [Int]) {
  for size in sizes { expect map.at_size(size) fails :impossible_size }
}

fn expect_ambiguous(map: SizedMap, sizes: [Int]) {
  for size in sizes { expect map.at_size(size) fails :ambiguous_size }
}

test "a vector's size says how many elements it has" {
  map = vector_map()
  expect_references(map, 16, [0])
  expect_references(map, 40, [0, 16, 24, 32])
  expect_range(map.at_size(40), 17, 1000, [24, 32])
  expect_impossible(map, [-8, 0, 8, 20, Int.min_value()])
}

test "a table's size has to hold a whole number of entries, however many" {
  var types = Registry.new()
  (pointer, number) = (types.reference(), types.scalar(8, 8))
  table = sized_map(edit types, [pointer, number], [number, pointer, pointer])
  object = table.at_size(24_000_000_000_016)
  expect object.count == 2_000_000_000_001
  last_two = [24_000_000_000_000, 24_000_000_000_008]
  expect_range(object, 23_999_999_999_992, Int.max_value(), last_two)
  expect_impossible(table, [24, 48])
}

test "types that share a map each keep their own sizes" {
  var types = Registry.new()
  (pointer, number) = (types.reference(), types.scalar(8, 8))
  first = sized_map(edit types, [pointer], [number, pointer])
  second = sized_map(edit types, [pointer, number], [pointer, number])
  expect first.open_map.id == second.open_map.id and types.map_count() == 1
  expect types.open_map_of(second.layout).id == first.open_map.id

  expect_references(first, 40, [0, 16, 32])
  expect_references(second, 48, [0, 16, 32])
  expect_impossible(first, [48])
  expect_impossible(second, [40])
}

test "a string's size has to include its padding" {
  var types = Registry.new()
  string = sized_map(edit types, [types.reference(), types.scalar(4, 4)], [types.scalar(1, 1)])
  for size in [16, 24, Int.max_value() - 7] { expect_references(string, size, [0]) }
  expect_impossible(string, [12, 17, Int.max_value() - 6, Int.max_value()])
}

test "a fixed type takes its own size and no other" {
  var types = Registry.new()
  layout = types.record([types.scalar(8, 8), types.reference()])
  map = types.sized_map_of(layout)
  expect map.open_map.id == types.map_of(layout).id
  expect_references(map, 16, [8])
  expect_impossible(map, [-16, 0, 8, 24, 32])
}

test "a vector can have the largest size that's a whole number of words" {
  map = vector_map()
  largest = map.at_size(Int.max_value() - 7)
  expect largest.count == (1 << 60) - 2
  expect_range(largest, Int.max_value() - 16, Int.max_value(), [Int.max_value() - 15])
  expect_impossible(map, [Int.max_value()])
}

test "a size can follow a huge header, and words can be four bytes" {
  var types = Registry.new(word_size: 4)
  (pointer, half) = (types.reference(), types.scalar(4, 4))
  header = types.array(pointer, 1_000_000)
  map = sized_map(edit types, [header], [pointer, half])
  object = map.at_size(4_000_016)
  expect object.count == 1_000_002
  expect_range(object, 3_999_992, 5_000_000, [3_999_992, 3_999_996, 4_000_000, 4_000_008])
}

test "a type whose elements are empty has one size" {
  var types = Registry.new()
  map = sized_map(edit types, [types.reference()], [])
  expect_references(map, 8, [0])
  expect_impossible(map, [0, 9, 16, Int.max_value()])
}

test "an open array on its own can have size 0, or the largest of all" {
  var types = Registry.new(word_size: 1)
  map = types.sized_map_of(types.open_array(types.reference()))
  expect_references(map, 0, [])
  expect map.at_size(Int.max_value()).count == Int.max_value()
  expect_impossible(map, [-1])
}

test "a size is refused if elements would fit in its padding or in a given size" {
  var types = Registry.new()
  pointer = types.reference()
  array = Field { offset: 16, layout: types.open_array(pointer) }
  map = types.sized_map_of(types.record_at([Field { offset: 0, layout: pointer }, array], 32, 16))
  expect map.layout.size_at(0) == 32 and map.layout.size_at(3) == 48
  expect_ambiguous(map, [32, 48, Int.max_value() - 15])
  expect_impossible(map, [16, 24, 40])
}

test "an element that only partly fits in the padding isn't scanned" {
  var types = Registry.new()
  (pointer, number) = (types.reference(), types.scalar(8, 8))
  map = sized_map(edit types, [types.scalar(16, 16)], [pointer, number, number])
  expect_references(map, 48, [16])
  expect_references(map, 64, [16, 40])
  expect_impossible(map, [32, 40, 80])
}

test "padding is never taken for a reference" {
  var types = Registry.new(word_size: 4)
  map = sized_map(edit types, [types.scalar(8, 8)], [types.reference()])
  expect map.layout.size_at(1) == 16 and map.layout.size_at(2) == 16
  expect map.open_map.at_length(1).references() == [8]
  expect_references(map, 8, [])
  expect_ambiguous(map, [16, 24])
  expect_impossible(map, [12])
}

test "the same vector can be scanned at every size, if it's aligned to a word" {
  var types = Registry.new(word_size: 4)
  array = Field { offset: 8, layout: types.open_array(types.reference()) }
  number = Field { offset: 0, layout: types.scalar(8, 8) }
  map = types.sized_map_of(types.record_at([number, array], 8, 4))
  expect_references(map, 12, [8])
  expect_references(map, 16, [8, 12])
}

test "a type that has an ambiguous size is still scanned at its others" {
  var types = Registry.new(word_size: 4)
  map = sized_map(edit types, [types.scalar(16, 16)], List.filled(3, types.reference()))
  expect List.filled_by(6, length => map.layout.size_at(length)) == [16, 32, 48, 64, 64, 80]
  expect_references(map, 32, [16, 20, 24])
  expect_references(map, 48, [16, 20, 24, 28, 32, 36])
  expect_ambiguous(map, [64])
  expect_references(map, 80, List.filled_by(15, at => 16 + 4 * at))
}

test "words can be two bytes, and each refusal of a size has its own text" {
  var types = Registry.new(word_size: 2)
  pointer = types.reference()
  map = sized_map(edit types, [pointer, types.scalar(1, 1)], [pointer])
  expect_references(map, 4, [0])
  expect_references(map, 8, [0, 4, 6])
  expect_impossible(map, [7])
  expect "{Problem.impossible_size}" == "no object of this type has that size"

  expect_ambiguous(sized_map(edit types, [types.scalar(4, 4)], [pointer]), [8])
  expect "{Problem.ambiguous_size}" == "two lengths with different references have that size"
}
