// Scanning and sharing the maps of open layouts.

import ptrmap { Field, OpenMap, Registry }
import ./ranges { expect_range }
import ./samples { ending_with, vector }

// Its registry is gone by the time that it's scanned.
fn vector_map() -> OpenMap {
  var types = Registry.new()
  types.open_map_of(vector(edit types))
}

test "a vector has its header's references, and then one for each element" {
  map = vector_map()
  expect map.at_length(0).count == 1 and map.at_length(0).references() == [0]
  expect map.at_length(3).count == 4 and map.at_length(3).references() == [0, 16, 24, 32]
  expect_range(map.at_length(3), 17, 1000, [24, 32])
}

test "a vector can be as long as its references fit, and no longer" {
  map = vector_map()
  longest = map.at_length((1 << 60) - 3)
  expect longest.count == (1 << 60) - 2
  expect_range(longest, Int.max_value() - 16, Int.max_value(), [Int.max_value() - 15])
  expect map.at_length(each((1 << 60) - 2, Int.max_value())) fails :too_large
  expect map.at_length(each(-1, Int.min_value())) fails :negative_count
}

test "a table has one map for a million lengths, and a query jumps to its end" {
  set_time_limit(120s)
  var types = Registry.new()
  (pointer, number) = (types.reference(), types.scalar(8, 8))
  table = ending_with(edit types, [pointer, number], [number, pointer, pointer])
  map = types.open_map_of(table)
  object = map.at_length(1_000_000_000_000)
  expect table.size_at(1_000_000_000_000) == 24_000_000_000_016
  expect object.count == 2_000_000_000_001 and map.size() == 0
  last_two = [24_000_000_000_000, 24_000_000_000_008]
  expect_range(object, 23_999_999_999_992, Int.max_value(), last_two)

  for length in 1..=1_000_000 {
    expect map.at_length(length).references(24 * length + 1) == [24 * length + 8]
  }

  expect types.open_map_of(table).id == map.id and types.map_count() == 1
}

test "a string shares the map of its header, which ignores the length" {
  var types = Registry.new()
  (pointer, half, byte) = (types.reference(), types.scalar(4, 4), types.scalar(1, 1))
  string = ending_with(edit types, [pointer, half], [byte])
  fixed = types.map_of(pointer)
  for map in [types.open_map_of(string), types.open_map_of(pointer), fixed.as_open()] {
    expect map.id == fixed.id and types.map_count() == 1
    expect map.at_length(-1) fails :negative_count
    for length in [0, 7, Int.max_value()] {
      expect map.at_length(length).count == 1
      expect_range(map.at_length(length), 0, Int.max_value(), [0])
    }
  }
}

test "an open field's references move with it" {
  var types = Registry.new()
  pointer = types.reference()
  nested = types.record([types.scalar(8, 8), vector(edit types)])
  expect types.open_map_of(nested).at_length(2).references() == [8, 24, 32]

  array = Field { offset: 16, layout: types.open_array(pointer) }
  placed = types.open_map_of(types.record_at([array, Field { offset: 0, layout: pointer }], 32, 16))
  expect placed.at_length(1).references() == [0, 16]
  expect placed.at_length(3).references() == [0, 16, 24, 32]
}

test "an open record can be nested 100,000 deep" {
  set_time_limit(120s)
  var types = Registry.new()
  var layout = vector(edit types)
  for _ in 0..100_000 { layout = types.record([types.reference(), layout]) }

  expect layout.size_at(2) == 800_032
  expect types.open_map_of(layout).at_length(2).references(799_992)
    == [799_992, 800_000, 800_016, 800_024]
}

test "open types share a map however their plain data is divided, and only if they always agree" {
  var types = Registry.new()
  (pointer, number, half) = (types.reference(), types.scalar(8, 8), types.scalar(4, 4))
  layouts = [
    ending_with(edit types, [pointer], [pointer, number]),
    ending_with(edit types, [pointer], [pointer, half, half]),
    pointer,
    ending_with(edit types, [pointer], [pointer, number, number]),
    types.record([pointer, pointer, number]),
    ending_with(edit types, [pointer, number], [pointer, number]),
    ending_with(edit types, [pointer], [number, pointer]),
  ]

  expect layouts.map(layout => types.open_map_of(layout).id) == [0, 0, 1, 2, 3, 4, 4]
  expect types.map_of(pointer).id == 1 and types.map_of(number).id == 5
}

test "long elements share too, whatever their alignment and whoever has the data before them" {
  var types = Registry.new()
  (pointer, gap) = (types.reference(), each(8, 800))
  body = types.array(types.record([pointer, types.scalar(gap, 8)]), each(2, 1000))
  (plain, half) = (types.scalar(4000, 16), types.scalar(2000, 1))
  layouts = [
    ending_with(edit types, [body], [plain, body]),
    ending_with(edit types, [body], [half, half, body]),
    ending_with(edit types, [body, half], [half, body, half]),
    ending_with(edit types, [body, plain], [body, plain]),
  ]

  expect layouts.map(layout => types.open_map_of(layout).id) == [0, 0, 0, 0]
}

test "a header can be huge, and words can be four bytes" {
  var types = Registry.new(word_size: 4)
  (pointer, half) = (types.reference(), types.scalar(4, 4))
  header = types.array(pointer, 1_000_000)
  layout = ending_with(edit types, [header], [pointer, half])
  expect layout.size_at(2) == 4_000_016

  expected = [3_999_992, 3_999_996, 4_000_000, 4_000_008]
  expect_range(types.open_map_of(layout).at_length(2), 3_999_992, 5_000_000, expected)
}

test "a map takes a length at which only the last element's plain data wouldn't fit" {
  var types = Registry.new(each(1, 8))
  (pointer, huge) = (types.reference(), types.scalar(1 << 62, 1))
  layout = ending_with(edit types, [], [pointer, huge])
  map = types.open_map_of(layout)
  expect layout.size_at(2) fails :too_large
  expect map.at_length(2).references() == [0, (1 << 62) + types.word_size]
  expect map.at_length(3) fails :too_large
}

test "a type that has no room for one element can still be empty" {
  var types = Registry.new(each(1, 8))
  (pointer, huge) = (types.reference(), types.scalar(1 << 62, 1))
  map = types.open_map_of(ending_with(edit types, [pointer, huge], [huge, pointer]))
  expect map.at_length(0).references() == [0]
  expect map.at_length(1) fails :too_large
}
