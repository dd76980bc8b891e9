// Types that are far too large, too deep or too tangled to expand.

import ptrmap { Encoding, Field, Layout, Registry }
import random

test "a million nested elements take a few bytes" {
  var types = Registry.new()
  (pointer, number) = (types.reference(), types.scalar(8, 8))
  entry = types.record([number, pointer, pointer])
  bucket = types.record([pointer, types.array(entry, 1000), number])
  table = types.record([number, types.array(bucket, 1000), pointer])

  // Two routines, each with a header of 3 bytes and two rows. Those take 5 and 8 bytes each.
  map = types.map_of(table)
  expect map.encoding() == :program and map.size() == 32 and map.count == 2_001_001
  expect map.references(0, 48) == [8, 24, 32]
  expect map.references(table.size - 40) == [24_015_984, 24_015_992, 24_016_008]
}

test "a record that's nested 100,000 deep is scanned without deep recursion" {
  set_time_limit(120s)
  var types = Registry.new(), offsets: List<Int> = [0]
  var layout = types.reference()
  for depth in 1..100_000 {
    // The gaps vary, so that the levels can't be folded into one step.
    offset = layout.size + 8 * (64 + depth * depth % 1009)
    fields = [Field { offset: 0, layout }, Field { offset, layout: types.reference() }]
    layout = types.record_at(fields, offset + 8, 8)
    offsets.push(offset)
  }

  map = types.map_of(types.array(layout, 1000))
  expect map.encoding() == :program
  expect map.references(999 * layout.size) == offsets.map(offset => 999 * layout.size + offset)
}

// Each type is the two before it, so this one has no array and yet has 10^14 references.
test "a type that's used all over another is stored once" {
  var types = Registry.new()
  var layouts: List<Layout> = [types.scalar(800, 8), types.reference()]
  for level in 2..=70 {
    layouts.push(types.record([layouts[level - 1], layouts[level - 2]]))
  }

  map = types.map_of(layouts[70])
  expect map.count == 190_392_490_709_135 and map.size() < 3000

  // A type begins with each earlier one, and ends with every second one.
  small = layouts[10]
  offsets = types.map_of(small).references()
  tail = layouts[70].size - small.size
  expect map.references(0, small.size) == offsets
  expect map.references(tail) == offsets.map(offset => tail + offset)
}

test "a large record that many others embed is stored once" {
  var types = Registry.new(), rng = random.new(1), fields = List<Layout>()
  pointer = types.reference()
  for _ in 0..2000 {
    fields.extend([types.scalar(8 * rng.below(300), 8), pointer])
  }

  base = types.record(fields)

  // These two have the same fields, and differ only in how they're grouped.
  groups: List<List<Layout>> = List.filled_by(200, at => [pointer, types.scalar(8 * at, 8), base])
  subclasses = groups.map(group => types.record(group))
  grouped = types.record(subclasses)
  flat = types.record(groups.flatten())

  grouped_map = types.map_of(grouped)
  flat_map = types.map_of(flat)
  expect grouped_map.references() == flat_map.references()

  // Each subclass only adds a routine's header and a row that calls it.
  expect grouped_map.size() < flat_map.size() + 200 * (3 + 8)
}

test "arrays can be nested as deep as their size allows" {
  var types = Registry.new()
  var layout = types.reference()
  for _ in 0..58 {
    pair = types.array(layout, 2)
    layout = types.record([pair, types.scalar(8, 8)])
  }

  // Each level leaves one more word of padding at the end.
  map = types.map_of(layout)
  last = layout.size - 8 * 59
  expect map.count == 1 << 58 and map.references(last - 16) == [last - 8, last]
}

// Walking to the start of each range would take billions of steps, and far longer than the limit.
test "a query jumps to the end of 100,000 irregular fields" {
  set_time_limit(20s)
  (length, encoding) = each((1, Encoding.list), (100, Encoding.program))
  var types = Registry.new(), rng = random.new(1), fields = List<Layout>()
  run = types.array(types.reference(), length)
  for _ in 0..100_000 {
    fields.extend([types.scalar(8 * (100 + rng.below(1000)), 8), run])
  }

  layout = types.record(fields)
  map = types.map_of(layout)
  expect map.encoding() == encoding
  for number in 0..100_000 {
    expect map.references(layout.size - 8, layout.size + number % 2 * 1000) == [layout.size - 8]
  }
}
