import ptrmap { Encoding, Field, Layout, PointerMap, Registry }

fn pointers_at(edit types: Registry, words: [Int]) -> Layout {
  fields = words.map(word => Field { offset: 8 * word, layout: types.reference() })
  types.record_at(fields, 1 << 20, 8)
}

fn is_shared(edit types: Registry, first: Layout, second: Layout) -> Bool {
  types.map_of(first).id == types.map_of(second).id
}

test "the data between and after the references doesn't matter" {
  var types = Registry.new()
  (pointer, half, whole) = (types.reference(), types.scalar(4, 4), types.scalar(8, 8))
  first = types.record([whole, pointer])
  second = types.record([half, half, pointer])
  longer = types.record([first, whole])
  expect is_shared(edit types, first, second) and is_shared(edit types, first, longer)
  expect types.map_count() == 1

  firsts = types.array(first, 1_000_000)
  seconds = types.array(second, 1_000_000)
  longers = types.array(longer, 1_000_000)
  expect is_shared(edit types, firsts, seconds) and not is_shared(edit types, firsts, longers)
}

test "a grid of references shares with a flat array, but not with a longer one" {
  var types = Registry.new()
  row = types.array(types.reference(), each(2, 1000))
  grid = types.array(row, 1000)
  flat = types.array(types.reference(), grid.size / 8)
  longer = types.array(types.reference(), grid.size / 8 + 1)
  expect is_shared(edit types, grid, flat) and not is_shared(edit types, grid, longer)
}

test "lists whose bytes are the same, but whose widths differ, aren't shared" {
  var types = Registry.new()
  narrow = pointers_at(edit types, [1, 100])
  wide = pointers_at(edit types, [1 + 100 * 256])
  expect types.map_of(narrow).size() == 2 and types.map_of(wide).size() == 2
  expect not is_shared(edit types, narrow, wide)
}

// Each of these is a block of fields, given as the words of plain data before each reference.
const blocks: List<List<Int>> = [[0], [3], [0, 1], [1, 0, 0], [100], [5, 200, 0], [70, 70, 70, 1]]

fn fields_of(types: Registry, block: [Int]) -> List<Layout> {
  var fields = List<Layout>()
  for gap in block { fields.extend([types.scalar(8 * gap, 8), types.reference()]) }
  fields
}

test "fields that are written out a thousand times share with the array" {
  var types = Registry.new(), fields = List<Layout>()
  block = fields_of(types, each(blocks))
  for _ in 0..1000 { fields.extend(block) }

  element = types.record(block)
  array = types.array(element, 1000)
  flat = types.record(fields)
  nested = types.record(List.filled(1000, element))
  expect types.map_of(flat).encoding() == :program
  expect is_shared(edit types, array, flat) and is_shared(edit types, array, nested)
}

test "an array that's cut in two shares with the whole" {
  var types = Registry.new()
  element = types.record(fields_of(types, each(blocks)))
  cut = each(1, 2, 500, 998, 999)
  halves = [types.array(element, cut), types.array(element, 1000 - cut)]
  joined = types.record(halves)
  whole = types.array(element, 1000)
  expect is_shared(edit types, joined, whole)
}

test "a header doesn't hide the run that follows it" {
  var types = Registry.new()
  header = [types.reference(), types.scalar(16, 8)]
  array = types.array(types.reference(), 1000)
  with_array = types.record(header[..] + [array])
  with_fields = types.record(header[..] + List.filled(1000, types.reference()))
  expect is_shared(edit types, with_array, with_fields)
}

test "a subclass shares with a record that lists the same fields" {
  var types = Registry.new()
  (pointer, number) = (types.reference(), types.scalar(8, 8))
  array = types.array(pointer, 1000)
  base = types.record([number, array, number, pointer])
  derived = types.record([base, number, pointer])
  flat = types.record([number, array, number, pointer, number, pointer])
  expect is_shared(edit types, derived, flat)
}

fn summary(map: PointerMap) -> (Int, Encoding, Int) { (map.id, map.encoding(), map.size()) }

test "an open map's header and element get no ids until they're mapped themselves" {
  var types = Registry.new()
  pointer = types.reference()
  header = types.array(pointer, 100)
  element = types.record([pointer, types.scalar(800, 1), pointer])
  layout = types.record([header, types.open_array(element)])
  map = types.open_map_of(layout)
  expect map.id == 0 and map.size() == 8 and types.map_count() == 1

  sized = types.sized_map_of(layout)
  expect sized.at_size(2432).count == 104
  expect sized.at_size(2432).references(792, 2424) == [792, 800, 1608, 1616]

  expect summary(types.map_of(header)) == (1, :program, 6)
  expect summary(types.map_of(element)) == (2, :list, 2)
  expect types.open_map_of(layout).id == 0 and types.map_count() == 3
}

// A registry remembers a map's id in one way below word 255, and in another from there on.
test "one array has its own map at each offset, and gets it again" {
  var types = Registry.new()
  cases = [(254, 0, 7, 2032), (255, 1, 7, 2040), (256, 2, 8, 2048), (0, 3, 6, 0)]
  for (numbers, id, size, first) in cases[..] + cases[..].reversed() {
    fields = [types.array(types.scalar(8, 8), numbers), types.array(types.reference(), 100)]
    map = types.map_of(types.record(fields))
    expect summary(map) == (id, :program, size)
    expect map.references() == List.filled_by(100, at => first + 8 * at)
  }
}
