fn mask_at(offset: Int, mask: u64) -> Step { Step { offset, body: mask } }

test "references within 64 words become one mask" {
  var patterns = Patterns.new()
  expect patterns.combine([mask_at(5, 1), mask_at(7, 0b11)]) == mask_at(5, 0b1101)
  expect patterns.combine([mask_at(5, 1), mask_at(67, 0b11)]) == mask_at(5, 0xc000_0000_0000_0001)
  expect patterns.repeat(reference, 64, 1) == mask_at(0, u64.max_value())
  expect patterns.routines.count() == 0

  expect not is_mask(patterns.combine([mask_at(5, 1), mask_at(68, 0b11)]).body)
  expect patterns.repeat(reference, 65, 1) == Step { ..reference, count: 65, stride: 1 }
}

test "an array of arrays is one step, if nothing lies between them" {
  var patterns = Patterns.new()
  for inner in [2, 50, 64, 100, 1000] {
    row = patterns.repeat(reference, inner, 3)
    grid = patterns.repeat(row, 1000, 3 * inner)
    expect grid == Step { ..reference, count: 1000 * inner, stride: 3 }
  }
}

test "a routine is kept once, wherever it starts" {
  var patterns = Patterns.new()
  first = patterns.combine([mask_at(0, 1), mask_at(100, 0b11)])
  second = patterns.combine([mask_at(7, 1), mask_at(107, 0b11)])
  expect second == first.moved(7) and patterns.routines.count() == 1
}

test "an extent is worked out without expanding anything" {
  var patterns = Patterns.new()
  row = patterns.repeat(mask_at(1, 0b101), 1_000_000, 5)
  grid = patterns.repeat(row, 1_000_000, 6_000_000)
  expect patterns.extent(grid) == Extent { count: 2_000_000_000_000, last_word: 5_999_998_999_998 }
}

test "a map is remembered for each offset that a pattern starts at" {
  var patterns = Patterns.new()
  routine = patterns.combine([mask_at(0, 1), mask_at(100, 0b11)])
  step = each(reference, routine, patterns.repeat(reference, 100, 2))
  for id, offset in [each(0, 254, 255, 256), 1, 257, 1 << 40] {
    handle = patterns.handle(step.moved(offset))
    expect patterns.step(handle) == step.moved(offset) and patterns.map_id(handle) is none
    patterns.remember_map(handle, id)
    expect patterns.map_id(handle) == id
  }
}
