// References that are one unbroken run get one map, however they're described.

import ptrmap { Layout, Registry }

fn run(edit types: Registry, count: Int) -> Layout { types.array(types.reference(), count) }

fn in_pieces(edit types: Registry, counts: [Int]) -> Layout {
  types.record(counts.map(count => run(edit types, count)))
}

fn expect_shared(edit types: Registry, pieces: Layout, whole: Layout, size: Int) {
  (map, expected) = (types.open_map_of(pieces), types.open_map_of(whole))
  expect map.size() == size and map.id == expected.id
}

test "a run in pieces shares the program of one array" {
  var types = Registry.new()
  pair = in_pieces(edit types, [40, 41])
  expect_shared(edit types, pair, run(edit types, 81), 6)
  expect types.map_of(pair).encoding() == :program
  expect_shared(edit types, types.array(pair, 1000), run(edit types, 81_000), 8)

  sixty = in_pieces(edit types, List.filled_by(60, at => at + 1))
  expect_shared(edit types, sixty, run(edit types, 1830), 7)
}

test "so does one that has plain data around it, or is an open array's element" {
  var types = Registry.new()
  (number, whole) = (types.scalar(8, 8), run(edit types, 81))
  padded = types.record([number, run(edit types, 40), run(edit types, 41), number])
  expect_shared(edit types, padded, types.record([number, whole]), 7)

  pair = in_pieces(edit types, [40, 41])
  expect_shared(edit types, types.open_array(pair), types.open_array(whole), 6)
}
