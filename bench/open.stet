// Times scanning an object by its type's open map, beside the map of a fixed array of that length.

import ptrmap { Layout, ObjectMap, OpenMap, PointerMap, Registry, SizedMap }
import random
import extra/timing
import ./samples { seeded_irregular }

const card_size = 512

fn checksum_by_fixed(map: PointerMap, from: Int, to: Int) -> Int {
  var checksum = 0
  map.each(from, to, offset => checksum ^= offset)
  checksum
}

fn object(map: OpenMap, length: Int) -> ObjectMap {
  map.at_length(length) catch _ { panic("the fixed array has this length") }
}

fn checksum_by_open(map: OpenMap, length: Int, from: Int, to: Int) -> Int {
  var checksum = 0
  object(map, length).each(from, to, offset => checksum ^= offset)
  checksum
}

fn checksum_by_size(map: SizedMap, size: Int, from: Int, to: Int) -> Int {
  var checksum = 0
  sized = map.at_size(size) catch _ { panic("the fixed array has this size") }
  sized.each(from, to, offset => checksum ^= offset)
  checksum
}

fn measure(edit types: Registry, name: Str, element: Layout, length: Int) {
  header = types.record([types.reference(), types.scalar(8, 8)])
  layout = types.record([header, types.array(element, length)])
  fixed = types.map_of(layout)
  open_layout = types.record([header, types.open_array(element)])
  open = types.open_map_of(open_layout)
  sized = types.sized_map_of(open_layout)

  var rng = random.new(2)
  whole = timing.inputs([(length, layout.size)])
  cards = timing.inputs(List.filled_by(4096, _ => (length, rng.below(layout.size))))
  report = timing.run(timing.Options { time_per_case: 50ms }, (edit bench) => {
    bench.time("whole, fixed", whole, ((_, size)) => checksum_by_fixed(fixed, 0, size))
    bench.time("whole, open", whole, ((n, size)) => checksum_by_open(open, n, 0, size))
    bench.time("whole, size", whole, ((_, size)) => checksum_by_size(sized, size, 0, size))
    bench.time("card, fixed", cards, ((_, at)) => checksum_by_fixed(fixed, at, at + card_size))
    bench.time("card, open", cards, ((n, at)) => checksum_by_open(open, n, at, at + card_size))
    bench.time("card, size", cards, ((_, at)) => {
      checksum_by_size(sized, layout.size, at, at + card_size)
    })

    bench.time("list, fixed", cards, ((_, at)) => fixed.references(at, at + card_size))
    bench.time("list, open", cards, ((n, at)) => object(open, n).references(at, at + card_size))
  })

  Console.print("{length} {name}\n{report.text()}")
}

fn main() {
  var types = Registry.new()
  (pointer, number) = (types.reference(), types.scalar(8, 8))
  elements: List<(Text, Layout)> = [
    ("references", pointer),
    ("entries", types.record([number, pointer, pointer])),
    ("pages", types.record([pointer, pointer, types.scalar(1024, 8), pointer])),
    ("short rows", types.array(pointer, 100)),
    ("long rows", types.array(pointer, 1000)),
    ("dense records", seeded_irregular(edit types, 100, 3)),
    ("long dense records", seeded_irregular(edit types, 1000, 3)),
    ("sparse records", seeded_irregular(edit types, 1000, 300)),
  ]

  for (name, element) in elements {
    for length in [3, 9, 20, 100, 10_000] { measure(edit types, name, element, length) }
  }
}
