// Times building and scanning maps, beside a plain list of every offset.

import ptrmap { Layout, PointerMap, Registry }
import random
import extra/timing
import ./samples { seeded_irregular }

const card_size = 512

// A thousand buckets of a thousand entries, with two references in each.
fn nested_table(edit types: Registry) -> Layout {
  (pointer, number) = (types.reference(), types.scalar(8, 8))
  entry = types.record([number, pointer, pointer])
  bucket = types.record([pointer, types.array(entry, 1000), number])
  types.record([number, types.array(bucket, 1000), pointer])
}

// A million elements that are each too long for a mask, so every one is a call.
fn wide_elements(edit types: Registry) -> Layout {
  pointer = types.reference()
  element = types.record([pointer, pointer, types.scalar(1024, 8), pointer])
  types.array(element, 1_000_000)
}

fn checksum_by_map(map: PointerMap, from: Int, to: Int) -> Int {
  var checksum = 0
  map.each(from, to, offset => checksum ^= offset)
  checksum
}

fn checksum_by_list(offsets: [Int], from: Int, to: Int) -> Int {
  var checksum = 0
  for offset in offsets[offsets.partition_point(offset => offset < from)..] {
    if offset >= to { break }
    checksum ^= offset
  }

  checksum
}

fn measure(name: Str, describe: fn(edit Registry) -> Layout fails ptrmap.Problem) {
  var types = Registry.new(), rng = random.new(2)
  start = Clock.monotonic()
  layout = describe(edit types)
  map = types.map_of(layout)
  took = Clock.monotonic() - start
  Console.print(
    "{name}: {map.count} references, {map.encoding().name} of {map.size()} bytes, made in {took}"
  )

  offsets = map.references()
  whole = timing.inputs([layout.size])
  cards = timing.inputs(List.filled_by(4096, _ => rng.below(layout.size)))
  report = timing.run(timing.Options { time_per_case: 200ms }, (edit bench) => {
    bench.time("whole, map", whole, size => checksum_by_map(map, 0, size))
    bench.time("whole, plain", whole, size => checksum_by_list(offsets, 0, size))
    bench.time("card, map", cards, from => checksum_by_map(map, from, from + card_size))
    bench.time("card, plain", cards, from => checksum_by_list(offsets, from, from + card_size))
  })

  Console.print(report.text())
}

fn main() {
  measure("small record", (edit types) => types.array(types.reference(), 4))
  measure("nested table", (edit types) => nested_table(edit types))
  measure("wide elements", (edit types) => wide_elements(edit types))
  measure("dense fields", (edit types) => seeded_irregular(edit types, 1_000_000, 3))
  measure("sparse fields", (edit types) => seeded_irregular(edit types, 1_000_000, 300))
}
