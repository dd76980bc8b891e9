// Times a runtime's start-up and its collections. The argument is how many rounds to run.
//
// The checksums go to standard output and the times to the log, so `stet profile` can compare two
// builds.

import ptrmap { Layout, PointerMap, Registry }
import random { Rng }
import ./samples { irregular }

const record_count = 200_000
const common_count = 300
const object_count = 20_000_000
const whole_scan_count = 100
const card_count = 10_000_000
const card_size = 512

// A program holds a larger record by reference, and doesn't make it a field.
const most_embedded_bytes = 2048

fn random_field(edit types: Registry, embeddable: [Layout], edit rng: Rng) -> Layout {
  match rng.below(100) {
    0..=49 => types.reference()
    50..=53 if not embeddable.is_empty() => embeddable[rng.below(embeddable.size)]
    54..=55 => types.array(types.reference(), 2 + rng.below(15))
    56 if not embeddable.is_empty() => {
      types.array(embeddable[rng.below(embeddable.size)], 2 + rng.below(3))
    }
    57..=59 => types.array(types.scalar(1, 1), 8 + rng.below(249))
    else => {
      size = 1 << rng.below(4)
      types.scalar(size, size)
    }
  }
}

fn record_maps(edit types: Registry, edit rng: Rng) -> List<PointerMap> {
  var maps = List<PointerMap>(), embeddable = List<Layout>(), fields = List<Layout>()
  for _ in 0..record_count {
    field_count = if rng.below(10) == 0 { 100 + rng.below(201) } else { 3 + rng.below(28) }
    fields.clear()
    for _ in 0..field_count { fields.push(random_field(edit types, embeddable, edit rng)) }
    layout = types.record(fields)
    if layout.size <= most_embedded_bytes { embeddable.push(layout) }
    maps.push(types.map_of(layout))
  }

  maps
}

data Large { name: Text, size: Int, map: PointerMap }

fn large_types(edit types: Registry, edit rng: Rng) -> List<Large> {
  (pointer, number) = (types.reference(), types.scalar(8, 8))
  entry = types.record([number, pointer, pointer])
  bucket = types.record([number, types.array(entry, 1000)])
  page = types.record([pointer, types.scalar(400, 8), pointer, types.scalar(600, 8), pointer])
  layouts: List<(Text, Layout)> = [
    ("nested", types.array(bucket, 1000)),
    ("pages", types.array(page, 1_000_000)),
    ("dense", irregular(edit types, 100_000, 3, edit rng)),
    ("sparse", irregular(edit types, 100_000, 300, edit rng)),
  ]

  layouts.map(((name, layout)) => Large { name, size: layout.size, map: types.map_of(layout) })
}

fn checksum_of(map: PointerMap) -> Int {
  var checksum = 0
  map.each(0, Int.max_value(), offset => checksum += offset)
  checksum
}

// Nine objects in ten have one of the common types.
fn visit_objects(maps: [PointerMap], edit rng: Rng) -> Int {
  common = List.filled_by(common_count, _ => rng.below(maps.size))
  var checksum = 0
  for _ in 0..object_count {
    index = if rng.below(10) == 0 { rng.below(maps.size) } else { common[rng.below(common_count)] }
    checksum += checksum_of(maps[index])
  }

  checksum
}

fn scan_whole(large: Large) -> Int {
  var checksum = 0
  for _ in 0..whole_scan_count { large.map.each(0, large.size, offset => checksum += offset) }
  checksum
}

fn list_cards(larges: [Large], edit rng: Rng) -> Int {
  var checksum = 0
  for _ in 0..card_count {
    large = larges[rng.below(larges.size)]
    from = rng.below(large.size)
    offsets = large.map.references(from, from + card_size)
    checksum += offsets.size + (offsets.last() else 0)
  }

  checksum
}

fn timed<E>(name: Str, work: fn() -> Int fails E) fails E {
  start = Clock.monotonic()
  checksum = work()
  Log.line("{name}: {(Clock.monotonic() - start).ms()} ms")
  Console.print("{name}: {checksum}")
}

fn run_round(seed: Int) {
  var types = Registry.new(word_size: 8), rng = random.new(seed)
  var maps = List<PointerMap>(), larges = List<Large>()
  timed("records", () => {
    maps = record_maps(edit types, edit rng)
    maps.sum(map => map.id + map.count + map.size())
  })

  timed("large types", () => {
    larges = large_types(edit types, edit rng)
    larges.sum(large => large.map.size())
  })

  timed("objects", () => visit_objects(maps, edit rng))
  for large in larges { timed("whole {large.name}", () => scan_whole(large)) }
  timed("cards", () => list_cards(larges, edit rng))
}

fn main() {
  rounds = Env.args().first()?.to_int() else 1
  for seed in 0..rounds { run_round(seed) }
}
