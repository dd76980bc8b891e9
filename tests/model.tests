// Compares the package with a plain version that expands every array, on random types.

import ptrmap { Field, Layout, PointerMap, Registry, SizedMap }
import random { Rng }
import ./ranges { expect_range }
import ./samples { Word }

// A type as the package has it, beside the size and the offsets that the plain version worked out.
data Sample { layout: Layout, size: Int, offsets: List<Int> }

// The plain version has to hold every offset.
const max_offsets = 1500

fn array_of(edit types: Registry, element: Sample, count: Int) -> Sample {
  var offsets = List<Int>()
  for index in 0..count {
    for offset in element.offsets { offsets.push(index * element.size + offset) }
  }

  Sample { layout: types.array(element.layout, count), size: count * element.size, offsets }
}

// Each part is a field and the words of padding that come before it.
fn record_of(edit types: Registry, parts: [(Sample, Int)]) -> Sample {
  var fields = List<Field>(), offsets = List<Int>(), size = 0
  for (sample, padding) in parts {
    size += padding * types.word_size
    fields.push(Field { offset: size, layout: sample.layout })
    for offset in sample.offsets { offsets.push(size + offset) }
    size += sample.size
  }

  Sample { layout: types.record_at(fields.reversed(), size, 1), size, offsets }
}

fn pick(edit rng: Rng, choices: [Int]) -> Int { choices[rng.below(choices.size)] }

// Builds each type from earlier ones. The numbers lean toward the edges of a mask and of a byte.
fn random_types(edit types: Registry, edit rng: Rng) -> List<Sample> {
  word = Int(types.word_size)
  var samples: List<Sample> = [
    Sample { layout: types.reference(), size: word, offsets: [0] },
    Sample { layout: types.scalar(word, word), size: word, offsets: [] },
  ]

  while samples.size < 20 {
    if rng.below(2) == 0 {
      element = samples[rng.below(samples.size)]
      count = pick(edit rng, [0, 1, 2, 2, 3, 5, 21, 32, 63, 64, 65, 256, 257])
      if count * element.offsets.size > max_offsets or element.size > 1 << 40 { continue }
      samples.push(array_of(edit types, element, count))
    } else {
      parts = random_parts(samples, edit rng)
      if parts.sum(((sample, _)) => sample.offsets.size) > max_offsets { continue }
      samples.push(record_of(edit types, parts))
    }
  }

  samples
}

// The fields may repeat, as if someone had written an array out by hand.
fn random_parts(samples: [Sample], edit rng: Rng) -> List<(Sample, Int)> {
  variety = pick(edit rng, [2, samples.size, samples.size])
  paddings: List<Int> = if rng.below(2) == 0 {
    [0, 0, 1, 2]
  } else {
    [0, 0, 1, 30, 62, 63, 64, 70_000]
  }

  var block = List<(Sample, Int)>(), parts = List<(Sample, Int)>()
  for _ in 0..pick(edit rng, [1, 2, 2, 3, 4, 8, 60]) {
    block.push((samples[rng.below(variety)], pick(edit rng, paddings)))
  }

  for _ in 0..pick(edit rng, [1, 1, 1, 2, 3, 30]) { parts.extend(block) }
  parts.extend(block[..rng.below(block.size)])
  parts
}

// Returns an offset at or beside a reference, or anywhere in or just outside the object.
fn random_offset(sample: Sample, edit rng: Rng) -> Int {
  if sample.offsets.is_empty() or rng.below(3) == 0 { return rng.below(sample.size + 20) - 10 }
  pick(edit rng, sample.offsets) + pick(edit rng, [-8, -1, 0, 1, 8])
}

fn check_range(map: PointerMap, sample: Sample, from: Int, to: Int) {
  expect_range(map, from, to, sample.offsets.filter(offset => from <= offset < to))
}

test "a query returns the plain version's offsets" (seed: u64, word: Word) {
  var types = Registry.new(word), rng = random.new(seed)
  for sample in random_types(edit types, edit rng) {
    map = types.map_of(sample.layout)
    expect sample.layout.size == sample.size and map.count == sample.offsets.size
    expect map.references() == sample.offsets
    for _ in 0..20 {
      (from, to) = (random_offset(sample, edit rng), random_offset(sample, edit rng))
      check_range(map, sample, from, to)
      check_range(map, sample, from, from + pick(edit rng, [1, 20, 63, 64, 65]) * word)
    }
  }
}

// The proofs only cover calls that return, and these are the likeliest ranges to overflow.
test "a range can reach either end of an Int" (seed: u64, word: Word) {
  var types = Registry.new(word), rng = random.new(seed)
  (least, most) = (Int.min_value(), Int.max_value())
  for sample in random_types(edit types, edit rng) {
    map = types.map_of(sample.layout)
    check_range(map, sample, least, most)
    check_range(map, sample, most, least)
    for length in [0, 1, 64 * word, 66 * word] {
      check_range(map, sample, least, least + length)
      check_range(map, sample, most - length, most)
    }
  }
}

fn check_size(map: PointerMap, words: [Int]) {
  last = words.last() else 0
  bitmap_size = (last + 1).ceil_div(8)
  list_size = words.size * last.hex(1).size.ceil_div(2)
  expect (map.encoding() == :inline_bitmap) == (last < 64)
  match map.encoding() {
    :inline_bitmap => expect map.size() == 0
    :bitmap => expect map.size() == bitmap_size and bitmap_size <= list_size
    :list => expect map.size() == list_size and list_size < bitmap_size
    :program => expect map.size() < min(bitmap_size, list_size)
  }
}

test "no plain bitmap or list is smaller than the map" (seed: u64, word: Word) {
  var types = Registry.new(word), rng = random.new(seed)
  for sample in random_types(edit types, edit rng) {
    check_size(types.map_of(sample.layout), sample.offsets.map(offset => offset / word))
  }
}

test "types share a map only if their offsets are the same" (seed: u64, word: Word) {
  var types = Registry.new(word), rng = random.new(seed), owners = List<List<Int>>()
  for sample in random_types(edit types, edit rng) {
    map = types.map_of(sample.layout)
    if map.id == owners.size { owners.push(sample.offsets) }
    expect owners[map.id] == sample.offsets and types.map_count() == owners.size

    // An inline bitmap has only one spelling, so it's always shared.
    if map.encoding() == :inline_bitmap { expect owners.find(sample.offsets) == map.id }
  }
}

// The two registries have the same first types, and then go their own ways.
test "another registry's layout is refused, or gets its own offsets" (
  seed: u64,
  word: Word,
  other_word: Word,
) {
  var ours = Registry.new(word), theirs = Registry.new(other_word)
  var rng = random.new(seed), same_rng = random.new(seed)
  var samples = random_types(edit theirs, edit same_rng)
  for _ in 0..2 { _ = random_types(edit ours, edit rng) }
  samples.append(random_types(edit theirs, edit rng))

  for sample in samples {
    map = ours.map_of(sample.layout) catch :foreign_layout { continue }
    expect map.references() == sample.offsets
  }
}

// An open type, beside the same description with an array of 0 elements. That begins at `start`.
data OpenSample { layout: Layout, empty: Sample, element: Sample, start: Int }

fn OpenSample.at_length(self, length: Int) -> Sample {
  var offsets = copy @empty.offsets
  for index in 0..length {
    for offset in @element.offsets { offsets.push(@start + index * @element.size + offset) }
  }

  size = max((@start + length * @element.size).round_up(@layout.align), @empty.size)
  Sample { layout: @layout, size, offsets }
}

// Returns an open array at the end of up to three records, each padded as C or with given offsets.
fn random_open_type(edit types: Registry, samples: [Sample], edit rng: Rng) -> OpenSample {
  element = samples[rng.below(pick(edit rng, [4, samples.size]))]
  var layout = types.open_array(element.layout), empty = array_of(edit types, element, 0)
  for _ in 0..rng.below(4) {
    (other, padding) =
      (samples[rng.below(pick(edit rng, [4, samples.size]))], pick(edit rng, [0, 0, 1, 61]))
    field = Field { offset: other.size + padding * types.word_size, layout }
    empty = record_of(edit types, [(other, 0), (empty, padding)])
    layout = if padding == 0 {
      types.record([other.layout, layout])
    } else {
      types.record_at([field, Field { offset: 0, layout: other.layout }], empty.size, 1)
    }
  }

  OpenSample { layout, empty, element, start: empty.size }
}

fn random_open_types(edit types: Registry, edit rng: Rng) -> List<OpenSample> {
  samples = random_types(edit types, edit rng).filter(sample => sample.size < 1 << 50)
  List.filled_by(10, _ => random_open_type(edit types, samples, edit rng))
}

test "a query at any length returns the plain version's offsets" (seed: u64, word: Word) {
  var types = Registry.new(word), rng = random.new(seed)
  for open in random_open_types(edit types, edit rng) {
    map = types.open_map_of(open.layout)
    for length in [0, 1, 2, 1 + rng.below(12), rng.below(4000 / (open.element.offsets.size + 1))] {
      (sample, object) = (open.at_length(length), map.at_length(length))
      expect open.layout.size_at(length) == sample.size and object.count == sample.offsets.size
      expect_range(object, Int.min_value(), Int.max_value(), sample.offsets)
      expect_range(object, Int.max_value(), Int.min_value(), [])
      for _ in 0..3 {
        from = random_offset(sample, edit rng)
        for to in [random_offset(sample, edit rng), from + pick(edit rng, [1, 20, 64, 65]) * word] {
          expect_range(object, from, to, sample.offsets.filter(offset => from <= offset < to))
        }
      }
    }
  }
}

test "an open map is no larger than its element's and its empty form's" (seed: u64, word: Word) {
  var types = Registry.new(word), rng = random.new(seed)
  for open in random_open_types(edit types, edit rng) {
    (map, empty) = (types.open_map_of(open.layout), types.map_of(open.empty.layout))
    expect map.size() <= types.map_of(open.element.layout).size() + empty.size()
    expect (map.id == empty.id) == open.element.offsets.is_empty()
  }
}

// Types that agree at lengths 0, 1 and 2 have the same header, element and stride.
test "open types share a map only if they agree at every length" (seed: u64, word: Word) {
  var types = Registry.new(word), rng = random.new(seed), owners = List<List<List<Int>>>()
  opens = random_open_types(edit types, edit rng)
  var ids = List<Int>()
  for open in opens {
    (map, offsets) =
      (types.open_map_of(open.layout), List.filled_by(3, length => open.at_length(length).offsets))
    if map.id == owners.size { owners.push(offsets) }
    expect owners[map.id] == offsets and types.map_count() == owners.size
    if map.size() == 0 { expect owners.find(offsets) == map.id }
    ids.push(map.id)
  }

  expect opens.map(open => types.open_map_of(open.layout).id) == ids
}

// Returns each list of references that an object of this size can have, by trying each length whose
// elements fit in it.
fn OpenSample.at_size(self, size: Int) -> List<List<Int>> {
  var found = List<List<Int>>(), length = 0
  while @start + length * @element.size <= size {
    sample = @at_length(length)
    if sample.size == size { found.push_unique(sample.offsets) }
    if @element.size == 0 { break }
    length += 1
  }

  found
}

// Returns a small type whose padding or given size may have room for elements. If those are plain
// data, they needn't start on a word or fill one.
fn random_padded_type(edit types: Registry, edit rng: Rng) -> OpenSample {
  word = Int(types.word_size)
  pointer = Sample { layout: types.reference(), size: word, offsets: [0] }
  (is_plain, bytes) = (rng.below(3) == 0, rng.below(12))
  element = if is_plain {
    Sample { layout: types.scalar(bytes, 1), size: bytes, offsets: [] }
  } else {
    record_of(edit types, List.filled_by(1 + rng.below(2), _ => (pointer, rng.below(3))))
  }

  start = word + rng.below(5) * if is_plain { 1 } else { word }
  align = 1 << rng.below(6)
  size = start.round_up(align) + pick(edit rng, [0, 0, 1, 3]) * align
  array = Field { offset: start, layout: types.open_array(element.layout) }
  layout = types.record_at([Field { offset: 0, layout: pointer.layout }, array], size, align)
  OpenSample { layout, empty: Sample { layout, size, offsets: [0] }, element, start }
}

fn check_object_size(map: SizedMap, open: OpenSample, size: Int) {
  match open.at_size(size) {
    [] => expect map.at_size(size) fails :impossible_size
    [offsets] => {
      object = map.at_size(size)
      expect object.count == offsets.size
      expect_range(object, Int.min_value(), Int.max_value(), offsets)
    }
    else => expect map.at_size(size) fails :ambiguous_size
  }
}

test "each small size is scanned or refused as the plain version says" (seed: u64, word: Word) {
  var types = Registry.new(word), rng = random.new(seed)
  open = random_padded_type(edit types, edit rng)
  map = types.sized_map_of(open.layout)
  for size in -33..open.empty.size + 100 { check_object_size(map, open, size) }
}

test "a nested type's sizes, and those beside them, are as the plain version says" (
  seed: u64,
  word: Word,
) {
  var types = Registry.new(word), rng = random.new(seed)
  for open in random_open_types(edit types, edit rng) {
    map = types.sized_map_of(open.layout)
    size = open.at_length(rng.below(5)).size
    for error in [-word, -1, 0, 1, word] { check_object_size(map, open, size + error) }
  }
}

test "a fixed type is scanned at its own size alone" (seed: u64, word: Word) {
  var types = Registry.new(word), rng = random.new(seed)
  for sample in random_types(edit types, edit rng) {
    map = types.sized_map_of(sample.layout)
    expect map.at_size(sample.size).references() == sample.offsets
    for error in [-word, -1, 1, word] {
      expect map.at_size(sample.size + error) fails :impossible_size
    }
  }
}
