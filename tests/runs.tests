// References that are one unbroken run get one map, however they're described.

import ptrmap { Layout, Registry }
import random { Rng }
import ./samples { Word }

fn run(edit types: Registry, count: Int) -> Layout { types.array(types.reference(), count) }

fn in_pieces(edit types: Registry, counts: [Int]) -> Layout {
  types.record(counts.map(count => run(edit types, count)))
}

fn expect_shared(edit types: Registry, pieces: Layout, whole: Layout, size: Int) {
  (map, expected) = (types.open_map_of(pieces), types.open_map_of(whole))
  expect map.size() == size and map.id == expected.id
}

test "a run in pieces shares the program of one array" {
  var types = Registry.new()
  pair = in_pieces(edit types, [40, 41])
  expect_shared(edit types, pair, run(edit types, 81), 6)
  expect types.map_of(pair).encoding() == :program
  expect_shared(edit types, types.array(pair, 1000), run(edit types, 81_000), 8)

  sixty = in_pieces(edit types, List.filled_by(60, at => at + 1))
  expect_shared(edit types, sixty, run(edit types, 1830), 7)
}

test "so does one that has plain data around it, or is an open array's element" {
  var types = Registry.new()
  (number, whole) = (types.scalar(8, 8), run(edit types, 81))
  padded = types.record([number, run(edit types, 40), run(edit types, 41), number])
  expect_shared(edit types, padded, types.record([number, whole]), 7)

  pair = in_pieces(edit types, [40, 41])
  expect_shared(edit types, types.open_array(pair), types.open_array(whole), 6)
}

test "a run in pieces isn't joined if the type has other references" {
  var types = Registry.new()
  header = [types.reference(), types.scalar(8, 8)]
  whole = types.map_of(types.record(header[..] + [run(edit types, 1830)]))
  expect whole.encoding() == :program and whole.size() == 13 and whole.count == 1831

  arrays = List.filled_by(60, at => run(edit types, at + 1))
  pieces = types.map_of(types.record(header[..] + arrays))
  expect pieces.encoding() == :bitmap and pieces.size() == 229 and pieces.count == 1831
}

// `count` references in a row, with `before` and `after` words of plain data around them.
data Run { before: Int = 0, count: Int, after: Int = 0 }

fn Run.around(self, edit types: Registry, references: Layout) -> Layout {
  word = Int(types.word_size)
  types.record([types.scalar(@before * word, word), references, types.scalar(@after * word, word)])
}

// Describes a run as arrays and records that nest up to `depth` deep, with the plain data at any
// level.
fn Run.at_random(self, edit types: Registry, depth: Int, edit rng: Rng) -> Layout {
  if depth == 0 or @count == 1 { return @around(edit types, run(edit types, @count)) }

  copies = @count.gcd(1 + rng.below(60))
  if copies > 1 {
    element = Run { count: @count / copies }.at_random(edit types, depth - 1, edit rng)
    return @around(edit types, types.array(element, copies))
  }

  cuts = List.filled_by(1 + rng.below(1 << rng.below(5)), _ => 1 + rng.below(@count - 1))
  var fields = List<Layout>(), start = 0
  for end in Set.of(cuts + [@count]).keys().sorted() {
    piece = Run {
      before: if start == 0 { @before } else { 0 },
      count: end - start,
      after: if end == @count { @after } else { 0 },
    }

    fields.push(piece.at_random(edit types, rng.below(depth), edit rng))
    start = end
  }

  types.record(fields)
}

// The numbers lean toward the edges of a mask and of a byte.
fn random_run(edit rng: Rng) -> Run {
  gaps = [0, 0, 1, 63, 64, 256, 1 << 40]
  near_an_edge = [3, 64, 128, 256, 1 << 16][rng.below(5)] + rng.below(5) - 2
  count = if rng.below(2) == 0 { near_an_edge } else { 1 + rng.below(1 << rng.below(56)) }
  Run { before: gaps[rng.below(gaps.size)], count, after: gaps[rng.below(gaps.size)] }
}

test "a run has one map however it's described, also as a header or an element" (
  seed: u64,
  word: Word,
) {
  var types = Registry.new(word), rng = random.new(seed)
  for _ in 0..10 {
    drawn = random_run(edit rng)
    pieces = drawn.at_random(edit types, 1 + rng.below(4), edit rng)
    whole = drawn.around(edit types, run(edit types, drawn.count))
    expect types.map_of(pieces).id == types.map_of(whole).id

    ids = [(whole, whole), (pieces, whole), (whole, pieces)].map(((header, element)) => {
      types.open_map_of(types.record([header, types.open_array(element)])).id
    })

    expect ids[1] == ids[0] and ids[2] == ids[0]
  }
}
