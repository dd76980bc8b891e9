import random
import ./patterns { reference }
import ./helpers { offsets_from }

fn scanned(program: Encoded, from: Int, to: Int) -> List<Int> {
  if from >= to { return [] }
  offsets_from((edit trail, visit) => scan(program.stored(), from, to, 0, 0, edit trail, visit))
}

fn bytes_of(edit patterns: Patterns, step: Step) -> List<u8> {
  program = encode(edit patterns, step)
  copy program.bytes[..program.size]
}

test "the format, worked by hand" {
  var patterns = Patterns.new()
  row = patterns.repeat(Step { offset: 1, body: 0b11 }, 1000, 3)
  expect bytes_of(edit patterns, row) == [0x21, 0x11, 1, 1, 0xe7, 0x03, 3, 0b11]

  // The row's routine comes first, at address 0, and has no skip.
  grid = patterns.repeat(row, 5, 4000)
  bytes = bytes_of(edit patterns, grid)
  expect bytes[..7] == [0x20, 0x11, 1, 0xe7, 0x03, 3, 0b11]
  expect bytes[7..] == [0x11, 0x12, 1, 1, 4, 0xa0, 0x0f, 0]
}

test "every range of a nested program is scanned exactly" {
  var patterns = Patterns.new()
  array = patterns.repeat(Step { offset: 3, body: 0b101 }, 3, 35)
  record = patterns.combine([reference.moved(1), array, reference.moved(80)])
  pair = patterns.repeat(record, 2, 90)
  program = encode(edit patterns, pair)

  words = [1, 3, 5, 38, 40, 73, 75, 80, 91, 93, 95, 128, 130, 163, 165, 170]
  for from in 0..175 {
    for to in 0..175 {
      expect scanned(program, from, to) == words.filter(word => from <= word < to)
    }
  }
}

test "a scan jumps to the end of a trillion copies" {
  var patterns = Patterns.new()
  row = patterns.repeat(reference, 1_000_000, 2)
  grid = patterns.repeat(row, 1_000_000, 3_000_000)
  program = encode(edit patterns, grid)
  expect scanned(program, 2_999_998_999_995, Int.max_value())
    == [2_999_998_999_996, 2_999_998_999_998]
}

// The strides lie on both sides of what a mask holds, and of what a batch can reach.
test "a repeated step is scanned exactly, whether it's tiled, replayed or neither" (seed: u64) {
  var patterns = Patterns.new(), rng = random.new(seed)
  var step = Step { offset: 1, body: 0b101 }, words: List<Int> = [1, 3], span = 3
  for most_copies in [300, 20] {
    count = 1 + rng.below(most_copies)
    stride = max(span, (1 << rng.below(32)) - 1 + rng.below(3))
    step = patterns.repeat(step, count, stride)
    words = List.filled_by(count, number => words.map(word => word + number * stride)).flatten()
    span = count * stride + 1
  }

  program = encode(edit patterns, step)
  (from, to) = (words[rng.below(words.size)] + rng.below(2), words[rng.below(words.size)])
  expect scanned(program, 0, Int.max_value()) == words
  expect scanned(program, from, to) == words.filter(word => from <= word < to)
}

// How deep calls nest from the routine at an address. `depths` has those that are already known.
fn depth_of(program: Stored, address: Int, edit depths: Map<Int, Int>) -> Int {
  if depths.get(address) is some(depth) { return depth }
  routine = Routine.at(program.bytes, address)
  var deepest = 0
  for index in 0..routine.row_count {
    body = routine.step(index).body
    if is_mask(body) { continue }
    deepest = max(deepest, 1 + depth_of(program, Int(body / 2), edit depths))
  }

  depths[address] = deepest
  deepest
}

// Each level is also used apart from the next, so none of them has just one caller.
test "a deep type whose every level is shared gets a shallow program, of n log n rows" {
  var patterns = Patterns.new(), rng = random.new(1), steps = List<Step>()
  (levels, most_uses, is_wrapped) = (4096, each(1, 2, 5), each(false, true))
  var level = reference, end = 0
  for _ in 0..levels {
    level = patterns.combine([
      level,
      reference.moved(patterns.extent(level).last_word + 64 + rng.below(200)),
    ])
    for _ in 0..=rng.below(most_uses) {
      used = if is_wrapped {
        patterns.combine([reference, level.moved(64 + rng.below(200))])
      } else {
        level
      }

      steps.push(used.moved(end))
      end += patterns.extent(used).last_word + 1 + rng.below(200)
    }
  }

  whole = patterns.combine(steps)
  program = encode(edit patterns, whole)
  var depths = Map<Int, Int>()
  expect depth_of(program.stored(), program.stored().trailer(), edit depths) < 64
  expect program.size <= 8 * levels * levels.bit_width() + 32 * steps.size
}
