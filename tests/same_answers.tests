// Describes each type to the package and to the plain version, which have to agree on its layout or
// its refusal, and on its map's id, count, encoding and size.

import ptrmap { Field, Layout, Problem, Registry }
import random { Rng }
import ./plain { Summary }

data Both { fast: Layout, slow: plain.Layout }

type Registries { fast: Registry, slow: plain.Registry }

fn Registries.new(word_size: Int) -> Registries {
  Registries { fast: Registry.new(word_size), slow: plain.Registry.new(word_size) }
}

fn Registries.reference(self) -> Both { Both { fast: @fast.reference(), slow: @slow.reference() } }

fn Registries.scalar(self, size: Int, align: Int) -> Both {
  Both { fast: @fast.scalar(size, align), slow: plain.scalar(size, align) }
}

// This and `record` return a reference in place of a type that both versions refuse.
fn Registries.array(edit self, element: Both, count: Int) -> Both {
  slow = @slow.array(element.slow, count) catch problem {
    expect refusal(() => @fast.array(element.fast, count)) == problem
    return @reference()
  }

  Both { fast: @fast.array(element.fast, count), slow }
}

fn Registries.record(edit self, fields: [Both]) -> Both {
  fast_fields = fields.map(field => field.fast)
  slow = @slow.record(fields.map(field => field.slow)) catch problem {
    expect refusal(() => @fast.record(fast_fields)) == problem
    return @reference()
  }

  Both { fast: @fast.record(fast_fields), slow }
}

fn refusal(describe: fn() -> Layout fails Problem) -> Problem? {
  _ = describe() catch problem { return problem }
  none
}

fn Registries.compare(edit self, both: Both) {
  expect (both.fast.size, both.fast.align) == (both.slow.size, both.slow.align)
  map = @fast.map_of(both.fast)
  summary = Summary { id: map.id, count: map.count, encoding: map.encoding(), size: map.size() }
  expect summary == @slow.map_of(both.slow)
}

test "a runtime's records get the plain version's maps" (seed: u64) {
  var types = Registries.new(8), rng = random.new(seed)
  var records: List<Both> = [types.reference()]
  for _ in 0..30 {
    field_count = if rng.below(10) == 0 { 100 + rng.below(201) } else { 3 + rng.below(28) }
    fields = List.filled_by(field_count, _ => match rng.below(20) {
      0..=9 => types.reference()
      10 => records[rng.below(records.size)]
      11 => types.array(records[rng.below(2) * rng.below(records.size)], rng.below(9))
      12 => types.scalar(rng.below(600), 1)
      else => types.scalar(4 << rng.below(2), 4)
    })

    record = types.record(fields)
    types.compare(record)
    records.push(record)
  }

  for record in records { types.compare(record) }
}

// Repeats a block of fields, which may have repeats of its own, and breaks off partway through one.
fn repeating_fields(choices: [Both], depth: Int, edit rng: Rng) -> List<Both> {
  var block = List<Both>()
  for _ in 0..=rng.below(if depth == 0 and rng.below(4) == 0 { 70 } else { 4 }) {
    if depth == 0 {
      block.push(choices[rng.below(choices.size)])
    } else {
      block.append(repeating_fields(choices, depth - 1, edit rng))
    }
  }

  block.repeat(1 + rng.below(3)) + block[..rng.below(block.size)]
}

// Some of these are too large, and are refused.
test "types that repeat themselves get the plain version's maps and refusals" (seed: u64) {
  var rng = random.new(seed)
  word = [1, 4, 8, 8, 1 << 40][rng.below(5)]
  var types = Registries.new(word)
  var made: List<Both> = [types.reference(), types.scalar(word, word), types.scalar(3, 1)]
  for words in [20, 63, 256] { made.push(types.scalar(words * word, word)) }

  for _ in 0..25 {
    choices = List.filled_by(3, index => made[min(index, 1) * rng.below(made.size)])
    both = if rng.below(3) == 0 {
      types.array(choices[1], rng.below(1 << [2, 3, 7, 20, 58][rng.below(5)]))
    } else {
      types.record(repeating_fields(choices, rng.below(2), edit rng))
    }

    types.compare(both)
    made.push(both)
  }
}

// One reference, in a record of any size that needs no alignment.
fn Registries.packed(edit self, size: Int) -> Both {
  fields = [Field { offset: 0, layout: @fast.reference() }]
  var slow = @slow.reference()
  (slow.size, slow.align) = (size, 1)
  Both { fast: @fast.record_at(fields, size, 1), slow }
}

test "packed and nearly too large types get the plain version's refusals" {
  var types = Registries.new(8)
  var choices: List<Both> = [types.reference(), types.scalar(1, 1), types.scalar(0, 1 << 62)]
  for size in [9, 15, Int.max_value() - 16, Int.max_value() - 7] {
    choices.push(types.packed(size))
  }

  for number in 0..7 * 7 * 7 {
    record = types.record([choices[number % 7], choices[number / 7 % 7], choices[number / 49]])
    types.compare(record)
    pair = types.array(record, 2)
    types.compare(pair)
  }
}
