// A map has to stay in proportion to its description, however often that uses each type.

import ptrmap { Layout, Registry }
import random { Rng }

// This counts the description's parts, which are its arrays and its fields that hold references.
type Description { types: Registry, parts: Int = 0 }

// There's a gap of up to `widest` words before each field.
fn Description.record(edit self, fields: [Layout], widest: Int, edit rng: Rng) -> Layout {
  var padded = List<Layout>()
  for field in fields {
    padded.extend([@types.scalar(8 * rng.below(widest + 1), 8), field])
  }

  @parts += fields.size
  @types.record(padded)
}

fn Description.array(edit self, element: Layout, count: Int) -> Layout {
  @parts += 1
  @types.array(element, count)
}

// A row has four numbers of up to 8 bytes, and a row for each part is enough to describe any type.
const widest_row = 32

// To keep queries quick, a program may copy a row each time that the depth of the types doubles.
// The types that it can copy here span less than 2^24 words, so their rows are narrower.
const widest_copy = 16

// Which earlier type each new one is built around.
type Growth = first | latest | any

test "a map stays in proportion to its description" (seed: u64, growth: Growth) {
  var made = Description { types: Registry.new() }, rng = random.new(seed)
  (pointer, widest) = (made.types.reference(), [3, 100, 5000][rng.below(3)])
  var layouts: List<Layout> = [
    made.record(List.filled(1 + rng.below(1 << rng.below(12)), pointer), widest, edit rng),
  ]

  var depths: List<Int> = [0]
  for _ in 0..rng.below(400) {
    inner = match growth {
      :first => 0
      :latest => layouts.size - 1
      :any => rng.below(layouts.size)
    }

    var fields = List.filled(1 + rng.below(2), pointer)
    fields.insert(rng.below(fields.size + 1), layouts[inner])
    layouts.push(made.record(fields, widest, edit rng))
    depths.push(depths[inner] + 1)
  }

  // The last record has each of those up to twice, alone or in an array.
  var fields = List<Layout>()
  for layout in layouts {
    for _ in 0..rng.below(3) {
      fields.push(if rng.below(4) == 0 { made.array(layout, 1 + rng.below(1000)) } else { layout })
    }
  }

  rng.shuffle(edit fields)
  whole = made.record(fields, widest, edit rng)
  copies = max(depths.max() else 0, 1).bit_width() - 1
  expect made.types.map_of(whole).size() <= (widest_row + copies * widest_copy) * made.parts
}
