// A map has to stay in proportion to its description, however often that uses each type.

import ptrmap { Layout, Registry }
import random { Rng }

// This counts the description's parts, which are its arrays and its fields that hold references.
type Description { types: Registry, parts: Int = 0 }

// There's a gap of up to `widest` words before each field.
fn Description.record(edit self, fields: [Layout], widest: Int, edit rng: Rng) -> Layout {
  var padded = List<Layout>()
  for field in fields {
    padded.extend([@types.scalar(8 * rng.below(widest + 1), 8), field])
  }

  @parts += fields.size
  @types.record(padded)
}

fn Description.array(edit self, element: Layout, count: Int) -> Layout {
  @parts += 1
  @types.array(element, count)
}

// A row has four numbers of up to 8 bytes, and a row for each part is enough to describe any type.
const widest_row = 32

// Which earlier type each new one is built around.
type Growth = first | latest | any

test "a map takes no more than a row for each part of its description" (seed: u64, growth: Growth) {
  var made = Description { types: Registry.new() }, rng = random.new(seed)
  (pointer, widest) = (made.types.reference(), [3, 100, 5000][rng.below(3)])
  var layouts: List<Layout> = [
    made.record(List.filled(1 + rng.below(1 << rng.below(12)), pointer), widest, edit rng),
  ]

  for _ in 0..rng.below(400) {
    inner = match growth {
      :first => layouts[0]
      :latest => layouts[layouts.size - 1]
      :any => layouts[rng.below(layouts.size)]
    }

    var fields = List.filled(1 + rng.below(2), pointer)
    fields.insert(rng.below(fields.size + 1), inner)
    layouts.push(made.record(fields, widest, edit rng))
  }

  // The last record has each of those up to twice, alone or in an array.
  var fields = List<Layout>()
  for layout in layouts {
    for _ in 0..rng.below(3) {
      fields.push(if rng.below(4) == 0 { made.array(layout, 1 + rng.below(1000)) } else { layout })
    }
  }

  rng.shuffle(edit fields)
  whole = made.record(fields, widest, edit rng)
  expect made.types.map_of(whole).size() <= widest_row * made.parts
}
