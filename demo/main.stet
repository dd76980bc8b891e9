// Describes a few of a runtime's types, and then scans one card of a huge table, as a generational
// collector would after a write to it.

import ptrmap { Layout, Registry }

const card_size = 128

fn show(edit types: Registry, name: Str, layout: Layout) {
  map = types.map_of(layout)
  object = "{layout.size.with_commas()} bytes with {map.count.with_commas()} references"
  Console.print("{name}: {object} -> map {map.id}, {map.encoding().name}, {map.size()} bytes")
}

fn main() {
  var types = Registry.new(word_size: 8)
  (pointer, number) = (types.reference(), types.scalar(size: 8, align: 8))

  entry = types.record([number, pointer, pointer])
  show(edit types, "Entry", entry)

  // A tree node has other data than an entry, but its references are in the same places.
  node = types.record([types.scalar(size: 1, align: 1), pointer, pointer, number])
  show(edit types, "Node", node)

  buffer = types.record([pointer, types.scalar(size: 4096, align: 1), pointer])
  show(edit types, "Buffer", buffer)

  // A stack frame's slots follow no pattern.
  frame = types.record(List.filled_by(120, slot => if slot.count_ones() % 2 == 0 {
    pointer
  } else {
    number
  }))

  show(edit types, "Frame", frame)

  bucket = types.record([pointer, types.array(entry, 1000), number])
  table = types.record([number, types.array(bucket, 1000), pointer])
  show(edit types, "Table", table)

  card = 20_000_000
  Console.print("The table's references in {card}..{card + card_size}:")
  types.map_of(table).each(card, card + card_size, offset => Console.print("  {offset}"))
}
