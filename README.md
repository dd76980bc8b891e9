# ptrmap
Tells a runtime which words of an object are references. You describe a type, and get a compact map
that lists the references in any byte range. Arrays are never expanded, so the map of a million
nested elements takes a few dozen bytes, and a query jumps straight to its start.

Add it to a program with `stet add PATH/TO/THIS/FOLDER runtime/ptrmap`, and then:

```stet
import runtime/ptrmap { Registry }

fn main() {
  var types = Registry.new(word_size: 8)
  entry = types.record([types.scalar(size: 8, align: 8), types.reference(), types.reference()])
  table = types.array(entry, 1_000_000)

  map = types.map_of(table)
  Console.print("{map.encoding().name} of {map.size()} bytes")  // program of 9 bytes
  map.each(12_000_000, 12_000_040, offset => Console.print("{offset}"))
  // 12000008, 12000016 and 12000032
}
```

demo/main.stet shows each encoding. To run it: `stet build demo/main.stet -o tmp/demo && tmp/demo`.

## Calls
All sizes and offsets are in bytes. A `Registry` makes a `Layout` for each type, from the inside out.
Use a layout with the registry that made it. Another one fails with `foreign_layout`, unless the layout
means the same there.

| On a Registry | What it returns |
|-|-|
| `Registry.new(word_size)` | A registry whose references take that many bytes, a power of two. The default is 8. |
| `reference()` | The layout of one reference. |
| `scalar(size, align)` | That of any data with no references. |
| `array(element, count)` | That of an array. |
| `record(fields)` | That of a record, padded as C would pad it. |
| `record_at(fields, size, align)` | That of a record whose offsets you give, as `Field { offset, layout }`. |
| `map_of(layout)` | The layout's `PointerMap`, which may be shared with other layouts. |
| `map_count()` | How many distinct maps it has made. |

A description fails with a `Problem` if its fields overlap or lie outside their record, a reference
wouldn't start on a word, or a size, length or alignment is impossible.

| On a PointerMap | What it does |
|-|-|
| `each(from, to, visit)` | Visits the offset of each reference in `from..to`, in order. It stops if `visit` fails. |
| `references(from, to)` | Returns those offsets as a list. With no range, it returns them all. |
| `count` | How many references there are. |
| `encoding()`, `size()` | Which encoding was chosen, and how many bytes it takes, without padding. |
| `id` | A number from 0, which is the same for the layouts that share this map. |

## Encodings
| Encoding | What it stores | How a query finds its start |
|-|-|-|
| `inline_bitmap` | Nothing outside the PointerMap, if all the references are in the first 64 words | A mask |
| `bitmap` | A bit for each word, up to the last reference | An index |
| `list` | Each reference's word number, in as many bytes as the last one needs | A guess in a long list, and else a binary search |
| `program` | Rows that skip and repeat, as core/rows.stet describes | A binary search and a division at each level |

The smallest is chosen, and a tie goes to the one that's higher in the table. The program that's
compared is the one that the package compiles, which isn't always the shortest that could exist.

## Speed
bench/runtime.stet is a runtime's start-up and its collections. These are its times on one core of a
quiet machine, including its own work. Its peak is 43 to 48 MB, of which the registry has about 25.

| Work | Time |
|-|-|
| Describing and mapping 200,000 record types and four large types | 0.32 s |
| Visiting 20 million objects, with about 90 references each | 1.4 s |
| Scanning the large types whole 100 times, which is 520 million references | 0.06 s |
| Listing the references in 10 million 512-byte ranges | 0.47 s |

Its visitor only adds up offsets, which the compiler vectorizes. With one that loads a byte at each
offset, the objects take 1.9 s. bench/main.stet compares each encoding with a plain list of offsets.

- Scans are fastest with 8-byte words, in an object's first 4 GB, and for ranges of up to 64 words.
- A longer scan unpacks up to 384 references before it visits them, so one that stops at the first
  can still take 0.3 µs.
- A registry keeps a few dozen bytes for each distinct array or record whose references span more
  than 64 words, whether or not you ask for its map. A long record takes about 11 for each 64 words.

## What's proved
- When a bitmap, a list and a program are compared, the result is no larger than any of the three.
  The first two sizes are worked out from the number of references and the place of the last one,
  and finding those is only tested.
- Two maps from one registry that have the same id have the same encoding, byte for byte, whatever
  is added later. That the bytes hold each type's references is only tested.
- `record_at` accepts a record only if its fields are inside it, don't overlap, and start on a word
  where they hold references. That it accepts every such record is only tested.
- An array's size is exact. It's refused exactly when its length is negative, its size doesn't fit
  in an Int, or its elements would put a reference off a word.
- A range of bytes is rounded to just the words that start in it, and a mask is cut to just the bits
  in a range.
- `each` doesn't allocate, with a visitor that doesn't (proved.stet).

## What's only tested
That a query returns exactly the references in its range, once each and in order, isn't proved. It's
compared on random types with two plain versions: one that expands every array, and one that walks
the description of types up to 2^63 - 1 bytes. The first also checks each map's size against a plain
bitmap and list, and that types share a map only if their offsets are identical. Other tests cover
C's padding, records nested 100,000 deep, and queries at the end of arrays too large to walk.

Each map's id, count, encoding and size, and each refusal by `array` and `record`, is compared on
random types with tests/plain.tests, which is the untuned code. test/runtime.sh checks the
benchmark's checksums in an optimized build.

Indexes and arithmetic that aren't proved safe are checked as the code runs.
