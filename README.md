# ptrmap
Tells a runtime which words of an object are references. You describe a type, and get a compact map
that lists the references in any byte range. Arrays are never expanded, so the map of a million
nested elements takes a few dozen bytes, and a query jumps straight to its start.

Add it to a program with `stet add PATH/TO/THIS/FOLDER runtime/ptrmap`, and then:

```stet
import runtime/ptrmap { Registry }

fn main() {
  var types = Registry.new(word_size: 8)
  entry = types.record([types.scalar(size: 8, align: 8), types.reference(), types.reference()])
  table = types.array(entry, 1_000_000)

  map = types.map_of(table)
  Console.print("{map.encoding().name} of {map.size()} bytes")  // program of 9 bytes
  map.each(12_000_000, 12_000_040, offset => Console.print("{offset}"))
  // 12000008, 12000016 and 12000032
}
```

Your program's first `stet release` proves the scans again for its own visitors, which can take a
minute.

demo/main.stet shows each encoding. To run it: `stet build demo/main.stet -o tmp/demo && tmp/demo`.

## Calls
All sizes and offsets are in bytes. A `Registry` makes a `Layout` for each type, from the inside out.
Use a layout with the registry that made it. Another one fails with `foreign_layout`, unless the layout
means the same there.

| On a Registry | What it returns |
|-|-|
| `Registry.new(word_size)` | A registry whose references take that many bytes, a power of two. The default is 8. |
| `reference()` | The layout of one reference. |
| `scalar(size, align)` | That of any data with no references. |
| `array(element, count)` | That of an array. |
| `record(fields)` | That of a record, padded as C would pad it. |
| `record_at(fields, size, align)` | That of a record whose offsets you give, as `Field { offset, layout }`. |
| `map_of(layout)` | The layout's `PointerMap`, which may be shared with other layouts. |
| `map_count()` | How many distinct maps it has made. |

A description fails with a `Problem` if its fields overlap or lie outside their record, a reference
wouldn't start on a word, or a size, length or alignment is impossible. `map_of` only fails for
another registry's layout.

| On a PointerMap | What it does |
|-|-|
| `each(from, to, visit)` | Visits the offset of each reference in `from..to`, in order. It stops if `visit` fails. |
| `references(from, to)` | Returns those offsets as a list. With no range, it returns them all. |
| `count` | How many references there are. |
| `encoding()`, `size()` | Which encoding was chosen, and how many bytes it takes, without padding. |
| `id` | A number from 0, which is the same for the layouts that share this map. |

## Encodings
| Encoding | What it stores | How a query finds its start |
|-|-|-|
| `inline_bitmap` | Nothing outside the PointerMap, if all the references are in the first 64 words | A mask |
| `bitmap` | A bit for each word, up to the last reference | An index |
| `list` | Each reference's word number, in as many bytes as the last one needs | A guess in a long list, and else a binary search |
| `program` | Rows that skip and repeat, as core/rows.stet describes | A binary search and a division at each level |

The smallest is chosen, and a tie goes to the one that's higher in the table. The program that's
compared is the one that the package compiles, which isn't always the shortest that could exist. It
takes about a row for each field and array that you described, however often each type is used. If
types nest n deep and every level is also used elsewhere, a field can take log2(n) more rows.

## Speed
bench/runtime.stet is a runtime's start-up and its collections. These are its times on one core of a
quiet machine, including its own work. Its peak is about 49 MB, of which the registry has about half.

| Work | Time |
|-|-|
| Describing and mapping 200,000 record types and four large types | 0.4 s |
| Visiting 20 million objects, with about 90 references each | 1.4 s |
| Scanning the large types whole 100 times, which is 520 million references | 0.06 s |
| Listing the references in 10 million 512-byte ranges | 0.47 s |

Its visitor only adds up offsets, which the compiler vectorizes. With one that loads a byte at each
offset, the objects take 1.9 s. bench/main.stet compares each encoding with a plain list of offsets.

- Scans are fastest with 8-byte words, in an object's first 4 GB, and for ranges of up to 64 words.
- A longer scan unpacks up to 384 references before it visits them, so one that stops at the first
  can still take 0.3 µs.
- A registry keeps a few dozen bytes for each distinct array or record whose references span more
  than 64 words, whether or not you ask for its map. A long record takes about 11 for each 64 words.
  It also keeps every map, and frees nothing until it's dropped.

## What's proved
These hold for every description, word size and range. The claims are in ptrmap.stet and proved.stet.

- **A layout has its description's references.** They're its element's at each step of an array, or
  its fields' at the offsets that C or you gave them. They never move, whatever is added later.
- **A map has just its layout's references,** and `count` is how many. That's so in every encoding,
  and whether the map is new, shared or remembered.
- **A query is exact.** `references` returns just the references in its range, once each and in
  order, and each is a whole word inside the object. `each` passes on the same ones, if the visitor
  doesn't fail.
- **Two types get the same id from a registry only if their references are in the same places.**
- **A map is no larger than the bitmap or the list of its references,** as `size()` counts them, and
  a tie goes to the one that's higher in the table. It's inline exactly when its references are all
  in the first 64 words. When it's first stored, it's also no larger than the program that was
  compiled for it, but nothing proves that this program is short.
- **A description is refused exactly when it can't be right:** a size, length or alignment is
  impossible or too large, fields overlap or lie outside their record, a reference would be off a
  word, or the registry doesn't take a layout as its own. It always takes those that it made.
- `each` doesn't allocate. That's proved with one visitor, which counts the references.

Each proof ties a tuned function to a plain list of positions (core/positions.stet). The lemmas are
in core/proofs/ and proofs/.

### Where the proofs stop
- They're about calls that return. Indexes and arithmetic that aren't proved safe are checked as the
  code runs, and that no call panics, runs out of stack or goes on forever is only tested.
- A proof can't see a visitor, so the claim on `each` is about a trail of the offsets that a scan
  passes on (core/trails.stet). The lines that hand each one to the visitor are only tested. So are
  `each`'s one-line call of the proved scan, and stopping when the visitor fails.
- Another registry's layout is noticed at run time, by a 64-bit hash of the word size and the long
  types that the registry had by then. That's only tested. Descriptions can be crafted to clash, and
  the layout then gets another type's map, with no failure.
- How short the compiled program is, that types with the same references usually do share a map, and
  which `Problem` a refusal names, are only tested.
- That an array is never expanded, and that a query jumps to its start, are only tested.

## What's tested
- Queries, counts, sizes and sharing are compared on random types with a plain version that expands
  every array. Queries and counts are also compared with one that walks the description of types up
  to 2^63 - 1 bytes, over ranges of up to 8,192 references.
- tests/thresholds.tests queries both sides of each place where a scan changes course: a full batch,
  a bitmap's section, a list's guess, a replayed run, and the 2 and 4 GB marks. It uses words of 1, 4,
  8 and 16 bytes, and a visitor that stops halfway. Only programs and lists are taken past 4 GB.
- Each map's id, count, encoding and size, and each refusal by `array` and `record`, is compared on
  random types with tests/plain.tests, which is the untuned code.
- tests/compact.tests checks that a map stays in proportion to its description, on random types that
  wrap and share one another.
- Other tests cover layouts from other registries and from copies of one, records nested 100,000
  deep, and queries at the end of types too large to walk.
- test/optimized.sh runs all of those again on optimized code, and test/runtime.sh checks the
  benchmark's checksums.
- slow/importer.sh releases a program that imports the package. The gate doesn't run it.
