# ptrmap
Tells a runtime which words of an object are references. You describe a type, and get a compact map
that lists the references in any byte range. Arrays are never expanded, so the map of a million
nested elements takes a few dozen bytes, and a query jumps straight to its start.

Add it to a program with `stet add PATH/TO/THIS/FOLDER runtime/ptrmap`, and then:

```stet
import runtime/ptrmap { Registry }

fn main() {
  var types = Registry.new(word_size: 8)
  entry = types.record([types.scalar(size: 8, align: 8), types.reference(), types.reference()])
  table = types.array(entry, 1_000_000)

  map = types.map_of(table)
  Console.print("{map.encoding().name} of {map.size()} bytes")  // program of 9 bytes
  map.each(12_000_000, 12_000_040, offset => Console.print("{offset}"))
  // 12000008, 12000016 and 12000032
}
```

Your program's first `stet release` proves the scans again for its own visitors, which can take a
minute.

demo/main.stet shows each encoding. To run it: `stet build demo/main.stet -o tmp/demo && tmp/demo`.

## Objects whose length is known only at run time
Describe a vector, a string or a table once, with an *open array* at its end, and give the length
when you scan. Nothing is stored for a length.

```stet
import runtime/ptrmap { Registry }

fn main() {
  var types = Registry.new(word_size: 8)
  (pointer, number) = (types.reference(), types.scalar(size: 8, align: 8))
  vector = types.record([pointer, number, types.open_array(pointer)])
  map = types.open_map_of(vector)

  object = map.at_length(3)
  Console.print("{object.count} references in {vector.size_at(3)} bytes")  // 4 references in 40 bytes
  object.each(17, 1000, offset => Console.print("{offset}"))  // 24 and 32
}
```

- An open array may stand alone or end a record, which is then open too and may end another. In
  `record` the open field has to be last. In `record_at` it may be listed anywhere, but no other
  field may end after it starts. An open layout can't be an array's element.
- Everything is placed as it would be with 0 elements, so they may start in trailing padding, as in C.
- `open_map_of` takes fixed layouts too, and their maps ignore the length. So a collector can keep
  one `List<OpenMap>`, and scan every object alike.
- You can't forget the length. An `OpenMap` has no queries of its own, and `map_of` refuses a layout
  whose references depend on one.

## Scanning by size
If your headers hold a size in bytes, ask for the type's `SizedMap`, and give it that size.

```stet
import runtime/ptrmap { Registry }

fn main() {
  var types = Registry.new(word_size: 8)
  (pointer, number) = (types.reference(), types.scalar(size: 8, align: 8))
  vector = types.record([pointer, number, types.open_array(pointer)])
  map = types.sized_map_of(vector)

  for size in [40, 20] {
    object = map.at_size(size) catch :impossible_size {
      Console.print("corrupt header: no vector takes {size} bytes")  // 20 is refused.
      continue
    }

    Console.print("{object.count} references in {size} bytes")  // 4 references in 40 bytes
    object.each(17, 1000, offset => Console.print("{offset}"))  // 24 and 32
  }
}
```

- The size is the whole object's, with its padding, as `size_at` gives it. One that the type has at
  no length is refused, so a fixed type takes only its own.
- **A size that two lengths with different references share is refused,** with `ambiguous_size`. That
  happens where an element that holds references would fit in an object's padding. With 4-byte words,
  an 8-byte number and an open array of references take 16 bytes at lengths 1 and 2, so 16 can't say
  whether offset 12 is a reference. The header isn't corrupt, and the type's other sizes are still
  taken. Strings, and other types whose elements hold no references, never have such a size.

  If your type has one, keep the length in its header and scan by that. Or else describe it so that
  each length has its own size. That's so if an element is at least as large as the type's alignment,
  and none fits in its size at length 0. So pad the element, or give `record_at` a smaller alignment
  and keep that exact size in the header, whatever your allocator rounds it up to.
- **Keep a `SizedMap` for each type, and not for each id.** Types that share a map can have different
  sizes, so a `SizedMap` holds the shared map together with its own type's layout. There's no way to
  scan one type's map with another's layout.

## Calls
All sizes and offsets are in bytes. A `Registry` makes a `Layout` for each type, from the inside out.
Use a layout with the registry that made it. Another one fails with `foreign_layout`, unless the
layout means the same there. Giving both the same descriptions isn't always enough, and NOTES.md says
what you can rely on.

| On a Registry | What it returns |
|-|-|
| `Registry.new(word_size)` | A registry whose references take that many bytes, a power of two. The default is 8. |
| `reference()` | The layout of one reference. |
| `scalar(size, align)` | That of any data with no references. |
| `array(element, count)` | That of an array. |
| `open_array(element)` | That of an array with no length. |
| `record(fields)` | That of a record, padded as C would pad it. |
| `record_at(fields, size, align)` | That of a record whose offsets you give, as `Field { offset, layout }`. |
| `map_of(layout)` | The layout's `PointerMap`, which may be shared with other layouts. |
| `open_map_of(layout)` | Its `OpenMap`, which may be shared too. An open layout is encoded on each call, so keep the map. |
| `sized_map_of(layout)` | Its `SizedMap`, which is that `OpenMap` and the layout. |
| `map_count()` | How many distinct maps it has made, of both kinds. |

A description fails with a `Problem` if its fields overlap or lie outside their record, a reference
wouldn't start on a word at some length, an open layout is out of place, or a size, length or
alignment is impossible. `open_map_of` and `sized_map_of` only fail for another registry's layout, and
`map_of` also with `length_needed`. `Problem` may gain cases, so give a `match` on it an `else`.

| On a Layout | What it is |
|-|-|
| `size`, `align` | Its size, at length 0 if it's open, and its alignment. |
| `size_at(length)` | The end of its open array rounded up to `align`, or `size` if that's larger or it's fixed. It fails for a negative length, or a size over 2^63 - 1. |
| `is_open()` | Whether it ends with an open array. |

| On a PointerMap | What it does |
|-|-|
| `each(from, to, visit)` | Visits the offset of each reference in `from..to`, in order. It stops if `visit` fails. |
| `references(from, to)` | Returns those offsets as a list. With no range, it returns them all. |
| `count` | How many references there are. |
| `encoding()`, `size()` | Which encoding was chosen, and how many bytes it takes, without padding. |
| `id` | A number from 0, which is the same for the layouts that share this map. |
| `as_open()` | Returns the same map as an `OpenMap`. |

| On an OpenMap | What it does |
|-|-|
| `at_length(length)` | Returns an `ObjectMap`, which borrows the map and has `each`, `references` and `count` as above. It fails for a negative length, or one at which the references wouldn't fit in 2^63 - 1 bytes. |
| `size()`, `id` | As above. Both kinds of map have one series of ids. |

| On a SizedMap | What it does |
|-|-|
| `at_size(size)` | Returns the `ObjectMap` for an object of that size. It fails with `impossible_size` if the type has that size at no length, as with any negative one, and with `ambiguous_size` if it has it at two whose references differ. |
| `open_map`, `layout` | The type's `OpenMap`, for its id or a scan by length, and its layout. |

## Encodings
| Encoding | What it stores | How a query finds its start |
|-|-|-|
| `inline_bitmap` | Nothing outside the PointerMap, if all the references are in the first 64 words | A mask |
| `bitmap` | A bit for each word, up to the last reference | An index |
| `list` | Each reference's word number, in as many bytes as the last one needs | A guess in a long list, and else a binary search |
| `program` | Rows that skip and repeat, as core/rows.stet describes | A binary search and a division at each level |

The smallest is chosen, and a tie goes to the one that's higher in the table. The program that's
compared is the one that the package compiles, which isn't always the shortest that could exist. It
takes about a row for each field and array that you described, however often each type is used. If
types nest n deep and every level is also used elsewhere, a field can take log2(n) more rows.

A type whose references are one unbroken run of words shares the map of that run described as one
array, however it's described. **Any other repeat is only sure to be kept if you describe it as an
array.** One that's written out can be missed, whatever the size of its block, and the map can then be
as large as the bitmap or the list:

| References | Written out | As an array |
|-|-|-|
| A block of 33, written out 3,000 times in one record. Only blocks of up to 32 rows are looked for. | 297,000 bytes | 97 |
| A block of 6, written out 3,000 times and cut into uneven records | About 20,000 | 45 |
| A reference, a gap, and a run in 60 arrays of different lengths | 229 | 13 |

An open map has two encodings, each chosen in that way: one for what comes before the array, and one
for an element. The rule for a run goes for each of them.

## Speed
bench/runtime.stet is a runtime's start-up and its collections. These are its times on one core of a
quiet machine, including its own work. Its peak is about 55 MB, of which the registry has about half.

| Work | Time |
|-|-|
| Describing and mapping 200,000 record types and four large types | 0.4 s |
| Visiting 20 million objects, with about 90 references each | 1.4 s |
| Scanning the large types whole 100 times, which is 520 million references | 0.06 s |
| Listing the references in 10 million 512-byte ranges | 0.47 s |

Its visitor only adds up offsets, which the compiler vectorizes. With one that loads a byte at each
offset, the objects take 1.9 s. bench/main.stet compares each encoding with a plain list of offsets.

bench/open.stet compares open maps with fixed arrays of the same length. A long scan takes the same
time or less. An object of up to 64 words takes about 3 ns more, as in 10 ns against 7 for a vector
of three, and listing a 512-byte range can take 20 ns more. Giving a size takes about 7 ns more
than giving a length, however large it is.

- Scans are fastest with 8-byte words, in an object's first 4 GB, and for ranges of up to 64 words.
- A longer scan unpacks up to 384 references before it visits them, so one that stops at the first
  can still take 0.3 µs.
- **The time to make a map grows with the type's whole description:** its fields and arrays, and those
  of each distinct type inside it, at any depth. It doesn't grow with an array's length, and a small
  map can still be slow to make. The work for an inner type's map isn't reused, so mapping every level
  of a type that nests n deep takes time in proportion to n². That's 1.2 s for 4,000 levels and 17 s
  for 16,000, where the outermost alone takes 2 ms. So only map the types that you scan.
- A registry keeps a few dozen bytes for each distinct array or record whose references span more
  than 64 words, whether or not you ask for its map. A long record takes about 11 for each 64 words.
  It also keeps about 100 bytes for each distinct open layout, and every map, and frees nothing until
  it's dropped.

## What's proved
These hold for every description, word size, length, size and range. The claims are in ptrmap.stet,
open_layouts.stet, open_maps.stet, sized_maps.stet and proved.stet.

- **A layout has its description's references.** They're its element's at each step of an array, or
  its fields' at the offsets that C or you gave them. They never move, whatever is added later.
  An open layout has those before its array, and then those of as many elements as the length says.
- **A map has just its layout's references,** and `count` is how many. That's so in every encoding,
  and whether the map is new, shared or remembered.
- **A query is exact.** `references` returns just the references in its range, once each and in
  order, and each is a whole word inside the object. `each` passes on the same ones, if the visitor
  doesn't fail.
- **Two types get the same id from a registry only if their references are in the same places,** at
  every length. That goes for an open type and a fixed one too.
- **A map is no larger than the bitmap or the list of its references,** as `size()` counts them, and
  a tie goes to the one that's higher in the table of encodings. It's inline exactly when its
  references are all in the first 64 words. For an open map, that's so of each of its two encodings.
  A fixed map that's stored for the first time is also no larger than the program compiled for it.
- **A description is refused exactly when it can't be right:** a size, length or alignment is
  impossible or too large, fields overlap or lie outside their record, a reference would be off a
  word at some length, an open layout is an element or isn't its record's last field, or the registry
  doesn't take a layout as its own. It always takes those that it made.
- **`size_at` gives the size that's described under Calls.** It and `at_length` refuse just the
  lengths that are negative or too large, and any length that has a size can be scanned.
- **You can't forget the length.** `map_of` refuses every layout whose references depend on one.
- **A scan by size gives exactly an object's references in the range,** whatever length it was
  allocated with, or is refused. It's refused just if no length has that size, or two with different
  references do, and each of those has its own reason.
- **No scan by size gives an offset outside that size,** whichever `SizedMap` and size you use.
- `at_length`, `at_size` and `each` don't allocate. That's proved with one visitor, which counts the
  references.

Each proof ties a tuned function to a plain list of positions (core/positions.stet). The lemmas are
in core/proofs/ and proofs/.

### Where the proofs stop
- They're about calls that return. Indexes and arithmetic that aren't proved safe are checked as the
  code runs, and that no call panics, runs out of stack or goes on forever is only tested.
- A proof can't see a visitor, so the claim on `each` is about a trail of the offsets that a scan
  passes on (core/trails.stet). The lines that hand each one to the visitor are only tested. So are
  `each`'s one-line call of the proved scan, and stopping when the visitor fails.
- Another registry's layout is noticed at run time, by a 64-bit hash of the word size and the long
  types that the registry had by then, and of an open layout's header and element. That's only
  tested. Descriptions can be crafted to clash, and the layout then gets another type's map, with no
  failure.
- That an open map is no larger than its element's map plus the map with 0 elements is only tested.
  So is that it has the second one's id, if its elements hold no references.
- Nothing proves that the compiled program is short, that an unbroken run always has one map, or that
  other types with the same references usually do. Those are only tested, as is which `Problem` a
  refusal names, apart from `impossible_size` and `ambiguous_size`.
- That an array is never expanded, that a query jumps to its start, and that a large size takes no
  longer to give, are only tested.

## What's tested
- Queries, counts, sizes and sharing are compared on random types with a plain version that expands
  every array. Queries and counts are also compared with one that walks the description of types up
  to 2^63 - 1 bytes, over ranges of up to 8,192 references.
- Open types are compared with the same two: at several lengths with the first, and at their greatest
  with the second. core/tails.tests repeats an element of each encoding.
- Scans by size are compared with a plain version that tries each length, at every small size of
  types with padding, and at and beside the sizes of nested ones. Huge types are tried at their
  largest size and above it.
- tests/thresholds.tests queries both sides of each place where a scan changes course: a full batch,
  a bitmap's section, a list's guess, a replayed run, and the 2 and 4 GB marks. It uses words of 1, 4,
  8 and 16 bytes, and a visitor that stops halfway. Only programs and lists are taken past 4 GB.
- Each map's id, count, encoding and size, and each refusal by `array` and `record`, is compared on
  random types with tests/plain.tests, which is the untuned code.
- tests/compact.tests checks that a map stays in proportion to its description, on random types that
  wrap and share one another.
- tests/runs.tests describes unbroken runs in random pieces, as fixed types, headers and elements.
- Other tests cover layouts from other registries and from copies of one, records nested 100,000
  deep, and queries at the end of types too large to walk.
- test/optimized.sh runs all of those again on optimized code, and test/runtime.sh checks the
  benchmark's checksums.
- test/mix_ups.sh checks that pairing one type's map with another's layout doesn't compile.
- slow/importer.sh releases a program that imports the package. The gate doesn't run it.
