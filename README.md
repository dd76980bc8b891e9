# ptrmap
This package tells a language runtime which words of an object are references, so that its garbage
collector can find them. You describe each type once, and get a compact map that lists the references
in any range of bytes. Arrays are never expanded, so the map of a million nested elements takes a few
dozen bytes, and a query jumps straight to the start of its range.

## Getting started
Add the package to your program with `stet add PATH/TO/THIS/FOLDER runtime/ptrmap`. Then describe a
type to a `Registry`, from the inside out, and ask for its map. All sizes and offsets are in bytes.

```stet
import runtime/ptrmap { Registry }

fn main() {
  var types = Registry.new(word_size: 8)
  entry = types.record([types.scalar(size: 8, align: 8), types.reference(), types.reference()])
  table = types.array(entry, 1_000_000)

  map = types.map_of(table)
  Console.print("{map.encoding().name} of {map.size()} bytes")
  map.each(12_000_000, 12_000_040, offset => Console.print("{offset}"))
}
```

Save that as your program's src/main.stet, and `stet run src/main.stet` prints:

```text
program of 9 bytes
12000008
12000016
12000032
```

A longer demo shows each encoding. To run it from this folder, use `stet run demo/main.stet`.

## Which map do I want?
That depends on what your collector knows about an object when it scans it.

| What you know | Ask the registry for | It returns | Scan with |
|-|-|-|-|
| The type, whose references don't depend on a length | `map_of(layout)` | A `PointerMap` | `map.each(…)` |
| The type and the object's length | `open_map_of(layout)` | An `OpenMap` | `map.at_length(length).each(…)` |
| The type and the object's size in bytes | `sized_map_of(layout)` | A `SizedMap` | `map.at_size(size).each(…)` |

Make one of those three for each type, and keep it. `at_length` and `at_size` return an `ObjectMap`,
which is the map of one object. It only borrows the type's map, so make one for each scan.

The last two take fixed layouts too. So a collector can keep one `List<OpenMap>` or one
`List<SizedMap>`, and scan every object alike.

## Scanning by length
Describe a vector, a string or a table once, with an *open array* at its end, and give the length
when you scan. Such a layout is *open*, and any other is *fixed*. Nothing is stored for a length.

```stet
import runtime/ptrmap { Registry }

fn main() {
  var types = Registry.new(word_size: 8)
  (pointer, number) = (types.reference(), types.scalar(size: 8, align: 8))
  vector = types.record([pointer, number, types.open_array(pointer)])
  map = types.open_map_of(vector)

  object = map.at_length(3)
  Console.print("{object.count} references in {vector.size_at(3)} bytes")
  object.each(17, 1000, offset => Console.print("{offset}"))
}
```

```text
4 references in 40 bytes
24
32
```

- An open array may stand alone or end a record, which is then open too and may end another. In
  `record` the open field has to be last. In `record_at` it may be listed anywhere, but no other
  field may end after it starts. An open layout can't be an array's element.
- Everything is placed as it would be with 0 elements, so they may start in trailing padding, as in C.
- A fixed layout's `OpenMap` ignores the length.
- You can't forget the length. An `OpenMap` has no queries of its own, and `map_of` refuses a layout
  whose references depend on one.

## Scanning by size
If your headers hold a size in bytes, ask for the type's `SizedMap`, and give it that size.

```stet
import runtime/ptrmap { Registry }

fn main() {
  var types = Registry.new(word_size: 8)
  (pointer, number) = (types.reference(), types.scalar(size: 8, align: 8))
  vector = types.record([pointer, number, types.open_array(pointer)])
  map = types.sized_map_of(vector)

  for size in [40, 20] {
    object = map.at_size(size) catch :impossible_size {
      Console.print("corrupt header: no vector takes {size} bytes")
      continue
    }

    Console.print("{object.count} references in {size} bytes")
    object.each(17, 1000, offset => Console.print("{offset}"))
  }
}
```

```text
4 references in 40 bytes
24
32
corrupt header: no vector takes 20 bytes
```

- The size is the whole object's, with its padding, as `size_at` gives it. One that the type has at
  no length is refused, so a fixed type takes only its own. Some types also have
  [sizes that can't be scanned](#sizes-that-cant-be-scanned).
- **Keep a `SizedMap` for each type, and not for each id.** Types that share a map can have different
  sizes, so a `SizedMap` holds the shared map together with its own type's layout. There's no way to
  scan one type's map with another's layout.

## Calls
A `Registry` makes a `Layout` for each type. Use a layout with the registry that made it.

| On a Registry | What it returns |
|-|-|
| `Registry.new(word_size)` | A registry whose references take that many bytes, a power of two. The default is 8. |
| `reference()` | The layout of one reference. |
| `scalar(size, align)` | That of any data with no references. |
| `array(element, count)` | That of an array. |
| `open_array(element)` | That of an array with no length. |
| `record(fields)` | That of a record, padded as C would pad it. |
| `record_at(fields, size, align)` | That of a record whose offsets you give, as `Field { offset, layout }`. |
| `map_of(layout)` | The layout's `PointerMap`, which may be shared with other layouts. |
| `open_map_of(layout)` | Its `OpenMap`, which may be shared too. |
| `sized_map_of(layout)` | Its `SizedMap`, which is that `OpenMap` and the layout. |
| `map_count()` | How many distinct maps it has made, of both kinds. |

A description fails with a `Problem` if its fields overlap or lie outside their record, a reference
wouldn't start on a word at some length, an open layout is out of place, or a size, length or
alignment is impossible. `open_map_of` and `sized_map_of` only fail for another registry's layout, and
`map_of` also with `length_needed`. `Problem` may gain cases, so give a `match` on it an `else`.

| On a Layout | What it is |
|-|-|
| `size`, `align` | Its size, at length 0 if it's open, and its alignment. |
| `size_at(length)` | The end of its open array rounded up to `align`, or `size` if that's larger or it's fixed. It fails for a negative length, or a size over 2^63 - 1. |
| `is_open()` | Whether it ends with an open array. |

| On a PointerMap | What it does |
|-|-|
| `each(from, to, visit)` | Visits the offset of each reference in `from..to`, in order. It stops if `visit` fails. |
| `references(from, to)` | Returns those offsets as a list. With no range, it returns them all. |
| `count` | How many references there are. |
| `encoding()`, `size()` | Which encoding was chosen, and how many bytes it takes, without padding. |
| `id` | A number from 0, which is the same for the layouts that share this map. |
| `as_open()` | Returns the same map as an `OpenMap`. |

| On an OpenMap | What it does |
|-|-|
| `at_length(length)` | Returns an `ObjectMap`, which borrows the map and has `each`, `references` and `count` as above. It fails for a negative length, or one at which the references wouldn't fit in 2^63 - 1 bytes. |
| `size()`, `id` | As above. Both kinds of map have one series of ids. |

| On a SizedMap | What it does |
|-|-|
| `at_size(size)` | Returns the `ObjectMap` for an object of that size. It fails with `impossible_size` if the type has that size at no length, as with any negative one, and with `ambiguous_size` if it has it at two whose references differ. |
| `open_map`, `layout` | The type's `OpenMap`, for its id or a scan by length, and its layout. |

## Encodings
Each map gets the smallest of these encodings, and a tie goes to the one that's higher in the table.

| Encoding | What it stores | How a query finds its start |
|-|-|-|
| `inline_bitmap` | Nothing outside the PointerMap, if all the references are in the first 64 words | A mask |
| `bitmap` | A bit for each word, up to the last reference | An index |
| `list` | Each reference's word number, in as many bytes as the last one needs | A guess in a long list, and else a binary search |
| `program` | Steps that skip and repeat | A binary search and a division at each level |

A *step* says "skip to this word, and then repeat this pattern so many times, so many words apart".
The pattern is either a bitmap of up to 64 words or another series of steps. A step takes a few
bytes, and never more than 32. A program has about one for each field and array that you described,
however often each type is used.

A type whose references are one *unbroken run*, with no other word between them, shares the map of
that run described as one array, however it's described.

An open map has two encodings: one for what comes before the array, and one for an element. Each is
chosen in the same way, and the rule for a run goes for each of them.

## Speed
bench/runtime.stet is a runtime's start-up and its collections. These are its times on one core of a
quiet machine, including its own work. Its peak is about 55 MB, of which the registry has about half.

| Work | Time |
|-|-|
| Describing and mapping 200,000 record types and four large types | 0.4 s |
| Visiting 20 million objects, with about 90 references each | 1.4 s |
| Scanning the large types whole 100 times, which is 520 million references | 0.06 s |
| Listing the references in 10 million 512-byte ranges | 0.47 s |

Its visitor only adds up offsets, which the compiler vectorizes. With one that loads a byte at each
offset, the objects take 1.9 s. bench/main.stet compares each encoding with a plain list of offsets.

bench/open.stet compares open maps with fixed arrays of the same length. A long scan takes the same
time or less. An object of up to 64 words takes about 3 ns more, as in 10 ns against 7 for a vector
of three, and listing a 512-byte range can take 20 ns more. Giving a size takes about 7 ns more
than giving a length, however large it is.

## Limits
### Sizes that can't be scanned
- No object can be larger than 2^63 - 1 bytes.
- **A size that two lengths with different references share is refused,** with `ambiguous_size`. That
  happens where an element that holds references would fit in an object's padding. With 4-byte words,
  an 8-byte number and an open array of references take 16 bytes at lengths 1 and 2, so 16 can't say
  whether offset 12 is a reference. The header isn't corrupt, and the type's other sizes are still
  taken. Strings, and other types whose elements hold no references, never have such a size.

  If your type has one, keep the length in its header and scan by that. Or else describe it so that
  each length has its own size. That's so if an element is at least as large as the type's alignment,
  and none fits in its size at length 0. So pad the element, or give `record_at` a smaller alignment
  and keep that exact size in the header, whatever your allocator rounds it up to.

### Layouts from another registry
- Another registry's layout fails with `foreign_layout`, unless it means the same in this one. Giving
  both the same descriptions isn't always enough, and NOTES.md says what you can rely on.
- Such a layout is noticed at run time, by a 64-bit hash of the word size and the long types that the
  registry had by then, and of an open layout's header and element. If it's accepted, it has its own
  references, unless the descriptions were crafted to clash. **A crafted layout can get another
  type's map, with no failure.**

### How small a map is, and when it's shared
- The program that's compared with the bitmap and the list is the one that the package compiles, which
  isn't always the shortest that could exist. Types with the same references needn't always share a
  map, unless those are one unbroken run.
- If types nest n deep and every level is also used elsewhere, a field can take log2(n) more steps.
- **Apart from an unbroken run, a repeat is only sure to be kept if you describe it as an array.** One
  that's written out can be missed, whatever the size of its block, and the map can then be as large
  as the bitmap or the list:

  | References | Written out | As an array |
  |-|-|-|
  | A block of 33, written out 3,000 times in one record. Only blocks of up to 32 steps are looked for. | 297,000 bytes | 97 |
  | A block of 6, written out 3,000 times and cut into uneven records | About 20,000 | 45 |
  | A reference, a gap, and a run in 60 arrays of different lengths | 229 | 13 |

### Time and memory
- Scans are fastest with 8-byte words, in an object's first 4 GB, and for ranges of up to 64 words.
- A longer scan unpacks up to 384 references before it visits them, so one that stops at the first
  can still take 0.3 µs.
- **The time to make a map grows with the type's whole description:** its fields and arrays, and those
  of each distinct type inside it, at any depth. It doesn't grow with an array's length, and a small
  map can still be slow to make. The work for an inner type's map isn't reused, so mapping every level
  of a type that nests n deep takes time in proportion to n². That's 1.2 s for 4,000 levels and 17 s
  for 16,000, where the outermost alone takes 2 ms. So only map the types that you scan.
- A registry keeps a few dozen bytes for each distinct array or record whose references span more
  than 64 words, whether or not you ask for its map. A long record takes about 11 for each 64 words.
  It also keeps about 100 bytes for each distinct open layout, and every map, and frees nothing until
  it's dropped.
- An open layout is encoded again on each call of `open_map_of` or `sized_map_of`, so keep its map.
- Your program's first `stet release` proves the scans again for its own visitors, which can take a
  minute.

## What's proved
These hold for every description, word size, length, size and range, in any call that returns. Each
claim is at the top of the function that it's about, and proved.stet has those about several calls.

- **A layout has its description's references.** They're its element's at each step of an array, or
  its fields' at the offsets that C or you gave them. They never move, whatever is added later.
  An open layout has those before its array, and then those of as many elements as the length says.
- **A map has just its layout's references,** and `count` is how many. That's so in every encoding,
  and whether the map is new, shared or remembered.
- **A query is exact.** `references` returns just the references in its range, once each and in
  order, and each is a whole word inside the object. `each` passes on the same ones, if the visitor
  doesn't fail.
- **Two types get the same id from a registry only if their references are in the same places,** at
  every length. That goes for an open type and a fixed one too.
- **A map is no larger than the bitmap or the list of its references,** as `size()` counts them, and
  a tie goes to the one that's higher in the table of encodings. It's inline exactly when its
  references are all in the first 64 words. For an open map, that's so of each of its two encodings.
  A fixed map that's stored for the first time is also no larger than the program compiled for it.
- **A description is refused exactly when it can't be right:** a size, length or alignment is
  impossible or too large, fields overlap or lie outside their record, a reference would be off a
  word at some length, an open layout is an element or isn't its record's last field, or the registry
  doesn't take a layout as its own. It always takes those that it made.
- **`size_at` gives the size that's described under Calls.** It and `at_length` refuse just the
  lengths that are negative or too large, and any length that has a size can be scanned.
- **You can't forget the length.** `map_of` refuses every layout whose references depend on one.
- **A scan by size gives exactly an object's references in the range,** whatever length it was
  allocated with, or is refused. It's refused just if no length has that size, or two with different
  references do, and each of those has its own reason.
- **No scan by size gives an offset outside that size,** whichever `SizedMap` and size you use.
- `at_length`, `at_size` and `each` don't allocate. That's proved with one visitor, which counts the
  references.

## What's only tested
These promises aren't proved.

- **No call panics, runs out of stack or goes on forever.** Indexes and arithmetic that aren't proved
  safe are checked as the code runs. The tests include records nested 100,000 deep, and types of up
  to 2^63 - 1 bytes.
- **Your visitor gets each offset, and a scan stops when it fails.** A proof can't see a visitor, so
  the claim on `each` is about a record of the offsets that a scan passes on. The lines that hand
  each one to the visitor are only tested, and so is `each`'s one-line call of the proved scan.
- **An array is never expanded, a query jumps to its start, and a large size takes no longer to
  give.** The tests query the ends of types that are too large to walk.
- **A program is short.** It stays in proportion to its description, on random types that wrap and
  share one another.
- **An unbroken run always has one map,** and other types with the same references usually do. Runs
  are described in random pieces, as fixed types, headers and elements.
- **An open map is no larger than its element's map plus the map with 0 elements.** It has the second
  one's id if its elements hold no references.
- **A refusal names the right `Problem`.** That's proved only for `impossible_size` and
  `ambiguous_size`.
- **Another registry's layout is refused, or has its own references.** The tests cover copies of a
  registry too.
- **Pairing one type's map with another's layout doesn't compile.**
- **A program that imports the package can be released.** slow/importer.sh checks that, and has to be
  run by hand.

The proved rules are tested too, in both ordinary and optimized builds:

- On random fixed and open types, queries, counts, sizes and sharing match a plain version that
  expands every array. Ids, encodings and the refusals of `array` and `record` match untuned code.
- On types too large to expand, counts and ranges of up to 8,192 references match a version that walks
  the description. Open ones are tried at their greatest length, and at and above their largest size.
- Scans by size match a version that tries each length. They're tried at every small size of types
  with padding, and at and beside the sizes of nested ones.
- Queries are exact on both sides of each place where a scan changes course, with words of 1, 4, 8 and
  16 bytes and a visitor that stops halfway. Only programs and lists are taken past 4 GB.

To run the proofs and the tests, use `stet prove --thorough` and `stet test --thorough --scripts`.
AGENTS.md says where the code, the proofs and the tests are.
