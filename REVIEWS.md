# Reviews

## 2027-01-08, at 8175e25
**No bug found.** R is a reference and N is 8 bytes of plain data. Words are 8 bytes unless stated.

### What I tried
- About 300,000 random types of up to 2^63 - 1 bytes, with words of 1 to 2^62 bytes, against a new
  plain version, in an optimized build. Each was scanned as a fixed type and as an open array's
  element, by length and by size, with odd ranges and a visitor that stops. Counts, offsets, sharing
  and the bound on an open map's size were all right.
- 100,000 random series of calls with extreme sizes, offsets and alignments, on two registries and
  copies of them. Nothing panicked, and no scan by size went past its size.
- Records of 2 million references, types nested 200,000 deep with their levels reused, and 400,000
  open types. Each took about a second or less to describe and map, and queries stayed quick.
- Long scans of 28 kinds of element. None was much slower as an open array than as a fixed one.
- slow/importer.sh, which passes.

### For the owner to decide
The first three are gaps that README.md names. Each gives a wrong scan with no failure.

1. **A scan by size takes padding for references.** This is the open question in NOTES.md, and it
   needs no unusual alignment. With 4-byte words, (N, open array of R) at length 1 has size 16 and one
   reference, at 8. `at_size` gives 8 and 12, so a collector would follow whatever is in the padding.
   That's so at every odd length. It's what the ticket asks for: "as many elements as fit".
2. **`at_size` takes one type's map with another's layout.** Take the vector (R, N, open array of R)
   and the table (R, N, open array of (N, R, R)), at size 40. The table's map with the vector's layout
   gives 0, 24, 32, 48, 56, 72 and 80, of which four are outside the object. The vector's map with the
   table's layout gives 0 and 16, and so misses 24 and 32, which both types have.
3. **A crafted clash between registries** still works: a layout of 96 references got another type's
   map, of 90. The owner has already accepted this limit.
4. **Mapping every level of a deeply nested type takes quadratic time,** which README.md doesn't say.
   Start with R, wrap it again and again as (the last one, N, R, R), and call `map_of` on each. 4,000
   levels take 1.1 s and 16,000 take 18 s, though no map is over 4 KB. I don't count it as a bug,
   since I know of no real types that nest so deep.

## 2027-01-08, at 0dc0825
**No bug found.** This review looked where the one above didn't. R and N are as above.

### What I tried
- 24,000 random types, many with repeats written out, against plain lists of offsets. I ran them in
  four builds: the default, `--no-avx512`, `--min` and `--dev`. All 480,000 ranges were right in each,
  also with a visitor that scans the same map again and then stops. About 400 of the types took a
  bitmap past 4 GB, as an open array's element, which README.md says that the tests don't.
- One open map, copied and scanned by several threads at once, and by eight tasks whose visitors wait.
- Types that share their parts: 3,000 random graphs, and chains of up to 100,000 levels that are all
  used elsewhere, with uneven weights. No map took over 38 bytes for each field and array, or over
  0.4 s to make. Short queries averaged under 4 µs. They all ran with `--stack 65536` too.
- A million types of each of seven kinds, most of them chosen to strain the hash tables, and records
  of a million fields that are shuffled or full of short repeats. Each took under a second. Memory
  was near what README.md says, and didn't grow when one type was described and mapped 50,000 times.
- Which `Problem` and fields `record_at` names for odd overlaps and open fields, the demo, and
  bench/runtime.stet, whose times match README.md's.

I didn't run a build for JavaScript, Wasm or another processor.

### For the owner to decide
The four above still stand. Neither of these gives a wrong scan.

1. **A map can be thousands of times larger than the package's own program for the same references.**
   SPEC.md says that the smallest encoding is always chosen. README.md and NOTES.md narrow that to the
   one program that's compiled, so I don't count it as a bug. But the only miss that NOTES.md names
   is a block of more than 32 steps, and the last two rows have none. No row's two types share a map.

   | Type | Its map | As one array |
   |-|-|-|
   | 33 R, with 100, 101, … 132 N before them, written out 3,000 times | list of 297,000 bytes | 97 |
   | 6 R, with 62, 189, 121, 47, 163 and 198 N before them, written out 3,000 times, and cut at random into records of 1 to 30 R | 20,807 bytes | 45 |
   | (array of 40 R, array of 41 R) | bitmap of 11 bytes | 6 |

2. **Calling `map_of` can make two registries that were given the same descriptions disagree.** Let G
   be 800 plain bytes, and R2 and R3 be arrays of 2 and 3 R. Describe ((R, G, R2, G, R3, G, R, G, R2,
   G), R3) to both, and then an array of 1,000 R. The second accepts the first's array. But if the
   first mapped the record in between, that fails with `foreign_layout`. NOTES.md's "stored the same
   long types in the same order" reads as if it wouldn't. The refusal is safe, and README.md says to
   use a layout with the registry that made it.
