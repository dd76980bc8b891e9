# Reviews

## 2027-01-08, at 8175e25
**No bug found.** R is a reference and N is 8 bytes of plain data. Words are 8 bytes unless stated.

### What I tried
- About 300,000 random types of up to 2^63 - 1 bytes, with words of 1 to 2^62 bytes, against a new
  plain version, in an optimized build. Each was scanned as a fixed type and as an open array's
  element, by length and by size, with odd ranges and a visitor that stops. Counts, offsets, sharing
  and the bound on an open map's size were all right.
- 100,000 random series of calls with extreme sizes, offsets and alignments, on two registries and
  copies of them. Nothing panicked, and no scan by size went past its size.
- Records of 2 million references, types nested 200,000 deep with their levels reused, and 400,000
  open types. Each took about a second or less to describe and map, and queries stayed quick.
- Long scans of 28 kinds of element. None was much slower as an open array than as a fixed one.
- slow/importer.sh, which passes.

### For the owner to decide
The first three are gaps that README.md names. Each gives a wrong scan with no failure.

1. **A scan by size takes padding for references.** This is the open question in NOTES.md, and it
   needs no unusual alignment. With 4-byte words, (N, open array of R) at length 1 has size 16 and one
   reference, at 8. `at_size` gives 8 and 12, so a collector would follow whatever is in the padding.
   That's so at every odd length. It's what the ticket asks for: "as many elements as fit".
2. **`at_size` takes one type's map with another's layout.** Take the vector (R, N, open array of R)
   and the table (R, N, open array of (N, R, R)), at size 40. The table's map with the vector's layout
   gives 0, 24, 32, 48, 56, 72 and 80, of which four are outside the object. The vector's map with the
   table's layout gives 0 and 16, and so misses 24 and 32, which both types have.
3. **A crafted clash between registries** still works: a layout of 96 references got another type's
   map, of 90. The owner has already accepted this limit.
4. **Mapping every level of a deeply nested type takes quadratic time,** which README.md doesn't say.
   Start with R, wrap it again and again as (the last one, N, R, R), and call `map_of` on each. 4,000
   levels take 1.1 s and 16,000 take 18 s, though no map is over 4 KB. I don't count it as a bug,
   since I know of no real types that nest so deep.
