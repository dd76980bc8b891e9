# Notes

## Open questions about the spec
- **How small must a program be?** Finding the shortest program for a set of positions is the
  smallest grammar problem, for which no fast method is known. So "the smallest of the supported
  encodings" is read as the smallest of the bitmap, the list and the one program that the package
  compiles. That can miss a repeat that's written out: a block of 100 scattered references gets a
  program of 614 bytes as an array of 1,000, and a list of 300 KB as 100,000 fields. Searching blocks
  of more than 32 steps would find it, and slow every long record.
- **Should "smallest" count the memory that a map really takes?** It compares `size()`, which leaves
  out a trailer and padding. So a list of 17 bytes beats a bitmap of 19, though it needs a block of
  64 bytes and the bitmap one of 32.
- **Must a registry withstand crafted types?** If a layout is given to the wrong registry, and the
  two hold types that were made to clash, it gets a wrong map. Giving each registry a random key
  would stop that, but the package would need a port, and registries that were built alike would no
  longer take each other's layouts.
- **Must types with the same positions always share a map?** The spec says "only if". They share
  when their encodings are the same, so two very different descriptions of one large pattern may
  get a map each.
- **Is a reference in a range that covers only part of it?** It is if its first byte is, so ranges
  that tile an object list each reference once, wherever they're cut.

## Rules that must always hold
1. A range query gives me exactly the references in that range, once each and in order.
2. My type gets the smallest of the bitmap, the list and the program.
3. My type never shares a map with one whose references are somewhere else.
4. A huge array is never expanded, and a query near its end is as quick as one near its start.
5. A layout that can't be right is refused, and never turned into a wrong map.
6. My map stays in proportion to my description, however many other types embed one of mine.

## Other rules
- A range may reach outside the object, and one that's empty or backward has no references.
- An object's size isn't part of its map, so types that differ only in what follows their last
  reference share one.
- Any two fields that overlap are refused, even if neither holds a reference. Describe a union as
  one field. A field of size 0 overlaps nothing.
- An alignment is a power of two that divides the size. `record_at` doesn't hold a field to its own
  alignment, so a packed record is accepted as long as its references start on words.
- Another registry's layout is accepted only where it means the same: it has no references, or the
  word sizes match and either its references span at most 64 words, or both registries had stored the
  same long types in the same order, up to its own. So a copy of a registry accepts the layouts
  from before the copy. Any other fails with `foreign_layout`, unless it was crafted to clash.
- A map's size leaves out the PointerMap itself, which is the same size in every encoding. It also
  leaves out the 8 bytes that hold a list's count and width or a program's starting address, and the
  padding that fills a short encoding's block of 32 to 256 bytes.
