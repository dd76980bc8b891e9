# Notes

## Rules that must always hold
1. A scan gives me exactly my object's references in the range, once each and in order, and never one
   outside the object. That's so at every length. A scan by size does the same whatever length the
   object was allocated with, or is refused. It never takes a size that no object of my type can
   have, and never gives an offset outside that size, whatever I pass it.
2. My type gets the smallest of the bitmap, the list and the program. An open type's map is no larger
   than its element's map plus the map of the same description with 0 elements.
3. My type never shares a map with one whose references are somewhere else, at any length.
4. A huge array is never expanded, and a query near its end is as quick as one near its start.
5. A layout that can't be right is refused, and never turned into a wrong map.
6. My map stays in proportion to my description, however many other types embed one of mine.
7. Nothing is stored for a length or a size, however many I use. Giving a size and visiting allocate
   nothing.
8. Where my references depend on the length, I can't scan without giving it or the object's size.

## Other rules
- "Smallest" compares the `size()` of the bitmap, the list and the one program that the package
  compiles. That size leaves out:
  - the PointerMap itself, which is the same size in every encoding
  - the 8 bytes that hold a list's count and width, or a program's starting address
  - the padding that fills a short encoding's block of 32 to 256 bytes
  - an open map's fixed block, which says where its elements lie.
- Types share a map when their encodings are the same. An object's size isn't part of its map, so
  types that differ only in what follows their last reference share one.
- A reference is in a range if its first byte is. A range may reach outside the object, and one
  that's empty or backward has no references.
- Any two fields that overlap are refused, even if neither holds a reference. Describe a union as
  one field. A field of size 0 overlaps nothing, but even it can't come after an open field.
- An alignment is a power of two that divides the size. `record_at` doesn't hold a field to its own
  alignment, so a packed record is accepted as long as its references start on words.
- A map doesn't know an object's size, so it may take a length that `size_at` refuses.
- An open type whose elements have size 0 takes its size at length 0, and no other.
- I can rely on another registry's fixed layout being accepted in just these cases:
  - It has no references.
  - The word sizes match, and its references span at most 64 words.
  - This registry was copied from that one after the layout was made.
  - The word sizes match, and both were given the same calls in the same order, up to the one that
    made the layout. That includes `map_of`, `open_map_of` and `sized_map_of`, so the same
    descriptions aren't enough if only one registry was asked for a map in between.
- Another registry's open layout is accepted only if this one has described an open type with the
  same header and element, and would accept each of those.
