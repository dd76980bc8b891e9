# Notes

## Open questions about the spec
None.

## Rules that must always hold
1. At every length, a range query gives me exactly that object's references in the range, once each
   and in order, and never one outside the object.
2. My type gets the smallest of the bitmap, the list and the program. An open type's map is no larger
   than its element's map plus the map of the same description with 0 elements.
3. My type never shares a map with one whose references are somewhere else, at any length.
4. A huge array is never expanded, and a query near its end is as quick as one near its start.
5. A layout that can't be right is refused, and never turned into a wrong map.
6. My map stays in proportion to my description, however many other types embed one of mine.
7. However many lengths I use, nothing more is stored.
8. Where my references depend on the length, I can't scan without giving it or the object's size.
9. Giving a size and visiting allocate nothing, and nothing is stored for a size.
10. A size that no object of my type can have is never scanned.
11. A scan by size gives exactly my object's references in the range, whatever length it was
    allocated with, or is refused.
12. No scan by size gives an offset outside that size, whatever I pass it.

## Other rules
- The list of reasons for a refusal, `Problem`, may gain cases at any time.
- "Smallest" compares the bitmap, the list and the one program that the package compiles. That can
  miss any repeat that isn't described as an array, unless all the references are one unbroken run.
- "Smallest" compares `size()`, which leaves out trailers and padding.
- Types with the same positions needn't always share a map, unless those are one unbroken run. They
  share when their encodings are the same.
- A reference is in a range if its first byte is.
- A range may reach outside the object, and one that's empty or backward has no references.
- An object's size isn't part of its map, so types that differ only in what follows their last
  reference share one.
- Any two fields that overlap are refused, even if neither holds a reference. Describe a union as
  one field. A field of size 0 overlaps nothing, but even it can't come after an open field.
- An alignment is a power of two that divides the size. `record_at` doesn't hold a field to its own
  alignment, so a packed record is accepted as long as its references start on words.
- Another registry's layout is accepted only where it means the same. For a fixed one, I can rely on
  that in just these cases:
  - It has no references.
  - The word sizes match, and its references span at most 64 words.
  - This registry was copied from that one after the layout was made.
  - The word sizes match, and both were given the same calls in the same order, up to the one that
    made the layout. That includes `map_of`, `open_map_of` and `sized_map_of`, so the same
    descriptions aren't enough if only one registry was asked for a map in between.

  Any other may fail with `foreign_layout`. If it's accepted it has its own references, unless it was
  crafted to clash. Crafted clashes are a stated limit.
- Another registry's open layout is accepted only if this one has described an open type with the
  same header and element, and would accept each of those.
- A map's size leaves out the PointerMap itself, which is the same size in every encoding. It also
  leaves out the 8 bytes that hold a list's count and width or a program's starting address, and the
  padding that fills a short encoding's block of 32 to 256 bytes. An open map's size leaves out the
  fixed block that says where its elements lie, too.
- An open layout's `size` is its size at length 0.
- A map doesn't know an object's size, so it may take a length at which the size is refused. It
  refuses one only if it's negative, or the last reference would end past 2^63 - 1.
- Giving a size takes the same time however large the size is.
- An open type whose elements have size 0 takes its size at length 0, and no other.
