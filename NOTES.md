# Notes

## Open questions about the spec
- **How small must a program be?** Finding the shortest program for a set of positions is the
  smallest grammar problem, for which no fast method is known. So "the smallest of the supported
  encodings" is read as the smallest of the bitmap, the list and the one program that the package
  compiles.
- **Must types with the same positions always share a map?** The spec says "only if". They share
  when their encodings are the same, so two very different descriptions of one large pattern may
  get a map each.
- **Is a reference in a range that covers only part of it?** It is if its first byte is, so ranges
  that tile an object list each reference once, wherever they're cut.

## Rules that must always hold
1. A range query gives me exactly the references in that range, once each and in order.
2. My type gets the smallest of the bitmap, the list and the program.
3. My type never shares a map with one whose references are somewhere else.
4. A huge array is never expanded, and a query near its end is as quick as one near its start.
5. A layout that can't be right is refused, and never turned into a wrong map.
