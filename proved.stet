// This file is only here for its proofs. A claim about a function that takes a closure depends on
// the closure, so it goes on a caller.

import ./ptrmap { PointerMap }

// A scan doesn't touch the heap unless its visitor does, so a collector can run one at any time.
pub fn count_between(map: PointerMap, from: Int, to: Int) -> Int {
  claim never allocates

  var count = 0
  map.each(from, to, _ => count += 1)
  count
}
