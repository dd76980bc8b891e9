// What the tests of the scans have in common.

import random
import ./trails { Noted, Unkept }

// Returns the offsets that a scan gives its visitor.
pub fn offsets_from(scan: fn(edit Unkept, fn(Noted))) -> List<Int> {
  var trail = Unkept.new(), found = List<Int>()
  scan(edit trail, noted => found.push(noted.offset))
  found
}

// Words from 0 that follow no pattern, with at most `widest` from each to the next.
pub fn scattered(count: Int, widest: Int) -> List<Int> {
  var rng = random.new(count), words: List<Int> = [0]
  for at in 1..count { words.push(words[at - 1] + 1 + rng.below(widest)) }
  words
}
