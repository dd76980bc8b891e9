// What a map holds, whether its type is open or fixed.

import ./codes { Code, words_before }
import ./tails { Tail }
import ./trails { Kept, Noted, Trail }

// The head has the references at length 0. There's a tail only if a greater length adds some.
pub data OpenCode { head: Code, tail: Frozen<Tail>? = none }

// Whether this is the code that a fixed type with references in these words should get.
pub spec fn OpenCode.is_for(self, words: [Int], word_size: Int) -> Bool {
  @tail is none and @head.is_for(words, word_size)
}

pub fn OpenCode.size(self) -> Int { @head.size() + (@tail?.element.size() else 0) }

// Visits the offset of each reference that starts in from..to at this length, in order.
pub inline fn OpenCode.each<E>(
  self,
  length: Int,
  from: Int,
  to: Int,
  edit trail: any Trail,
  visit: fn(Noted) fails E,
) fails E {
  @head.each(from, to, edit trail, visit)
  if @tail is some(tail) {
    shift = @head.shift()
    tail.each(length, words_before(from, shift), words_before(to, shift), shift, edit trail, visit)
  }
}

// Returns the offsets that `each` would visit.
pub inline fn OpenCode.offsets(self, length: Int, from: Int, to: Int) -> List<Int> {
  if @tail is none { return @head.offsets(from, to) }

  var offsets = Kept {}
  @each(length, from, to, edit offsets, _ => {})
  offsets.list
}
