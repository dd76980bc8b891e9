// What a map holds, whether its type is open or fixed.

import ./bits { mask_words }
import ./codes { Code, words_before }
import ./tails { Tail }
import ./trails { Kept, Noted, Trail }

// The head has the references at length 0. There's a tail only if a greater length adds some.
pub data OpenCode { head: Code, tail: Frozen<Tail>? = none }

// Whether this is the code that a fixed type with references in these words should get.
pub spec fn OpenCode.is_for(self, words: [Int], word_size: Int) -> Bool {
  @tail is none and @head.is_for(words, word_size)
}

pub fn OpenCode.size(self) -> Int { @head.size() + (@tail?.element.size() else 0) }

// Most objects are small enough for one mask, and are then scanned just as a fixed type would be.
inline fn OpenCode.inline_form(self, length: Int) -> Code? {
  tail = try @tail
  :inline_bitmap(shift, head) = @head else return none
  Code.inline_bitmap(shift, head | try tail.mask(length))
}

// Visits the offset of each reference that starts in from..to at this length, in order.
pub inline fn OpenCode.each<E>(
  self,
  length: Int,
  from: Int,
  to: Int,
  edit trail: any Trail,
  visit: fn(Noted) fails E,
) fails E {
  if @inline_form(length) is some(whole) { return whole.each(from, to, edit trail, visit) }

  @head.each(from, to, edit trail, visit)
  if @tail is some(tail) {
    shift = @head.shift()
    tail.each(length, words_before(from, shift), words_before(to, shift), shift, edit trail, visit)
  }
}

// Returns the offsets that `each` would visit.
pub inline fn OpenCode.offsets(self, length: Int, from: Int, to: Int) -> List<Int> {
  if @tail is none { return @head.offsets(from, to) }
  if @inline_form(length) is some(whole) { return whole.offsets(from, to) }

  // Growing the list would take longer than scanning a short range.
  var offsets = Kept {}
  words = words_before(to, @head.shift()) - words_before(from, @head.shift())
  offsets.list.reserve(words.clamp(0, mask_words))
  @each(length, from, to, edit offsets, _ => {})
  offsets.list
}
