// What a map holds, whether its type is open or fixed.

import ./bits { mask_words }
import ./codes { Code, words_before }
import ./positions { between, lie_in, marked, scaled }
import ./tails { Tail }
import ./trails { Kept, Noted, Trail }

// The head has the references at length 0. There's a tail only if a greater length adds some, so a
// fixed type's code is just a head.
pub data MapCode { head: Code, tail: Frozen<Tail>? = none }

// Whether this is the code that a fixed type with references in these words should get.
pub spec fn MapCode.is_for(self, words: [Int], word_size: Int) -> Bool {
  @tail is none and @head.is_for(words, word_size)
}

// Whether a code is fit to be scanned.
pub spec fn MapCode.is_sound(self) -> Bool {
  @head.is_sound()
    and if @tail is some(tail) {
      tail.element.word_size() == @head.word_size() and lie_in(@head.words(), 0, Int(tail.start))
    }
}

pub spec fn MapCode.takes(self, length: Int) -> Bool {
  length >= 0 and if @tail is some(tail) { length <= tail.longest }
}

// The offsets of the references in that many elements.
pub spec fn MapCode.tail_offsets(self, length: Int) -> [Int] {
  tail = @tail else return []
  scaled(tail.words(length), @head.word_size())
}

pub spec fn MapCode.all_offsets(self, length: Int) -> [Int] {
  @head.all_offsets() + @tail_offsets(length)
}

pub fn MapCode.size(self) -> Int { @head.size() + (@tail?.element.size() else 0) }

// Most objects are small enough for one mask, and are then scanned just as a fixed type would be.
inline fn MapCode.inline_form(self, length: Int) -> Code? {
  proved require @is_sound(), @takes(length)
  claim if result is some(whole) {
    whole.is_sound() and whole.all_offsets() == @all_offsets(length)
  }

  tail = try @tail
  :inline_bitmap(shift, head) = @head else return none
  elements = try tail.mask(length)
  proof {
    tails.tail_shape(tail, length)
    positions.ascending_join(marked(head), marked(elements))
    bits.marked_or(head, elements)
    positions.scaled_join(marked(head), marked(elements), 1 << shift)
  }

  Code.inline_bitmap(shift, head | elements)
}

// Visits the offset of each reference that starts in from..to at this length, in order.
pub inline fn MapCode.each<E>(
  self,
  length: Int,
  from: Int,
  to: Int,
  edit trail: any Trail,
  visit: fn(Noted) fails E,
) fails E {
  proved require @is_sound(), @takes(length)
  claim if succeeds {
    trail.offsets() == (old trail).offsets() + between(@all_offsets(length), from, to)
  }

  if @inline_form(length) is some(whole) { return whole.each(from, to, edit trail, visit) }

  @head.each(from, to, edit trail, visit)
  if @tail is some(tail) {
    shift = @head.shift()
    (first, end) = (words_before(from, shift), words_before(to, shift))
    proof tails.tail_shape(tail, length)
    proof codes.same_range(tail.words(length), 1 << shift, first, end, from, to)
    tail.each(length, first, end, shift, edit trail, visit)
  }
}

// Returns the offsets that `each` would visit.
pub inline fn MapCode.offsets(self, length: Int, from: Int, to: Int) -> List<Int> {
  proved require @is_sound(), @takes(length)
  claim result == between(@all_offsets(length), from, to)

  if @tail is none { return @head.offsets(from, to) }
  if @inline_form(length) is some(whole) { return whole.offsets(from, to) }

  // Growing the list would take longer than scanning a short range.
  var offsets = Kept {}
  words = words_before(to, @head.shift()) - words_before(from, @head.shift())
  offsets.list.reserve(words.clamp(0, mask_words))
  @each(length, from, to, edit offsets, _ => {})
  offsets.list
}
