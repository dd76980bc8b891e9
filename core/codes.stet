// Chooses the smallest encoding for a pattern of references, and holds it.

part proofs/codes

import ./batches
import ./bitmap
import ./bits { Encoded, Shift, Stored, mask_words }
import ./libraries
import ./offset_list
import ./patterns { Handle, Patterns }
import ./positions { between, is_ascending, lie_in, marked, repeated, scaled, shifted, shows }
import ./program
import ./routines { Extent }
import ./rows { Step }
import ./trails { Kept, Noted, Trail }
import ./visits { has_gained }

pub type Encoding = inline_bitmap | bitmap | list | program

// A set of offsets in one of the encodings. Copies of a Code share its bytes.
//
// A collector's visit to a rare type is mostly a wait for memory. So a Code takes just 16 bytes,
// and points straight at a short encoding, where a List would be a second step away. Each array
// fills a block of 32 to 256 bytes, along with its Frozen's count.
pub type Code =
  | inline_bitmap(Shift, u64)
  | up_to_24(Format, u8, Frozen<[u8; 24]>)
  | up_to_56(Format, u8, Frozen<[u8; 56]>)
  | up_to_120(Format, u8, Frozen<[u8; 120]>)
  | up_to_248(Format, u8, Frozen<[u8; 248]>)
  | long(Format, Frozen<Encoded>)

pub data Format { shift: Shift, encoding: Encoding }

// The words that a code stands for. They follow from its bytes alone.
pub spec fn Code.words(self) -> [Int] {
  opaque
  if self is :inline_bitmap(_, mask) { marked(mask) } else { words_in(@encoding(), @bytes()) }
}

pub spec fn Code.word_size(self) -> Int { 1 << @stored().0.shift }

// Whether a code is fit to be scanned.
pub spec fn Code.is_sound(self) -> Bool {
  opaque

  (self is :inline_bitmap(_, _) or is_sound(@encoding(), @bytes()))
    and is_ascending(@words())
    and lie_in(@words(), 0, Int.max_value())
}

spec fn Code.bytes(self) -> Stored { Stored { size: @stored().1, bytes: @stored().2 } }

spec fn words_in(encoding: Encoding, stored: Stored) -> [Int] {
  match encoding {
    :inline_bitmap | :bitmap => bitmap.words_in(stored.bytes)
    :list => offset_list.words_in(stored)
    :program => program.words_in(stored)
  }
}

spec fn is_sound(encoding: Encoding, stored: Stored) -> Bool {
  match encoding {
    :inline_bitmap => false
    :bitmap => bitmap.is_sound(stored)
    :list => offset_list.is_sound(stored)
    :program => program.is_sound(stored)
  }
}

// Whether no bitmap or list of these words is smaller, or as small and simpler to scan.
pub spec fn is_smallest(encoding: Encoding, size: Int, words: [Int]) -> Bool {
  last = words.last() else 0
  if last < 64 { return encoding == :inline_bitmap and size == 0 }

  (bitmap_size, list_size) = ((last + 8) / 8, words.size * bytes_for(last))
  match encoding {
    :inline_bitmap => false
    :bitmap => size == bitmap_size and size <= list_size
    :list => size == list_size and size < bitmap_size
    :program => size < bitmap_size and size < list_size
  }
}

spec fn bytes_for(number: Int) -> Int {
  if number < 256 { 1 } else { 1 + bytes_for(number / 256) }
}

// Whether this is the code that a type with references in these words should get.
pub spec fn Code.is_for(self, words: [Int], word_size: Int) -> Bool {
  opaque
  @is_sound()
    and @words() == words
    and @word_size() == word_size
    and is_smallest(@encoding(), @size(), words)
}

// Returns a pattern in the smallest of the encodings.
pub inline fn encode(edit made: Patterns, handle: Handle, shift: Shift) -> Code {
  spec words = (old made).words(handle)

  proved require made.has(handle), lie_in(words, 0, Int.max_value())
  claim result.is_for(words, 1 << shift) and made.extends(old made)
  claim if result.size() > 0 {
    any program.encode returned compiled { result.size() <= compiled.size }
  }

  // A mask near the start is already its own bitmap, so there's nothing to compare.
  proof patterns.handle_as_mask(made, handle)
  if handle.as_mask() is some(mask) { return :inline_bitmap(shift, mask) }

  step = made.step(handle)
  extent = made.extent(step)
  smallest_form(program.encode(edit made, step), extent, shift)
}

// The other two sizes follow from the extent, so the program is only expanded into a bitmap or a
// list that's known to be no larger. A tie goes to the one that's simpler to scan.
fn smallest_form(take compiled: Encoded, extent: Extent, shift: Shift) -> Code {
  spec words = program.words_in((old compiled).stored())

  require extent.count >= 1
  proved require program.is_sound(compiled.stored()),
    extent.describes(words),
    extent.last_word >= mask_words
  proved require is_ascending(words), lie_in(words, 0, Int.max_value())

  claim result.is_for(words, 1 << shift)
  claim result.size() <= (old compiled).size
  claim result.size() <= bitmap.size_for(extent.last_word)
  claim result.size() <= offset_list.size_for(extent.count, extent.last_word)

  bitmap_size = bitmap.size_for(extent.last_word)
  list_size = offset_list.size_for(extent.count, extent.last_word)
  proof same_width(extent.last_word, offset_list.width_for(extent.last_word))
  if bitmap_size <= list_size and bitmap_size <= compiled.size {
    var marks = bitmap.blank(extent.last_word)
    program.each_mask(compiled.stored(), edit marks)
    Code.holding(marks.finish(extent.last_word), Format { shift, encoding: :bitmap })
  } else if list_size <= compiled.size {
    var found = Kept {}
    program.scan(compiled.stored(), 0, Int.max_value(), 0, 0, edit found, _ => {})
    prove found.list == words
    Code.holding(offset_list.encode(found.list), Format { shift, encoding: :list })
  } else {
    Code.holding(compiled, Format { shift, encoding: :program })
  }
}

fn Code.holding(take encoded: Encoded, format: Format) -> Code {
  spec given = (old encoded).stored()

  proved require is_sound(format.encoding, given)
  claim result.size() == (old encoded).size
    and result.stored().0 == format
    and result is not :inline_bitmap(_, _)
  claim is_sound(format.encoding, result.bytes())
      and result.words() == words_in(format.encoding, given) by {
    ignores_padding(format.encoding, given, result.bytes())
  }

  match encoded.bytes.size {
    0..=24 => :up_to_24(format, u8(encoded.size), padded<24>(encoded.bytes))
    25..=56 => :up_to_56(format, u8(encoded.size), padded<56>(encoded.bytes))
    57..=120 => :up_to_120(format, u8(encoded.size), padded<120>(encoded.bytes))
    121..=248 => :up_to_248(format, u8(encoded.size), padded<248>(encoded.bytes))
    else => {
      encoded.bytes.shrink_to_fit()
      :long(format, Frozen.of(encoded))
    }
  }
}

fn padded<n>(bytes: [u8]) -> Frozen<[u8; n]> {
  claim bytes.is_prefix_of(result[..]) and every at in bytes.size..n { result[at] == 0 }

  var array = [u8(0); n]
  array[..bytes.size].copy_from(bytes)
  Frozen.of(array)
}

// Returns the format, the size and the padded bytes that are stored outside the Code itself.
inline fn Code.stored(self) -> (Format, Int, [u8]) {
  match self {
    :inline_bitmap(shift, _) => (Format { shift, encoding: :inline_bitmap }, 0, [])
    :up_to_24(format, size, bytes) => (format, Int(size), bytes[..])
    :up_to_56(format, size, bytes) => (format, Int(size), bytes[..])
    :up_to_120(format, size, bytes) => (format, Int(size), bytes[..])
    :up_to_248(format, size, bytes) => (format, Int(size), bytes[..])
    :long(format, encoded) => (format, encoded.size, encoded.bytes[..])
  }
}

pub inline fn Code.shift(self) -> Shift { @stored().0.shift }

pub fn Code.encoding(self) -> Encoding { @stored().0.encoding }

// Returns the size of the encoding, or 0 if it's held in the Code itself.
pub fn Code.size(self) -> Int { @stored().1 }

pub spec fn Code.all_offsets(self) -> [Int] { scaled(@words(), @word_size()) }

// Visits the offset of each reference that starts in from..to, in order. These all count bytes.
pub inline fn Code.each<E>(
  self,
  from: Int,
  to: Int,
  edit trail: any Trail,
  visit: fn(Noted) fails E,
) fails E {
  proved require @is_sound()
  claim if succeeds {
    trail.offsets() == (old trail).offsets() + between(@all_offsets(), from, to)
  }

  range = @range(from, to)
  if self is :inline_bitmap(shift, mask) {
    return visits.mask(bits.keep_between(mask, range.from, range.to), 0, shift, edit trail, visit)
  }

  range.each(0, edit trail, visit)
}

// This is `each`, for a copy of a stored code that begins at the word `start`. Here the range
// counts words, and a word has 2^shift bytes.
pub inline fn Code.each_in_copy<E>(
  self,
  start: Int,
  from: Int,
  to: Int,
  shift: Shift,
  edit trail: any Trail,
  visit: fn(Noted) fails E,
) fails E {
  proved require @is_sound(), self is not :inline_bitmap(_, _)
  claim if succeeds {
    has_gained(
      trail.offsets(),
      (old trail).offsets(),
      between(shifted(@words(), start), from, to),
      shift,
    )
  }

  (format, size, bytes) = @stored()
  range = Range {
    format: Format { ..format, shift },
    stored: Stored { size, bytes },
    from: max(from - start, 0),
    to: to - start,
  }

  proof positions.between_shifted(@words(), start, from, to)
  proof positions.between_alike(@words(), from - start, to - start, range.from, range.to)
  range.each(start, edit trail, visit)
}

// Returns one step for `count` copies of this code from the word `start`, if there is one, and the
// routines that it may call.
pub inline fn Code.as_step(self, start: Int, count: Int, stride: Int) -> (Step, [u8])? {
  proved require @is_sound(), @words().first() == 0, lie_in(@words(), 0, stride)
  proved require start >= 0, count >= 1
  claim if result is some((step, routines)) {
    program.can_scan(routines, step)
      and program.words_of(routines, step) == repeated(@words(), start, count, stride)
  }

  if self is :inline_bitmap(_, mask) {
    step = Step { offset: start, count, stride, body: mask }
    proof positions.marked_ends(mask)
    proof program.mask_step([], step)
    return (step, [])
  }

  (format, size, bytes) = @stored()
  if format.encoding != :program { return none }
  (try program.joined_step(Stored { size, bytes }, start, count, stride), bytes)
}

// Returns the offsets that `each` would visit.
pub inline fn Code.offsets(self, from: Int, to: Int) -> List<Int> {
  proved require @is_sound()
  claim result == between(@all_offsets(), from, to)

  range = @range(from, to)
  if self is :inline_bitmap(shift, mask) {
    return batches.listed(bits.keep_between(mask, range.from, range.to), 0, shift)
  }

  if range.fits_a_mask() {
    return batches.listed(range.mask(), range.from, range.format.shift)
  }

  var offsets = Kept {}
  range.scan(0, edit offsets, _ => {})
  offsets.list
}

// A range of words in a stored encoding.
type Range { format: Format, stored: Stored, from: Int, to: Int }

spec fn Range.is_sound(self) -> Bool {
  is_sound(@format.encoding, @stored) and is_ascending(words_in(@format.encoding, @stored))
}

spec fn Range.words(self) -> [Int] { between(words_in(@format.encoding, @stored), @from, @to) }

inline fn Code.range(self, from: Int, to: Int) -> Range {
  proved require @is_sound()
  claim result.format == @stored().0 and result.from >= 0 and result.to >= 0
  claim self is :inline_bitmap(_, _)
    or (result.is_sound() and result.words() == between(@words(), result.from, result.to))
  claim scaled(between(@words(), result.from, result.to), @word_size())
      == between(@all_offsets(), from, to) by {
    unfold @is_sound()
    same_range(@words(), @word_size(), result.from, result.to, from, to)
  }

  (format, size, bytes) = @stored()
  (first, end) = (words_before(from, format.shift), words_before(to, format.shift))
  Range { format, stored: Stored { size, bytes }, from: first, to: end }
}

// A short range, such as a collector's card, is quicker to find as one mask than to scan.
inline fn Range.fits_a_mask(self) -> Bool { @to - @from <= mask_words }

inline fn Range.mask(self) -> u64 {
  proved require @is_sound(), @to - @from <= mask_words
  claim shifted(marked(result), @from) == @words() by {
    positions.shown_words(result, words_in(@format.encoding, @stored), @from, @to)
  }

  if @from >= @to { return 0 }
  window = match @format.encoding {
    :inline_bitmap | :bitmap => bitmap.window(@stored.bytes, @from)
    :list => offset_list.window(@stored, @from, @to)
    :program => program.window(@stored, @from, @to)
  }

  bits.keep_between(window, 0, @to - @from)
}

// Visits the range's words, each moved on by `base` words.
inline fn Range.each<E>(self, base: Int, edit trail: any Trail, visit: fn(Noted) fails E) fails E {
  proved require @is_sound()
  claim if succeeds {
    has_gained(trail.offsets(), (old trail).offsets(), shifted(@words(), base), @format.shift)
  }

  if @fits_a_mask() {
    visits.mask(@mask(), base + @from, @format.shift, edit trail, visit)
  } else {
    @scan(base, edit trail, visit)
  }
}

inline fn Range.scan<E>(self, base: Int, edit trail: any Trail, visit: fn(Noted) fails E) fails E {
  proved require @is_sound()
  claim if succeeds {
    has_gained(trail.offsets(), (old trail).offsets(), shifted(@words(), base), @format.shift)
  }

  shift = @format.shift
  match @format.encoding {
    :inline_bitmap | :bitmap => bitmap.scan(@stored, @from, @to, base, shift, edit trail, visit)
    :list => offset_list.scan(@stored, @from, @to, base, shift, edit trail, visit)
    :program => program.scan(@stored, @from, @to, base, shift, edit trail, visit)
  }
}

// Counts the words that start before an offset.
pub fn words_before(offset: Int, shift: Shift) -> Int {
  // So a range of bytes and its range of words hold the same references.
  claim every word: Int {
    word < 0 or (word < result) == (word * (1 << shift) < offset)
  }

  if offset <= 0 { 0 } else { ((offset - 1) >> shift) + 1 }
}
