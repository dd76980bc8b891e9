// Chooses the smallest encoding for a pattern of references, and holds it.

import ./bitmap
import ./bits { Encoded, Shift, Stored, mask_words }
import ./offset_list
import ./patterns { Patterns }
import ./program
import ./routines { Extent }
import ./rows { Step }
import ./trails { Kept, Noted, Trail }
import ./visits
import ./batches

pub type Encoding = inline_bitmap | bitmap | list | program

// A set of offsets in one of the encodings. Copies of a Code share its bytes.
//
// A collector's visit to a rare type is mostly a wait for memory. So a Code takes just 16 bytes,
// and points straight at a short encoding, where a List would be a second step away. Each array
// fills a block of 32 to 256 bytes, along with its Frozen's count.
pub type Code =
  | inline_bitmap(Shift, u64)
  | up_to_24(Format, u8, Frozen<[u8; 24]>)
  | up_to_56(Format, u8, Frozen<[u8; 56]>)
  | up_to_120(Format, u8, Frozen<[u8; 120]>)
  | up_to_248(Format, u8, Frozen<[u8; 248]>)
  | long(Format, Frozen<Encoded>)

pub data Format { shift: Shift, encoding: Encoding }

// A step that's a mask near the start is already its own bitmap, so there's nothing to compare.
pub fn inline_form(step: Step, shift: Shift) -> Code? {
  if not step.is_one_mask() or step.offset > step.body.leading_zeros() { return none }
  Code.inline_bitmap(shift, step.body << step.offset)
}

// Encodes a step that has no inline form.
pub fn stored_form(edit patterns: Patterns, step: Step, shift: Shift) -> Code {
  extent = patterns.extent(step)
  smallest_form(program.encode(edit patterns, step), extent, shift)
}

// The other two sizes follow from the extent, so the program is only expanded into a bitmap or a
// list that's known to be no larger. A tie goes to the one that's simpler to scan.
fn smallest_form(take compiled: Encoded, extent: Extent, shift: Shift) -> Code {
  require extent.count >= 1

  claim result.size() <= (old compiled).size
  claim result.size() <= bitmap.size_for(extent.last_word)
  claim result.size() <= offset_list.size_for(extent.count, extent.last_word)

  bitmap_size = bitmap.size_for(extent.last_word)
  list_size = offset_list.size_for(extent.count, extent.last_word)
  if bitmap_size <= list_size and bitmap_size <= compiled.size {
    var marks = bitmap.blank(extent.last_word)
    program.each_mask(compiled.stored(), edit marks)
    Code.holding(marks.finish(extent.last_word), Format { shift, encoding: :bitmap })
  } else if list_size <= compiled.size {
    var kept = Kept {}
    program.scan(compiled.stored(), 0, Int.max_value(), 0, edit kept, _ => {})
    words = kept.list
    if words.size != extent.count or words.last() != extent.last_word {
      panic("an extent describes its pattern's references")
    }

    Code.holding(offset_list.encode(words), Format { shift, encoding: :list })
  } else {
    Code.holding(compiled, Format { shift, encoding: :program })
  }
}

fn Code.holding(take encoded: Encoded, format: Format) -> Code {
  claim result.size() == (old encoded).size

  match encoded.bytes.size {
    0..=24 => :up_to_24(format, u8(encoded.size), padded<24>(encoded.bytes))
    25..=56 => :up_to_56(format, u8(encoded.size), padded<56>(encoded.bytes))
    57..=120 => :up_to_120(format, u8(encoded.size), padded<120>(encoded.bytes))
    121..=248 => :up_to_248(format, u8(encoded.size), padded<248>(encoded.bytes))
    else => {
      encoded.bytes.shrink_to_fit()
      :long(format, Frozen.of(encoded))
    }
  }
}

fn padded<n>(bytes: [u8]) -> Frozen<[u8; n]> {
  var array = [u8(0); n]
  array[..bytes.size].copy_from(bytes)
  Frozen.of(array)
}

// Returns the format, the size and the padded bytes that are stored outside the Code itself.
inline fn Code.stored(self) -> (Format, Int, [u8]) {
  match self {
    :inline_bitmap(shift, _) => (Format { shift, encoding: :inline_bitmap }, 0, [])
    :up_to_24(format, size, bytes) => (format, Int(size), bytes[..])
    :up_to_56(format, size, bytes) => (format, Int(size), bytes[..])
    :up_to_120(format, size, bytes) => (format, Int(size), bytes[..])
    :up_to_248(format, size, bytes) => (format, Int(size), bytes[..])
    :long(format, encoded) => (format, encoded.size, encoded.bytes[..])
  }
}

pub fn Code.encoding(self) -> Encoding { @stored().0.encoding }

// Returns the size of the encoding, or 0 if it's held in the Code itself.
pub fn Code.size(self) -> Int { @stored().1 }

// Visits the offset of each reference that starts in from..to, in order. These all count bytes.
pub inline fn Code.each<E>(
  self,
  from: Int,
  to: Int,
  edit trail: any Trail,
  visit: fn(Noted) fails E,
) fails E {
  range = @range(from, to)
  if self is :inline_bitmap(shift, mask) {
    return visits.mask(bits.keep_between(mask, range.from, range.to), 0, shift, edit trail, visit)
  }

  if range.fits_a_mask() {
    visits.mask(range.mask(), range.from, range.format.shift, edit trail, visit)
  } else {
    range.scan(edit trail, visit)
  }
}

// Returns the offsets that `each` would visit.
pub inline fn Code.offsets(self, from: Int, to: Int) -> List<Int> {
  range = @range(from, to)
  if self is :inline_bitmap(shift, mask) {
    return batches.listed(bits.keep_between(mask, range.from, range.to), 0, shift)
  }

  if range.fits_a_mask() {
    return batches.listed(range.mask(), range.from, range.format.shift)
  }

  var offsets = Kept {}
  range.scan(edit offsets, _ => {})
  offsets.list
}

// A range of words in a stored encoding.
type Range { format: Format, stored: Stored, from: Int, to: Int }

inline fn Code.range(self, from: Int, to: Int) -> Range {
  (format, size, bytes) = @stored()
  (first, end) = (words_before(from, format.shift), words_before(to, format.shift))
  Range { format, stored: Stored { size, bytes }, from: first, to: end }
}

// A short range, such as a collector's card, is quicker to find as one mask than to scan.
inline fn Range.fits_a_mask(self) -> Bool { @to - @from <= mask_words }

inline fn Range.mask(self) -> u64 {
  if @from >= @to { return 0 }
  window = match @format.encoding {
    :inline_bitmap | :bitmap => bitmap.window(@stored.bytes, @from)
    :list => offset_list.window(@stored, @from, @to)
    :program => program.window(@stored, @from, @to)
  }

  bits.keep_between(window, 0, @to - @from)
}

inline fn Range.scan<E>(self, edit trail: any Trail, visit: fn(Noted) fails E) fails E {
  shift = @format.shift
  match @format.encoding {
    :inline_bitmap | :bitmap => bitmap.scan(@stored, @from, @to, shift, edit trail, visit)
    :list => offset_list.scan(@stored, @from, @to, shift, edit trail, visit)
    :program => program.scan(@stored, @from, @to, shift, edit trail, visit)
  }
}

// Counts the words that start before an offset.
fn words_before(offset: Int, shift: Shift) -> Int {
  // So a range of bytes and its range of words hold the same references.
  claim every word: Int {
    word < 0 or (word < result) == (word * (1 << shift) < offset)
  }

  if offset <= 0 { 0 } else { ((offset - 1) >> shift) + 1 }
}
