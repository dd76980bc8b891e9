// Chooses the smallest encoding for a pattern of references.

import ./bitmap { Bitmap }
import ./bits { mask_words }
import ./offset_list { OffsetList }
import ./patterns { Extent, Patterns, Step }
import ./program { Program }

pub type Encoding = inline_bitmap | bitmap | list | program

// A set of word offsets in one of the encodings. Copies of a Code share its bytes.
pub type Code =
  | inline_bitmap(u64)
  | bitmap(Frozen<Bitmap>)
  | list(Frozen<OffsetList>)
  | program(Frozen<Program>)

pub fn encode(edit patterns: Patterns, step: Step) -> Code {
  // A step that's a mask near the start is already its own bitmap, so there's nothing to compare.
  extent = patterns.extent(step)
  if extent.last_word < mask_words and step.body is :mask(mask) {
    return :inline_bitmap(mask << step.offset)
  }

  smallest_form(Program(edit patterns, step), extent)
}

// The other two sizes follow from the extent, so the program is only expanded into a bitmap or a
// list that's known to be no larger. A tie goes to the one that's simpler to scan.
fn smallest_form(take program: Program, extent: Extent) -> Code {
  require extent.count >= 1

  claim result.size() <= (old program).bytes.size
  claim result.size() <= bitmap.size_for(extent.last_word)
  claim result.size() <= offset_list.size_for(extent.count, extent.last_word)

  bitmap_size = bitmap.size_for(extent.last_word)
  list_size = offset_list.size_for(extent.count, extent.last_word)
  end = extent.last_word + 1

  if bitmap_size <= list_size and bitmap_size <= program.bytes.size {
    var marks = Bitmap.new(extent.last_word)
    program.scan(0, end, word => marks.mark(word))
    :bitmap(Frozen.of(marks))
  } else if list_size <= program.bytes.size {
    var list = OffsetList.new(extent.count, extent.last_word), filled = 0
    program.scan(0, end, word => {
      list.set(filled, word)
      filled += 1
    })

    if filled != extent.count { panic("an extent counts its pattern's references") }
    :list(Frozen.of(list))
  } else {
    :program(Frozen.of(program))
  }
}

pub fn Code.encoding(self) -> Encoding {
  match self {
    :inline_bitmap(_) => :inline_bitmap
    :bitmap(_) => :bitmap
    :list(_) => :list
    :program(_) => :program
  }
}

// Returns the number of bytes that are stored outside the Code itself.
pub fn Code.size(self) -> Int {
  match self {
    :inline_bitmap(_) => 0
    :bitmap(marks) => marks.bytes.size
    :list(list) => list.bytes.size
    :program(program) => program.bytes.size
  }
}

// Visits the words in from..to, in order.
pub inline fn Code.scan<E>(self, from: Int, to: Int, visit: fn(Int) fails E) fails E {
  require from >= 0, to >= 0

  match self {
    :inline_bitmap(mask) => bits.scan_mask(mask, 0, from, to, visit)
    :bitmap(marks) => marks.scan(from, to, visit)
    :list(list) => list.scan(from, to, visit)
    :program(program) => program.scan(from, to, visit)
  }
}
