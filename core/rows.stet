// Steps that skip and repeat, and the packed form that both programs and registries keep them in. A
// packed routine is:
//
//   2 bytes   the widths in bytes of a row's four numbers, as four bits each, lowest first
//   a varint  how many rows it has
//   the rows  one for each step, in order
//
// A row has four little-endian numbers:
//
//   skip      the words from the routine's start to the step's first reference
//   repeats   how many copies of the body follow the first
//   stride    the words from one copy to the next
//   body      a mask, which is always odd, or an even number that stands for an earlier routine
//
// A routine's rows are all one size, and every skip counts from its start. So a scan finds its
// first row by binary search and its first copy by division, without running what comes before.

import leb128
import ./bits { Width }

// Skips to `offset`, and then repeats the body `count` times, `stride` words apart. Each copy ends
// before the next one begins. The stride of a single copy is 0. A body always begins with a
// reference, so that padding can't make two equal patterns look different.
pub data Step { offset: Int, count: Int = 1, stride: Int = 0, body: u64 }

pub fn Step.moved(self, distance: Int) -> Step { Step { ..self, offset: @offset + distance } }

pub inline fn is_mask(body: u64) -> Bool { body & 1 == 1 }

pub inline fn Step.is_one_mask(self) -> Bool { (@count == 1) & is_mask(@body) }

pub data Row { skip: Int, repeats: Int, stride: Int, body: u64 }

// Returns the number of the last copy that begins by this word of the row, or else 0.
pub inline fn Row.copy_at(self, word: Int) -> Int {
  if word <= 0 { return 0 }
  if word >= @repeats * @stride { @repeats } else { word / @stride }
}

type Widths { skip: Width, repeats: Width, stride: Width, body: Width }

// Appends a routine whose skips count from the word `origin`.
pub fn append(edit bytes: List<u8>, steps: [Step], origin: Int) {
  widths = widths_for(steps, origin)
  row_size = widths.skip + widths.repeats + widths.stride + widths.body
  bytes.reserve(2 + leb128.max_size + steps.size * row_size + 8)
  bytes.extend([u8(widths.skip + 16 * widths.repeats), u8(widths.stride + 16 * widths.body)])
  leb128.put(edit bytes, u64(steps.size))

  var at = bytes.size
  bytes.grow_by(steps.size * row_size + 8, 0)
  for step in steps {
    bits.write(edit bytes, edit at, u64(step.offset - origin), widths.skip)
    bits.write(edit bytes, edit at, u64(step.count - 1), widths.repeats)
    bits.write(edit bytes, edit at, u64(step.stride), widths.stride)
    bits.write(edit bytes, edit at, step.body, widths.body)
  }

  bytes.truncate(at)
}

fn widths_for(steps: [Step], origin: Int) -> Widths {
  // A body takes at least a byte, so that every read starts inside the routine.
  var skips = 0, repeats = 0, strides = 0, bodies = u64(1)
  for step in steps {
    skips |= step.offset - origin
    repeats |= step.count - 1
    strides |= step.stride
    bodies |= step.body
  }

  Widths {
    skip: bits.width_of(u64(skips)),
    repeats: bits.width_of(u64(repeats)),
    stride: bits.width_of(u64(strides)),
    body: bits.width_of(bodies),
  }
}

pub type Routine { widths: Widths, row_size: u8, pub readonly row_count: Size, rows: [u8] }

pub inline fn Routine.at(bytes: [u8], address: Int) -> Routine {
  (low, high) = (Int(bytes[address]), Int(bytes[address + 1]))
  widths = Widths { skip: low % 16, repeats: low / 16, stride: high % 16, body: high / 16 }
  row_size = widths.skip + widths.repeats + widths.stride + widths.body
  var at = address + 2
  row_count = Int(leb128.read(bytes, edit at) else panic("a routine has a whole header"))
  Routine { widths, row_size: u8(row_size), row_count, rows: bytes[at..] }
}

pub inline fn Routine.row(self, index: Size) -> Row {
  skip_at = index * @row_size
  repeats_at = skip_at + @widths.skip
  stride_at = repeats_at + @widths.repeats
  Row {
    skip: Int(bits.read(@rows, skip_at, @widths.skip)),
    repeats: Int(bits.read(@rows, repeats_at, @widths.repeats)),
    stride: Int(bits.read(@rows, stride_at, @widths.stride)),
    body: bits.read(@rows, stride_at + @widths.stride, @widths.body),
  }
}

// Finds the first row that may reach this far into the routine, which is the last to begin earlier.
pub inline fn Routine.first_row(self, word: Int) -> Int {
  if @row_count == 1 or word <= 0 { return 0 }
  max(bits.search(@rows, @row_count, @row_size, @widths.skip, u64(word)) - 1, 0)
}

pub inline fn Routine.step(self, index: Int) -> Step {
  row = @row(index)
  Step { offset: row.skip, count: row.repeats + 1, stride: row.stride, body: row.body }
}
