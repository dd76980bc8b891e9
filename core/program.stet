// The program encoding. A program is a series of routines, each stored once, and it starts at the
// last one, whose address is the trailer. A routine is:
//
//   2 bytes   the widths in bytes of a row's four numbers, as four bits each, lowest first
//   a varint  how many rows it has
//   the rows  one for each step, in order
//
// A row has four little-endian numbers:
//
//   skip      the words from the routine's start to the step's first reference
//   repeats   how many copies of the body follow the first
//   stride    the words from one copy to the next
//   body      a mask, which is always odd, or twice the address of an earlier routine
//
// A routine's rows are all one size, and every skip counts from its start. So a scan finds its
// first row by binary search and its first copy by division, without running what comes before.

part running

import leb128
import ./bits { Encoded, Shift, Width, mask_words }
import ./patterns { Body, Patterns, RoutineId, Step }
import ./batches { Batch }

type Widths { skip: Width, repeats: Width, stride: Width, body: Width }

// Compiles the program for a step. No array is expanded.
pub fn encode(edit patterns: Patterns, step: Step) -> Encoded {
  var writer = Writer {}
  steps = patterns.regrouped(step)
  entry = writer.write_routine(patterns, steps)
  bits.with_trailer(take writer.bytes, entry)
}

type Writer { bytes: List<u8> = [], addresses: Map<RoutineId, Int> = Map() }

// Writes a routine after any that it calls, and returns its address.
fn Writer.write_routine(edit self, patterns: Patterns, steps: [Step]) -> Int {
  // allow(may-not-terminate): calls nest fewer than 64 deep, as Patterns.flattened explains.
  bodies = steps.map(step => @body_number(patterns, step.body))
  widths = Widths {
    skip: widest(steps.map(step => u64(step.offset))),
    repeats: widest(steps.map(step => u64(step.count - 1))),
    stride: widest(steps.map(step => u64(step.stride))),
    body: max(widest(bodies), 1),  // Every read then starts inside the program.
  }

  address = @bytes.size
  @bytes.extend([u8(widths.skip + 16 * widths.repeats), u8(widths.stride + 16 * widths.body)])
  leb128.put(edit @bytes, u64(steps.size))
  for index, step in steps {
    bits.append(edit @bytes, u64(step.offset), widths.skip)
    bits.append(edit @bytes, u64(step.count - 1), widths.repeats)
    bits.append(edit @bytes, u64(step.stride), widths.stride)
    bits.append(edit @bytes, bodies[index], widths.body)
  }

  address
}

fn Writer.body_number(edit self, patterns: Patterns, body: Body) -> u64 {
  match body {
    :mask(mask) => mask
    :routine(routine) => {
      if not @addresses.has(routine) {
        address = @write_routine(patterns, patterns.flattened(patterns.steps(routine)))
        @addresses[routine] = address
      }

      2 * u64(@addresses[routine])
    }
  }
}

fn widest(numbers: [u64]) -> Width { bits.width_of(numbers.max() else 0) }

type Row { skip: Int, repeats: Int, stride: Int, body: u64 }

type Routine { widths: Widths, row_size: Int, row_count: Int, rows: [u8] }

inline fn Routine.at(bytes: [u8], address: Int) -> Routine {
  (low, high) = (Int(bytes[address]), Int(bytes[address + 1]))
  widths = Widths { skip: low % 16, repeats: low / 16, stride: high % 16, body: high / 16 }
  row_size = widths.skip + widths.repeats + widths.stride + widths.body
  var at = address + 2
  row_count = Int(leb128.read(bytes, edit at) else panic("a routine has a whole header"))
  Routine { widths, row_size, row_count, rows: bytes[at..] }
}

inline fn Routine.row(self, index: Int) -> Row {
  skip_at = index * @row_size
  repeats_at = skip_at + @widths.skip
  stride_at = repeats_at + @widths.repeats
  Row {
    skip: Int(bits.read(@rows, skip_at, @widths.skip)),
    repeats: Int(bits.read(@rows, repeats_at, @widths.repeats)),
    stride: Int(bits.read(@rows, stride_at, @widths.stride)),
    body: bits.read(@rows, stride_at + @widths.stride, @widths.body),
  }
}

// Finds the first row that may reach this far into the routine, which is the last to begin earlier.
inline fn Routine.first_row(self, word: Int) -> Int {
  if word <= 0 { return 0 }
  max(bits.search(@rows, @row_count, @row_size, @widths.skip, u64(word)) - 1, 0)
}
