// The program encoding. A program is a series of routines, each stored once, and it starts at the
// last one. A routine is:
//
//   2 bytes   the widths in bytes of a row's four numbers, as four bits each, lowest first
//   a varint  how many rows it has
//   the rows  one for each step, in order
//
// A row has four little-endian numbers:
//
//   skip      the words from the routine's start to the step's first reference
//   repeats   how many copies of the body follow the first
//   stride    the words from one copy to the next
//   body      a mask, which is always odd, or twice the address of an earlier routine
//
// A routine's rows are all one size, and every skip counts from its start. So a scan finds its
// first row by binary search and its first copy by division, without running what comes before.

import leb128
import ./bits { Width }
import ./patterns { Body, Patterns, RoutineId, Step }

pub type Program { pub readonly bytes: List<u8>, entry: Int }

type Widths { skip: Width, repeats: Width, stride: Width, body: Width }

// Compiles the program for a step. No array is expanded.
pub fn Program.new(edit patterns: Patterns, step: Step) -> Program {
  var writer = Writer {}
  steps = patterns.regrouped(step)
  entry = writer.write_routine(patterns, steps)
  Program { bytes: take writer.bytes, entry }
}

type Writer { bytes: List<u8> = [], addresses: Map<RoutineId, Int> = Map() }

// Writes a routine after any that it calls, and returns its address.
fn Writer.write_routine(edit self, patterns: Patterns, steps: [Step]) -> Int {
  bodies = steps.map(step => @body_number(patterns, step.body))
  widths = Widths {
    skip: widest(steps.map(step => u64(step.offset))),
    repeats: widest(steps.map(step => u64(step.count - 1))),
    stride: widest(steps.map(step => u64(step.stride))),
    body: max(widest(bodies), 1),  // Every read then starts inside the program.
  }

  address = @bytes.size
  @bytes.extend([u8(widths.skip + 16 * widths.repeats), u8(widths.stride + 16 * widths.body)])
  leb128.put(edit @bytes, u64(steps.size))
  for index, step in steps {
    bits.append(edit @bytes, u64(step.offset), widths.skip)
    bits.append(edit @bytes, u64(step.count - 1), widths.repeats)
    bits.append(edit @bytes, u64(step.stride), widths.stride)
    bits.append(edit @bytes, bodies[index], widths.body)
  }

  address
}

fn Writer.body_number(edit self, patterns: Patterns, body: Body) -> u64 {
  match body {
    :mask(mask) => mask
    :routine(routine) => {
      if not @addresses.has(routine) {
        address = @write_routine(patterns, patterns.flattened(patterns.steps(routine)))
        @addresses[routine] = address
      }

      2 * u64(@addresses[routine])
    }
  }
}

fn widest(numbers: [u64]) -> Width { bits.width_of(numbers.max() else 0) }

// Visits the program's words in from..to, in order.
pub fn Program.scan<E>(self, from: Int, to: Int, visit: fn(Int) fails E) fails E {
  require from >= 0, to >= 0

  scan_routine(@bytes, @entry, 0, from, to, visit)
}

// Runs the routine at `address` as if it began at the word `base`.
fn scan_routine<E>(bytes: [u8], address: Int, base: Int, from: Int, to: Int, visit: fn(Int) fails E)
    fails E {
  (low, high) = (Int(bytes[address]), Int(bytes[address + 1]))
  widths = Widths { skip: low % 16, repeats: low / 16, stride: high % 16, body: high / 16 }
  var at = address + 2
  row_count = Int(leb128.read(bytes, edit at) else panic("a routine has a whole header"))
  rows = bytes[at..]

  stride_at = widths.skip + widths.repeats
  body_at = stride_at + widths.stride
  row_size = body_at + widths.body

  // The last row that begins before the range may reach into it.
  first_row = if from > base {
    max(bits.search(rows, row_count, row_size, widths.skip, from - base) - 1, 0)
  } else {
    0
  }

  for index in first_row..row_count {
    row = index * row_size
    start = base + Int(bits.read(rows, row, widths.skip))
    repeats = Int(bits.read(rows, row + widths.skip, widths.repeats))
    stride = Int(bits.read(rows, row + stride_at, widths.stride))
    body = bits.read(rows, row + body_at, widths.body)

    first_copy = if from > start and repeats > 0 { (from - start) / stride } else { 0 }
    for number in first_copy..=repeats {
      word = start + number * stride
      if word >= to { return }
      if body & 1 == 1 {
        bits.scan_mask(body, word, from, to, visit)
      } else {
        scan_routine(bytes, Int(body / 2), word, from, to, visit)
      }
    }
  }
}
