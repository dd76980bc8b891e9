// Steps that skip and repeat, and the packed form that both programs and registries keep them in. A
// packed routine is:
//
//   2 bytes   the widths in bytes of a row's four numbers, as four bits each, lowest first
//   a varint  how many rows it has
//   the rows  one for each step, in order
//
// A row is a packed Step, as four little-endian numbers:
//
//   offset    the words from the routine's start to the step's first reference
//   repeats   its count less 1, so that a routine of single copies needs no bytes for it
//   stride    the words from one copy to the next
//   body      a mask, which is always odd, or an even number that stands for an earlier routine
//
// A routine's rows are all one size, and every offset counts from its start. So a scan finds its
// first row by binary search and its first copy by division, without reading what comes before.

part proofs/rows

import leb128
import ./bits { Width, number_at }

// Skips to `offset`, and then repeats the body `count` times, `stride` words apart. Each copy ends
// before the next one begins. The stride of a single copy is 0. A body always begins with a
// reference, so that padding can't make two equal patterns look different.
//
// A step whose count is over 1 is a "repeated step". A "run" only ever means references that are in
// consecutive words.
pub data Step { offset: Int, count: Int = 1, stride: Int = 0, body: u64 }

pub fn Step.moved(self, distance: Int) -> Step { Step { ..self, offset: @offset + distance } }

pub spec fn Step.is_copy_of(self, other: Step, distance: Int) -> Bool {
  @offset == other.offset + distance and self == Step { ..other, offset: @offset }
}

pub inline fn is_mask(body: u64) -> Bool { body & 1 == 1 }

pub inline fn Step.is_one_mask(self) -> Bool { (@count == 1) & is_mask(@body) }

pub spec fn are_in_order(steps: [Step]) -> Bool {
  every later in 0..steps.size {
    every earlier in 0..later { steps[earlier].offset < steps[later].offset }
  }
}

// Of `count` copies that are `stride` words apart, returns the number of the last that begins by
// this word, or else 0.
pub inline fn copy_at(word: Int, count: Int, stride: Int) -> Int {
  claim if count >= 1 and stride >= 0 {
    0 <= result < count
      and (result == 0 or result * stride <= word)
      and (result == count - 1 or word < max((result + 1) * stride, 1))
  }

  if word <= 0 { return 0 }
  if word >= (count - 1) * stride { count - 1 } else { word / stride }
}

// The word counts from the step's first copy.
pub inline fn Step.copy_at(self, word: Int) -> Int { copy_at(word, @count, @stride) }

type Widths { offset: Width, repeats: Width, stride: Width, body: Width }

spec fn Widths.total(self) -> Int { @offset + @repeats + @stride + @body }

// Whether the bytes begin with a routine that has these steps.
pub spec fn packs(bytes: [u8], steps: [Step]) -> Bool {
  opaque

  count = leb128.encoding(steps.size)
  steps.size <= u64.max_value()
    and 2 + count.size <= bytes.size
    and bytes[2..][..count.size] == count
    and widths_in(bytes) is some(widths)
    and are_rows(bytes[2 + count.size..], widths, steps)
}

// The steps of the routine that the bytes begin with, or none if they don't begin with a whole one.
pub spec fn steps_in(bytes: [u8]) -> [Step] {
  opaque

  claim result.size == 0 or packs(bytes, result)

  if packs(bytes, unpacked(bytes)) { unpacked(bytes) } else { [] }
}

spec fn widths_in(bytes: [u8]) -> Widths? {
  if bytes.size < 2 { return none }
  (low, high) = (Int(bytes[0]), Int(bytes[1]))
  if max(max(low % 16, low / 16), max(high % 16, high / 16)) > 8 { return none }
  Widths { offset: low % 16, repeats: low / 16, stride: high % 16, body: high / 16 }
}

spec fn are_rows(bytes: [u8], widths: Widths, steps: [Step]) -> Bool {
  steps.size * widths.total() <= bytes.size
    and every index in 0..steps.size { is_row(bytes, index * widths.total(), widths, steps[index]) }
}

spec fn is_row(bytes: [u8], at: Int, widths: Widths, step: Step) -> Bool {
  opaque

  number_at(bytes, at, widths.offset) == step.offset
    and number_at(bytes, at + widths.offset, widths.repeats) == step.count - 1
    and number_at(bytes, at + widths.offset + widths.repeats, widths.stride) == step.stride
    and number_at(bytes, at + widths.total() - widths.body, widths.body) == step.body
}

// The same steps, counted from the word `origin`.
pub spec fn counted_from(steps: [Step], origin: Int) -> [Step] {
  opaque

  require Int.min_value() <= origin <= Int.max_value()
  claim result.size == steps.size
  claim every index in 0..steps.size {
    result[index] == Step { ..steps[index], offset: steps[index].offset -% origin }
  }

  steps.map(step => Step { ..step, offset: step.offset -% origin })
}

// Appends a routine whose offsets count from the word `origin`.
pub fn append(edit bytes: List<u8>, steps: [Step], origin: Int) {
  claim (old bytes).is_prefix_of(bytes)
  claim packs(bytes[(old bytes).size..], counted_from(steps, origin))

  widths = widths_for(steps, origin)
  row_size = widths.offset + widths.repeats + widths.stride + widths.body
  bytes.reserve(2 + leb128.max_size + steps.size * row_size + 8)
  bytes.extend([u8(widths.offset + 16 * widths.repeats), u8(widths.stride + 16 * widths.body)])
  leb128.put(edit bytes, u64(steps.size))

  spec header = bytes
  spec written = counted_from(steps, origin)
  var at = bytes.size
  bytes.grow_by(steps.size * row_size + 8, 0)
  for done, step in steps {
    invariant at == header.size + done * widths.total() and header.size <= at <= bytes.size
    invariant header.is_prefix_of(bytes)

    // A row's spare bytes only overwrite what comes after it, so the rows so far are intact.
    invariant are_rows(bytes[header.size..], widths, written[..done])

    spec before = bytes
    write_row(edit bytes, edit at, Step { ..step, offset: step.offset - origin }, widths)
    proof one_more_row(before, bytes, header.size, widths, written, done)
  }

  proof same_rows(bytes[header.size..], bytes[header.size..at], widths, written)
  bytes.truncate(at)
}

inline fn write_row(edit bytes: [u8], edit at: Int, step: Step, widths: Widths) {
  claim at == old at + widths.total() and 0 <= old at and at <= bytes.size
  claim bytes[..old at] == (old bytes)[..old at]
  claim is_row(bytes, old at, widths, step)

  bits.write(edit bytes, edit at, u64(step.offset), widths.offset)
  bits.write(edit bytes, edit at, u64(step.count - 1), widths.repeats)
  bits.write(edit bytes, edit at, u64(step.stride), widths.stride)
  bits.write(edit bytes, edit at, step.body, widths.body)
}

fn widths_for(steps: [Step], origin: Int) -> Widths {
  // A body takes at least a byte, so that every read starts inside the routine.
  var offsets = 0, repeats = 0, strides = 0, bodies = u64(1)
  for step in steps {
    offsets |= step.offset - origin
    repeats |= step.count - 1
    strides |= step.stride
    bodies |= step.body
  }

  Widths {
    offset: bits.width_of(u64(offsets)),
    repeats: bits.width_of(u64(repeats)),
    stride: bits.width_of(u64(strides)),
    body: bits.width_of(bodies),
  }
}

pub type Routine {
  widths: Widths,
  row_size: u8,
  pub readonly row_count: Size,
  rows: [u8],
  pub readonly steps: ProofOnly<List<Step>>,
}
  claim @row_count == @steps.size and @row_size == @widths.total()
  claim are_rows(@rows, @widths, @steps)

pub inline fn Routine.at(bytes: [u8], address: Int) -> Routine {
  spec steps = steps_in(bytes[address..])

  proved require 0 <= address <= bytes.size and steps.size > 0
  claim result.steps == steps

  (low, high) = (Int(bytes[address]), Int(bytes[address + 1]))
  widths = Widths { offset: low % 16, repeats: low / 16, stride: high % 16, body: high / 16 }
  row_size = widths.offset + widths.repeats + widths.stride + widths.body
  var at = address + 2
  row_count = Int(leb128.read(bytes, edit at) else panic("a routine has a whole header"))
  Routine { widths, row_size: u8(row_size), row_count, rows: bytes[at..], steps: proof_only(steps) }
}

pub inline fn Routine.step(self, index: Size) -> Step {
  claim if index < @steps.size { result == @steps[index] }

  offset_at = index * @row_size
  repeats_at = offset_at + @widths.offset
  stride_at = repeats_at + @widths.repeats
  Step {
    offset: Int(bits.read(@rows, offset_at, @widths.offset)),
    count: Int(bits.read(@rows, repeats_at, @widths.repeats)) + 1,
    stride: Int(bits.read(@rows, stride_at, @widths.stride)),
    body: bits.read(@rows, stride_at + @widths.stride, @widths.body),
  }
}

// Finds the first row that may reach this far into the routine, which is the last to begin earlier.
pub inline fn Routine.first_row(self, word: Int) -> Int {
  claim 0 <= result <= max(@steps.size - 1, 0)
  claim if are_in_order(@steps) {
    (result == 0 or @steps[result].offset < word)
      and every later in result + 1..@steps.size { @steps[later].offset >= word }
  }

  if @row_count == 1 or word <= 0 { return 0 }
  spec offsets = bits.keys_of(@rows, @row_count, @row_size, @widths.offset)
  prove every index in 0..@steps.size { offsets[index] == @steps[index].offset }

  max(bits.search(@rows, @row_count, @row_size, @widths.offset, u64(word)) - 1, 0)
}
