// Holds each of a registry's routines once. There's one for nearly every large record, so they're
// packed end to end, each after a note of 8 bytes and two varints that give its extent.

import leb128
import ./bits
import ./rows { Routine, Step }

// How many references there are, and which word has the last.
pub data Extent { count: Int, last_word: Int }

// The bytes end with the next routine's note, which pads the last row for reading.
const note_size = 8

// `slots` is a hash table with linear probing. A slot is 0 if it's empty, and otherwise has a
// routine's address above a byte of its hash, which is never 0.
pub type Routines { bytes: List<u8>, slots: List<u64>, pub readonly count: Int }

pub fn Routines.new() -> Routines {
  Routines { bytes: List.filled(note_size, u8(0)), slots: List.filled(8, u64(0)), count: 0 }
}

// Returns the address of the routine that has these steps, counted from the first one's offset.
pub fn Routines.add(edit self, steps: [Step], extent: Extent) -> Int {
  if 4 * @count >= 3 * @slots.size { @grow() }

  // It's written as if it were new, which gives the bytes to look for.
  start = @bytes.size
  leb128.put(edit @bytes, u64(extent.count))
  leb128.put(edit @bytes, u64(extent.last_word))
  rows.append(edit @bytes, steps, steps[0].offset)

  address = find_or_insert(edit @slots, @bytes, start, @bytes.size)
  if address == start {
    @count += 1
    @bytes.put_le64(0)
  } else {
    @bytes.truncate(start)
  }

  address
}

// A note is 0 until it's set, and plays no part in comparing routines.
pub fn Routines.note(self, address: Int) -> u64 { @bytes.load_le64(address - note_size) }

pub fn Routines.set_note(edit self, address: Int, note: u64) {
  @bytes.store_le64(address - note_size, note)
}

pub fn Routines.extent(self, address: Int) -> Extent {
  var at = address
  read_extent(@bytes, edit at)
}

pub fn Routines.steps(self, address: Int) -> List<Step> {
  routine = routine_at(@bytes, address)
  List.filled_by(routine.row_count, index => routine.step(index))
}

// Returns a routine's step, if it has just one.
pub fn Routines.only_step(self, address: Int) -> Step? {
  routine = routine_at(@bytes, address)
  if routine.row_count == 1 { routine.step(0) } else { none }
}

pub inline fn Routines.prefetch(self, address: Int) {
  @bytes.prefetch(address)
  @bytes.prefetch(address + 32)
}

inline fn read_extent(bytes: [u8], edit at: Int) -> Extent {
  count = leb128.read(bytes, edit at) else panic("a routine has a count")
  last_word = leb128.read(bytes, edit at) else panic("a routine has a last word")
  Extent { count: Int(count), last_word: Int(last_word) }
}

inline fn routine_at(bytes: [u8], address: Int) -> Routine {
  var at = address
  _ = read_extent(bytes, edit at)
  Routine.at(bytes, at)
}

fn Routines.grow(edit self) {
  @slots = List.filled(2 * @slots.size, u64(0))
  var address = note_size
  for _ in 0..@count {
    end = @bytes.size - routine_at(@bytes, address).bytes_after()
    _ = find_or_insert(edit @slots, @bytes, address, end)
    address = end + note_size
  }
}

// Returns the address of the first routine that's the same as the one at start..end. A routine's
// header gives its length, so one can't be a prefix of another.
fn find_or_insert(edit slots: [u64], bytes: [u8], start: Int, end: Int) -> Int {
  sought = bytes[start..end]
  hash = hash_of(sought)
  (home, tag) = (Int(hash >> 8), max(hash & 255, 1))
  for probe in 0..slots.size {
    edit slot = slots[(home + probe) & (slots.size - 1)]
    if slot == 0 {
      slot = (u64(start) << 8) | tag
      return start
    }

    if slot & 255 == tag and bytes[Int(slot >> 8)..].starts_with(sought) { return Int(slot >> 8) }
  }

  panic("the table is never full")
}

fn hash_of(bytes: [u8]) -> u64 {
  whole = bytes.size - bytes.size % 8
  var hash = u64(bytes.size)
  for at in 0..whole by 8 { hash = mixed(hash ^ bytes.load_le64(at)) }
  mixed(hash ^ bytes[whole..].load_le64_padded())
}

inline fn mixed(number: u64) -> u64 {
  (number *% bits.golden_ratio) ^ number.mul_high(bits.golden_ratio)
}
