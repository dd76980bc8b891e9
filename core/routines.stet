// Holds each of a registry's routines once. There's one for nearly every large record, so they're
// packed end to end.

import ./bits
import ./rows { Routine, Step }

// Routines are numbered in the order that they were added.
pub type RoutineId = Int where it >= 0

// How many references there are, and which word has the last.
pub data Extent { count: Int, last_word: Int }

pub spec fn Extent.describes(self, words: [Int]) -> Bool {
  words.size == @count and words.last() == @last_word
}

// `address` is where the routine's bytes begin. Its stamp is a hash of it and all those before it,
// which include any that it calls. Its note is 0 until it's set.
type Entry { address: Size, extent: Extent, stamp: u64, note: u64 }

// The bytes end with this many spare ones, so that the last row can be read eight at a time.
const padding = 8

// `slots` is a hash table with linear probing. A slot is 0 if it's empty, and otherwise has a
// routine's id above a byte of its hash, which is never 0.
pub type Routines {
  entries: List<Entry>,
  bytes: List<u8>,
  slots: List<u64>,
  pub readonly contents: ProofOnly<List<List<Step>>> = proof_only([]),
}
  // Each routine's bytes hold the steps that it was given.
  claim @entries.size == @contents.size and @bytes.size >= padding
  claim are_packed(@bytes[..@bytes.size - padding], @entries, @contents)

spec fn are_packed(bytes: [u8], entries: [Entry], contents: [List<Step>]) -> Bool {
  entries.size == contents.size and every id in 0..entries.size {
    contents[id].size > 0
      and entries[id].address <= bytes.size
      and rows.packs(bytes[entries[id].address..], contents[id])
  }
}

proof fn still_packed(bytes: [u8], longer: [u8], entries: [Entry], contents: [List<Step>]) {
  require are_packed(bytes, entries, contents), bytes.is_prefix_of(longer)
  claim are_packed(longer, entries, contents)

  prove every id in 0..entries.size { rows.packs(longer[entries[id].address..], contents[id]) } by {
    rows.still_packs(bytes[entries[id].address..], longer[entries[id].address..], contents[id])
  }
}

pub fn Routines.new() -> Routines {
  Routines { entries: [], bytes: List.filled(padding, u8(0)), slots: List.filled(8, u64(0)) }
}

pub fn Routines.count(self) -> Int { @entries.size }

// Whether these are the earlier routines as they were, and then any new ones.
pub spec fn Routines.extends(self, earlier: Routines) -> Bool {
  earlier.contents.is_prefix_of(@contents)
    and earlier.entries.is_prefix_of(@entries)
    and every id in earlier.entries.size..@entries.size { @entries[id].note == 0 }
}

// Returns the id of the routine that has these steps, counted from the first one's offset.
pub fn Routines.add(edit self, steps: [Step], extent: Extent) -> RoutineId {
  spec count = (old self).count()

  require not steps.is_empty()

  // However the hashes clash, the routine has these steps, and no other one changes.
  claim result <= count and @count() == max(count, result + 1)
  claim @contents[result] == rows.counted_from(steps, steps[0].offset)
  claim if result == count { @extent(result) == extent }
  claim @extends(old self)

  if 4 * @entries.size >= 3 * @slots.size { @grow() }

  // It's written as if it were new, which gives the bytes to look for.
  address = @bytes.size - padding
  @bytes.truncate(address)
  spec earlier = @bytes
  spec added = rows.counted_from(steps, steps[0].offset)
  rows.append(edit @bytes, steps, steps[0].offset)
  proof still_packed(earlier, @bytes, @entries, @contents)

  sought = @bytes[address..]
  hash = hash_of(sought)
  id = find_or_insert(edit @slots, hash, @entries.size, other => {
    // A routine's header gives its length, so one can't be a prefix of another.
    @bytes[@entries[other].address..].starts_with(sought)
  })

  if id == @entries.size {
    stamp = mixed(hash +% (@entries.last()?.stamp else 0))
    @entries.push(Entry { address, extent, stamp, note: 0 })
    @contents = proof_only(@contents + [added])
  } else {
    proof rows.still_packs(@bytes[address..], @bytes[@entries[id].address..], added)
    proof rows.reads_back(@bytes[@entries[id].address..], added)
    proof rows.reads_back(@bytes[@entries[id].address..], @contents[id])
    @bytes.truncate(address)
  }

  @bytes.put_le64(0)
  id
}

pub fn Routines.stamp(self, id: RoutineId) -> u64 { @entries[id].stamp }

pub fn Routines.note(self, id: RoutineId) -> u64 { @entries[id].note }

pub fn Routines.set_note(edit self, id: RoutineId, note: u64) { @entries[id].note = note }

pub fn Routines.extent(self, id: RoutineId) -> Extent { @entries[id].extent }

pub fn Routines.steps(self, id: RoutineId) -> List<Step> {
  claim id < @count() and result == @contents[id]

  routine = @routine(id)
  List.filled_by(routine.row_count, index => routine.step(index))
}

// Returns a routine's step, if it has just one.
pub fn Routines.only_step(self, id: RoutineId) -> Step? {
  claim if result is some(step) { id < @count() and @contents[id] == [step] }

  routine = @routine(id)
  if routine.row_count == 1 { routine.step(0) } else { none }
}

inline fn Routines.routine(self, id: RoutineId) -> Routine {
  claim id < @count() and result.steps == @contents[id]

  address = @entries[id].address
  proof still_packed(@bytes[..@bytes.size - padding], @bytes, @entries, @contents)
  proof rows.reads_back(@bytes[address..], @contents[id])
  Routine.at(@bytes, address)
}

pub inline fn Routines.prefetch(self, id: Int) { @entries.prefetch(id) }

pub inline fn Routines.prefetch_steps(self, id: RoutineId) {
  address = @entries[id].address
  @bytes.prefetch(address)
  @bytes.prefetch(address + 32)
}

fn Routines.grow(edit self) {
  @slots = List.filled(2 * @slots.size, u64(0))
  for id, entry in @entries {
    end = @entries.get(id + 1)?.address else (@bytes.size - padding)
    _ = find_or_insert(edit @slots, hash_of(@bytes[entry.address..end]), id, _ => false)
  }
}

// Returns the first routine with this hash that `is_same` accepts. If there's none, it inserts
// `new_id` and returns that.
inline fn find_or_insert(
  edit slots: [u64],
  hash: u64,
  new_id: RoutineId,
  is_same: fn(RoutineId) -> Bool,
) -> RoutineId {
  (home, tag) = (Int(hash >> 8), max(hash & 255, 1))
  for probe in 0..slots.size {
    edit slot = slots[(home + probe) & (slots.size - 1)]
    if slot == 0 {
      slot = (u64(new_id) << 8) | tag
      return new_id
    }

    if slot & 255 == tag and is_same(Int(slot >> 8)) { return Int(slot >> 8) }
  }

  panic("the table is never full")
}

fn hash_of(bytes: [u8]) -> u64 {
  whole = bytes.size - bytes.size % 8
  var hash = mixed(u64(bytes.size))
  for at in 0..whole by 8 { hash = mixed(hash ^ bytes.load_le64(at)) }
  mixed(hash ^ bytes[whole..].load_le64_padded())
}

pub inline fn mixed(number: u64) -> u64 {
  (number *% bits.golden_ratio) ^ number.mul_high(bits.golden_ratio)
}
