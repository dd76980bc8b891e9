// Unpacks masks into batches, as visits.stet describes them.

import ./bits { Shift, mask_words }
import ./trails { Kept, Noted, Trail }
import ./visits { batch_word, byte_batches }

const capacity = 384

// A batch covers at most this many words, so that its offsets fit in a u32 with room to spare.
const reach = (1 << 31) / batch_word

// With a longer stride, a batch holds too few copies for replaying it to pay.
pub const longest_replayed_stride = reach / 16

type Start = u32 where it < reach * batch_word

// The references in one copy of a run's body.
pub type Batch { count: Int, offsets: [u32; capacity] }

pub data NoRoom {}

pub inline fn Batch.new() -> Batch { Batch { count: 0, offsets: [0; capacity] } }

// Adds the words that a mask marks, if its lowest bit stands for the word `start`.
pub inline fn Batch.add(edit self, mask: u64, start: Int) fails NoRoom {
  if start >= reach or @count > capacity - mask_words { fail NoRoom {} }
  @count += unpack(mask, Start(start * batch_word), edit @offsets[@count..@count + mask_words])
}

// Visits `copies` copies of the batch, `stride` words apart, from the word `start`.
pub inline fn Batch.replay<E>(
  edit self,
  start: Int,
  copies: Int,
  stride: Int,
  shift: Shift,
  edit trail: any Trail,
  visit: fn(Noted) fails E,
) fails E {
  // Doubling leaves a size that an unrolled loop takes with nothing left over.
  copy_size = @count
  var held = 1
  while 2 * held <= copies and 2 * @count <= capacity and held * stride <= reach / 2 {
    append_moved(@offsets[..@count], u32(held * stride * batch_word), edit @offsets[@count..])
    @count *= 2
    held *= 2
  }

  for done in 0..copies by held {
    offsets = @offsets[..min(held, copies - done) * copy_size]
    visits.batch(
      offsets,
      offset => offset,
      proof_only([]),
      start + done * stride,
      shift,
      edit trail,
      visit,
    )
  }
}

inline fn append_moved(offsets: [u32], distance: u32, edit moved: [u32]) {
  require offsets.size <= moved.size

  for index, offset in offsets { moved[index] = offset + distance }
}

// Writes a mask's batch, with `first` as its lowest bit's offset, and returns its size. The rest of
// `offsets` may be overwritten.
inline fn unpack(mask: u64, first: Start, edit offsets: [u32]) -> Int {
  require offsets.size == mask_words

  var count = unpack_byte(u8.wrap(mask), first, 0, edit offsets[..8])
  if mask < 256 { return count }
  for index in 1..8 {
    count += unpack_byte(
      u8.wrap(mask >> (8 * index)),
      first,
      u8(index),
      edit offsets[count..count + 8],
    )
  }

  count
}

inline fn unpack_byte(byte: u8, first: Start, index: u8, edit offsets: [u32]) -> Int {
  require offsets.size == 8

  claim 0 <= result <= 8

  var row = [u32(first); 8]
  for lane in 0..8 {
    row[lane] = u32(first) + (u32(byte_batches[byte][lane]) | (u32(index) * 8 * batch_word))
  }

  for lane in 0..8 { offsets[lane] = row[lane] }
  byte.count_ones()
}

// Unpacking a mask takes about as long as finding this many of its bits one by one.
const most_found_singly = 12

// Visits the words that a mask marks, if its lowest bit stands for the word `base`.
pub inline fn visit_mask<E>(
  mask: u64,
  base: Int,
  shift: Shift,
  edit trail: any Trail,
  visit: fn(Noted) fails E,
) fails E {
  if mask.count_ones() <= most_found_singly {
    return visits.mask(mask, base, shift, edit trail, visit)
  }

  visit_by_batch(mask, base, shift, edit trail, visit)
}

simd fn visit_by_batch<E>(
  mask: u64,
  base: Int,
  shift: Shift,
  edit trail: any Trail,
  visit: fn(Noted) fails E,
) fails E {
  var unpacked = [u32(0); mask_words]
  count = unpack(mask, 0, edit unpacked)
  visits.batch(unpacked[..count], offset => offset, proof_only([]), base, shift, edit trail, visit)
}

// Returns the offsets of the words that a mask marks, if its lowest bit stands for the word `base`.
pub inline fn listed(mask: u64, base: Int, shift: Shift) -> List<Int> {
  count = mask.count_ones()
  if count > most_found_singly and shift == 3 and base < reach {
    return listed_by_batch(mask, Start(base * batch_word))
  }

  var offsets = Kept {}
  offsets.list.reserve_exact(count)
  visits.mask(mask, base, shift, edit offsets, _ => {})
  offsets.list
}

simd fn listed_by_batch(mask: u64, first: Start) -> List<Int> {
  var unpacked = [u32(0); mask_words]
  count = unpack(mask, first, edit unpacked)

  // Copying a few too many saves a loop for the remainder, whose length is hard to predict.
  var offsets = unpacked[..count.round_up(16)].map(offset => Int(offset))
  offsets.truncate(count)
  offsets
}
