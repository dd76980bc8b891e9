// Unpacks masks into batches, as visits.stet describes them.

import ./bits { Shift, mask_words }
import ./positions { between, marked, repeated, scaled, shifted }
import ./trails { Kept, MaskTrail, Noted, Trail }
import ./visits { batch_shift, batch_word, byte_batches, has_gained, is_batch }

// The most references that a repeated body can have and still be replayed. It's tuned apart from
// bitmap.stet's `unpack_capacity`, and the two needn't agree.
pub const replay_capacity = 384

// A batch covers at most this many words, so that its offsets fit in a u32 with room to spare.
const reach = (1 << 31) / batch_word

// With a longer stride, a batch holds too few copies for replaying it to pay.
pub const longest_replayed_stride = reach / 16

type Start = u32 where it < reach * batch_word

// The references in one copy of a repeated body.
pub type Batch { count: Int, offsets: [u32; replay_capacity], held_words: ProofOnly<List<Int>> }
  claim 0 <= @count <= replay_capacity and is_batch(@offsets[..@count], @held_words, 0)

pub data NoRoom {}

pub inline fn Batch.new() -> Batch {
  Batch { count: 0, offsets: [0; replay_capacity], held_words: proof_only([]) }
}

pub Batch is MaskTrail {
  spec fn words(self) -> [Int] { @held_words }

  inline fn add(edit self, mask: u64, start: Int) fails NoRoom {
    if start >= reach or @count > replay_capacity - mask_words { fail NoRoom {} }
    @count += unpack(mask, Start(start * batch_word), edit @offsets[@count..@count + mask_words])
    @held_words = proof_only(@held_words + shifted(marked(mask), start))
  }
}

// A scan with a shift of 0 fills a batch with its words, which have to fit.
pub Batch is Trail {
  spec fn offsets(self) -> [Int] { @held_words }

  inline fn note(edit self, offset: Int) {
    @offsets[@count] = u32(offset * batch_word)
    @count += 1
    @held_words = proof_only(@held_words + [offset])
  }
}

// Visits `copies` copies of the batch, `stride` words apart, from the word `start`.
pub inline fn Batch.replay<E>(
  edit self,
  start: Int,
  copies: Int,
  stride: Int,
  shift: Shift,
  edit trail: any Trail,
  visit: fn(Noted) fails E,
) fails E {
  spec body = (old self).words()

  proved require copies >= 0
  claim if succeeds {
    has_gained(trail.offsets(), (old trail).offsets(), repeated(body, start, copies, stride), shift)
  }

  // Doubling leaves a size that an unrolled loop takes with nothing left over.
  copy_size = @count
  var held = 1
  while 2 * held <= copies and 2 * @count <= replay_capacity and held * stride <= reach / 2 {
    invariant held >= 1 and @held_words == repeated(body, 0, held, stride)

    @double(held * stride)
    proof positions.repeated_shifted(body, 0, held, stride, held * stride)
    proof positions.repeated_split(body, 0, held, held, stride)
    held *= 2
  }

  var done = 0
  while done < copies {
    invariant has_gained(
      trail.offsets(),
      (old trail).offsets(),
      repeated(body, start, done, stride),
      shift,
    )

    (more, base) = (min(held, copies - done), start + done * stride)
    spec words = repeated(body, 0, more, stride)
    proof positions.repeated_prefix(body, more, held, stride)
    visits.batch(
      @offsets[..more * copy_size],
      offset => offset,
      proof_only(words),
      base,
      shift,
      edit trail,
      visit,
    )
    proof {
      positions.repeated_shifted(body, 0, more, stride, base)
      positions.repeated_split(body, start, done, more, stride)
    }

    done += more
  }
}

// Adds a second copy of all that the batch has, `distance` words further on.
inline fn Batch.double(edit self, distance: Int) {
  claim @held_words == old @held_words + shifted(old @held_words, distance)

  append_moved(@offsets[..@count], u32(distance * batch_word), edit @offsets[@count..])
  @count *= 2
  @held_words = proof_only(@held_words + shifted(@held_words, distance))
}

inline fn append_moved(offsets: [u32], distance: u32, edit moved: [u32]) {
  require offsets.size <= moved.size
  claim every index in 0..offsets.size { moved[index] == offsets[index] + distance }

  for index, offset in offsets { moved[index] = offset + distance }
}

// Writes a mask's batch, with `first` as its lowest bit's offset, and returns its size. The rest of
// `offsets` may be overwritten.
inline fn unpack(mask: u64, first: Start, edit offsets: [u32]) -> Int {
  spec base = -Int(first / batch_word)

  require offsets.size == mask_words
  proved require first % batch_word == 0
  claim 0 <= result <= mask_words
  claim is_batch(offsets[..result], marked(mask), base)

  var count = unpack_byte(mask, 0, first, edit offsets[..8])
  if mask < 256 { return count }

  for index in 1..8 {
    // The batch has the bits of the bytes so far.
    invariant is_batch(offsets[..count], between(marked(mask), 0, 8 * index), base)

    added = unpack_byte(mask, index, first, edit offsets[count..count + 8])
    proof visits.one_more_byte(offsets, count, added, marked(mask), base, 0, 8 * index)
    count += added
  }

  proof positions.between_all(marked(mask), 0, mask_words)
  count
}

inline fn unpack_byte(mask: u64, index: Int, first: Start, edit offsets: [u32]) -> Int {
  require offsets.size == 8, 0 <= index < 8
  proved require first % batch_word == 0
  claim 0 <= result <= 8
  claim is_batch(
    offsets[..result],
    between(marked(mask), 8 * index, 8 * index + 8),
    -Int(first / batch_word),
  )

  byte = u8.wrap(mask >> (8 * index))
  proof visits.byte_batch(byte)
  proof visits.byte_of_mask(mask, index)
  var row = [u32(first); 8]
  for lane in 0..8 {
    row[lane] = u32(first) + (u32(byte_batches[byte][lane]) | (u32(index) * 8 * batch_word))
  }

  prove every lane in 0..8 {
    row[lane] == Int(first) + Int(byte_batches[byte][lane]) + index * 8 * batch_word
  }

  for lane in 0..8 { offsets[lane] = row[lane] }
  byte.count_ones()
}

// Unpacking a mask takes about as long as finding this many of its bits one by one.
const most_found_singly = 12

// Visits the words that a mask marks, if its lowest bit stands for the word `base`.
pub inline fn visit_mask<E>(
  mask: u64,
  base: Int,
  shift: Shift,
  edit trail: any Trail,
  visit: fn(Noted) fails E,
) fails E {
  claim if succeeds {
    has_gained(trail.offsets(), (old trail).offsets(), shifted(marked(mask), base), shift)
  }

  if mask.count_ones() <= most_found_singly {
    return visits.mask(mask, base, shift, edit trail, visit)
  }

  visit_by_batch(mask, base, shift, edit trail, visit)
}

simd fn visit_by_batch<E>(
  mask: u64,
  base: Int,
  shift: Shift,
  edit trail: any Trail,
  visit: fn(Noted) fails E,
) fails E {
  claim if succeeds {
    has_gained(trail.offsets(), (old trail).offsets(), shifted(marked(mask), base), shift)
  }

  var unpacked = [u32(0); mask_words]
  count = unpack(mask, 0, edit unpacked)
  visits.batch(
    unpacked[..count],
    offset => offset,
    proof_only(marked(mask)),
    base,
    shift,
    edit trail,
    visit,
  )
}

// Returns the offsets of the words that a mask marks, if its lowest bit stands for the word `base`.
pub inline fn listed(mask: u64, base: Int, shift: Shift) -> List<Int> {
  claim result == scaled(shifted(marked(mask), base), 1 << shift)

  count = mask.count_ones()
  if count > most_found_singly and shift == batch_shift and base < reach {
    return listed_by_batch(mask, Start(base * batch_word))
  }

  var offsets = Kept {}
  offsets.list.reserve_exact(count)
  visits.mask(mask, base, shift, edit offsets, _ => {})
  offsets.list
}

simd fn listed_by_batch(mask: u64, first: Start) -> List<Int> {
  proved require first % batch_word == 0
  claim result == scaled(shifted(marked(mask), first / batch_word), batch_word)

  var unpacked = [u32(0); mask_words]
  count = unpack(mask, first, edit unpacked)

  // Copying a few too many saves a loop for the remainder, whose length is hard to predict.
  var offsets = unpacked[..count.round_up(16)].map(offset => Int(offset))
  offsets.truncate(count)
  offsets
}
