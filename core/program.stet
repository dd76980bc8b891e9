// The program encoding. A program is a series of routines as rows.stet packs them, each stored
// once. It starts at the last one, whose address is the trailer. A row that calls a routine has
// twice that one's address as its body.

part program_scans, proofs/program

import ./batches { Batch }
import ./bits { Encoded, Shift, Stored, mask_words }
import ./libraries { Library }
import ./patterns { Patterns, Uses }
import ./positions { between, is_ascending, lie_in, marked, repeated, scaled, shifted, shows }
import ./rows { Routine, Step, is_mask }
import ./trails { MaskTrail, Noted, Trail }
import ./visits { has_gained }

// The words that a program stands for.
pub spec fn words_in(stored: Stored) -> [Int] {
  Library.packed(stored.bytes).body_words(main_body(stored))
}

// Whether the program is whole, and its rows keep the rules that a scan relies on.
pub spec fn is_sound(stored: Stored) -> Bool {
  stored.has_trailer(Int(main_body(stored) / 2))
    and Library.packed(stored.bytes).is_body(main_body(stored))
}

spec fn main_body(stored: Stored) -> u64 { (stored.bytes.le64(stored.size) else 0) *% 2 }

// Compiles the program for a step. No array is expanded.
pub fn encode(edit patterns: Patterns, step: Step) -> Encoded {
  proved require patterns.library().is_step(step)
  claim is_sound(result.stored())
    and words_in(result.stored()) == (old patterns).library().step_words(step)
  claim result.size == result.bytes.size - 8 and patterns.extends(old patterns)

  steps = patterns.main_steps(step)
  var writer = Writer { uses: patterns.uses(steps) }
  entry = writer.write_routine(patterns, steps)
  spec routines = Library.packed(writer.bytes)
  encoded = bits.with_trailer(take writer.bytes, entry)
  proof libraries.still_a_body(routines, Library.packed(encoded.bytes), 2 * u64(entry))
  encoded
}

// `addresses` has each routine that's been written, by the body that stands for it in the patterns.
type Writer { uses: Uses, bytes: List<u8> = [], addresses: Map<u64, Int> = Map() }

// Whether each routine that's been written stands for the same words as in the patterns.
spec fn Writer.agrees_with(self, source: Library) -> Bool {
  every routine, address in @addresses { has_routine(@bytes, address, source.body_words(routine)) }
}

spec fn has_routine(bytes: [u8], address: Int, words: [Int]) -> Bool {
  0 <= address < min(bytes.size, Int.max_value())
    and Library.packed(bytes).is_body(u64(2 * address))
    and Library.packed(bytes).body_words(u64(2 * address)) == words
}

// Writes a routine after any that it calls, and returns its address.
fn Writer.write_routine(edit self, patterns: Patterns, take steps: List<Step>) -> Int {
  spec source = patterns.library()

  proved require @agrees_with(source), source.is_series(steps)
  claim @agrees_with(source) and (old @bytes).is_prefix_of(@bytes)
  claim has_routine(@bytes, result, source.words(old steps))

  for at in 0..steps.size {
    invariant @agrees_with(source) and (old @bytes).is_prefix_of(@bytes)
    invariant Library.packed(@bytes).spells(steps[..at], source.words((old steps)[..at]))

    spec (earlier, done, step) = (Library.packed(@bytes), steps[..at], steps[at])
    if not is_mask(steps[at].body) {
      // allow(may-not-terminate): calls never nest deeply, as Patterns.flattened explains.
      steps[at].body = 2 * u64(@address_of(patterns, steps[at].body))
    }

    proof {
      libraries.still_spells(earlier, Library.packed(@bytes), done)
      same_step(source, step, Library.packed(@bytes), steps[at])
      libraries.words_push(Library.packed(@bytes), done, steps[at])
    }
  }

  spec earlier = self
  address = @bytes.size
  rows.append(edit @bytes, steps, 0)
  proof appended_routine(earlier.bytes, @bytes, steps)
  address
}

fn Writer.address_of(edit self, patterns: Patterns, routine: u64) -> Int {
  spec source = patterns.library()

  proved require @agrees_with(source), source.is_body(routine), not is_mask(routine)
  claim @agrees_with(source) and (old @bytes).is_prefix_of(@bytes)
  claim has_routine(@bytes, result, source.body_words(routine))

  if @addresses.get(routine) is some(address) { return address }
  steps = patterns.flattened(routine, called => @uses.may_copy(called, into: routine))
  address = @write_routine(patterns, steps)
  @addresses[routine] = address
  address
}
