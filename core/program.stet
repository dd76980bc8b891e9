// The program encoding. A program is a series of routines as rows.stet packs them, each stored
// once. It starts at the last one, whose address is the trailer. A row that calls a routine has
// twice that one's address as its body.

part running

import ./batches { Batch }
import ./bits { Encoded, Shift, Stored, mask_words }
import ./patterns { Patterns }
import ./rows { Routine, Row, Step, is_mask }

// Compiles the program for a step. No array is expanded.
pub fn encode(edit patterns: Patterns, step: Step) -> Encoded {
  var writer = Writer {}
  steps = patterns.regrouped(step)
  entry = writer.write_routine(patterns, steps)
  bits.with_trailer(take writer.bytes, entry)
}

// `addresses` has each routine that's been written, by the body that stands for it in the patterns.
type Writer { bytes: List<u8> = [], addresses: Map<u64, Int> = Map() }

// Writes a routine after any that it calls, and returns its address.
fn Writer.write_routine(edit self, patterns: Patterns, take steps: List<Step>) -> Int {
  for edit step in steps {
    // allow(may-not-terminate): calls nest fewer than 64 deep, as Patterns.flattened explains.
    if not is_mask(step.body) { step.body = 2 * u64(@address_of(patterns, step.body)) }
  }

  address = @bytes.size
  rows.append(edit @bytes, steps, 0)
  address
}

fn Writer.address_of(edit self, patterns: Patterns, routine: u64) -> Int {
  if @addresses.get(routine) is some(address) { return address }
  address = @write_routine(patterns, patterns.flattened(routine))
  @addresses[routine] = address
  address
}
