// Describes where references lie as steps that skip and repeat, without expanding any array. All
// offsets and strides here count words.
//
// This file stores the routines that steps call, and each file in patterns/ has one job with them.
//
// Each rewrite claims to keep the words that its steps stand for, as libraries.stet defines them.
// Some helpers take `self` only to say so.

part patterns/bodies, patterns/handles, patterns/stamps, patterns/map_ids
part patterns/building, patterns/mask_steps, patterns/folding
part patterns/regrouping, patterns/uses
part proofs/patterns

import ./bits { mask_words }
import ./libraries { Library }
import ./positions { is_ascending, lie_in, marked, repeated, shifted }
import ./repeats { Finder, Repeat }
import ./routines { Extent, RoutineId, Routines }
import ./rows { Step, is_mask }

// One reference, at the very start.
pub const reference = Step { offset: 0, body: 1 }

pub type Patterns { routines: Routines, other_map_ids: Map<Handle, Size> }
  claim every id in 0..@routines.count() { is_stored(@routines, id) }
  claim every method except [remember_map] { @extends(old self) }

// A routine keeps the rules, begins with a reference, is longer than a mask, and has its true
// extent.
spec fn is_stored(stored: Routines, id: Int) -> Bool {
  require 0 <= id < stored.count()

  (library, body) = (library_of(stored), routine_body(id))
  library.is_body(body)
    and library.body_words(body).first() == 0
    and stored.extent(id).describes(library.body_words(body))
    and stored.extent(id).last_word >= mask_words
}

spec fn routine_body(id: Int) -> u64 {
  require 0 <= id <= 1 << 56

  u64(4 * (id + 1))
}

spec fn library_of(stored: Routines) -> Library { :listed(stored.contents) }

pub spec fn Patterns.library(self) -> Library { library_of(@routines) }

// Whether these differ from the earlier patterns only by having more routines.
pub spec fn Patterns.extends(self, earlier: Patterns) -> Bool {
  @routines.extends(earlier.routines) and identical(@other_map_ids, earlier.other_map_ids)
}

// This also allows for remembering more maps.
pub spec fn Patterns.keeps_routines_of(self, earlier: Patterns) -> Bool {
  @library().extends(earlier.library()) and every id in 0..earlier.routines.count() {
    @routines.stamp(id) == earlier.routines.stamp(id)
  }
}

pub fn Patterns.new() -> Patterns { Patterns { routines: Routines.new(), other_map_ids: Map() } }

pub inline fn Patterns.extent(self, step: Step) -> Extent {
  claim if @library().is_step(step) { result.describes(@library().step_words(step)) } by {
    libraries.step_shape(@library(), step)
    body_is_stored(@routines, step.body)
    if is_mask(step.body) { libraries.mask_body(@library(), step.body) }
  }

  body = if is_mask(step.body) {
    Extent { count: step.body.count_ones(), last_word: step.body.bit_width() - 1 }
  } else {
    @routines.extent(routine_id(step.body))
  }

  Extent {
    count: step.count * body.count,
    last_word: step.offset + (step.count - 1) * step.stride + body.last_word,
  }
}

inline fn Patterns.steps_of(self, routine: u64) -> List<Step> {
  proved require @library().is_body(routine), not is_mask(routine)
  claim result == @library().steps(routine)

  @routines.steps(routine_id(routine))
}

inline fn Patterns.add_repeated(edit self, step: Step) -> u64 {
  proved require @library().is_step(step), step.count > 1
  claim @is_routine_for(result, step.offset, (old self).library().step_words(step))

  proof libraries.step_shape(@library(), step)
  @add_routine([step])
}

fn Patterns.add_routine(edit self, steps: [Step]) -> u64 {
  spec words = (old self).library().words(steps)

  proved require @library().is_series(steps),
    words.last() is some(last) and last >= steps[0].offset + mask_words
  claim @is_routine_for(result, steps[0].offset, words)

  extent = Extent {
    count: @count_in(steps),
    last_word: @extent(steps[steps.size - 1]).last_word - steps[0].offset,
  }

  proof libraries.words_ends(@library(), steps)
  id = @routines.add(steps, extent)
  proof {
    still_stored(old @routines, @routines)
    added_routine(old @routines, @routines, id, steps)
    prove is_stored(@routines, id)
    prove shifted(shifted(words, -steps[0].offset), steps[0].offset) == words
    positions.repeated_once(shifted(words, -steps[0].offset), steps[0].offset, 0)
  }

  body_calling(id)
}

// Whether a call of this routine at `offset` stands for these words.
spec fn Patterns.is_routine_for(self, body: u64, offset: Int, words: [Int]) -> Bool {
  body % 4 == 0
    and 1 <= body / 4 <= @routines.count()
    and @library().means(Step { offset, body }, words)
    and shifted(@library().body_words(body), offset) == words
}

inline fn Patterns.count_in(self, steps: [Step]) -> Int {
  proved require @library().are_steps(steps)
  claim result == @library().words(steps).size

  var count = 0
  for step in steps { count += @extent(step).count }

  count
}
