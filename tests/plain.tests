// The plain way to lay out types and choose their maps, with none of the package's tuning. It
// shares no code with the package, and same_answers.tests compares the two.

import leb128
import ptrmap { Encoding, Problem }

const mask_words = 64

pub type Layout { pub size: Int, pub align: Int, references: Step? }

// What a caller can see of a map, apart from its offsets.
pub data Summary { id: Int, count: Int, encoding: Encoding, size: Int }

// Two maps are shared if these are equal.
type Contents = words(Encoding, List<Int>) | program(List<u8>)

pub type Registry { word_size: Int, patterns: Patterns, maps: Set<Contents> }

pub fn Registry.new(word_size: Int) -> Registry {
  Registry { word_size, patterns: Patterns.new(), maps: Set() }
}

pub fn Registry.reference(self) -> Layout {
  Layout { size: @word_size, align: @word_size, references: Step { offset: 0, body: :mask(1) } }
}

pub fn scalar(size: Int, align: Int) -> Layout { Layout { size, align, references: none } }

pub fn Registry.array(edit self, element: Layout, count: Int) -> Layout fails Problem {
  if count < 0 { fail :negative_count }
  size = element.size.checked_mul(count) else fail :too_large
  if count == 0 {
    return Layout { size, align: element.align, references: none }
  }

  step = element.references else return Layout { ..element, size }

  if count > 1 and element.size % @word_size != 0 { fail :misaligned_elements }
  Layout { ..element, size, references: @patterns.repeat(step, count, element.size / @word_size) }
}

pub fn Registry.record(edit self, fields: [Layout]) -> Layout fails Problem {
  var offsets = List<Int>(), end = 0, align = 1
  for field in fields {
    offset = padded(end, field.align)
    offsets.push(offset)
    end = offset.checked_add(field.size) else fail :too_large
    align = max(align, field.align)
  }

  size = padded(end, align)
  var steps = List<Step>()
  for index, field in fields {
    step = field.references else continue
    if offsets[index] % @word_size != 0 { fail :misaligned_field(index) }
    steps.push(step.moved(offsets[index] / @word_size))
  }

  if steps.is_empty() { return scalar(size, align) }
  Layout { size, align, references: @patterns.sequence(steps) }
}

fn padded(offset: Int, align: Int) -> Int fails Problem {
  offset.checked_add((align - offset % align) % align) else fail :too_large
}

pub fn Registry.map_of(edit self, layout: Layout) -> Summary {
  step = layout.references else return @share(:words(:inline_bitmap, []), 0, 0)
  Extent { count, last_word } = @patterns.extent(step)
  if last_word < mask_words {
    return @share(:words(:inline_bitmap, @patterns.expanded(step)), count, 0)
  }

  // An unbroken run is compiled as if it had been described as one array.
  is_unbroken = last_word - step.offset + 1 == count
  steps = @patterns.regrouped(
    if is_unbroken {
      @patterns.repeat(Step { offset: step.offset, body: :mask(1) }, count, 1)
    } else {
      step
    }
  )

  var writer = Writer { places: @patterns.places(steps) }
  _ = writer.write_routine(@patterns, steps)

  bitmap_size = last_word / 8 + 1
  list_size = i128(count) * widest([u64(last_word)])
  if bitmap_size <= list_size and bitmap_size <= writer.bytes.size {
    @share(:words(:bitmap, @patterns.expanded(step)), count, bitmap_size)
  } else if list_size <= writer.bytes.size {
    @share(:words(:list, @patterns.expanded(step)), count, Int(list_size))
  } else {
    @share(:program(writer.bytes), count, writer.bytes.size)
  }
}

fn Registry.share(edit self, contents: Contents, count: Int, size: Int) -> Summary {
  id = @maps.position(contents) else @maps.size
  @maps.add(contents)
  match contents {
    :words(encoding, _) => Summary { id, count, encoding, size }
    :program(_) => Summary { id, count, encoding: :program, size }
  }
}

fn Patterns.expanded(self, step: Step) -> List<Int> {
  body = match step.body {
    :mask(mask) => List.filled_by(mask_words, bit => bit).filter(bit => (mask >> bit) & 1 == 1)
    :routine(routine) => @steps(routine).flat_map(inner => @expanded(inner))
  }

  var words = List<Int>()
  for index in 0..step.count {
    for word in body { words.push(step.offset + index * step.stride + word) }
  }

  words
}

type Widths { skip: Int, repeats: Int, stride: Int, body: Int }
type Writer { places: List<Place>, bytes: List<u8> = [], addresses: Map<RoutineId, Int> = Map() }

// How many chains of calls reach a routine. If most come through one caller, its rank is that
// caller's, or one more if it has other callers too. Otherwise its rank is 1.
data Place { paths: Int, rank: Int }

// Returns the place of each routine in the program that has these steps.
fn Patterns.places(self, main: [Step]) -> List<Place> {
  var callers = List.filled(@routines.size, List<Place>()), places = List<Place>()
  for step in main {
    if step.body is :routine(called) { callers[called].push(Place { paths: 1, rank: 1 }) }
  }

  for routine in reverse 0..@routines.size {
    paths = callers[routine].sum(caller => caller.paths)
    rank = match callers[routine].first_where(caller => 2 * caller.paths > paths) {
      some(caller) => if callers[routine].size == 1 { caller.rank } else { caller.rank + 1 }
      none => 1
    }

    places.push(Place { paths, rank })
    if paths == 0 { continue }
    for step in @steps(routine) {
      if step.body is :routine(called) { callers[called].push(Place { paths, rank }) }
    }
  }

  places.reversed()
}

// A routine takes in as many ranks as the largest power of two that divides its own.
fn takes_in(outer: Place, inner: Place) -> Bool {
  2 * outer.paths > inner.paths and inner.rank < outer.rank + outer.rank.gcd(1 << 62)
}

// Writes a routine after any that it calls, and returns its address.
fn Writer.write_routine(edit self, patterns: Patterns, steps: [Step]) -> Int {
  bodies = steps.map(step => @body_number(patterns, step.body))
  widths = Widths {
    skip: widest(steps.map(step => u64(step.offset))),
    repeats: widest(steps.map(step => u64(step.count - 1))),
    stride: widest(steps.map(step => u64(step.stride))),
    body: max(widest(bodies), 1),  // Every read then starts inside the program.
  }

  address = @bytes.size
  @bytes.extend([u8(widths.skip + 16 * widths.repeats), u8(widths.stride + 16 * widths.body)])
  leb128.put(edit @bytes, u64(steps.size))
  for index, step in steps {
    @bytes.extend(u64(step.offset).le_bytes()[..widths.skip])
    @bytes.extend(u64(step.count - 1).le_bytes()[..widths.repeats])
    @bytes.extend(u64(step.stride).le_bytes()[..widths.stride])
    @bytes.extend(bodies[index].le_bytes()[..widths.body])
  }

  address
}

fn Writer.body_number(edit self, patterns: Patterns, body: Body) -> u64 {
  match body {
    :mask(mask) => mask
    :routine(routine) => {
      if not @addresses.has(routine) {
        steps = patterns.flattened(
          patterns.steps(routine),
          called => takes_in(@places[routine], @places[called]),
        )
        address = @write_routine(patterns, steps)
        @addresses[routine] = address
      }

      2 * u64(@addresses[routine])
    }
  }
}

fn widest(numbers: [u64]) -> Int { (numbers.max() else 0).bit_width().ceil_div(8) }

type RoutineId = Int where it >= 0

// What a step repeats: up to 64 words as a mask, or a routine, which is a list of further steps. A
// body always begins with a reference, so that padding can't make two equal patterns look
// different.
type Body = mask(u64) | routine(RoutineId)

// Skips to `offset`, and then repeats the body `count` times, `stride` words apart. Each copy ends
// before the next one begins. The stride of a single copy is 0.
data Step { offset: Int, count: Int = 1, stride: Int = 0, body: Body }

fn Step.moved(self, distance: Int) -> Step { Step { ..self, offset: @offset + distance } }

// How many references there are, and which word has the last.
data Extent { count: Int, last_word: Int }

// Holds each routine once. Its id is its position.
type Patterns { routines: Map<List<Step>, Extent> }

fn Patterns.new() -> Patterns { Patterns { routines: Map() } }

fn Patterns.steps(self, routine: RoutineId) -> [Step] { @routines.key_at(routine) }

fn Patterns.extent(self, step: Step) -> Extent {
  body = match step.body {
    :mask(mask) => Extent { count: mask.count_ones(), last_word: mask.bit_width() - 1 }
    :routine(routine) => @routines.value_at(routine)
  }

  Extent {
    count: step.count * body.count,
    last_word: step.offset + (step.count - 1) * step.stride + body.last_word,
  }
}

// Returns a step for `count` copies of another, as in an array. They mustn't overlap.
fn Patterns.repeat(edit self, step: Step, count: Int, stride: Int) -> Step {
  require count >= 1, stride >= 1

  if count == 1 { return step }
  if step.count == 1 { return repeat_body(step.offset, count, stride, step.body) }

  // If each copy picks up where the one before left off, they make one step with a larger count.
  if i128(step.count) * step.stride == stride { return Step { ..step, count: step.count * count } }
  Step { offset: step.offset, count, stride, body: @add_routine([step]) }
}

// Returns one step for several, as in a record. Each has to end before the next one begins.
fn Patterns.sequence(edit self, steps: [Step]) -> Step {
  require not steps.is_empty()

  packed = pack_masks(@fold(steps))
  if packed is [only] { return only }
  Step { offset: packed[0].offset, body: @add_routine(packed) }
}

// Returns the same pattern with its main routine's steps brought up to the top, and folded
// together. A record then gets much the same program however its fields were grouped.
fn Patterns.regrouped(edit self, step: Step) -> List<Step> {
  steps = @flattened([step], _ => true)
  pack_masks(@fold(steps))
}

// Replaces a call by the routine's own steps, for as long as one call has most of the references
// and `may_copy` allows it.
fn Patterns.flattened(self, steps: [Step], may_copy: fn(RoutineId) -> Bool) -> List<Step> {
  half = steps.sum(step => @extent(step).count) / 2
  var flat = List<Step>(), pending = steps.reversed()
  while pending.pop() is some(step) {
    if step.count == 1
        and step.body is :routine(routine)
        and @extent(step).count > half
        and may_copy(routine) {
      for inner in reverse @steps(routine) { pending.push(inner.moved(step.offset)) }
    } else {
      flat.push(step)
    }
  }

  pack_masks(flat)
}

fn Patterns.add_routine(edit self, steps: [Step]) -> Body {
  routine = steps.map(step => step.moved(-steps[0].offset))
  extent = Extent {
    count: routine.sum(step => @extent(step).count),
    last_word: @extent(routine[routine.size - 1]).last_word,
  }

  :routine(@routines.position_or_insert(routine, extent))
}

// A repeated mask has one spelling: a single mask if it all fits, and otherwise its shortest
// period.
fn repeat_body(offset: Int, count: Int, stride: Int, body: Body) -> Step {
  :mask(mask) = body else return Step { offset, count, stride, body }
  if tile(mask, count, stride) is some(whole) { return Step { offset, body: :mask(whole) } }

  for parts in reverse 2..=mask.count_ones() {
    if stride % parts != 0 { continue }
    period = stride / parts
    unit = if period < mask_words { mask % (u64(1) << period) } else { mask }
    if tile(unit, parts, period) == mask {
      return Step { offset, count: count * parts, stride: period, body: :mask(unit) }
    }
  }

  Step { offset, count, stride, body }
}

// Returns `count` copies of a mask as one mask, or none if they don't fit in one.
fn tile(mask: u64, count: Int, stride: Int) -> u64? {
  if i128(count - 1) * stride + mask.bit_width() > mask_words { return none }
  var whole = u64(0)
  for index in 0..count { whole |= mask << (index * stride) }
  whole
}

// Merges neighboring masks wherever they fit in one.
fn pack_masks(steps: [Step]) -> List<Step> {
  var packed = List<Step>()
  for step in steps {
    if edit packed.last() is some(last) and merged_mask(last, step) is some(mask) {
      last.body = :mask(mask)
    } else {
      packed.push(step)
    }
  }

  packed
}

fn merged_mask(first: Step, second: Step) -> u64? {
  if first.count > 1 or second.count > 1 { return none }
  (:mask(low), :mask(high)) = (first.body, second.body) else return none
  distance = second.offset - first.offset
  if distance > mask_words - high.bit_width() { none } else { low | (high << distance) }
}

// The search tries blocks of up to this many steps, which keeps it linear. A longer block can still
// be found on a later pass, once the repeats inside it have been folded.
const longest_block = 32

// A block of `length` steps that comes `count` times in a row, `stride` words apart.
type Repeat { length: Int, count: Int, stride: Int }

fn Repeat.covered(self) -> Int { @length * @count }

fn Patterns.fold(edit self, steps: [Step]) -> List<Step> {
  var folded = copy steps
  loop {
    shorter = @fold_once(folded)
    if shorter.size == folded.size { return folded }
    folded = shorter
  }
}

fn Patterns.fold_once(edit self, steps: [Step]) -> List<Step> {
  var folded = List<Step>(), at = 0
  while at < steps.size {
    // A short repeat mustn't take the first step of a longer one.
    if longest_repeat(steps[at..]) is some(found)
        and found.covered() >= (longest_repeat(steps[at + 1..])?.covered() else 0) {
      block = @sequence(steps[at..at + found.length])
      step = @repeat(block, found.count, found.stride)
      @push_joined(edit folded, step)
      at += found.covered()
    } else {
      @push_joined(edit folded, steps[at])
      at += 1
    }
  }

  folded
}

// Returns the repeat that covers the most steps from the start, with the shortest block that does.
fn longest_repeat(steps: [Step]) -> Repeat? {
  var best: Repeat? = none
  for length in 1..=min(longest_block, steps.size / 2) {
    stride = steps[length].offset - steps[0].offset
    var end = length
    while end < steps.size and steps[end].moved(-stride) == steps[end - length] { end += 1 }
    if end < 2 * length { continue }

    found = Repeat { length, count: end / length, stride }
    if found.covered() > (best?.covered() else 0) { best = found }
    if found.covered() == steps.size { break }
  }

  best
}

// Adds a step, as part of a repeated one if it continues those before it.
fn Patterns.push_joined(self, edit steps: List<Step>, take step: Step) {
  while steps.last() is some(last)
      and (@joined(last, step, last) else @joined(last, step, step)) is some(both) {
    step = both
    _ = steps.pop()
  }

  steps.push(step)
}

// Returns two steps as one, if both are made of the copies that `model` repeats, with no break
// between.
fn Patterns.joined(self, first: Step, second: Step, model: Step) -> Step? {
  if model.count == 1 { return none }
  before = try @copies_in(first, model)
  after = try @copies_in(second, model)
  if i128(before) * model.stride != second.offset - first.offset { return none }
  Step { ..model, offset: first.offset, count: before + after }
}

// Counts the copies of the model's body, at the model's stride, that a step is made of.
fn Patterns.copies_in(self, step: Step, model: Step) -> Int? {
  if step.body == model.body and (step.count == 1 or step.stride == model.stride) {
    return step.count
  }

  match model.body {
    :routine(routine) => if @steps(routine) == [step.moved(-step.offset)] { 1 } else { none }
    :mask(unit) => {
      :mask(mask) = step.body else return none
      copies = mask.count_ones() / unit.count_ones()
      if step.count == 1 and copies > 1 and tile(unit, copies, model.stride) == mask {
        copies
      } else {
        none
      }
    }
  }
}
