// Lemmas about packed routines.

part of rows

// What follows a routine doesn't change it.
pub proof fn still_packs(bytes: [u8], longer: [u8], steps: [Step]) {
  require packs(bytes, steps), bytes.is_prefix_of(longer)
  claim packs(longer, steps)

  start = 2 + leb128.encoding(steps.size).size
  if widths_in(bytes) is some(widths) { same_rows(bytes[start..], longer[start..], widths, steps) }
}

// So the same bytes can't stand for two lists of steps.
pub proof fn reads_back(bytes: [u8], steps: [Step]) {
  require packs(bytes, steps)
  claim steps_in(bytes) == steps

  leb128.reads_back(bytes[2..], u64(steps.size))
}

spec fn unpacked(bytes: [u8]) -> [Step] {
  widths = widths_in(bytes) else return []
  rows = bytes[2 + leb128.end(bytes[2..], 0)..]
  range_list(0, Int(leb128.first(bytes[2..])))
    .map(index => step_at(rows, index * widths.total(), widths))
}

// A number that's too large for a step is cut short here, and then `is_row` is false.
spec fn step_at(bytes: [u8], at: Int, widths: Widths) -> Step {
  Step {
    offset: min(number_at(bytes, at, widths.offset), Int.max_value()),
    count: min(number_at(bytes, at + widths.offset, widths.repeats) + 1, Int.max_value()),
    stride: min(
      number_at(bytes, at + widths.offset + widths.repeats, widths.stride),
      Int.max_value(),
    ),
    body: u64(number_at(bytes, at + widths.total() - widths.body, widths.body) % (1 << 64)),
  }
}

proof fn same_rows(a: [u8], b: [u8], widths: Widths, steps: [Step]) {
  spec size = steps.size * widths.total()

  require are_rows(a, widths, steps), size <= b.size, a[..size] == b[..size]

  claim are_rows(b, widths, steps)

  prove every index in 0..steps.size {
    is_row(b, index * widths.total(), widths, steps[index])
  } by {
    prove 0 <= index * widths.total() <= size - widths.total()
  }
}

proof fn same_row(a: [u8], a_at: Int, b: [u8], b_at: Int, widths: Widths, step: Step) {
  require 0 <= a_at <= a.size - widths.total(), 0 <= b_at <= b.size - widths.total()
  require every at in a_at..a_at + widths.total() { a[at] == b[at - a_at + b_at] }
  require is_row(a, a_at, widths, step)
  claim is_row(b, b_at, widths, step)

  (stride_at, body_at) = (widths.offset + widths.repeats, widths.total() - widths.body)
  bits.same_number(a, a_at, b, b_at, widths.offset)
  bits.same_number(a, a_at + widths.offset, b, b_at + widths.offset, widths.repeats)
  bits.same_number(a, a_at + stride_at, b, b_at + stride_at, widths.stride)
  bits.same_number(a, a_at + body_at, b, b_at + body_at, widths.body)
}

proof fn one_more_row(
  before: [u8],
  after: [u8],
  start: Int,
  widths: Widths,
  steps: [Step],
  done: Int,
) {
  spec at = start + done * widths.total()

  require 0 <= done < steps.size,
    0 <= start <= at,
    at + widths.total() <= after.size,
    before.size == after.size
  require are_rows(before[start..], widths, steps[..done]), before[..at] == after[..at]
  require is_row(after, at, widths, steps[done])

  claim are_rows(after[start..], widths, steps[..done + 1])

  same_rows(before[start..], after[start..], widths, steps[..done])
  same_row(after, at, after[start..], done * widths.total(), widths, steps[done])
}
