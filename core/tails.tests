import ./codes { Encoding }
import ./patterns { Patterns, reference }
import ./helpers { offsets_from, scattered }

fn tail_of(words: [Int], start: u64, stride: Int, shift: Shift) -> Tail {
  var made = Patterns.new()
  step = made.combine(words.map(word => reference.moved(word)))
  handle = made.handle(step)
  element = codes.encode(edit made, handle, shift)
  Tail.new(element, made.extent(step), start, stride, shift)
}

fn visited(tail: Tail, length: Int, from: Int, to: Int, shift: Shift) -> List<Int> {
  offsets_from((edit trail, visit) => tail.each(length, from, to, shift, edit trail, visit))
}

// A batch holds 384 references.
fn elements() -> List<(Encoding, List<Int>)> {
  [
    (:inline_bitmap, [0]),
    (:inline_bitmap, [0, 2]),
    (:inline_bitmap, [0, 63]),
    (:list, [0, 64]),
    (:list, scattered(385, 400)),
    (:bitmap, scattered(384, 3)),
    (:bitmap, scattered(385, 3)),
    (:program, List.filled_by(100, word => word)),
    (:program, List.filled_by(400, word => 3 * word)),
    (:program, List.filled_by(40, at => at / 2 * 101 + at % 2 * 100)),
  ]
}

test "each kind of element is repeated exactly, whether or not it's replayed" {
  (encoding, element) = each(elements())
  stride = element[element.size - 1] + each(1, 2, 1 << 23, 1 << 24)
  shift = Shift(each(0, 3))
  tail = tail_of(element, 5, stride, shift)
  expect tail.element.encoding() == encoding

  for length in [0, 1, 2, 9, 10, 2000 / element.size] {
    words = List.filled_by(length, at => element.map(word => 5 + at * stride + word)).flatten()
    end = (words.last() else 0) + 1
    for (from, to) in [
      (0, end + stride),
      (6, end - 1),
      (0, 64),
      (6, 71),
      (max(end - 64, 0), end),
      (end, 0),
    ] {
      expected = words.filter(word => from <= word < to).map(word => word << shift)
      expect visited(tail, length, from, to, shift) == expected
    }
  }
}

test "the longest array's last reference is the last that fits" {
  (_, element) = each(elements())
  (shift, last) = (Shift(each(0, 3)), element[element.size - 1])
  stride = last + each(1, 1000, 1 << 55)
  tail = tail_of(element, 5, stride, shift)
  last_start = 5 + (tail.longest - 1) * stride
  expect 0 < (Int.max_value() >> shift) - (last_start + last) <= stride

  from = last_start - 19 * stride
  expected = List.filled_by(20, at => element.map(word => (from + at * stride + word) << shift))
  expect visited(tail, tail.longest, from, Int.max_value(), shift) == expected.flatten()
}

test "an array that starts past any object can only be empty" {
  tail = tail_of([0], u64(Int.max_value()) + u64(each(0, 9)), 1, 0)
  expect tail.longest == 0 and visited(tail, 0, 0, Int.max_value(), 0) == []
}
