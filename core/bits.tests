import ./visits
import ./helpers { offsets_from }

test width_of {
  0                     => 0
  255                   => 1
  256                   => 2
  0x00ff_ffff_ffff_ffff => 7
  0x0100_0000_0000_0000 => 8
}

test "packed numbers read back, however near the end they are" (numbers: List<u64>) {
  var bytes = List.filled(8 * numbers.size, u8(0)), size = 0, at = 0
  for number in numbers {
    write(edit bytes, edit size, number, max(width_of(number), 1))
  }

  bytes.truncate(size)
  encoded = with_trailer(bytes, 7)
  for number in numbers {
    width = max(width_of(number), 1)
    expect read(encoded.bytes, at, width) == number
    at += width
  }

  expect at == encoded.size and encoded.stored().trailer() == 7
}

test "a mask is scanned between any two words" (mask: u64, from: u8, to: u8) {
  kept = keep_between(mask, Int(from) - 10, Int(to) - 10)
  found = offsets_from((edit trail, visit) => visits.mask(kept, 10, 0, edit trail, visit))
  var expected = List<Int>()
  for bit in 0..64 {
    if (mask >> bit) & 1 == 1 and from <= 10 + bit < to { expected.push(10 + bit) }
  }

  expect found == expected
}

test "a tiled mask has each copy that starts in time" (marks: u64, gap: u8, end: u8) {
  (stride, mask) = (1 + Int(gap) % 70, keep_between(marks, 0, 1 + Int(gap) % 70))
  var expected = u64(0)
  for start in 0..min(Int(end), 64) by stride { expected |= mask <<% start }
  expect tiled(mask, stride, end) == expected
}

test "a moved mask loses the bits that leave it" (mask: u64, distance: u8) {
  expect moved(mask, distance) == (if distance < 64 { mask <<% distance } else { 0 })
  expect moved(mask, -Int(distance)) == (if distance < 64 { mask >> distance } else { 0 })
}
