test width_of {
  0                     => 0
  255                   => 1
  256                   => 2
  0x00ff_ffff_ffff_ffff => 7
  0x0100_0000_0000_0000 => 8
}

test "packed numbers read back, however near the end they are" (numbers: List<u64>) {
  var bytes = List<u8>(), at = 0
  for number in numbers { append(edit bytes, number, max(width_of(number), 1)) }
  encoded = with_trailer(bytes, 7)
  for number in numbers {
    width = max(width_of(number), 1)
    expect read(encoded.bytes, at, width) == number
    at += width
  }

  expect at == encoded.size and trailer(encoded.bytes, at) == 7
}

test "a mask is scanned between any two words" (mask: u64, from: u8, to: u8) {
  var found = List<Int>(), expected = List<Int>()
  scan_mask(mask, 10, from, to, word => found.push(word))
  for bit in 0..64 {
    if (mask >> bit) & 1 == 1 and from <= 10 + bit < to { expected.push(10 + bit) }
  }

  expect found == expected
}
