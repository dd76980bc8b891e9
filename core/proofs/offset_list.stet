// Lemmas about a list's bytes.

part of offset_list

pub proof fn ignores_padding(stored: Stored, padded: Stored) {
  require is_sound(stored), padded.pads(stored)
  claim is_sound(padded) and words_in(padded) == words_in(stored)

  trailer = Int(stored.bytes.load_le64(stored.size))
  same_keys(stored.bytes, padded.bytes, trailer / 16, trailer % 16)
}

proof fn same_keys(a: [u8], b: [u8], count: Int, width: Int) {
  require count >= 0,
    width >= 0,
    count * width <= min(a.size, b.size),
    a[..count * width] == b[..count * width]
  claim bits.keys_of(a, count, width, width) == bits.keys_of(b, count, width, width)
}
