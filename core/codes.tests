import ./patterns { reference }
import ./helpers { offsets_from }

fn code_of(words: [Int]) -> Code {
  var patterns = Patterns.new()
  step = patterns.combine(words.map(word => reference.moved(word)))
  handle = patterns.handle(step)
  encode(edit patterns, handle, 0)
}

fn summary(words: [Int]) -> (Encoding, Int) {
  code = code_of(words)
  (code.encoding(), code.size())
}

test summary {
  [0]                                 => (:inline_bitmap, 0)
  [1, 63]                             => (:inline_bitmap, 0)
  [64]                                => (:list, 1)
  [3, 70, 1000]                       => (:list, 6)
  [0, 1, 3, 7, 12, 20, 30, 64]        => (:list, 8)
  [0, 1, 3, 7, 12, 20, 30, 44, 64]    => (:bitmap, 9)
  [900, 901, 902, 904, 905, 906, 907] => (:program, 6)
}

test "a tie with the program goes to the list" { expect summary([900, 901, 902]) == (:list, 6) }

type Word = Int where 0 <= it < 400

test "every encoding holds the words that it was given" (first: Word, others: Set<Word>) {
  words = Set.of([first]).union(others).map(word => Int(word)).sorted()
  found = offsets_from((edit trail, visit) => code_of(words).each(0, 400, edit trail, visit))
  expect found == words
}

test "a code holds an encoding of any size" {
  size = each(0..300)
  encoded = bits.with_trailer(List.filled_by(size, at => u8(1 + at % 255)), Int.max_value())
  format = Format { shift: 2, encoding: :list }
  code = Code.holding(encoded, format)
  expect code.size() == size and code.stored().0 == format
  expect code.stored().2.starts_with(encoded.bytes)
}

test "a copy of each stored encoding can be scanned wherever it begins" {
  samples: List<(Encoding, List<Int>)> = [
    (:list, [3, 70, 1000]),
    (:bitmap, [0, 1, 3, 7, 12, 20, 30, 44, 64]),
    (:program, [900, 901, 902, 904, 905, 906, 907]),
  ]

  (encoding, words) = each(samples)
  (code, start) = (code_of(words), each(0, 5, 1 << 40))
  expect code.encoding() == encoding
  for (from, to) in [(-5, 2000), (-5, 10), (4, 905), (64, 71), (902, 906)] {
    found = offsets_from((edit trail, visit) => {
      code.each_in_copy(start, start + from, start + to, 3, edit trail, visit)
    })

    expect found == words.filter(word => from <= word < to).map(word => 8 * (start + word))
  }
}
