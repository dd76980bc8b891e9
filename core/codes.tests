import ./patterns { reference }

fn code_of(words: [Int]) -> Code {
  var patterns = Patterns.new()
  step = patterns.sequence(words.map(word => reference.moved(word)))
  encode(edit patterns, step)
}

fn summary(words: [Int]) -> (Encoding, Int) {
  code = code_of(words)
  (code.encoding(), code.size())
}

test summary {
  [0]                                 => (:inline_bitmap, 0)
  [1, 63]                             => (:inline_bitmap, 0)
  [64]                                => (:list, 1)
  [3, 70, 1000]                       => (:list, 6)
  [0, 1, 3, 7, 12, 20, 30, 64]        => (:list, 8)
  [0, 1, 3, 7, 12, 20, 30, 44, 64]    => (:bitmap, 9)
  [900, 901, 902, 904, 905, 906, 907] => (:program, 6)
}

test "a tie with the program goes to the list" { expect summary([900, 901, 902]) == (:list, 6) }

type Word = Int where 0 <= it < 400

test "every encoding holds the words that it was given" (first: Word, others: Set<Word>) {
  words = Set.of([first]).union(others).map(word => Int(word)).sorted()
  var found = List<Int>()
  code_of(words).scan(0, 400, word => found.push(word))
  expect found == words
}
