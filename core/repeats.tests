import random

// Compares every length of block, step by step.
fn plain_longest_repeat(steps: [Step]) -> Repeat? {
  var best: Repeat? = none
  for length in 1..=min(longest_block, steps.size / 2) {
    stride = steps[length].offset - steps[0].offset
    var end = length
    while end < steps.size and steps[end].moved(-stride) == steps[end - length] { end += 1 }
    found = Repeat { length, count: end / length, stride }
    if found.count > 1 and found.covered() > (best?.covered() else 0) { best = found }
  }

  best
}

test "the finder agrees with a search of every length" (seed: u64) {
  var rng = random.new(seed), steps = List<Step>(), offset = 0
  for _ in 0..3 {
    block = List.filled_by(1 + rng.below(1 + rng.below(50)), _ => Step {
      offset: 100 + rng.below(2),
      count: 2 + Int(rng.below(5) == 0),
      stride: 2 + Int(rng.below(5) == 0),
      body: if rng.below(5) == 0 { 3 } else { 1 },
    })

    for at in 0..rng.below(4 * block.size) {
      step = block[at % block.size]
      offset += step.offset
      steps.push(Step { ..step, offset })
    }
  }

  var finder = Finder.new(steps.size)
  finder.prepare(steps)
  for at in 0..steps.size {
    found = finder.longest_repeat(steps, at)
    expect plain_longest_repeat(steps[at..]) == (if found.count > 1 { found } else { none })
  }
}
