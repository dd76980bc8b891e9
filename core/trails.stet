// A proof can't see what a visitor was given. So a scan notes each offset in a trail as it passes
// it on, and its claims are about that trail.

import ./positions { marked, shifted }

pub trait Trail {
  spec offsets(self) -> [Int]
  note(edit self, offset: Int)
    claim @offsets() == (old self).offsets() + [offset]
}

// Only `pass` makes one of these, so a scan can't give its visitor an offset that isn't in the
// trail.
pub type Noted { pub readonly offset: Int }

pub inline fn pass<E>(offset: Int, edit trail: any Trail, visit: fn(Noted) fails E) fails E {
  trail.note(offset)
  visit(Noted { offset })
}

// A trail that only proofs can read, and that takes no room and no time.
pub type Unkept { offsets_so_far: ProofOnly<List<Int>> }

pub inline fn Unkept.new() -> Unkept { Unkept { offsets_so_far: proof_only([]) } }

pub Unkept is Trail {
  spec fn offsets(self) -> [Int] { @offsets_so_far }
  inline fn note(edit self, offset: Int) {
    @offsets_so_far = proof_only(@offsets_so_far + [offset])
  }
}

// A trail that's itself the answer.
pub data Kept { list: List<Int> = [] }

pub Kept is Trail {
  spec fn offsets(self) -> [Int] { @list }
  inline fn note(edit self, offset: Int) { @list.push(offset) }
}

// Takes words a mask at a time, along with the word that each mask's lowest bit stands for.
pub trait MaskTrail {
  type Failure
  spec words(self) -> [Int]
  add(edit self, mask: u64, start: Int) fails Self.Failure
    claim if succeeds {
      @words() == (old self).words() + shifted(marked(mask), start)
    }
}
