// Decides which routines a program may copy into one that calls them. Copying keeps calls from
// nesting deeply, but a routine that's copied into each of many callers makes the program far
// larger than the description. A copy stands for the same words, so no answer depends on this.
//
// A routine is only copied into its main caller, which is the one that most chains of calls reach
// it through. That still leaves a line of routines that are each the main caller of the next, and
// are all called from elsewhere too. Copying the rest of the line into each would take quadratic
// room, and copying none would nest as deep as the line is long. So they're divided as in a Fenwick
// tree. In a line of n, each is then copied, and calls nest, about log2(n) times at most.

part of patterns

// `paths` counts the chains of calls from the main routine to this one. `rank` is its place in its
// line, from 1, and a routine that's only called once has its caller's.
type Place { paths: Int, rank: Int }

type Use { paths: Int, busiest_caller: Place }

fn Use.place(self) -> Place {
  caller = @busiest_caller
  if not caller.has_most_of(@paths) { return Place { paths: @paths, rank: 1 } }
  Place { paths: @paths, rank: caller.rank + Int(@paths > caller.paths) }
}

fn Place.has_most_of(self, paths: Int) -> Bool { @paths > paths / 2 }

// How a program uses each of its routines, by the body that stands for it.
pub type Uses { routines: Map<u64, Use> }

pub fn Patterns.uses(self, main: [Step]) -> Uses {
  var uses = Uses { routines: Map() }, pending = Heap<u64>()
  uses.add_calls(main, Place { paths: 1, rank: 1 }, edit pending)

  // A routine only calls earlier ones, so all the calls of the latest have been counted.
  while pending.pop(is_later) is some(routine) {
    uses.add_calls(
      @routines.steps(routine_id(routine)),
      uses.routines[routine].place(),
      edit pending,
    )
  }

  uses
}

fn is_later(routine: u64, other: u64) -> Bool { routine > other }

fn Uses.add_calls(edit self, steps: [Step], caller: Place, edit pending: Heap<u64>) {
  for step in steps {
    if is_mask(step.body) { continue }
    edit use = @routines.get_or_insert(step.body, Use { paths: 0, busiest_caller: caller })
    if use.paths == 0 { pending.push(step.body, is_later) }
    if caller.paths > use.busiest_caller.paths { use.busiest_caller = caller }
    use.paths += caller.paths
  }
}

// Whether a routine may be copied into one that calls it, directly or through other copies.
pub fn Uses.may_copy(self, routine: u64, into: u64) -> Bool {
  (inner, outer) = (@routines[routine].place(), @routines[into].place())
  outer.has_most_of(inner.paths) and inner.rank - outer.rank < 1 << outer.rank.trailing_zeros()
}
