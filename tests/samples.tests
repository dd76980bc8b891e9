// The types that several files of tests describe.

import ptrmap { Layout, Registry }

// The word sizes that the tests with random types try.
pub type Word = Int where it == 1 or it == 4 or it == 8

// A record of the header's fields, and then an open array of records that have the element's.
pub fn ending_with(edit types: Registry, header: [Layout], element: [Layout]) -> Layout {
  array = types.open_array(types.record(element))
  types.record(header + [array])
}

// A reference, a number and an open array of references.
pub fn vector(edit types: Registry) -> Layout {
  types.record([types.reference(), types.scalar(8, 8), types.open_array(types.reference())])
}
