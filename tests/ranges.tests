// What the tests of queries have in common.

import ptrmap { ObjectMap, PointerMap }

data Stopped {}

// Either kind of map that can be scanned. Each answers by its own calls.
pub trait Scannable {
  visit_range<E>(self, from: Int, to: Int, visit: fn(Int) fails E) fails E
  list_range(self, from: Int, to: Int) -> List<Int>
}

pub PointerMap is Scannable {
  fn visit_range<E>(self, from: Int, to: Int, visit: fn(Int) fails E) fails E {
    @each(from, to, visit)
  }

  fn list_range(self, from: Int, to: Int) -> List<Int> { @references(from, to) }
}

pub ObjectMap is Scannable {
  fn visit_range<E>(self, from: Int, to: Int, visit: fn(Int) fails E) fails E {
    @each(from, to, visit)
  }

  fn list_range(self, from: Int, to: Int) -> List<Int> { @references(from, to) }
}

// Expects both kinds of query to give these offsets, and a visitor that fails to get no more.
pub fn expect_range(map: any Scannable, from: Int, to: Int, expected: [Int]) {
  var visited = List<Int>()
  map.visit_range(from, to, offset => visited.push(offset))
  expect visited == expected
  expect map.list_range(from, to) == expected
  if expected.is_empty() { return }

  wanted = expected.size / 2 + 1
  visited.clear()
  expect map.visit_range(from, to, offset => {
    visited.push(offset)
    if visited.size == wanted { fail Stopped {} }
  }) fails Stopped {}

  expect visited == expected[..wanted]
}
