// What the tests of queries have in common.

import ptrmap { ObjectMap, PointerMap }

data Stopped {}

// Expects both kinds of query to give these offsets, and a visitor that fails to get no more.
pub fn expect_range(map: PointerMap, from: Int, to: Int, expected: [Int]) {
  var visited = List<Int>()
  map.each(from, to, offset => visited.push(offset))
  expect visited == expected
  expect map.references(from, to) == expected
  if expected.is_empty() { return }

  wanted = expected.size / 2 + 1
  visited.clear()
  expect map.each(from, to, offset => {
    visited.push(offset)
    if visited.size == wanted { fail Stopped {} }
  }) fails Stopped {}

  expect visited == expected[..wanted]
}

// The same, of one object.
pub fn expect_object_range(map: ObjectMap, from: Int, to: Int, expected: [Int]) {
  var visited = List<Int>()
  map.each(from, to, offset => visited.push(offset))
  expect visited == expected
  expect map.references(from, to) == expected
  if expected.is_empty() { return }

  wanted = expected.size / 2 + 1
  visited.clear()
  expect map.each(from, to, offset => {
    visited.push(offset)
    if visited.size == wanted { fail Stopped {} }
  }) fails Stopped {}

  expect visited == expected[..wanted]
}
