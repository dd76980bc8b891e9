// Layouts that are given to a registry that didn't make them.

import ptrmap { Field, Layout, Registry }

fn expect_refused(edit types: Registry, layout: Layout) {
  expect types.map_of(layout) fails :foreign_layout
  expect types.open_map_of(layout) fails :foreign_layout
  expect types.sized_map_of(layout) fails :foreign_layout
  expect types.array(layout, 2) fails :foreign_layout
  expect types.open_array(layout) fails :foreign_layout
  expect types.record([types.reference(), layout]) fails :foreign_layout
  expect types.record_at([Field { offset: 0, layout }], layout.size, 1) fails :foreign_layout
}

fn pairs(edit types: Registry) -> Layout {
  pair = types.record([types.scalar(8, 8), types.reference()])
  types.array(pair, 1000)
}

test "a long layout is refused by a registry that's empty, or has another in its place" {
  var first = Registry.new(), second = Registry.new()
  layout = pairs(edit first)
  expect_refused(edit second, layout)

  _ = second.array(second.reference(), 1000)
  expect_refused(edit second, layout)
  expect first.map_of(layout).references(0, 48) == [8, 24, 40]
}

test "a layout is refused by a registry whose words are another size" {
  (ours, theirs) = each((4, 8), (8, 4))
  var first = Registry.new(theirs), second = Registry.new(ours)
  count = each(1, 2, 1000)
  array = first.array(first.reference(), count)
  _ = second.array(second.reference(), count)

  // There's room for the references to be read as larger ones.
  layout = first.record([array, first.scalar(8000, 8)])
  expect_refused(edit second, layout)
}

// The outer arrays have the same counts, strides and ids, and differ only in what they repeat.
test "a layout is refused by a registry that differs only in an inner type" {
  var first = Registry.new(), second = Registry.new()
  sparse = pairs(edit first)
  dense = second.array(second.reference(), 1000)
  sparse_row = first.record_at([Field { offset: 0, layout: sparse }], 20_000, 8)
  dense_row = second.record_at([Field { offset: 8, layout: dense }], 20_000, 8)
  _ = second.array(dense_row, 5)
  expect_refused(edit second, first.array(sparse_row, 5))
}

test "a copy of a registry accepts the layouts from before it was made, and not those from after" {
  var first = Registry.new()
  earlier = pairs(edit first)
  var second = copy first
  later = first.array(first.reference(), 2000)
  _ = second.array(second.reference(), 1000)

  expect second.map_of(earlier).references(0, 48) == [8, 24, 40]
  expect_refused(edit second, later)
}

// Mapping the record finds a repeat, which the registry stores ahead of the array.
fn array_after_a_record(edit types: Registry, is_mapped: Bool) -> Layout {
  (one, gap) = (types.reference(), types.scalar(800, 8))
  (two, three) = (types.array(one, 2), types.array(one, 3))
  inner = types.record([one, gap, two, gap, three, gap, one, gap, two, gap])
  record = types.record([inner, three])
  if is_mapped { _ = types.map_of(record) }
  types.array(one, 1000)
}

test "registries that had the same calls accept each other's layouts, and a map counts as a call" {
  var first = Registry.new(), second = Registry.new()
  (first_maps, second_maps) = (each(false, true), each(false, true))
  layout = array_after_a_record(edit first, first_maps)
  _ = array_after_a_record(edit second, second_maps)
  if first_maps == second_maps {
    expect second.map_of(layout).references() == List.filled_by(1000, at => 8 * at)
  } else {
    expect_refused(edit second, layout)
  }
}

test "a layout that means the same everywhere is accepted" {
  var types = Registry.new()
  record = types.record([Registry.new(4).scalar(8, 8), Registry.new().reference()])
  expect types.map_of(record).references() == [8]
}

test "an open layout is refused by a registry that hasn't described it too" {
  var first = Registry.new(), second = Registry.new(each(4, 8))
  element = first.record([first.reference(), first.scalar(8, 8)])
  layout = first.open_array(element)
  expect_refused(edit second, layout)

  // This has the same start and the same size of element.
  _ = second.open_array(second.record([second.scalar(8, 8), second.reference()]))
  expect_refused(edit second, layout)

  var third = copy first
  expect third.open_map_of(third.record([layout])).at_length(2).references() == [0, 16]
}
