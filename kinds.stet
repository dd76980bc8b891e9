// What a Layout holds. It's either fixed, or open, which means that it ends with an array whose
// length is only known at run time.

part of ptrmap

// A type's size, its alignment and where its references are. It's small and cheap to copy. Use it
// with the Registry that made it, since another refuses it unless it means the same there.
pub type Layout {
  pub readonly size: Int,  // For an open layout, this is the size at length 0.
  pub readonly align: Int,
  packed: PackedKind,
} where size >= 0 and align >= 1
  claim @align.is_power_of_two()
  claim @size % @align == 0 and @array_start() <= @size

// Only a fixed layout holds its own references. `Registry.references_of` takes either kind.
type Kind = fixed(FixedLayout) | open(OpenArray)

// The stamp is a hash of the word size and of the routines that the handle relies on. It lets a
// registry notice a handle that was made by another, and would mean something else here.
data FixedLayout { size: Int, align: Int, references: Handle, stamp: u64 }
  where size >= 0 and align >= 1

// This is enough to work out an object's size. The references of the header and the element are in
// the registry's `open_parts`, under `parts_key`.
data OpenArray { start: Int, element_size: Int, parts_key: u64 }

// A Kind without the word that its tag would take. Describing a runtime's types copies millions of
// layouts, and was measurably slower with that word. Only the functions below look inside:
//
//           first                 second              third
//   fixed   the handle's offset   the handle's body   stamp
//   open    -1 - start            2 * element_size    parts_key
//
// So `first` is negative just if the layout is open. The size is doubled so that any `second` reads
// back as an Int, with no test.
type PackedKind { first: Int, second: u64, third: u64 }

inline fn Layout.of_fixed(fixed: FixedLayout) -> Layout {
  proved require is_possible(fixed.size, fixed.align)
  claim result.kind() == :fixed(fixed)

  FixedLayout { size, align, references, stamp } = fixed
  packed = PackedKind { first: references.offset, second: references.body, third: stamp }
  Layout { size, align, packed }
}

inline fn Layout.of_open(size: Int, align: Int, array: OpenArray) -> Layout {
  proved require is_possible(size, align), 0 <= array.start <= size, array.element_size >= 0
  claim result.kind() == :open(array) and (result.size, result.align) == (size, align)

  OpenArray { start, element_size, parts_key } = array
  packed = PackedKind { first: -1 - start, second: u64(element_size) << 1, third: parts_key }
  Layout { size, align, packed }
}

// Whether the layout ends with an open array.
pub inline fn Layout.is_open(self) -> Bool { @packed.first < 0 }

inline fn Layout.kind(self) -> Kind {
  PackedKind { first, second, third } = @packed
  if @is_open() {
    return :open(OpenArray { start: -1 - first, element_size: Int(second >> 1), parts_key: third })
  }

  :fixed(FixedLayout {
    size: @size,
    align: @align,
    references: Handle(first, second),
    stamp: third,
  })
}

// Where an open layout's array starts, and the size of its element. Both are 0 for a fixed layout.
pub spec fn Layout.array_start(self) -> Int {
  if @kind() is :open(array) { array.start } else { 0 }
}

pub spec fn Layout.element_size(self) -> Int {
  if @kind() is :open(array) { array.element_size } else { 0 }
}
