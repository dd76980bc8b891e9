// Compact maps of where the references lie in an object.
//
// Describe a type to a Registry, from the inside out, and ask for its map. Arrays are never
// expanded, so the work depends on the size of the description and not of the object. All sizes and
// offsets here are in bytes.

pub module

part problems, kinds, layouts, open_layouts, records, drafts, record_specs
part sharing, pointer_maps, open_maps, sized_maps
part proofs/ptrmap, proofs/records

import ./core/bits { Shift }
import ./core/codes { Code }
import ./core/libraries
import ./core/map_codes { MapCode }
import ./core/patterns { Handle, Patterns, no_references, one_reference }
import ./core/positions { between, is_ascending, lie_in, repeated, scaled, shifted }
import ./core/program
import ./core/routines { mixed }
import ./core/rows { Step }
import ./core/tails { Tail }
import ./core/trails { Trail, Unkept }

pub type Encoding = codes.Encoding

// The size of a reference, which is also its alignment.
pub type WordSize = Int where it.is_power_of_two()

// Makes the layouts and maps for one word size.
pub type Registry {
  pub readonly word_size: WordSize,
  patterns: Patterns,
  open_parts: Map<u64, Parts>,  // Each open layout's parts, by its `parts_key`.
  codes: Set<MapCode>,          // Each distinct map's code. Its position is the map's id.
}
  // A layout that a registry has made stays good, and its references never move.
  claim every pub method { @keeps_layouts_of(old self) }
  // An id never comes to stand for another map.
  claim every pub method {
    every map: PointerMap { not (old self).issued(map) or @issued(map) }
  }
  claim every pub method {
    every map: OpenMap { not (old self).issued_open(map) or @issued_open(map) }
  }
  // A map that's remembered for a layout is the right one for it.
  claim remembers_rightly(@patterns, @codes, @word_size)

spec fn Registry.keeps_layouts_of(self, earlier: Registry) -> Bool {
  @word_size == earlier.word_size and every layout: Layout {
    if earlier.knows(layout) {
      @knows(layout)
        and @offsets(layout) == earlier.offsets(layout)
        and @element_offsets(layout) == earlier.element_offsets(layout)
    }
  }
}

pub fn Registry.new(word_size: WordSize = 8) -> Registry {
  Registry { word_size, patterns: Patterns.new(), open_parts: Map(), codes: Set() }
}

fn Registry.shift(self) -> Shift { Shift(@word_size.trailing_zeros()) }
