#!/bin/sh
# One type's map can't be scanned by size with another's layout, since no way to write it compiles.
set -e
mkdir -p tmp

compiles() {
  cat > tmp/mix_up.stet <<PROGRAM
import ptrmap

fn main() {
  var types = ptrmap.Registry.new()
  (r, n) = (types.reference(), types.scalar(8, 8))
  vector = types.record([r, n, types.open_array(r)])
  entries = types.record([r, n, types.open_array(types.record([n, r, r]))])
  var sized = types.sized_map_of(vector)
  sized = types.sized_map_of(entries)
  $1
  Console.print("{sized.at_size(40).references()}")
}
PROGRAM
  stet check tmp/mix_up.stet > tmp/mix_up.out 2>&1
}

# The arguments are a line of code and the error that it has to get.
refused() {
  if compiles "$1" || ! grep -q "error: $2:" tmp/mix_up.out; then
    echo "expected $2 for: $1"
    cat tmp/mix_up.out
    exit 1
  fi
}

compiles '_ = sized.at_size(40)' || { cat tmp/mix_up.out; exit 1; }
refused '_ = sized.open_map.at_size(vector, 40)' unknown-member
refused '_ = types.map_of(types.record([n, r])).as_open().at_size(r, 8)' unknown-member
refused '_ = sized.at_size(vector, 40)' arg-count
refused 'sized = ptrmap.SizedMap { open_map: sized.open_map, layout: vector }' private-field
refused 'sized = ptrmap.SizedMap { ..sized, layout: vector }' private-field
refused 'sized.layout = vector' private-field
refused 'sized.open_map = types.open_map_of(vector)' private-field
