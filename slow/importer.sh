#!/bin/sh
# Releases a program that imports the package. That proves the scans again for the program's own
# visitors, and can fail where `stet prove` passes here. Run it from the package's top.
set -e
package=$PWD
folder=$(mktemp -d)
trap 'rm -rf "$folder"' EXIT
stet new "$folder/app" tool empty
cd "$folder/app"
rm -f src/*.tests
stet add "$package" runtime/ptrmap
cat > src/main.stet <<'END'
import runtime/ptrmap { Registry }

data Found { offset: Int }

fn main() {
  var types = Registry.new(word_size: 8)
  entry = types.record([types.scalar(size: 8, align: 8), types.reference(), types.reference()])
  table = types.array(entry, 1_000_000)

  map = types.map_of(table)
  Console.print("{map.references(0, 48)}")
  map.each(12_000_000, 12_000_020, offset => {
    map.each(offset + 1, table.size, next => fail Found { offset: next }) catch found {
      Console.print("{offset} is followed by {found.offset}")
    }
  })

  vector = types.record([types.reference(), types.scalar(8, 8), types.open_array(types.reference())])
  vector_map = types.open_map_of(vector)
  object = vector_map.at_length(3)
  Console.print("{object.references()} in {vector.size_at(3)} bytes")
  object.each(17, 1000, offset => Console.print("{offset}"))

  sized_map = types.sized_map_of(vector)
  for size in [32, 20] {
    sized = sized_map.at_size(size) catch :impossible_size {
      Console.print("no vector takes {size} bytes")
      continue
    }

    sized.each(1, size, offset => Console.print("{offset} of {size}"))
  }
}
END

stet release
out/main > printed
diff printed - <<'END'
[8, 16, 32, 40]
12000008 is followed by 12000016
12000016 is followed by 12000032
[0, 16, 24, 32] in 40 bytes
24
32
16 of 32
24 of 32
no vector takes 20 bytes
END
