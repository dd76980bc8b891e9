import system { FakeLog, FakeStdout }

test "the demo shows each encoding, and a card of the table" {
  var stdout = FakeStdout.new()
  code = with Console = edit stdout, Log = FakeLog.new() { main() }
  expect code == 0

  output = stdout.out.utf8_lossy()
  expect output.lines()[..8] == [
    "Entry: 24 bytes with 2 references -> map 0, inline_bitmap, 0 bytes",
    "Node: 32 bytes with 2 references -> map 0, inline_bitmap, 0 bytes",
    "Buffer: 4,112 bytes with 2 references -> map 1, list, 4 bytes",
    "Frame: 960 bytes with 60 references -> map 2, bitmap, 15 bytes",
    "Table: 24,016,016 bytes with 2,001,001 references -> map 3, program, 32 bytes",
    "The table's references in 20000000..20000128:",
    "  20000008",
    "  20000016",
  ]
}
