import system { FakeLog, FakeStdout }

test "each weighing is examined, and the scale is the bottleneck" {
  var stdout = FakeStdout.new()
  code = with Console = edit stdout, Log = FakeLog.new() { main() }
  expect code == 0
  expect stdout.out.utf8_lossy() == """
    0 ms, spread 12: left frame 0, right frame 0, top frame 0, scale 502 g
    112 ms, spread 20: left frame 4, right frame 3, top frame 2, scale 498 g, 21.5 C
    198 ms, spread 14: left frame 6, right frame 5, top frame 4, scale 505 g
    362 ms, spread 8: left frame 11, right frame 9, top frame 7, scale 499 g
    left, 2 unused: nothing to spare from top
    left, 6 unused: nothing in reach from scale
    left, 1 unused: nothing in reach from right
    right, 6 unused: nothing in reach from scale
    top, 4 unused: nothing in reach from scale
    thermometer, 1 unused: no set is in reach
    Bottleneck: scale (4 sets lost)

    """
}
