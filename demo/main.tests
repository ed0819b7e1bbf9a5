import system { FakeLog, FakeStdout }

test "the demo tells the story of one run" {
  var stdout = FakeStdout.new()
  code = with Console = edit stdout, Log = FakeLog.new() { main() }
  expect code == 0
  expect stdout.out.utf8_lossy().lines() == [
    "loaded [0, 1, 3, 4, 5, 6, 7, 8, 9, 10, 11, 12]",
    "socket 4 failed, so pull its part",
    "socket 10 shorted, so don't trust the parts in [8, 9, 10, 11, 12]",
    "channel 0: 6 occupied, 1 failed, 1 masked, 0 shorted, 0 usable, 1 to pull",
    "channel 1: 5 occupied, 0 failed, 0 masked, 1 shorted, 0 usable, 5 suspect (down since socket 10 shorted)",
    "channel 2: 0 occupied, 0 failed, 0 masked, 0 shorted, 8 usable",
    "can't place 120 parts with 118 sockets free",
    "loaded 120 parts after clearing the short",
  ]
}
