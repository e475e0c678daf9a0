import system { FakeLog, FakeStdout }

test "the wiki's loop is kept, stranded and revived" {
  var stdout = FakeStdout.new()
  with Console = edit stdout, Log = FakeLog.new() { main() }
  expect stdout.out.utf8_lossy().lines() == [
    "map.png is kept by Home -> Rome -> Paris -> map.png",
    "Unlinking Rome would strand Paris, Rome, map.png",
    "Moving Rome under Trips stranded nothing",
    "map.png is kept by Home -> Trips -> Rome -> Paris -> map.png",
    "Deleting Trips stranded Paris, Rome, Trips, map.png",
    "Pinning Paris revived Paris, Rome, map.png",
    "Unpinning it stranded Paris, Rome, map.png",
    "Nothing keeps map.png",
  ]
}
