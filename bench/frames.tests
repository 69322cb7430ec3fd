import system { FakeLog, FakeStdout }

// A change that only makes the pool faster has to leave these answers as they are.
test "a small game ends with these counts and this checksum" {
  var stdout = FakeStdout.new()
  with Console = edit stdout, Log = FakeLog.new() { play(10_000, 600, 32) }
  expect stdout.out.utf8_lossy().lines() == [
    "10000 slots, 600 frames: 16196 created, 566164 drawn",
    "  4472 hits, 4359 misses, 98 live before a wave",
    "  checksum fdbd13cc8a90c424",
  ]
}
