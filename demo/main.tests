import system { FakeLog, FakeStdout }

test "the second missile doesn't hit the drone that took its target's slot" {
  var stdout = FakeStdout.new()
  code = with Console = edit stdout, Log = FakeLog.new() { main() }
  expect code == 0
  expect stdout.out.utf8_lossy().lines()
    == ["[ABxy....]", "x hits", "[.B.y....]", "[CB.y....]", "y finds its target gone", "[CB......]"]
}
