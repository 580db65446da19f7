import system { FakeLog, FakeStdout }

test "the photo spreads to its readers, and ends up with its writer" {
  var stdout = FakeStdout.new()
  expect (with Console = edit stdout, Log = FakeLog.new() { main() }) == 0
  output = stdout.out.utf8_lossy()
  expect output.lines().filter_map(line => line.strip_prefix("  held at "))
    == ["paris, tokyo", "miami, paris, tokyo", "miami, paris", "miami", "lima"]
}
