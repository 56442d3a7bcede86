import system { FakeLog, FakeStdout }

test "the demo finds the limit, and only its probes are refused" {
  var stdout = FakeStdout.new()
  code = with Console = edit stdout, Log = FakeLog.new() { main() }
  output = stdout.out.utf8_lossy()
  expect code == 0 and output.count("accepted") == 30
  expect output.count("refused") == output.count("probe refused")
  expect output.contains("Still fits: 5 per sliding 2s\n") and not output.contains("60s")
}
