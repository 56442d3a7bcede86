import system { FakeLog, FakeStdout }

const readme: [u8] = embed "../README.md"
const source: [u8] = embed "first.stet"

const output = "Still fits: 5 per sliding 2s\n"

// Some of these begin within the skew of the end of a second, or just before the end of an hour.
test "the first example finds the limit, whenever it's run" {
  hour = Clock.now().round_up(1h) + 1h
  expect clock.sleep_until(hour - each(0s, 4s, 30s) + each(0..80) * 25ms) is :woke

  var stdout = FakeStdout.new()
  code = with Console = edit stdout, Log = FakeLog.new() { main() }
  expect code == 0 and stdout.out.utf8_lossy() == output
}

// A user's program imports the package by the name that it was added under.
test "README.md shows that example, and what it prints" {
  code = source[source.find_bytes("import clock") else panic("the imports have changed")..]
  shown = code.replace("import ratelearner", "import local/ratelearner")
  expect readme.contains(shown) and readme.contains("```\n{output}```")
}
