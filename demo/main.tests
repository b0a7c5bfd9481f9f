import system { FakeLog, FakeStdout }

test "the sample shows its style, an inherited author and a flagged entry" {
  var stdout = FakeStdout.new()
  code = with Console = edit stdout, Log = FakeLog.new() { main() }
  output = stdout.out.utf8_lossy()
  expect code == 0 and output.starts_with("Style: APA\n")
  expect output.contains("\nEntry 3\n  author    Shannon, C. E. (from entry 2)\n  year      1950\n")
  expect output.contains("\nEntry 4 (doesn't fit the style)\n  leftover  Turing AM. Computing")
}
