import system { FakeLog, FakeStdout }

test "the invaders survive the noise, and their nodes are given back" {
  var stdout = FakeStdout.new()
  code = with Console = edit stdout, Log = FakeLog.new() { main() }
  printed = stdout.out.utf8_lossy()
  lines = printed.lines()
  expect code == 0
  expect lines[0] == "1,099,511,627,776 cells of bricks: 39 of 65535 nodes"
  expect lines[2].starts_with("Noise is refused")
  expect printed.count("██".repeat(11)) == 2
  expect lines.last() == "After going back to the snapshot: 39 of 65535 nodes"
}
