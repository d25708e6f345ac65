import system { FakeLog, FakeStdout }

test "the linked depots reach their shares in four days, and the island is left alone" {
  var stdout = FakeStdout.new()
  code = with Console = edit stdout, Log = FakeLog.new() { main() }
  printed = stdout.out.utf8_lossy()
  expect code == 0
  expect printed.starts_with("Start: [50, 0, 2, 8, 7], aiming for [10, 10, 10, 30, 7]\n")
  expect printed.ends_with("Day 4:\n  2 from Junction to Market\n  leaving [10, 10, 10, 30, 7]\n")
}
