import system { FakeLog, FakeStdout }

test "the tour runs to its end" {
  var stdout = FakeStdout.new()
  code = with Console = edit stdout, Log = FakeLog.new() { main() }
  expect code == 0
  printed = stdout.out.utf8_lossy()
  expect printed.starts_with("The Fibonacci word begins ABAABABAABAABABAABABA.\n")
  expect printed.contains("Its first 10^18 symbols have 1,414,213,562 bars.\n")
  expect printed.ends_with("A dot has no infinite word: the generations stop growing.\n")
}
