import system { FakeLog, FakeStdout }

test "the page's nine tracks need eight definitions" {
  var stdout = FakeStdout.new()
  code = with Console = edit stdout, Log = FakeLog.new() { main() }
  expect code == 0

  printed = stdout.out.utf8_lossy()
  expect printed.count("4000ms infinite both") == 9
  expect printed.count("@keyframes") == 8
}
