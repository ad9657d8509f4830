import system { FakeLog, FakeStdout }

test "the demo prints its tables" {
  var stdout = FakeStdout.new()
  code = with Console = edit stdout, Log = FakeLog.new() { main() }
  out = stdout.out.utf8_lossy()
  expect code == 0
  expect out.contains("  n = 4: 30\n  n = 1000000000: 333333333833333333500000000\n")
  expect out.contains("     -     -     -     -     -\n     0   1/4     1   9/4     4\n")
  expect out.contains("each step: 1 +, 2 *\nevaluated directly: cos(2 * t)\n")
}
