import system { FakeLog, FakeStdout }

test "the demo prints an exact solution, and the evidence for a singular matrix" {
  var stdout = FakeStdout.new()
  code = with Console = edit stdout, Log = FakeLog.new() { main() }
  expect code == 0

  printed = stdout.out.utf8_lossy()
  expect printed.starts_with("The 12 by 12 Hilbert system, over the denominator 446185740:\n")
  expect printed.contains("  x = [-2, -2, 3] / 3\n")
  expect printed.ends_with("  No unique solution: the matrix sends [1, -2, 1] to zero.\n")
}
