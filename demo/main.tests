import system { FakeLog, FakeStdout }

test "the demo draws the rot, and names only the mistimed ray" {
  var stdout = FakeStdout.new()
  code = with Console = edit stdout, Log = FakeLog.new() { main() }
  expect code == 0

  printed = stdout.out.utf8_lossy()
  expect printed.contains("########") and printed.contains("========")
  expect printed.count("\nRay ") == 1 and printed.contains("\nRay 200 ")
}
