import system { FakeLog, FakeStdout }

test "the demo groups the short requests and the long ones" {
  var stdout = FakeStdout.new()
  code = with Console = edit stdout, Log = FakeLog.new() { main() }
  expect code == 0
  expect stdout.out.utf8_lossy().lines() == [
    "150 ms  rejected rushed report: too_late",
    "250 ms  rejected novel: too_long",
    "420 ms  worker 0 runs greeting, question, reply, padded to 15",
    "560 ms  worker 1 runs essay, letter, padded to 480",
  ]
}
