import system { FakeLog, FakeStdout }

test "the demo files one item, asks about one and reports a circle" {
  var stdout = FakeStdout.new()
  code = with Console = edit stdout, Log = FakeLog.new() { main() }
  printed = stdout.out.utf8_lossy()
  expect code == 0
  expect printed.contains("doll\nFiled under 9503\n")
  expect printed.contains("tub\nIn contention: 3924, 3926 (needs the flag tableware)\n")
  expect printed.contains("ball\nCircular referrals: 95 to 39, 39 to 95\n")
}
