import system { FakeLog, FakeStdout }

test "the demo prints both plans" {
  var stdout = FakeStdout.new()
  code = with Console = edit stdout, Log = FakeLog.new() { main() }
  lines = stdout.out.utf8_lossy().lines().map(line => "{line}")
  expect code == 0
  expect lines[2] == "2027-02-01  2500  2000  2000     0  C to duty, A to sump"
  expect lines.count(line => line.starts_with("Replace ")) == 8
}
