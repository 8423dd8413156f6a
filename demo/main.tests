import system { FakeLog, FakeStdout }

test "the demo prints both plans" {
  var stdout = FakeStdout.new()
  code = with Console = edit stdout, Log = FakeLog.new() { main() }
  lines = stdout.out.utf8_lossy().lines().map(line => "{line}")
  expect code == 0
  expect lines[2] == "2027-02-01  2500  2000  2000     0  C to duty, A to sump"
  expect lines.count(line => line.starts_with("Replace ")) == 8
}

test "the pumps get the gap that they ask for, though few plans reach it" {
  plan = rotation.plan(Request { ..plant(), goal: :staggered(Stagger { gap: 2 }) })
  expect plan.replacements.size == 4 and plan.smallest_gap() == 2
}
