import system { FakeLog, FakeStdout }

test "the control loop keeps its beat under every policy" {
  beat = "##........".repeat(7)
  for policy in Policy.all { expect chart_of(policy).control.utf8_lossy() == beat }
}

test "the demo shows how each policy treats a burst and an overrun" {
  var stdout = FakeStdout.new()
  code = with Console = edit stdout, Log = FakeLog.new() { main() }
  expect code == 0
  expect stdout.out.utf8_lossy().lines().filter(line => line.starts_with("  requests")) == [
    "  requests  ......####..####.................####!!!..#.........####......####....",
    "  requests  ......####......####.............####!!!...#.........####......####...",
    "  requests  ......####..####.................####!!!..########..#.................",
  ]
}
