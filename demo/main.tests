import system { FakeLog, FakeStdout }

test "the control loop keeps its beat under every policy" {
  beat = "##........".repeat(7)
  for policy in Policy.all { expect chart_of(policy).control.utf8_lossy() == beat }
}

test "the demo shows how each policy treats a burst and an overrun" {
  var stdout = FakeStdout.new()
  code = with Console = edit stdout, Log = FakeLog.new() { main() }
  expect code == 0
  expect stdout.out.utf8_lossy().lines().filter(line => line.starts_with("  requests")) == [
    "  requests  ......####..####.................####!!!..#.........####......####....",
    "  requests  ......####......####.............####!!!...#.........####......####...",
    "  requests  ......####..####.................####!!!..########..#.................",
  ]
}

// Holds up a control loop with a runaway, and lets it catch up. Returns how long after its release
// the first tick that starts on time is due.
fn time_allowed_after(runaway: Duration, policy: Policy) -> Duration {
  var scheduler = Scheduler<Job>.new(), now = MonotonicTime.distant_past()
  requests = scheduler.reserve(4ms, 10ms, policy, now)
  control = scheduler.reserve(2ms, control_period, :constant_bandwidth, now)
  scheduler.submit(requests, :runaway(runaway), now)
  scheduler.submit(control, :tick(now), now)
  loop {
    match scheduler.next(now) {
      :run(_, :tick(released)) if released == now => {
        return (scheduler.status(control).deadline else panic("it's running")) - released
      }
      :run(slice, job) => now += run_slice(edit scheduler, slice, job)
      :wait_until(time) => now = time
      :idle => panic("the control loop stopped")
    }
  }
}

test "the control loop gets its deadlines back after a long overrun" {
  expect time_allowed_after(30ms, :sporadic) == control_period
}

type Micros = Int where 1 <= it <= 1_000_000

test "no overrun moves the deadlines of later ticks" (runaway: Micros, policy: Policy) {
  expect time_allowed_after(runaway * 1us, policy) == control_period
}
