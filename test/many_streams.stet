// Checks that a shortest slice makes scheduling at most ten times as slow, beside many streams.

import budgets { Scheduler }

const origin = MonotonicTime.distant_past()

// A stream's job is over after one slice, and the next arrives a period after it.
type Job = endless | stream(arrival: MonotonicTime, period: Duration)

// Adds streams whose first jobs are spread over a period.
fn add_streams(edit scheduler: Scheduler<Job>, count: Int, budget: Duration, period: Duration) {
  for index in 0..count {
    id = scheduler.reserve(budget, period, :constant_bandwidth, origin)
    arrival = origin + period / count * index
    scheduler.submit(id, :stream(arrival, period), arrival)
  }
}

// Works out 6 s of schedule, and returns how long that took.
fn time_to_schedule(take scheduler: Scheduler<Job>) -> Duration {
  started = Clock.monotonic()
  var now = origin
  while now < origin + 6s {
    :run(slice, job) = scheduler.next(now) else panic("the endless job didn't run")
    now += slice.length
    if job is :stream(arrival, period) {
      if now > arrival + period { panic("a stream's job was late") }
      scheduler.submit(slice.reservation, :stream(arrival + period, period), arrival + period)
      scheduler.finish(slice.length)
    } else {
      scheduler.pause(slice.length, job)
    }
  }

  Clock.monotonic() - started
}

fn main() {
  for count in [100, 1000] {
    var plain = Scheduler<Job>.new()
    background = plain.reserve(10ms, 100ms, :constant_bandwidth, origin)
    plain.submit(background, :endless, origin)
    add_streams(edit plain, count, 8ms / count, 10ms)
    for shortest in [2ms, 5ms, 10ms] {
      var lengthened = copy plain
      lengthened.set_shortest_slice(background, shortest)

      // The fastest run stands for each, since a busy machine only ever makes one slower.
      var usual = 24h, taken = 24h
      for _ in 0..5 {
        usual = min(usual, time_to_schedule(copy plain))
        taken = min(taken, time_to_schedule(copy lengthened))
      }

      Console.print("{count} streams, shortest slice {shortest}: {taken}, against {usual}")
      if taken > usual * 10 { panic("a shortest slice made scheduling too slow") }
    }
  }
}
