// Checks that a shortest slice makes scheduling at most ten times as slow, beside many streams.

import budgets { Policy, Problem, Scheduler }

const origin = MonotonicTime.distant_past()
const runs = 3

// A stream's job is over after one slice, and the next arrives a period after it.
type Job = endless | stream(arrival: MonotonicTime, period: Duration)

// Adds streams whose first jobs are spread over a period.
fn add_streams(edit scheduler: Scheduler<Job>, count: Int, budget: Duration, period: Duration) {
  for index in 0..count {
    id = scheduler.reserve(budget, period, :constant_bandwidth, origin)
    arrival = origin + period / count * index
    scheduler.submit(id, :stream(arrival, period), arrival)
  }
}

// Works out 6 s of schedule, and returns how long that took.
fn time_to_schedule(take scheduler: Scheduler<Job>) -> Duration {
  started = Clock.monotonic()
  var now = origin
  while now < origin + 6s {
    decision = scheduler.next(now)
    if decision is :wait_until(time) {
      now = time
      continue
    }

    :run(slice, job) = decision else panic("the endless job was lost")
    now += slice.length
    if job is :stream(arrival, period) {
      if now > arrival + period { panic("a stream's job was late") }
      scheduler.submit(slice.reservation, :stream(arrival + period, period), arrival + period)
      scheduler.finish(slice.length)
    } else {
      scheduler.pause(slice.length, job)
    }
  }

  Clock.monotonic() - started
}

// Times a background of 10 ms in 100 beside the `others`, with each shortest slice and with none.
// Returns false if one is too slow.
fn keeps_up(
  name: Str,
  policy: Policy,
  start: Duration,
  others: fn(edit Scheduler<Job>) fails Problem,
) -> Bool {
  var plain = Scheduler<Job>.new(), is_fast = true
  background = plain.reserve(10ms, 100ms, policy, origin)
  plain.submit(background, :endless, origin + start)
  others(edit plain)
  for shortest in [2ms, 5ms, 10ms] {
    var lengthened = copy plain
    lengthened.set_shortest_slice(background, shortest)

    // The fastest run stands for each, since a busy machine only ever makes one slower.
    var usual = 24h, taken = 24h
    for _ in 0..runs {
      usual = min(usual, time_to_schedule(copy plain))
      taken = min(taken, time_to_schedule(copy lengthened))
    }

    Console.print("{name}, {policy.name}, shortest slice {shortest}: {taken}, against {usual}")
    if taken > usual * 10 { is_fast = false }
  }

  is_fast
}

fn main() {
  var results = List<Bool>()
  for policy in Policy.all {
    for count in [10, 20, 100, 1000] {
      results.push(keeps_up("{count} streams", policy, 0s, scheduler => {
        add_streams(edit scheduler, count, 8ms / count, 10ms)
      }))
    }
  }

  // Here just one stream can't wait, and a crowd with later deadlines starts during each slice.
  results.push(keeps_up("later streams", :deferrable, 0s, scheduler => {
    add_streams(edit scheduler, 1, 4us, 10us)
    add_streams(edit scheduler, 10_000, 5us, 120ms)
  }))

  // Here the crowd is ready, and would go first once the background's deadline moves.
  results.push(keeps_up("ready floods", :deferrable, 95ms, scheduler => {
    add_streams(edit scheduler, 1, 20us, 50us)
    for _ in 0..1000 {
      id = scheduler.reserve(50us, 100ms, :constant_bandwidth, origin)
      scheduler.submit(id, :endless, origin)
    }
  }))

  if results.has(false) { panic("a shortest slice made scheduling too slow") }
}
