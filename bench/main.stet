// Times the scheduler when every reservation always has work, and some slices overrun.

import budgets { Policy, Scheduler }
import random

const slices = 5_000_000

fn measure(count: Int) {
  origin = MonotonicTime.distant_past()
  var scheduler = Scheduler<Int>.new(), rng = random.new(1)

  started = Clock.monotonic()
  for job in 0..count {
    period = (count * 200 + rng.below(count * 200)) * 1us
    id = scheduler.reserve(period / count, period, Policy.all[job % 3], origin)
    scheduler.submit(id, job, origin)
  }

  reserved = Clock.monotonic()
  var now = origin, granted = 0
  while granted < slices {
    match scheduler.next(now) {
      :run(slice, job) => {
        used = slice.length + if rng.below(100) == 0 { 500us } else { 0s }
        scheduler.pause(used, job)
        now += used
        granted += 1
      }
      :wait_until(time) => now = time
      :idle => panic("no job ever finishes")
    }
  }

  each_ns = (Clock.monotonic() - reserved).micros() * 1000 / slices
  Console.print("{count} reservations: {reserved - started} to make, and {each_ns} ns a slice")
}

fn main() {
  for count in [3, 100, 10_000] { measure(count) }
}
