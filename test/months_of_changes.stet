// Changes reservations a million times, and checks that neither time nor memory grows.

import budgets { Scheduler }
import unix

const batches = 100
const rounds_in_batch = 10_000

// Runs the rounds, and compares the last tenth with the first. The fastest batch stands for each,
// since a busy machine only ever makes one slower.
fn check_level<E>(name: Str, round: fn(Int) fails E) {
  var times = List<Duration>(), early_memory = 0
  for batch in 0..batches {
    started = Clock.monotonic()
    for index in 0..rounds_in_batch { round(batch * rounds_in_batch + index) }
    times.push(Clock.monotonic() - started)
    if batch == batches / 10 { early_memory = peak_memory() }
  }

  first = times.first_items(batches / 10).min() else panic("there are batches")
  last = times.last_items(batches / 10).min() else panic("there are batches")
  growth = peak_memory() - early_memory
  Console.print("{name}: a batch took {first}, then {last}, and memory grew by {growth} bytes")
  if last > first * 4 { panic("the rounds got slower") }
  if growth > 500_000 { panic("memory grew") }
}

fn peak_memory() -> Int {
  :ok(_, _, bytes) = Process.resource_usage() else panic("the memory in use can't be read")
  bytes
}

fn load_and_unload() {
  var scheduler = Scheduler<Int>.new(), now = MonotonicTime.distant_past()
  var first_id = scheduler.reserve(2ms, 10ms, :constant_bandwidth, now)
  check_level("loading and unloading", round => {
    period = (10_000 + round) * 1us
    id = scheduler.reserve(1ms, period, :constant_bandwidth, now)
    if round == 0 { first_id = id }
    scheduler.submit(id, round, now)
    if scheduler.next(now) is not :run(_, _) { panic("the job didn't run") }
    scheduler.finish(1ms)
    now += 1ms
    _ = scheduler.resize(id, 2ms, period, now)
    _ = scheduler.remove(id, now)
    if scheduler.next(now) is not :idle { panic("a job was left") }
  })

  _ = scheduler.status(first_id) catch :unknown_reservation { return }
  panic("the first round's id is still known")
}

// Here `next` never waits, so only time frees a share. The resized one settles ever further ahead.
fn change_while_busy() {
  var scheduler = Scheduler<Int>.new(), now = MonotonicTime.distant_past()
  busy = scheduler.reserve(2ms, 10ms, :constant_bandwidth, now)
  scheduler.submit(busy, 0, now)
  check_level("changing while busy", round => {
    id = scheduler.reserve(1ms, (10_000 + round % 1000) * 1us, :sporadic, now)
    scheduler.submit(id, round, now)
    for _ in 0..2 {
      :run(slice, job) = scheduler.next(now) else panic("nothing ran")
      scheduler.pause(slice.length, job)
      now += slice.length
    }

    _ = scheduler.remove(id, now)
    _ = scheduler.resize(busy, (2000 - round % 7) * 1us, 10ms, now)
  })
}

fn main() {
  load_and_unload()
  change_while_busy()
}
