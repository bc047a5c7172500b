import budgets { Policy, ReservationId, Scheduler }
import random
import ./helpers { ask, at, describe_refills, four_in_ten }
import ./jobs { Driver, Job, endless }

// Runs the job over each span of milliseconds, and describes the refills that are then pending.
fn refills_after(edit scheduler: Scheduler<Text>, id: ReservationId, spans: [(Int, Int)]) -> Text {
  for (start, end) in spans {
    :run(_, job) = scheduler.next(at(start * 1ms)) else panic("it had to wait")
    scheduler.pause((end - start) * 1ms, job)
  }

  describe_refills(scheduler.status(id).refills)
}

test "each piece of budget returns one period after it was spent" {
  var (scheduler, _) = four_in_ten(:sporadic, 2ms)
  expect ask(edit scheduler, 2ms) == "run job for 4ms"
  scheduler.pause(1ms, "job")
  expect ask(edit scheduler, 6ms) == "run job for 3ms"
  scheduler.pause(3ms, "job")
  expect ask(edit scheduler, 10ms) == "wait until 12ms"
  expect ask(edit scheduler, 12ms) == "run job for 1ms"
  scheduler.pause(1ms, "job")
  expect ask(edit scheduler, 13ms) == "wait until 16ms"
  expect ask(edit scheduler, 16ms) == "run job for 3ms"
}

test "an overrun spends the next refill in advance" {
  var (scheduler, _) = four_in_ten(:sporadic, 0s)
  expect ask(edit scheduler, 0s) == "run job for 4ms"
  scheduler.pause(7ms, "job")
  expect ask(edit scheduler, 7ms) == "wait until 10ms"
  expect ask(edit scheduler, 10ms) == "run job for 1ms"
  scheduler.pause(1ms, "job")
  expect ask(edit scheduler, 11ms) == "wait until 20ms"
}

test "a long overrun costs a period for each budget in it" {
  var (scheduler, _) = four_in_ten(:sporadic, 0s)
  expect ask(edit scheduler, 0s) == "run job for 4ms"
  scheduler.pause(4001ms, "job")
  expect ask(edit scheduler, 4001ms) == "wait until 10s"
  expect ask(edit scheduler, 10s) == "run job for 3ms"
}

test "a slice that used no time costs nothing" {
  var (scheduler, _) = four_in_ten(:sporadic, 0s)
  expect ask(edit scheduler, 0s) == "run job for 4ms"
  scheduler.pause(0s, "job")
  expect ask(edit scheduler, 0s) == "run job for 4ms"
}

test "slices with no gap come back together, and a microsecond's gap parts them" {
  var (scheduler, id) = four_in_ten(:sporadic, 0s)
  expect refills_after(edit scheduler, id, [(0, 1), (1, 1), (1, 3)]) == "3ms at 10ms"
  expect ask(edit scheduler, 3001us) == "run job for 1ms"
  scheduler.pause(1ms, "job")
  expect scheduler.status(id).refills.map(each => each.at) == [at(10ms), at(13_001us)]
}

// The overrun's refill looks just like that of a slice from 10 to 11 ms.
test "a slice after a gap doesn't join the refill of an earlier overrun" {
  var (scheduler, id) = four_in_ten(:sporadic, 0s)
  expect refills_after(edit scheduler, id, [(0, 5), (11, 14)]) == "1ms at 20ms, 3ms at 21ms"
}

test "a slice straight after an overrun joins that slice's refill, ahead of the overrun's own" {
  var (scheduler, id) = four_in_ten(:sporadic, 0s)
  expect refills_after(edit scheduler, id, [(0, 3), (9, 11), (11, 13)])
    == "3ms at 19ms, 1ms at 20ms"
}

test "slices that have gone on for a whole period start a new refill" {
  var scheduler = Scheduler<Text>.new()
  id = scheduler.reserve(10ms, 10ms, :sporadic, at(0s))
  scheduler.submit(id, "job", at(0s))
  expect refills_after(edit scheduler, id, [(0, 7), (7, 10), (10, 12), (12, 13)]) == "3ms at 20ms"
}

// Each wait for its turn puts off its refill, while a deferrable budget comes back regardless.
test "a busy sporadic reservation may get little over half of its share" {
  (policy, served) = each((Policy.sporadic, 10ms), (Policy.deferrable, 18ms))
  var scheduler = Scheduler<Job>.new()
  large = scheduler.reserve(8ms, 9ms, :deferrable, at(0s))
  small = scheduler.reserve(1ms, 10ms, policy, at(0s))
  for id in [large, small] { scheduler.submit(id, endless, at(0s)) }

  turns = Driver {}.run(edit scheduler, 0s, 180ms)
  for (id, total) in [(large, 160ms), (small, served)] {
    expect turns.filter(turn => turn.reservation == id).sum(turn => turn.used) == total
  }
}

// Like `four_in_ten`, with an endless job.
fn always_busy() -> (Scheduler<Job>, ReservationId) {
  var scheduler = Scheduler<Job>.new()
  id = scheduler.reserve(4ms, 10ms, :sporadic, at(0s))
  scheduler.submit(id, endless, at(0s))
  (scheduler, id)
}

// Each tick cuts a slice short at a new point in the period, without getting to run first. If every
// cut left a refill of its own, the slices would shrink toward a microsecond.
test "a busy reservation's budget doesn't crumble into tiny slices" {
  var (scheduler, id) = always_busy()
  logger = scheduler.reserve(1ms, 30_007us, :constant_bandwidth, at(0s))
  for tick in 0..2_000 {
    scheduler.submit(logger, Job { left: 1ms }, at(30_007us * tick))
  }

  _ = Driver {}.run(edit scheduler, 0s, 60s)
  expect scheduler.status(id).refills.size == 1
}

// This caller does as the README says, and counts its own time as part of each slice. If it left a
// microsecond between slices instead, they would shrink to a few microseconds each.
test "a budget doesn't crumble if the caller's own time is charged as small overruns" {
  var (scheduler, _) = always_busy()
  driver = Driver { max_delay: 2us, pauses_early: true, rng: random.new(1) }
  expect driver.run(edit scheduler, 0s, 60s).size < 20 * (60s / 10ms)
}
