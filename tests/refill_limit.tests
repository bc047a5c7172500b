import budgets { RefillLimit, ReservationId, Scheduler, Status }
import random
import ./helpers { ask, at, describe_refills, reserve_micros }
import ./jobs { Driver, Job, submit_tick }

// Reserves 4 ms in every 10, and runs a job over each span of milliseconds.
fn after_jobs(max_refills: RefillLimit?, spans: [(Int, Int)]) -> (Scheduler<Text>, ReservationId) {
  var scheduler = Scheduler<Text>.new()
  id = reserve_micros(edit scheduler, 4_000, 10_000, :sporadic, max_refills, 0)
  for (start, end) in spans {
    scheduler.submit(id, "job", at(start * 1ms))
    expect scheduler.next(at(start * 1ms)) is :run(_, _)
    scheduler.finish((end - start) * 1ms)
  }

  (scheduler, id)
}

fn budget_after(max_refills: RefillLimit?, spans: [(Int, Int)]) -> Text {
  (scheduler, id) = after_jobs(max_refills, spans)
  describe_budget(scheduler.status(id))
}

fn describe_budget(status: Status) -> Text {
  "{status.remaining} now, {describe_refills(status.refills)}"
}

test "the two closest refills become one, at the later time" {
  expect budget_after(2, [(0, 1), (2, 3), (7, 8)]) == "1ms now, 2ms at 12ms, 1ms at 17ms"
  expect budget_after(2, [(0, 1), (5, 6), (7, 8)]) == "1ms now, 1ms at 10ms, 2ms at 17ms"
}

test "of pairs that are equally close, the earliest is joined" {
  expect budget_after(2, [(0, 1), (3, 4), (6, 7)]) == "1ms now, 2ms at 13ms, 1ms at 16ms"
}

test "nothing is joined within the limit, or without one" {
  expect budget_after(each(none, 3, Int.max_value()), [(0, 1), (2, 3), (7, 8)])
    == "1ms now, 1ms at 10ms, 1ms at 12ms, 1ms at 17ms"
}

test "the status and a wait give the joined time" {
  var (scheduler, id) = after_jobs(1, [(0, 1), (5, 8)])
  expect describe_budget(scheduler.status(id)) == "0s now, 4ms at 15ms"
  expect scheduler.status(id).resumes_at == at(15ms)
  scheduler.submit(id, "job", at(8ms))
  expect ask(edit scheduler, 8ms) == "wait until 15ms"
  expect ask(edit scheduler, 15ms) == "run job for 4ms"
}

test "a refill that's due just as the slice ends isn't joined" {
  expect budget_after(1, [(0, 1), (8, 10)]) == "2ms now, 2ms at 18ms"
}

test "an overrun is charged before refills are joined" {
  var (scheduler, id) = after_jobs(2, [(0, 2)])
  scheduler.submit(id, "job", at(6ms))
  expect ask(edit scheduler, 6ms) == "run job for 2ms"
  scheduler.finish(3ms)
  expect describe_budget(scheduler.status(id)) == "0s now, 1ms at 10ms, 3ms at 20ms"
  expect scheduler.status(id).resumes_at == at(10ms)
}

test "one report can join refills twice" {
  expect budget_after(1, [(0, 2), (6, 9)]) == "0s now, 4ms at 20ms"
}

test "a limit is 1 or more" {
  expect RefillLimit.of(each(0, -1)) is none
  expect RefillLimit.of(1) == 1
}

// The slices and time that requests got in the fifth second, and the ticks that were on time.
data Flood { slices: Int, served: Duration, ticks_on_time: Int }

// Floods 4 ms in every 10 beside a control loop, for five seconds, with a gap after each report.
// The timers that end each slice and each wait are up to `max_delay` late.
fn flood(max_refills: RefillLimit?, gap: Duration, max_delay: Duration, seed: u64) -> Flood {
  var scheduler = Scheduler<Job>.new(), rng = random.new(seed)
  control = scheduler.reserve(2ms, 10ms, :constant_bandwidth, at(0s))
  requests = reserve_micros(edit scheduler, 4_000, 10_000, :sporadic, max_refills, 0)
  for tick in 0..500 { submit_tick(edit scheduler, control, 10ms * tick) }
  for _ in 0..4_000 {
    scheduler.submit(requests, Job { left: 200us + rng.below(2_801) * 1us }, at(0s))
  }

  turns = Driver { gap, max_delay, rng }.run(edit scheduler, 0s, 5s)
  served = turns.filter(turn => turn.reservation == requests and turn.start >= 4s)
  Flood {
    slices: served.size,
    served: served.sum(turn => turn.used),
    ticks_on_time: turns.count(turn => turn.lateness is some(late) and late <= 0s),
  }
}

test "with a limit of 8, a flooded budget doesn't crumble, and no tick is late" {
  outcome = flood(8, each(1us, 20us), 0s, u64(each(0..20)))
  expect outcome.slices < 1_500
  expect outcome.served > 380ms
  expect outcome.ticks_on_time == 500
}

test "with no limit, the same budget crumbles" { expect flood(none, 1us, 0s, 0).slices > 50_000 }

// That's much slower than gaps are, so it has only begun after five seconds.
test "a limit also stops the crumbling that late timers cause" {
  limited = flood(8, 0s, 60us, 0)
  expect limited.slices < 1_500 and limited.served > 380ms
  expect flood(none, 0s, 60us, 0).slices > 2 * limited.slices
}
