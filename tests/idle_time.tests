// What's owed, and by whom, once there has been nothing to run.

import budgets { Policy, ReservationId, Scheduler }
import random
import ./helpers { admits, ask, at, reserve_with }
import ./jobs { Job, endless, lateness_of_ticks, report, submit_tick }

// Returns a scheduler whose other reservations are flooded from 60 s on, and control's id. The
// background may have a job for 0 as well.
fn flooded_after_a_minute(first_job: Duration?) -> (Scheduler<Job>, ReservationId) {
  var scheduler = Scheduler<Job>.new()
  control = scheduler.reserve(2ms, 10ms, :constant_bandwidth, at(0s))
  requests = scheduler.reserve(4ms, 10ms, :constant_bandwidth, at(0s))
  background = scheduler.reserve(40ms, 100ms, :deferrable, at(0s))
  if first_job is some(left) { scheduler.submit(background, Job { left }, at(0s)) }
  for id in [requests, background] { scheduler.submit(id, endless, at(60s)) }
  (scheduler, control)
}

fn expect_only_first_late(count: Int, lateness: [Duration]) {
  expect lateness[..count].all(late => late > 0s)
  expect lateness[count..].count(late => late > 0s) == 0
  expect lateness.size >= 6999
}

test "one wait doesn't make ticks late in a flood a minute later" {
  var (scheduler, control) = flooded_after_a_minute(40ms)
  expect scheduler.next(at(0s)) is :run(slice, _) and slice.length == 40ms
  submit_tick(edit scheduler, control, 1ms, repeats: true)
  scheduler.finish(40ms)
  expect_only_first_late(4, lateness_of_ticks(edit scheduler, 40ms, 70s))
}

test "a late start doesn't make ticks late in a flood a minute later" {
  var (scheduler, control) = flooded_after_a_minute(none)
  submit_tick(edit scheduler, control, 1ms, repeats: true)
  expect_only_first_late(62, lateness_of_ticks(edit scheduler, 500ms, 70s))
}

// Its reservation of 2 ms in 10 has just used 22 ms, and has another job for 30 ms.
fn after_overrun(policy: Policy) -> (Scheduler<Text>, ReservationId) {
  var scheduler = Scheduler<Text>.new()
  id = scheduler.reserve(2ms, 10ms, policy, at(0s))
  scheduler.submit(id, "first", at(0s))
  scheduler.submit(id, "second", at(30ms))
  expect ask(edit scheduler, 0s) == "run first for 2ms"
  scheduler.finish(22ms)
  (scheduler, id)
}

test "a wait forgives a constant-bandwidth overrun" {
  var (scheduler, id) = after_overrun(:constant_bandwidth)
  expect ask(edit scheduler, 22ms) == "wait until 30ms"
  expect ask(edit scheduler, 30ms) == "run second for 2ms"
  expect scheduler.status(id).deadline == at(40ms)
}

test "a constant-bandwidth reservation settles at once, but only after it's been told to wait" {
  (asks, settles) = each((true, 22ms), (false, 110ms))
  var (scheduler, id) = after_overrun(:constant_bandwidth)
  if asks { expect ask(edit scheduler, 22ms) == "wait until 30ms" }
  expect scheduler.remove(id, at(22ms)).settles_at == at(settles)
}

test "an overrun is still owed if there's always something to run" {
  var scheduler = Scheduler<Text>.new()
  id = reserve_with(edit scheduler, 2ms, 10ms, ["first"])
  scheduler.submit(id, "second", at(30ms))
  reserve_with(edit scheduler, 8ms, 200ms, ["other"])
  expect ask(edit scheduler, 0s) == "run first for 2ms"
  scheduler.finish(22ms)
  expect ask(edit scheduler, 22ms) == "run other for 8ms"
  scheduler.finish(8ms)
  expect ask(edit scheduler, 30ms) == "run second for 2ms"
  expect scheduler.status(id).deadline == at(120ms)
}

test "a wait forgives no deferrable or sporadic debt" {
  var (scheduler, id) = after_overrun(each(:deferrable, :sporadic))
  expect ask(edit scheduler, 22ms) == "wait until 110ms"
  expect ask(edit scheduler, 110ms) == "run second for 2ms"
  expect scheduler.status(id).deadline == at(120ms)
}

test "after a wait, a constant-bandwidth job gets the whole budget and a fresh deadline" {
  var scheduler = Scheduler<Text>.new()
  id = reserve_with(edit scheduler, 2ms, 10ms, ["first"])
  scheduler.submit(id, "second", at(2ms))
  expect ask(edit scheduler, 0s) == "run first for 2ms"
  scheduler.finish(1ms)
  expect ask(edit scheduler, 1ms) == "wait until 2ms"
  expect ask(edit scheduler, 2ms) == "run second for 2ms"
  expect scheduler.status(id).deadline == at(12ms)
}

test "a resize that hasn't settled holds back a removal after a wait, but not a deadline" {
  var (scheduler, id) = after_overrun(:constant_bandwidth)
  expect scheduler.resize(id, 3ms, 20ms, at(22ms)) == at(110ms)
  expect ask(edit scheduler, 22ms) == "wait until 30ms"
  expect ask(edit scheduler, 30ms) == "run second for 3ms"
  expect scheduler.status(id).deadline == at(50ms)
  scheduler.finish(3ms)
  expect scheduler.remove(id, at(33ms)).settles_at == at(110ms)
}

// A control loop of 2 ms in 10, and two reservations of any policy that have the rest.
type Past {
  rng: random.Rng,
  scheduler: Scheduler<Job> = Scheduler.new(),
  sizes: List<(ReservationId, Duration, Duration)> = [],  // Each id, budget and period.
  now: Duration = 0s,
}

fn Past.new(seed: u64) -> Past {
  var past = Past { rng: random.new(seed) }
  past.reserve(2ms, 10ms, :constant_bandwidth)
  for _ in 0..2 {
    scale = 1 + past.rng.below(20)
    past.reserve(2ms * scale, 5ms * scale, Policy.all[past.rng.below(3)])
  }

  past
}

fn Past.reserve(edit self, budget: Duration, period: Duration, policy: Policy) {
  @sizes.push((@scheduler.reserve(budget, period, policy, at(0s)), budget, period))
}

fn Past.control(self) -> ReservationId { @sizes[0].0 }

// Up to 50 ms, and often nothing.
fn Past.some_time(edit self) -> Duration { @rng.below(2) * @rng.below(50_000) * 1us }

// Submits a job to one of the reservations from the `first` on, or resizes it to the size it has.
fn Past.disturb(edit self, first: Size) {
  (id, budget, period) = @sizes[first + @rng.below(@sizes.size - first)]
  if @rng.below(5) > 0 {
    @scheduler.submit(id, Job { left: @some_time() }, at(@now))
  } else {
    _ = @scheduler.resize(id, budget, period, at(@now)) catch :slice_running { return }
  }
}

// Runs a job, which may overrun. Returns false if there's nothing to run.
fn Past.run_slice(edit self) -> Bool {
  :run(slice, job) = @scheduler.next(at(@now)) else return false
  used = min(job.left, slice.length + @some_time())
  @now += used
  report(edit @scheduler, job, used)
  true
}

// Queues ticks from now on, and floods the others with jobs that arrived at a time.
fn Past.expect_ticks_on_time(edit self, arrival: Duration) {
  first = @now + @some_time()
  for tick in 0..30 {
    submit_tick(edit @scheduler, @control(), first + 10ms * tick)
  }

  for (id, _, _) in @sizes[1..] { @scheduler.submit(id, endless, at(arrival)) }
  lateness = lateness_of_ticks(edit @scheduler, @now, first + 300ms)
  expect lateness.size == 30 and lateness.all(late => late <= 0s)
}

fn check_that_a_wait_clears_the_past(seed: u64) {
  var past = Past.new(seed)
  for _ in 0..past.rng.below(30) {
    past.disturb(first: 0)
    past.now += past.some_time()
    for _ in 0..past.rng.below(4) { _ = past.run_slice() }
  }

  while past.run_slice() {}
  past.expect_ticks_on_time(past.now)
}

test "once there's nothing to run, nothing that went before makes queued ticks late" {
  for seed in 0..500 { check_that_a_wait_clears_the_past(u64(seed)) }
}

test "nothing before a wait makes queued ticks late, from a generated seed" (seed: u64) {
  check_that_a_wait_clears_the_past(seed)
}

// Requests has 4 ms in 10, and its only job is running from 0. Control has 2 ms in 10.
fn running_the_last_job() -> (Scheduler<Job>, ReservationId, ReservationId) {
  var scheduler = Scheduler<Job>.new()
  requests = scheduler.reserve(4ms, 10ms, :constant_bandwidth, at(0s))
  control = scheduler.reserve(2ms, 10ms, :constant_bandwidth, at(0s))
  scheduler.submit(requests, Job { left: 1ms }, at(0s))
  expect scheduler.next(at(0s)) is :run(_, _)
  (scheduler, requests, control)
}

test "a flood is owed none of a sleep after the last report" {
  var (scheduler, requests, control) = running_the_last_job()
  scheduler.finish(1ms)
  scheduler.submit(requests, endless, at(2ms))
  for tick in 0..100 { submit_tick(edit scheduler, control, 1s + 10ms * tick) }

  var flooded = copy scheduler
  expect lateness_of_ticks(edit flooded, 1s, 2s).count(late => late <= 0s) == 100
  expect scheduler.next(at(1s)) is :run(slice, _)
    and slice.reservation == requests
    and slice.length == 4ms
  expect scheduler.status(requests).deadline == at(1010ms)
}

test "after such a report, a deadline counts from when a queued job could run, if that's sooner" {
  var (scheduler, requests, control) = running_the_last_job()
  submit_tick(edit scheduler, control, 500ms)
  scheduler.finish(1ms)
  scheduler.submit(requests, endless, at(2ms))
  _ = scheduler.next(at(1s))
  expect scheduler.status(each(requests, control)).deadline == at(510ms)
}

test "a sleep after a report that leaves a job able to run is still owed" {
  var (scheduler, requests, control) = running_the_last_job()
  submit_tick(edit scheduler, control, 1ms)
  scheduler.finish(1ms)
  scheduler.submit(requests, endless, at(5ms))
  _ = scheduler.next(at(1s))
  expect scheduler.status(requests).deadline == at(15ms)
}

test "a report that leaves nothing to run frees no held share, and forgives no debt" {
  var scheduler = Scheduler<Text>.new()
  removed = reserve_with(edit scheduler, 5ms, 10ms, ["removed"])
  id = reserve_with(edit scheduler, 2ms, 10ms, ["job"])
  expect ask(edit scheduler, 0s) == "run removed for 5ms"
  scheduler.finish(50ms)
  expect scheduler.remove(removed, at(50ms)).settles_at == at(100ms)
  expect ask(edit scheduler, 50ms) == "run job for 2ms"
  scheduler.finish(22ms)
  expect not admits(edit scheduler, 4ms, 10ms, 72ms)
  scheduler.submit(id, "job", at(72ms))
  expect ask(edit scheduler, 80ms) == "run job for 2ms"
  expect scheduler.status(id).deadline == at(120ms)
}

test "a sleep after a removal is owed, unless the caller asked what to run first" {
  (asks, deadline) = each((false, 12ms), (true, 110ms))
  var scheduler = Scheduler<Text>.new()
  removed = reserve_with(edit scheduler, 2ms, 10ms, ["removed"])
  id = reserve_with(edit scheduler, 4ms, 10ms, [])
  expect ask(edit scheduler, 0s) == "run removed for 2ms"
  scheduler.pause(1ms, "removed")
  expect scheduler.remove(removed, at(1ms)).settles_at == at(5ms)
  if asks { expect ask(edit scheduler, 1ms) == "idle" }

  scheduler.submit(id, "job", at(2ms))
  expect ask(edit scheduler, 100ms) == "run job for 4ms"
  expect scheduler.status(id).deadline == at(deadline)
}

// The caller stops at the first report that leaves no job able to run, and may not ask again.
fn check_that_a_sleep_is_not_owed(seed: u64, asks: Bool) {
  var past = Past.new(seed)
  for _ in 0..1 + past.rng.below(5) { past.disturb(first: 1) }
  while past.sizes.any(((id, _, _)) => past.scheduler.status(id).deadline is not none) {
    expect past.run_slice()
  }

  // It has to wake in time for the jobs that are already queued.
  var asker = copy past.scheduler, sleep = past.rng.below(1_000_000) * 1us
  if asker.next(at(past.now)) is :wait_until(time) { sleep = min(sleep, time - at(past.now)) }
  if asks { past.scheduler = asker }
  past.now += sleep
  past.expect_ticks_on_time(past.now - sleep)
}

test "no flood makes up for a sleep, whether or not the caller asked what to run first" {
  asks = each(false, true)
  for seed in 0..500 { check_that_a_sleep_is_not_owed(u64(seed), asks) }
}

test "no flood makes up for a sleep, from a generated seed" (seed: u64, asks: Bool) {
  check_that_a_sleep_is_not_owed(seed, asks)
}
