// Hand-worked cases of what an overrun or a burst does to the other reservations.

import budgets { Policy, Scheduler }
import ./helpers { ask, at, offset_of }

test "an overrun leaves the other reservations' budgets and deadlines alone" {
  var scheduler = Scheduler<Text>.new()
  runaway = scheduler.reserve(1ms, 10ms, each(Policy.all), at(0s))
  bystander = scheduler.reserve(5ms, 20ms, each(Policy.all), at(0s))
  scheduler.submit(runaway, "runaway", at(0s))
  scheduler.submit(bystander, "bystander", at(0s))
  before = scheduler.status(bystander)
  expect ask(edit scheduler, 0s) == "run runaway for 1ms"
  scheduler.pause(12ms, "runaway")
  expect scheduler.status(bystander) == before
  expect ask(edit scheduler, 12ms) == "run bystander for 5ms"
}

test "two runaways that each overrun by 20 ms make a tick 34 ms late" {
  var scheduler = Scheduler<Text>.new()
  for (job, budget) in [("first", 1ms), ("second", 1ms), ("tick", 2ms)] {
    id = scheduler.reserve(budget, 10ms, :constant_bandwidth, at(0s))
    scheduler.submit(id, job, at(0s))
  }

  expect ask(edit scheduler, 0s) == "run first for 1ms"
  scheduler.pause(21ms, "first")
  expect ask(edit scheduler, 21ms) == "run second for 1ms"
  scheduler.pause(21ms, "second")
  expect ask(edit scheduler, 42ms) == "run tick for 2ms"
}

// So regular work that needs its whole deferrable budget can't catch up after such an overrun.
test "a deferrable budget is lost if another's overrun takes up its whole period" {
  var scheduler = Scheduler<Text>.new()
  runaway = scheduler.reserve(1ms, 10ms, :deferrable, at(0s))
  bystander = scheduler.reserve(2ms, 10ms, :deferrable, at(0s))
  scheduler.submit(runaway, "runaway", at(0s))
  scheduler.submit(bystander, "bystander", at(0s))
  expect ask(edit scheduler, 0s) == "run runaway for 1ms"
  scheduler.finish(10ms)
  expect ask(edit scheduler, 10ms) == "run bystander for 2ms"
  scheduler.pause(2ms, "bystander")
  expect ask(edit scheduler, 12ms) == "wait until 20ms"
}

// If the burst's deadline were the end of its period, it would run until 10 ms, and the tick that's
// due at 11 ms would end at 13 ms.
test "a deferrable burst at the end of its period can't push aside a control loop" {
  var scheduler = Scheduler<Text>.new()
  bursts = scheduler.reserve(5ms, 10ms, :deferrable, at(0s))
  control = scheduler.reserve(3ms, 6ms, :constant_bandwidth, at(0s))
  scheduler.submit(bursts, "burst", at(5ms))
  scheduler.submit(control, "tick", at(5ms))
  expect ask(edit scheduler, 5ms) == "run tick for 3ms"
}

// That has a price: the burst's next deadline is 29 ms, after the end of its next period.
test "a deferrable burst at the end of one period may lose it the next period's budget" {
  var scheduler = Scheduler<Text>.new()
  bursts = scheduler.reserve(1ms, 10ms, :deferrable, at(0s))
  control = scheduler.reserve(12ms, 18ms, :constant_bandwidth, at(0s))
  scheduler.submit(bursts, "burst", at(9ms))
  scheduler.submit(control, "tick", at(10ms))
  expect ask(edit scheduler, 9ms) == "run burst for 1ms"
  scheduler.pause(1ms, "burst")
  expect ask(edit scheduler, 10ms) == "run tick for 12ms"
}

// The caller sleeps until the tick, and only then finds the request, stamped with when it came in.
test "a request that's submitted after a wait can't push aside a control loop" {
  var scheduler = Scheduler<Text>.new(90)
  control = scheduler.reserve(5ms, 10ms, :constant_bandwidth, at(0s))
  requests = scheduler.reserve(4ms, 10ms, :constant_bandwidth, at(0s))
  scheduler.submit(control, "tick", at(1s))
  expect ask(edit scheduler, 0s) == "wait until 1s"
  scheduler.submit(requests, "flood", at(1ms))

  var now = at(1s)
  while scheduler.next(now) is :run(slice, job) and job == "flood" {
    scheduler.pause(slice.length, job)
    now += slice.length
  }

  expect offset_of(now) == 1s
}
