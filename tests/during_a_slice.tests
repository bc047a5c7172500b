// Jobs that are submitted while another is running.

import budgets { Policy, ReservationId, Scheduler }
import ./helpers { ask, at, four_in_ten }

// Grants background work a slice from 0 to 40 ms, when a control tick is due to start. Returns the
// scheduler and a reservation for requests, which has no job yet.
fn in_long_slice() -> (Scheduler<Text>, ReservationId) {
  var scheduler = Scheduler<Text>.new()
  control = scheduler.reserve(2ms, 10ms, :constant_bandwidth, at(0s))
  requests = scheduler.reserve(4ms, 10ms, :constant_bandwidth, at(0s))
  background = scheduler.reserve(40ms, 100ms, :deferrable, at(0s))
  scheduler.submit(control, "tick", at(40ms))
  scheduler.submit(background, "background", at(0s))
  expect ask(edit scheduler, 0s) == "run background for 40ms"
  (scheduler, requests)
}

test "a request that's submitted during a slice can't push aside a control loop" {
  var (scheduler, requests) = in_long_slice()
  scheduler.submit(requests, "request", at(1ms))
  scheduler.finish(40ms)
  expect scheduler.status(requests).deadline == at(50ms)
  expect ask(edit scheduler, 40ms) == "run tick for 2ms"
}

test "a deadline counts from the report, if the slice ends early" {
  var (scheduler, requests) = in_long_slice()
  scheduler.submit(requests, "request", at(1ms))
  scheduler.finish(5ms)
  expect scheduler.status(requests).deadline == at(15ms)
  expect ask(edit scheduler, each(5ms, 8ms)) == "run request for 4ms"
  expect scheduler.status(requests).deadline == at(15ms)
}

test "a deadline counts from the end that was granted, if the slice overruns" {
  var (scheduler, requests) = in_long_slice()
  scheduler.submit(requests, "request", at(1ms))
  scheduler.finish(45ms)
  expect scheduler.status(requests).deadline == at(50ms)
  expect ask(edit scheduler, 45ms) == "run tick for 2ms"
}

test "a job that turns up during an overrun counts from its arrival" {
  var (scheduler, requests) = in_long_slice()
  scheduler.submit(requests, "request", at(42ms))
  scheduler.finish(45ms)
  expect scheduler.status(requests).deadline == at(52ms)
}

test "until the report, the status counts from the end that was granted" {
  var (scheduler, requests) = in_long_slice()
  scheduler.submit(requests, "request", at(0s))
  expect scheduler.status(requests).deadline == at(50ms)
  scheduler.finish(5ms)
  expect scheduler.status(requests).deadline == at(15ms)
}

test "a job that's submitted to the running reservation goes on under its deadline" {
  var (scheduler, id) = four_in_ten(each(Policy.all), 0s)
  expect ask(edit scheduler, 0s) == "run job for 4ms"
  scheduler.submit(id, "next", at(1ms))
  scheduler.finish(3ms)
  expect scheduler.status(id).deadline == at(10ms)
  expect ask(edit scheduler, 3ms) == "run next for 1ms"
}
