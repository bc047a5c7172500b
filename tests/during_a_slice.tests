// Jobs that are submitted while another is running.

import budgets { ReservationId, Scheduler }
import ./helpers { ask, at }

// Grants background work a slice from 0 to 40 ms, when a control tick is due to start. Returns the
// scheduler and a reservation for requests, which has no job yet.
fn in_long_slice() -> (Scheduler<Text>, ReservationId) {
  var scheduler = Scheduler<Text>.new()
  control = scheduler.reserve(2ms, 10ms, :constant_bandwidth, at(0s))
  requests = scheduler.reserve(4ms, 10ms, :constant_bandwidth, at(0s))
  background = scheduler.reserve(40ms, 100ms, :deferrable, at(0s))
  scheduler.submit(control, "tick", at(40ms))
  scheduler.submit(background, "background", at(0s))
  expect ask(edit scheduler, 0s) == "run background for 40ms"
  (scheduler, requests)
}

test "a request that's submitted during a slice can't push aside a control loop" {
  var (scheduler, requests) = in_long_slice()
  scheduler.submit(requests, "request", at(1ms))
  scheduler.finish(40ms)
  expect scheduler.status(requests).deadline == at(50ms)
  expect ask(edit scheduler, 40ms) == "run tick for 2ms"
}
