import budgets { Scheduler }
import ./helpers { ask, at, reserve_with }

test "the earliest deadline runs first, and a tie goes to the older reservation" {
  var scheduler = Scheduler<Text>.new()
  slow = scheduler.reserve(3ms, 20ms, :constant_bandwidth, at(0s))
  older = scheduler.reserve(1ms, 10ms, :constant_bandwidth, at(0s))
  newer = scheduler.reserve(2ms, 10ms, :constant_bandwidth, at(0s))
  scheduler.submit(slow, "slow", at(0s))
  scheduler.submit(newer, "newer", at(0s))
  scheduler.submit(older, "older", at(0s))

  expect ask(edit scheduler, 0s) == "run older for 1ms"
  scheduler.finish(1ms)
  expect ask(edit scheduler, 1ms) == "run newer for 2ms"
  scheduler.finish(1ms)
  expect ask(edit scheduler, 2ms) == "run slow for 3ms"
  scheduler.finish(1ms)
  expect ask(edit scheduler, 3ms) == "idle"
}

test "a slice ends when a known job arrives, and the paused job goes on afterward" {
  var scheduler = Scheduler<Text>.new()
  control = scheduler.reserve(1ms, 5ms, :constant_bandwidth, at(0s))
  batch = scheduler.reserve(8ms, 20ms, :constant_bandwidth, at(0s))
  scheduler.submit(control, "tick", at(5ms))
  expect ask(edit scheduler, 0s) == "wait until 5ms"

  scheduler.submit(batch, "report", at(2ms))
  scheduler.submit(batch, "backup", at(2ms))
  expect ask(edit scheduler, 2ms) == "run report for 3ms"
  scheduler.pause(3ms, "report")
  expect ask(edit scheduler, 5ms) == "run tick for 1ms"
  scheduler.finish(1ms)
  expect ask(edit scheduler, 6ms) == "run report for 5ms"
}

test "a job that's submitted during a slice can preempt it" {
  var scheduler = Scheduler<Text>.new()
  urgent = scheduler.reserve(1ms, 5ms, :constant_bandwidth, at(0s))
  batch = scheduler.reserve(8ms, 20ms, :constant_bandwidth, at(0s))
  scheduler.submit(batch, "report", at(0s))
  expect ask(edit scheduler, 0s) == "run report for 8ms"
  scheduler.submit(urgent, "alarm", at(3ms))
  scheduler.pause(3ms, "report")
  expect ask(edit scheduler, 3ms) == "run alarm for 1ms"
}

test "a job that hasn't arrived holds up those that were submitted after it" {
  var scheduler = Scheduler<Text>.new()
  id = reserve_with(edit scheduler, 2ms, 10ms, ["late"], 50ms)
  scheduler.submit(id, "early", at(0s))
  expect ask(edit scheduler, 0s) == "wait until 50ms"
  expect ask(edit scheduler, 50ms) == "run late for 2ms"
  scheduler.finish(500us)
  expect ask(edit scheduler, 50_500us) == "run early for 1.5ms"
  expect scheduler.status(id).deadline == at(60ms)
}

test "time never goes back" {
  var scheduler = Scheduler<Text>.new()
  id = scheduler.reserve(1ms, 5ms, :constant_bandwidth, at(9ms))
  scheduler.submit(id, "late", at(2ms))
  expect scheduler.next(at(4ms)) is :run(slice, _) and slice.start == at(9ms)
}

test "reservations may fill the capacity, but not exceed it" {
  var scheduler = Scheduler<Text>.new(90)
  _ = scheduler.reserve(1ms, 2ms, :constant_bandwidth, at(0s))
  expect scheduler.reserve(4001us, 10ms, :constant_bandwidth, at(0s)) fails :over_capacity
  _ = scheduler.reserve(4ms, 10ms, :constant_bandwidth, at(0s))
  expect scheduler.reserve(1us, 24h, :constant_bandwidth, at(0s)) fails :over_capacity
}

test "a budget has to be positive and fit in its period" {
  var scheduler = Scheduler<Text>.new()
  (budget, period) = each((0s, 1ms), (-1ms, 1ms), (2ms, 1ms), (1ms, 0s), (-2ms, -1ms))
  expect scheduler.reserve(budget, period, :constant_bandwidth, at(0s)) fails :invalid_budget
}

test "each slice is reported once, before the next is granted" {
  var scheduler = Scheduler<Text>.new()
  id = scheduler.reserve(1ms, 5ms, :constant_bandwidth, at(0s))
  expect scheduler.finish(1ms) fails :no_slice
  scheduler.submit(id, "job", at(0s))
  expect ask(edit scheduler, 0s) == "run job for 1ms"
  expect scheduler.next(at(1ms)) fails :slice_running
  expect scheduler.finish(-1us) fails :negative_time
  scheduler.finish(0s)
  expect scheduler.pause(1ms, "job") fails :no_slice
}

test "a pause that fails charges nothing and queues nothing, and its slice goes on" {
  var scheduler = Scheduler<Text>.new()
  id = reserve_with(edit scheduler, 2ms, 10ms, ["job"])
  expect ask(edit scheduler, 0s) == "run job for 2ms"
  expect scheduler.pause(-1us, "job") fails :negative_time
  expect scheduler.status(id).remaining == 2ms and scheduler.status(id).queued_jobs == 0
  expect scheduler.next(at(0s)) fails :slice_running
  scheduler.finish(1ms)
  expect ask(edit scheduler, 1ms) == "idle"
}

test "another scheduler's id is taken for the reservation that was made in the same position" {
  var scheduler = Scheduler<Text>.new(), other = Scheduler<Text>.new()
  first = reserve_with(edit scheduler, 2ms, 10ms, [])
  reserve_with(edit scheduler, 3ms, 10ms, [])
  foreign = reserve_with(edit other, 5ms, 10ms, [])
  expect scheduler.status(foreign).remaining == 2ms
  _ = scheduler.remove(first, at(0s))
  expect scheduler.status(foreign) fails :unknown_reservation
}

test "an id that's beyond the scheduler's reservations is refused" {
  var scheduler = Scheduler<Text>.new(), other = Scheduler<Text>.new()
  id = other.reserve(1ms, 5ms, :constant_bandwidth, at(0s))
  expect scheduler.submit(id, "job", at(0s)) fails :unknown_reservation
  expect scheduler.status(id) fails :unknown_reservation
}

test "the distant future never comes" {
  end = MonotonicTime.distant_future()
  var scheduler = Scheduler<Text>.new()
  expect scheduler.reserve(1ms, 5ms, :constant_bandwidth, end) fails :end_of_time
  id = scheduler.reserve(1ms, 5ms, :constant_bandwidth, end - 1ms)
  expect scheduler.submit(id, "job", end) fails :end_of_time
  scheduler.submit(id, "job", end - 1ms)
  expect scheduler.next(end) fails :end_of_time
  expect scheduler.next(end - 1ms) is :run(_, _)
  expect scheduler.finish(1ms) fails :end_of_time
  scheduler.finish(999us)
}
