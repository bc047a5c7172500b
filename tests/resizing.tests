import budgets { Policy, Refill, Removal, Scheduler, Status }
import ./helpers { admits, ask, at, four_in_ten, reserve_with }

test "growth counts at once, and needs room only for the difference" {
  var scheduler = Scheduler<Text>.new()
  control = reserve_with(edit scheduler, 2ms, 10ms, ["tick"])
  scheduler.submit(control, "tick", at(10ms))
  _ = scheduler.reserve(5ms, 10ms, :deferrable, at(0s))
  expect ask(edit scheduler, 0s) == "run tick for 2ms"
  scheduler.finish(2ms)

  expect scheduler.resize(control, 3ms, 5ms, at(2ms)) fails :over_capacity
  expect scheduler.resize(control, 2ms, 5ms, at(2ms)) == at(10ms)
  expect not admits(edit scheduler, 2ms, 10ms, 2ms)
  expect admits(edit scheduler, 1ms, 10ms, 2ms)
  expect ask(edit scheduler, 10ms) == "run tick for 2ms"
  expect scheduler.status(control).deadline == at(15ms)
}

test "a sporadic reservation has one refill until it settles, and can be resized again" {
  var scheduler = Scheduler<Text>.new()
  id = scheduler.reserve_sporadic(4ms, 10ms, 2, at(0s))
  scheduler.submit(id, "first", at(0s))
  scheduler.submit(id, "second", at(5ms))
  expect ask(edit scheduler, 0s) == "run first for 4ms"
  scheduler.finish(1ms)
  expect ask(edit scheduler, 5ms) == "run second for 3ms"
  scheduler.pause(3ms, "second")
  expect scheduler.status(id).refills
    == [Refill { at: at(10ms), amount: 1ms }, Refill { at: at(15ms), amount: 3ms }]

  for (budget, period, now) in [(6ms, 20ms, 8ms), (3ms, 10ms, 9ms)] {
    expect scheduler.resize(id, budget, period, at(now)) == at(15ms)
    expect scheduler.status(id) == Status {
      remaining: 0s,
      resumes_at: at(15ms),
      refills: [Refill { at: at(15ms), amount: budget }],
      deadline: none,
      queued_jobs: 1,
    }
  }

  expect ask(edit scheduler, 15ms) == "run second for 3ms"
}

test "a deferrable overrun is paid off first, though a wait frees its share" {
  var (scheduler, id) = four_in_ten(:deferrable, 0s)
  expect ask(edit scheduler, 0s) == "run job for 4ms"
  scheduler.pause(9ms, "job")
  expect scheduler.status(id).resumes_at == at(20ms)
  expect scheduler.resize(id, 2ms, 8ms, at(9ms)) == at(30ms)
  expect scheduler.status(id).resumes_at == at(30ms)

  expect not admits(edit scheduler, 7ms, 10ms, 9ms)
  expect ask(edit scheduler, 9ms) == "wait until 30ms"
  expect admits(edit scheduler, 7ms, 10ms, 9ms)

  expect ask(edit scheduler, 30ms) == "run job for 2ms"
  scheduler.pause(2ms, "job")
  expect scheduler.status(id).resumes_at == at(38ms)
}

test "constant-bandwidth work goes on at once, and spare time that it used holds its share" {
  var scheduler = Scheduler<Text>.new()
  id = reserve_with(edit scheduler, 2ms, 10ms, ["job"])
  for slice in 0..5 {
    expect ask(edit scheduler, slice * 2ms) == "run job for 2ms"
    scheduler.pause(2ms, "job")
  }

  expect scheduler.resize(id, 5ms, 20ms, at(10ms)) == at(50ms)
  expect ask(edit scheduler, 10ms) == "run job for 5ms"
  expect scheduler.status(id).deadline == at(70ms)
  scheduler.pause(5ms, "job")

  expect scheduler.remove(id, at(15ms)) == Removal { jobs: ["job"], settles_at: at(70ms) }
  expect not admits(edit scheduler, 10ms, 10ms, 15ms)
  expect ask(edit scheduler, 15ms) == "idle"
  expect admits(edit scheduler, 10ms, 10ms, 15ms)
}

test "a reservation that's resized during another's slice is owed none of it" {
  var scheduler = Scheduler<Text>.new()
  running = reserve_with(edit scheduler, 4ms, 10ms, ["running"])
  resized = reserve_with(edit scheduler, 10ms, 100ms, ["resized"])
  expect ask(edit scheduler, 0s) == "run running for 4ms"
  expect scheduler.resize(running, 1ms, 10ms, at(1ms)) fails :slice_running
  expect scheduler.remove(running, at(1ms)) fails :slice_running
  expect scheduler.resize(resized, 1ms, 2ms, at(1ms)) == at(1ms)
  scheduler.finish(4ms)
  expect ask(edit scheduler, 4ms) == "run resized for 1ms"
  expect scheduler.status(resized).deadline == at(6ms)
}

test "a resized reservation keeps its place in ties, and a new one doesn't take a removed one's" {
  var scheduler = Scheduler<Text>.new()
  removed = reserve_with(edit scheduler, 1ms, 10ms, [])
  resized = reserve_with(edit scheduler, 1ms, 10ms, [])
  expect scheduler.remove(removed, at(0s)).settles_at == at(0s)
  newest = reserve_with(edit scheduler, 1ms, 10ms, [])
  expect scheduler.resize(resized, 2ms, 10ms, at(0s)) == at(0s)
  scheduler.submit(newest, "newest", at(0s))
  scheduler.submit(resized, "resized", at(0s))
  expect scheduler.status(newest).deadline == scheduler.status(resized).deadline
  expect ask(edit scheduler, 0s) == "run resized for 2ms"
}

test "resizing fails for the first of its problems, and changes nothing" {
  end = MonotonicTime.distant_future()
  var (scheduler, id) = four_in_ten(each(Policy.all), 0s)
  expect admits(edit scheduler, 6ms, 10ms, 0s)
  expect ask(edit scheduler, 0s) == "run job for 4ms"
  expect scheduler.resize(id, 11ms, 10ms, end) fails :slice_running
  scheduler.pause(3ms, "job")

  before = scheduler.status(id)
  expect scheduler.resize(id, each(0s, 11ms), 10ms, end) fails :invalid_budget
  expect scheduler.resize(id, 5ms, 10ms, end) fails :end_of_time
  expect scheduler.resize(id, 4001us, 10ms, at(1s)) fails :over_capacity
  expect scheduler.status(id) == before
}

test "a period that's beyond the clock's range doesn't wipe out a debt" {
  forever = MonotonicTime.distant_future() - MonotonicTime.distant_past()
  var (scheduler, id) = four_in_ten(each(Policy.all), 0s)
  expect ask(edit scheduler, 0s) == "run job for 4ms"
  scheduler.pause(8ms, "job")
  expect scheduler.resize(id, 1us, forever, at(8ms)) == at(20ms)
  expect scheduler.resize(id, 4ms, 10ms, at(8ms)) == at(20ms)
}
