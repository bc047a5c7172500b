import budgets { Policy, Removal, Scheduler }
import ./helpers { admits, ask, at, four_in_ten, reserve_with }

test "removing hands back the jobs, and holds the share until it settles" {
  var scheduler = Scheduler<Text>.new()
  removed = reserve_with(edit scheduler, 5ms, 10ms, ["x", "y"])
  scheduler.submit(removed, "z", at(30ms))
  reserve_with(edit scheduler, 5ms, 10ms, ["other"])
  expect ask(edit scheduler, 0s) == "run x for 5ms"
  scheduler.pause(4ms, "x")
  expect scheduler.remove(removed, at(4ms))
    == Removal { jobs: ["x", "y", "z"], settles_at: at(8ms) }
  expect ask(edit scheduler, 4ms) == "run other for 5ms"
  expect not admits(edit scheduler, 1ms, 2ms, 7999us)
  expect admits(edit scheduler, 1ms, 2ms, 8ms)

  expect scheduler.submit(removed, "job", at(8ms)) fails :unknown_reservation
  expect scheduler.status(removed) fails :unknown_reservation
  expect scheduler.resize(removed, 1ms, 10ms, at(8ms)) fails :unknown_reservation
  expect scheduler.remove(removed, at(8ms)) fails :unknown_reservation
}

test "the settling time is rounded up to a microsecond" {
  var scheduler = Scheduler<Text>.new()
  id = reserve_with(edit scheduler, 3ms, 10ms, ["job"])
  expect ask(edit scheduler, 0s) == "run job for 3ms"
  scheduler.finish(1ms)
  expect scheduler.remove(id, at(1ms)) == Removal { jobs: [], settles_at: at(3334us) }
}

test "a share is freed early once there are no jobs" {
  var (scheduler, id) = four_in_ten(each(Policy.all), 0s)
  expect ask(edit scheduler, 0s) == "run job for 4ms"
  scheduler.pause(4ms, "job")
  expect scheduler.remove(id, at(4ms)).settles_at == at(10ms)
  expect not admits(edit scheduler, 10ms, 10ms, 4ms)
  expect ask(edit scheduler, 4ms) == "idle"
  expect admits(edit scheduler, 10ms, 10ms, 4ms)
}

test "removing during another's slice leaves that slice, and the order of ties, alone" {
  var scheduler = Scheduler<Text>.new()
  removed = reserve_with(edit scheduler, 1ms, 20ms, ["removed"])
  running = reserve_with(edit scheduler, 4ms, 10ms, ["running"])
  for job in ["older", "newer"] { reserve_with(edit scheduler, 1ms, 20ms, [job]) }
  expect ask(edit scheduler, 0s) == "run running for 4ms"
  expect scheduler.remove(removed, at(1ms)) == Removal { jobs: ["removed"], settles_at: at(1ms) }
  scheduler.finish(3ms)
  expect scheduler.status(running).remaining == 1ms
  expect ask(edit scheduler, 3ms) == "run older for 1ms"
  scheduler.finish(1ms)
  expect ask(edit scheduler, 4ms) == "run newer for 1ms"
}

test "removing fails for an unknown id, then its own slice, then the distant future" {
  end = MonotonicTime.distant_future()
  var (scheduler, id) = four_in_ten(each(Policy.all), 0s)
  expect ask(edit scheduler, 0s) == "run job for 4ms"
  expect scheduler.remove(id, end) fails :slice_running
  scheduler.finish(0s)
  expect scheduler.remove(id, end) fails :end_of_time
  expect scheduler.remove(id, at(0s)).settles_at == at(0s)
  expect scheduler.remove(id, end) fails :unknown_reservation
}
