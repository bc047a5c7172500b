import budgets { Scheduler }
import ./helpers { ask, at, four_in_ten }

test "budget is kept through the period, and is full again at the start of the next" {
  var (scheduler, _) = four_in_ten(:deferrable, 5ms)
  expect ask(edit scheduler, 5ms) == "run job for 4ms"
  scheduler.pause(4ms, "job")
  expect ask(edit scheduler, 9ms) == "wait until 10ms"
  expect ask(edit scheduler, 10ms) == "run job for 4ms"
}

test "periods count from when the reservation was made" {
  var scheduler = Scheduler<Text>.new()
  id = scheduler.reserve(4ms, 10ms, :deferrable, at(3ms))
  scheduler.submit(id, "job", at(5ms))
  expect ask(edit scheduler, 5ms) == "run job for 4ms"
  scheduler.pause(4ms, "job")
  expect ask(edit scheduler, 9ms) == "wait until 13ms"
  expect ask(edit scheduler, 13ms) == "run job for 4ms"
}

test "unused budget isn't saved up" {
  var (scheduler, _) = four_in_ten(:deferrable, 72ms)
  expect ask(edit scheduler, 72ms) == "run job for 4ms"
  scheduler.pause(4ms, "job")
  expect ask(edit scheduler, 76ms) == "wait until 80ms"
}

test "a slice that crosses into a new period is charged to both" {
  var (scheduler, _) = four_in_ten(:deferrable, 9ms)
  expect ask(edit scheduler, 9ms) == "run job for 4ms"
  scheduler.pause(4ms, "job")
  expect ask(edit scheduler, 13ms) == "run job for 1ms"
}

test "an overrun is paid off by the next periods' budgets" {
  var (scheduler, _) = four_in_ten(:deferrable, 0s)
  expect ask(edit scheduler, 0s) == "run job for 4ms"
  scheduler.pause(13ms, "job")
  expect ask(edit scheduler, 13ms) == "wait until 30ms"
  expect ask(edit scheduler, 29999us) == "wait until 30ms"
  expect ask(edit scheduler, 30ms) == "run job for 3ms"
}

test "a debt outlives the job that ran it up" {
  var (scheduler, id) = four_in_ten(:deferrable, 0s)
  expect ask(edit scheduler, 0s) == "run job for 4ms"
  scheduler.finish(8ms)
  scheduler.submit(id, "another", at(11ms))
  expect ask(edit scheduler, 11ms) == "wait until 20ms"
}
