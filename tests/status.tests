import budgets { Refill, Status }
import ./helpers { ask, at, four_in_ten }

test "an exhausted sporadic reservation says when it resumes, and with what" {
  var (scheduler, id) = four_in_ten(:sporadic, 0s)
  expect ask(edit scheduler, 0s) == "run job for 4ms"
  scheduler.pause(5ms, "job")
  expect scheduler.status(id) == Status {
    remaining: 0s,
    resumes_at: at(10ms),
    refills: [Refill { at: at(10ms), amount: 3ms }, Refill { at: at(20ms), amount: 1ms }],
    deadline: none,
    queued_jobs: 1,
  }
}

test "a constant-bandwidth budget is never exhausted, but its deadline recedes" {
  var (scheduler, id) = four_in_ten(:constant_bandwidth, 0s)
  expect ask(edit scheduler, 0s) == "run job for 4ms"
  scheduler.pause(9ms, "job")
  expect scheduler.status(id)
    == Status { remaining: 3ms, resumes_at: none, refills: [], deadline: at(30ms), queued_jobs: 1 }
}

test "budget comes back while a reservation is idle" {
  var (scheduler, id) = four_in_ten(each(:deferrable, :sporadic, :constant_bandwidth), 0s)
  expect ask(edit scheduler, 0s) == "run job for 4ms"
  expect scheduler.status(id).remaining == 4ms
  scheduler.finish(3ms)
  expect scheduler.status(id).remaining == 1ms
  expect ask(edit scheduler, 10ms) == "idle"
  expect scheduler.status(id)
    == Status { remaining: 4ms, resumes_at: none, refills: [], deadline: none, queued_jobs: 0 }
}
