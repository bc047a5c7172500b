import /tests/helpers { at }

fn running(job: Str) -> Reservation<Text> {
  rate = Rate { budget: 2ms, period: 10ms }
  var reservation = Reservation<Text>.new(rate, :constant_bandwidth, none, at(0s))
  reservation.enqueue(job, at(0s))
  reservation.wake(at(0s))
  _ = reservation.start(at(0s))
  reservation
}

test "an unfinished job goes on before those behind it" {
  var reservation = running("first")
  reservation.enqueue("second", at(0s))
  reservation.stop(at(0s), 500us, "first")
  expect reservation.state == :ready
  expect reservation.start(at(500us)) == ("first", 1500us)
}

test "with no job left, it's idle" {
  var reservation = running("only")
  reservation.stop(at(0s), 1ms, none)
  expect reservation.state == :idle
}

test "it waits for a job that hasn't arrived, whose deadline counts from its arrival" {
  var reservation = running("first")
  reservation.enqueue("second", at(25ms))
  reservation.stop(at(0s), 1ms, none)
  expect reservation.state == :waiting(at(25ms))
  reservation.wake(at(0s))
  expect reservation.pace.deadline == at(35ms)
}

// Returns a reservation of 3 ms in 10 that has run one job from 0.
fn after_using(used: Duration, policy: Policy) -> Reservation<Text> {
  var reservation = Reservation<Text>.new(Rate { budget: 3ms, period: 10ms }, policy, none, at(0s))
  reservation.enqueue("job", at(0s))
  reservation.wake(at(0s))
  _ = reservation.start(at(0s))
  reservation.stop(at(0s), used, none)
  reservation
}

test "it settles at once if it has spent nothing, or has been paid back" {
  policy = each(Policy.all)
  expect after_using(0s, policy).settles_at(at(0s)) == at(0s)
  expect after_using(3ms, policy).settles_at(at(12ms)) == at(12ms)
}

test "constant-bandwidth work settles once its share has paid for it, rounded up" {
  expect after_using(1ms, :constant_bandwidth).settles_at(at(1ms)) == at(3334us)
  expect after_using(6ms, :constant_bandwidth).settles_at(at(6ms)) == at(20ms)
}

test "other work settles once the last of its budget is back" {
  policy: Policy = each(:deferrable, :sporadic)
  (used, settles) = each((1ms, 10ms), (3ms, 10ms), (3001us, 20ms), (6ms, 20ms), (7ms, 30ms))
  expect after_using(used, policy).settles_at(at(used)) == at(settles)
}
