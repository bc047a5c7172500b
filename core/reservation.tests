fn at(offset: Duration) -> MonotonicTime { MonotonicTime.distant_past() + offset }

fn running(job: Str) -> Reservation<Text> {
  rate = Rate { budget: 2ms, period: 10ms }
  var reservation = Reservation<Text>.new(rate, :constant_bandwidth, none, at(0s))
  reservation.enqueue(job, at(0s))
  reservation.wake(at(0s))
  _ = reservation.start(at(0s))
  reservation
}

test "an unfinished job goes on before those behind it" {
  var reservation = running("first")
  reservation.enqueue("second", at(0s))
  reservation.stop(at(0s), 500us, "first")
  expect reservation.state == :ready
  expect reservation.start(at(500us)) == ("first", 1500us)
}

test "with no job left, it's idle" {
  var reservation = running("only")
  reservation.stop(at(0s), 1ms, none)
  expect reservation.state == :idle
}

test "it waits for a job that hasn't arrived, whose deadline counts from its arrival" {
  var reservation = running("first")
  reservation.enqueue("second", at(25ms))
  reservation.stop(at(0s), 1ms, none)
  expect reservation.state == :waiting(at(25ms))
  reservation.wake(at(0s))
  expect reservation.pace.deadline == at(35ms)
}
