import budgets { RefillLimit, ReservationId, Scheduler, Status }
import ./helpers { ask, at, offset_of, reserve_micros }

// Reserves 4 ms in every 10, and runs a job over each span of milliseconds.
fn after_jobs(max_refills: RefillLimit?, spans: [(Int, Int)]) -> (Scheduler<Text>, ReservationId) {
  var scheduler = Scheduler<Text>.new()
  id = reserve_micros(edit scheduler, 4_000, 10_000, :sporadic, max_refills, 0)
  for (start, end) in spans {
    scheduler.submit(id, "job", at(start * 1ms))
    expect scheduler.next(at(start * 1ms)) is :run(_, _)
    scheduler.finish((end - start) * 1ms)
  }

  (scheduler, id)
}

fn budget_after(max_refills: RefillLimit?, spans: [(Int, Int)]) -> Text {
  (scheduler, id) = after_jobs(max_refills, spans)
  describe(scheduler.status(id))
}

fn describe(status: Status) -> Text {
  refills = status.refills.map(each => "{each.amount} at {offset_of(each.at)}")
  "{status.remaining} now, {refills.join(", ")}"
}

test "the two closest refills become one, at the later time" {
  expect budget_after(2, [(0, 1), (2, 3), (7, 8)]) == "1ms now, 2ms at 12ms, 1ms at 17ms"
  expect budget_after(2, [(0, 1), (5, 6), (7, 8)]) == "1ms now, 1ms at 10ms, 2ms at 17ms"
}

test "of pairs that are equally close, the earliest is joined" {
  expect budget_after(2, [(0, 1), (3, 4), (6, 7)]) == "1ms now, 2ms at 13ms, 1ms at 16ms"
}

test "nothing is joined within the limit, or without one" {
  expect budget_after(each(none, 3, Int.max_value()), [(0, 1), (2, 3), (7, 8)])
    == "1ms now, 1ms at 10ms, 1ms at 12ms, 1ms at 17ms"
}

test "the status and a wait give the joined time" {
  var (scheduler, id) = after_jobs(1, [(0, 1), (5, 8)])
  expect describe(scheduler.status(id)) == "0s now, 4ms at 15ms"
  expect scheduler.status(id).resumes_at == at(15ms)
  scheduler.submit(id, "job", at(8ms))
  expect ask(edit scheduler, 8ms) == "wait until 15ms"
  expect ask(edit scheduler, 15ms) == "run job for 4ms"
}

test "a refill that's due just as the slice ends isn't joined" {
  expect budget_after(1, [(0, 1), (8, 10)]) == "2ms now, 2ms at 18ms"
}

test "an overrun is charged before refills are joined" {
  var (scheduler, id) = after_jobs(2, [(0, 2)])
  scheduler.submit(id, "job", at(6ms))
  expect ask(edit scheduler, 6ms) == "run job for 2ms"
  scheduler.finish(3ms)
  expect describe(scheduler.status(id)) == "0s now, 1ms at 10ms, 3ms at 20ms"
  expect scheduler.status(id).resumes_at == at(10ms)
}

test "one report can join refills twice" {
  expect budget_after(1, [(0, 2), (6, 9)]) == "0s now, 4ms at 20ms"
}

test "a limit is 1 or more" {
  expect RefillLimit.of(each(0, -1)) is none
  expect RefillLimit.of(1) == 1
}
