import budgets { Policy, ReservationId, Scheduler }

// Tests state their times as offsets from one origin.
pub fn at(offset: Duration) -> MonotonicTime { MonotonicTime.distant_past() + offset }

pub fn offset_of(time: MonotonicTime) -> Duration { time - MonotonicTime.distant_past() }

// Asks what to do, and returns the answer in words.
pub fn ask(edit scheduler: Scheduler<Text>, now: Duration) -> Text {
  match scheduler.next(at(now)) {
    :run(slice, job) => "run {job} for {slice.length}"
    :wait_until(time) => "wait until {offset_of(time)}"
    :idle => "idle"
  }
}

// Returns a scheduler whose one reservation has 4 ms in every 10, and a job that arrives then.
pub fn four_in_ten(policy: Policy, arrival: Duration) -> (Scheduler<Text>, ReservationId) {
  var scheduler = Scheduler<Text>.new()
  id = scheduler.reserve(4ms, 10ms, policy, at(0s))
  scheduler.submit(id, "job", at(arrival))
  (scheduler, id)
}
