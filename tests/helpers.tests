import budgets { Policy, Refill, RefillLimit, ReservationId, Scheduler }

// Tests state their times as offsets from one origin.
pub fn at(offset: Duration) -> MonotonicTime { MonotonicTime.distant_past() + offset }

pub fn offset_of(time: MonotonicTime) -> Duration { time - MonotonicTime.distant_past() }

// Asks what to do, and returns the answer in words.
pub fn ask(edit scheduler: Scheduler<Text>, now: Duration) -> Text {
  match scheduler.next(at(now)) {
    :run(slice, job) => "run {job} for {slice.length}"
    :wait_until(time) => "wait until {offset_of(time)}"
    :idle => "idle"
  }
}

pub fn describe_refills(refills: [Refill]) -> Text {
  refills.map(each => "{each.amount} at {offset_of(each.at)}").join(", ")
}

// Returns a scheduler whose one reservation has 4 ms in every 10, and a job that arrives then.
pub fn four_in_ten(policy: Policy, arrival: Duration) -> (Scheduler<Text>, ReservationId) {
  var scheduler = Scheduler<Text>.new()
  id = scheduler.reserve(4ms, 10ms, policy, at(0s))
  scheduler.submit(id, "job", at(arrival))
  (scheduler, id)
}

// Makes a reservation from times in microseconds. Only a sporadic one gets the limit.
pub fn reserve_micros<Job: Owned>(
  edit scheduler: Scheduler<Job>,
  budget: Int,
  period: Int,
  policy: Policy,
  max_refills: RefillLimit?,
  now: Int,
) -> ReservationId {
  if policy is :sporadic and max_refills is some(limit) {
    scheduler.reserve_sporadic(budget * 1us, period * 1us, limit, at(now * 1us))
  } else {
    scheduler.reserve(budget * 1us, period * 1us, policy, at(now * 1us))
  }
}

// Makes a reservation at 0, and queues its jobs.
pub fn reserve_with(
  edit scheduler: Scheduler<Text>,
  budget: Duration,
  period: Duration,
  jobs: [Str],
  arrival: Duration = 0s,
  policy: Policy = :constant_bandwidth,
) -> ignorable ReservationId {
  id = scheduler.reserve(budget, period, policy, at(0s))
  for job in jobs { scheduler.submit(id, job, at(arrival)) }
  id
}

// Tries to make a reservation, and returns false if it's over the capacity.
pub fn admits(
  edit scheduler: Scheduler<Text>,
  budget: Duration,
  period: Duration,
  now: Duration,
) -> Bool {
  _ = scheduler.reserve(budget, period, :constant_bandwidth, at(now)) catch :over_capacity {
    return false
  }

  true
}
