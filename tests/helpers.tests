import budgets { Scheduler }

// Tests state their times as offsets from one origin.
pub fn at(offset: Duration) -> MonotonicTime { MonotonicTime.distant_past() + offset }

pub fn offset_of(time: MonotonicTime) -> Duration { time - MonotonicTime.distant_past() }

// Asks what to do, and returns the answer in words.
pub fn ask(edit scheduler: Scheduler<Text>, now: Duration) -> Text {
  match scheduler.next(at(now)) {
    :run(slice, job) => "run {job} for {slice.length}"
    :wait_until(time) => "wait until {offset_of(time)}"
    :idle => "idle"
  }
}
