// Jobs that take time, and a caller that runs them.

import budgets { ReservationId, Scheduler, TimeSlice }
import random
import ./helpers { at, offset_of }

// Only a regular job is due. A tick that repeats submits the next, for when it's due, before it's
// reported.
pub data Job { left: Duration, due: Duration? = none, repeats: Bool = false }

pub const endless = Job { left: 24h }

pub fn Job.of_micros(left: Int, due: Int? = none) -> Job {
  Job { left: left * 1us, due: due.map(time => time * 1us) }
}

// Reports a slice that got some of a job `done`, and took any `overhead` as well.
pub fn report(edit scheduler: Scheduler<Job>, job: Job, done: Duration, overhead: Duration = 0s) {
  if done < job.left {
    scheduler.pause(done + overhead, Job { ..job, left: job.left - done })
  } else {
    scheduler.finish(done + overhead)
  }
}

// A tick of 2 ms, which is due 10 ms after it arrives.
pub fn submit_tick(
  edit scheduler: Scheduler<Job>,
  id: ReservationId,
  arrival: Duration,
  repeats: Bool = false,
) {
  scheduler.submit(id, Job { left: 2ms, due: arrival + 10ms, repeats }, at(arrival))
}

// A slice that was run. If it finished a job that was due, `lateness` is how long after that it
// ended.
pub data Turn { reservation: ReservationId, start: Duration, used: Duration, lateness: Duration? }

// Asks, runs and reports. By default it keeps to each slice, with no time between them.
pub data Driver {
  gap: Duration = 0s,          // This passes after each report.
  max_delay: Duration = 0s,    // The timers that end each slice and each wait are up to this late.
  pauses_early: Bool = false,  // It runs a job for only 0.5 to 2.5 ms at a time.
  rng: random.Rng = random.new(0),
}

// The scheduler has to have jobs until the `end`.
pub fn Driver.run(
  take self,
  edit scheduler: Scheduler<Job>,
  start: Duration,
  end: Duration,
) -> List<Turn> {
  var turns = List<Turn>(), now = start
  while now < end {
    match scheduler.next(at(now)) {
      :run(slice, job) => {
        turn = @perform(edit scheduler, slice, job, now)
        turns.push(turn)
        now += turn.used + @gap
      }
      :wait_until(time) => now = offset_of(time) + @delay()
      :idle => panic("the jobs ran out")
    }
  }

  turns
}

fn Driver.perform(
  edit self,
  edit scheduler: Scheduler<Job>,
  slice: TimeSlice,
  job: Job,
  start: Duration,
) -> Turn {
  var done = min(job.left, slice.length)
  if @pauses_early { done = min(done, 500us + @rng.below(2000) * 1us) }

  var turn = Turn { reservation: slice.reservation, start, used: done + @delay(), lateness: none }
  if done == job.left and job.due is some(due) {
    turn.lateness = start + turn.used - due
    if job.repeats {
      submit_tick(edit scheduler, slice.reservation, due, repeats: true)
    }
  }

  report(edit scheduler, job, done, overhead: turn.used - done)
  turn
}

fn Driver.delay(edit self) -> Duration { @rng.below(@max_delay.micros() + 1) * 1us }

// Returns how long after it was due each tick ended.
pub fn lateness_of_ticks(
  edit scheduler: Scheduler<Job>,
  start: Duration,
  end: Duration,
) -> List<Duration> {
  turns = Driver {}.run(edit scheduler, start, end)
  turns.filter_map(turn => turn.lateness)
}
