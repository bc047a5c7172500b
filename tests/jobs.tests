// Jobs that take time, and a caller that runs them.

import budgets { ReservationId, Scheduler }
import ./helpers { at, offset_of }

// Only a regular job is due. A tick that repeats submits the next, for when it's due, before it's
// reported.
pub data Job { left: Duration, due: Duration? = none, repeats: Bool = false }

pub const endless = Job { left: 24h }

pub fn Job.of_micros(left: Int, due: Int? = none) -> Job {
  Job { left: left * 1us, due: due.map(time => time * 1us) }
}

// Reports a slice that got some of a job `done`, and took any `overhead` as well.
pub fn report(edit scheduler: Scheduler<Job>, job: Job, done: Duration, overhead: Duration = 0s) {
  if done < job.left {
    scheduler.pause(done + overhead, Job { ..job, left: job.left - done })
  } else {
    scheduler.finish(done + overhead)
  }
}

// A tick of 2 ms, which is due 10 ms after it arrives.
pub fn submit_tick(
  edit scheduler: Scheduler<Job>,
  id: ReservationId,
  arrival: Duration,
  repeats: Bool = false,
) {
  scheduler.submit(id, Job { left: 2ms, due: arrival + 10ms, repeats }, at(arrival))
}

// Keeps to each slice, with no time between them. Returns how long after it was due each tick
// ended.
pub fn lateness_of_ticks(
  edit scheduler: Scheduler<Job>,
  start: Duration,
  end: Duration,
) -> List<Duration> {
  var lateness = List<Duration>(), now = start
  while now < end {
    match scheduler.next(at(now)) {
      :run(slice, job) if job.left > slice.length => {
        now += slice.length
        scheduler.pause(slice.length, Job { ..job, left: job.left - slice.length })
      }
      :run(slice, job) => {
        now += job.left
        if job.due is some(due) {
          lateness.push(now - due)
          if job.repeats {
            submit_tick(edit scheduler, slice.reservation, due, repeats: true)
          }
        }

        scheduler.finish(job.left)
      }
      :wait_until(time) => now = offset_of(time)
      :idle => break
    }
  }

  lateness
}
