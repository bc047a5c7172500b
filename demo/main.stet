// A control loop shares a processor with a burst of requests, under each policy in turn. Time is
// simulated here. A real program would read `Clock.monotonic()`, and sleep where this skips ahead.

import budgets { Policy, Scheduler, TimeSlice }

const shown = 70ms
const control_period = 10ms

type Job =
  | tick(MonotonicTime)  // This holds the time that it was released.
  | request(Duration)    // This holds the work that's left, and stops when its slice ends.
  | runaway(Duration)    // This ignores its slice.

// Each row has a character for each millisecond.
type Chart {
  origin: MonotonicTime,
  control: List<u8> = List.filled(shown.ms(), u8('.')),
  requests: List<u8> = List.filled(shown.ms(), u8('.')),
}

fn Chart.draw(edit self, job: Job, slice: TimeSlice, used: Duration) {
  edit row = if job is :tick(_) { @control } else { @requests }
  start = (slice.start - @origin).ms()
  for ms in start..min(start + used.ms(), row.size) {
    row[ms] = if ms - start < slice.length.ms() { '#' } else { '!' }
  }
}

// Stands in for running a job. Returns the time that it used, and what's left of it.
fn perform(job: Job, allowed: Duration) -> (Duration, Job?) {
  match job {
    :tick(_) => (2ms, none)
    :request(work) => if work <= allowed {
      (work, none)
    } else {
      (allowed, :request(work - allowed))
    }
    :runaway(work) => (work, none)
  }
}

// Runs a job and reports it. Returns the time that it used.
fn run_slice(edit scheduler: Scheduler<Job>, slice: TimeSlice, job: Job) -> Duration {
  (used, rest) = perform(job, slice.length)

  // Once the next tick is queued, the scheduler ends other slices in time for it. It's queued
  // before the report, so that it keeps its deadline even if this tick ran late.
  if job is :tick(released) {
    scheduler.submit(slice.reservation, :tick(released + control_period), released + control_period)
  }

  if rest is some(unfinished) { scheduler.pause(used, unfinished) } else { scheduler.finish(used) }
  used
}

fn chart_of(policy: Policy) -> Chart {
  origin = MonotonicTime.distant_past()
  var scheduler = Scheduler<Job>.new(90)
  control = scheduler.reserve(2ms, control_period, :constant_bandwidth, origin)
  requests = scheduler.reserve(4ms, 10ms, policy, origin)
  scheduler.submit(control, :tick(origin), origin)
  scheduler.submit(requests, :request(8ms), origin + 6ms)
  scheduler.submit(requests, :runaway(7ms), origin + 33ms)
  scheduler.submit(requests, :request(9ms), origin + 33ms)

  var chart = Chart { origin }, now = origin
  while now < origin + shown {
    match scheduler.next(now) {
      :run(slice, job) => {
        used = run_slice(edit scheduler, slice, job)
        chart.draw(job, slice, used)
        now += used
      }
      :wait_until(time) => now = time
      :idle => break
    }
  }

  chart
}

fn main() {
  Console.print(
    "Control has 2 ms in every 10, and requests have 4. # is 1 ms, and ! is an overrun."
  )
  for policy in Policy.all {
    chart = chart_of(policy)
    Console.print("\n{policy.name}")
    Console.print("  control   {chart.control.utf8_lossy()}")
    Console.print("  requests  {chart.requests.utf8_lossy()}")
  }
}
