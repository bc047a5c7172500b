# budgets

Shares one processor among classes of work, so that a control loop or an audio engine can serve
unpredictable requests without endangering its regular work. Each class reserves a time budget per
period. You queue jobs and report the time that they use, and the scheduler says what runs, for how
long, and when an exhausted reservation resumes. It reads no clock and runs nothing itself.

## Using it

Add this folder to your project with `stet add DIR realtime/budgets`.

```stet
import realtime/budgets { Scheduler }
import tasks

data Job { name: Text, left: Duration }

fn main() {
  var scheduler = Scheduler<Job>.new(90)  // Up to 90% of the processor may be reserved.
  var now = Clock.monotonic()
  control = scheduler.reserve(2ms, 10ms, :constant_bandwidth, now)
  requests = scheduler.reserve(4ms, 10ms, :sporadic, now)

  // A job can be queued ahead of its arrival, and other slices then end in time for it.
  for tick in 0..3 { scheduler.submit(control, Job { name: "tick", left: 1ms }, now + 10ms * tick) }
  scheduler.submit(requests, Job { name: "request", left: 9ms }, now)

  loop {
    match scheduler.next(now) {
      :run(slice, job) => {
        Console.print("{job.name} may run for {slice.length}")
        step = min(job.left, slice.length)
        if tasks.sleep(step) is not :woke { return }  // This stands in for the work.

        now = Clock.monotonic()
        if step == job.left {
          scheduler.finish(now - slice.start)
        } else {
          scheduler.pause(now - slice.start, Job { ..job, left: job.left - step })
        }
      }
      :wait_until(time) => {
        if tasks.sleep(time - Clock.monotonic()) is not :woke { return }
        now = Clock.monotonic()
      }
      :idle => break
    }
  }
}
```

| Call | What it does |
|-|-|
| `reserve(budget, period, policy, now)` | Makes a reservation, unless the total would be over the capacity. |
| `submit(id, job, arrival)` | Queues a job of any type. A reservation's jobs run in the order that they were submitted. |
| `next(now)` | Hands over a job and its slice, or says how long to wait. The earliest deadline goes first. |
| `finish(used)` | Charges the slice. The job is over, or you've given up on it. |
| `pause(used, job)` | Charges the slice, and puts the job back at the front of its queue. |
| `status(id)` | Gives the remaining budget, when it resumes, the pending refills and the deadline. |

If a job turns up during a slice, submit it, pause the running job and ask `next` again. The
scheduler can't interrupt a job, so an overrun delays everyone once, before it's charged. Submit
what turned up during an overrun before you report it, or its deadline counts from the overrun's end.

| Policy | Budget returns | An overrun | Suits |
|-|-|-|-|
| `:deferrable` | In full each period | Comes out of the next periods' budgets | Bursts, with a hard limit in each period |
| `:sporadic` | One period after it was spent | Spends the next refills in advance | Requests, with a hard limit in any window of one period |
| `:constant_bandwidth` | At once, with a later deadline | Moves the deadline later still | Regular work, and work that may use spare time |

demo/main.stet charts the same requests under each policy, beside a control loop. Each `#` is a
millisecond, and `!` is an overrun.

    control              ##........##........##........##........##........##........##........
    deferrable           ......####..####.................####!!!..#.........####......####....
    sporadic             ......####......####.............####!!!...#.........####......####...
    constant_bandwidth   ......####..####.................####!!!..########..#.................

In bench/main.stet, granting and charging a slice takes about 40 ns with 3 reservations, and 200 ns
with 10,000. Queues allocate as they grow, and `reserve` and `status` allocate too. A reservation
can't be changed or removed.

## What's proved

- A granted slice is never empty, and never longer than the remaining budget that `status` reports.
- A sporadic reservation's remaining budget plus its pending refills always equals its full budget,
  even after an overrun.
- Reporting a slice changes no other reservation. All the time used, overrun included, is paid for
  out of that reservation's own share, by moving its deadline a period for each budget (up to the
  end of the clock's range).
- A valid reservation is accepted exactly when the total fits the capacity, with no rounding.
- Of the reservations that are ready, one with the earliest deadline runs. No slice or wait goes on
  past the time when a waiting reservation is due to resume.
- A call that fails leaves the scheduler unchanged.

The proofs are checked with Int as the type of job.

## What's only tested

- When each policy's budget returns and how much, how an overrun comes out of later deferrable and
  sporadic budgets, and that jobs come back in order with none lost. These are compared with a model
  that steps through every microsecond.
- Regular work meets its deadlines on a fully reserved processor, whatever floods the other
  reservations, as long as jobs keep to their slices. Regular work means one job per period that
  fits its budget, on a constant-bandwidth reservation, or at the start of each deferrable period.
- If one reservation keeps overrunning, regular constant-bandwidth work is late by one overrun at
  most.
- Without overruns, the hard limits in the table of policies hold.
