# budgets

This Stet package shares one processor among classes of work, so that a control loop or an audio
engine can serve unpredictable requests without endangering its regular work. You queue jobs and
report the time that they use, and the scheduler says what runs, for how long, and when work that
has spent its budget resumes. It reads no clock and runs nothing itself.

## The basics

Each class of work has a *reservation*, which is a budget of time in each period, such as 2 ms in
every 10. That's a *share* of 20%. A reservation is refused if the shares would total more than the
scheduler's *capacity*.

Each reservation also has a deadline, which starts a period away and moves a period later for each
budget that it spends. Of the reservations that have a job and some budget, the one with the
earliest deadline goes first. Its job is granted a *slice*, which is the longest that it may run
before you report back. A job that runs for longer *overruns*, and its own reservation pays for it.

A reservation's *policy* says how the budget that it has spent comes back, and each piece that
comes back is a *refill*. There are three policies.

| Policy | Budget returns | An overrun | Suits |
|-|-|-|-|
| `:deferrable` | In full each period | Comes out of the next periods' budgets | Bursts, with a hard limit in each period |
| `:sporadic` | One period after it was spent | Spends the next refills in advance | Requests, with a hard limit in any window of one period |
| `:constant_bandwidth` | At once, with a later deadline | Moves the deadline later still | Regular work, and work that may use spare time |

demo/main.stet charts the same requests under each policy, beside a control loop. You can run it
with `stet run demo/main.stet`. Each `#` is a millisecond, and `!` is an overrun.

    control              ##........##........##........##........##........##........##........
    deferrable           ......####..####.................####!!!..#.........####......####....
    sporadic             ......####......####.............####!!!...#.........####......####...
    constant_bandwidth   ......####..####.................####!!!..########..#.................

*Regular work* is one job in each period that fits its budget, such as a control loop's tick. It
needs a constant-bandwidth reservation, or a deferrable one whose jobs arrive as each period starts.
It's on time if each job ends within a period of its arrival. A flood of other jobs doesn't make it
late, as long as jobs keep to their slices and you follow the advice below.

## Using it

Add this folder to your project with `stet add DIR realtime/budgets`. Then save this program as
src/main.stet, and run it with `stet run src/main.stet`. It runs three ticks of a control loop
beside one long request.

```stet
import tasks
import realtime/budgets { Scheduler }

data Job { name: Text, left: Duration }

fn main() {
  var scheduler = Scheduler<Job>.new(90)  // Up to 90% of the processor may be reserved.
  var now = Clock.monotonic()
  control = scheduler.reserve(2ms, 10ms, :constant_bandwidth, now)

  // A tick needs 1 ms, so a shorter slice wouldn't be worth the switch.
  scheduler.set_shortest_slice(control, 1ms)

  // A limit of 8 pending refills keeps slices long, but some budget then comes back late.
  requests = scheduler.reserve_sporadic(4ms, 10ms, 8, now)

  // A job can be queued ahead of its arrival, and other slices then end in time for it.
  for tick in 0..3 {
    scheduler.submit(control, Job { name: "tick", left: 1ms }, now + 10ms * tick)
  }

  scheduler.submit(requests, Job { name: "request", left: 9ms }, now)

  loop {
    match scheduler.next(now) {
      :run(slice, job) => {
        Console.print("{job.name} may run for {slice.length}")
        step = min(job.left, slice.length)
        if tasks.sleep(step) is not :woke { return }  // This stands in for the work.

        now = Clock.monotonic()
        if step == job.left {
          scheduler.finish(now - slice.start)
        } else {
          scheduler.pause(now - slice.start, Job { ..job, left: job.left - step })
        }
      }
      :wait_until(time) => {
        if tasks.sleep(time - Clock.monotonic()) is not :woke { return }
        now = Clock.monotonic()
      }
      :idle => break
    }
  }
}
```

It prints a line for each slice, beginning with `tick may run for 2ms`. The request needs 9 ms but
has only 4 in each period, so it's paused, and goes on between the ticks. The exact lengths depend
on the clock.

These are the scheduler's calls.

| Call | What it does |
|-|-|
| `reserve(budget, period, policy, now)` | Makes a reservation, unless the total would be over the capacity. |
| `reserve_sporadic(budget, period, max_refills, now)` | Makes a sporadic reservation with a limit on its pending refills. |
| `resize(id, budget, period, now)` | Gives a reservation a new size, and returns when it settles. |
| `remove(id, now)` | Removes a reservation, and returns its queued `jobs` and the time that it `settles_at`. |
| `set_shortest_slice(id, length)` | Has a reservation's shorter slices lengthened, within its budget and others' deadlines. |
| `submit(id, job, arrival)` | Queues a job of any type. A reservation's jobs run in the order that they were submitted. |
| `next(now)` | Hands over a job and its slice, or says how long to wait. The earliest deadline goes first. |
| `finish(used)` | Charges the slice. The job is over, or you've given up on it. |
| `pause(used, job)` | Charges the slice, and puts the job back at the front of its queue. |
| `status(id)` | Gives the remaining budget, when it resumes, the pending refills and the deadline. |

## Keeping regular work on time

- **Queue it ahead,** so that `next` knows of it and ends other slices in time for it.
- **Use one reading of the clock** to report a slice and to ask for the next, as the example does.
  Time between slices is charged to nobody.
- **If regular work turns up during an overrun,** submit it before you report the overrun, or its
  deadline counts from the report.
- **Submit a control loop's next tick before you report this one,** as the demo does. Otherwise each
  late tick makes all the later deadlines slip.
- **After removing or resizing a reservation, ask `next` before you sleep.** Otherwise a job with an
  old arrival can be owed that sleep, and make regular work late while it catches up.

You can submit a job during a slice, and needn't pause for it. Work that turns up during another
reservation's slice bears its own wait, since its deadline counts from the slice's end: as granted
or as reported, whichever is sooner. So regular constant-bandwidth work that isn't queued ahead may
be late by its longest such wait, on top of any overruns.

You can sleep without asking `next` after a report that leaves no job able to run. A job that turns
up then has its deadline counted from your next asking, or from when a job that was queued by the
report could first run, if that's sooner. But only asking forgives debts and frees held shares,
which are both explained below.

## Overruns and debts

The scheduler can't interrupt a job, so an overrun delays everyone before it's charged. **The
overruns of different reservations add up.** Regular constant-bandwidth work may be late by the sum
of each reservation's longest overrun, so two runaways that each overrun by 20 ms can make a tick up
to 40 ms late. Only overruns since `next` last had nothing to run count. A reservation that has been
removed since then still counts, and one that was resized counts once more for each resize.

A reservation is in *debt* when it has spent budget in advance, on an overrun or in spare time.
**Once `next` says to wait or that there are no jobs, no constant-bandwidth reservation owes
anything.** Its next job gets the whole budget and a fresh deadline, so no earlier wait, overrun or
use of spare time makes regular work late, if you queue it ahead. Deferrable and sporadic debts
stay.

If there's always something to run, nothing is forgiven. Constant-bandwidth work makes up for
another's overrun, since it keeps its deadlines. But it still owes its own overruns, the spare time
that it used, and any wait that its deadline was counted from the end of, as after a late first
`next`. Its deadlines stay that much later, and only budget that it leaves unused pays that off.
Other work catches up out of the budget that it has to spare, so if it has none, it stays behind.

## Busy sporadic reservations

**A busy sporadic reservation may get little over half of its share,** since each wait for its turn
puts off its refills too. Beside a busy deferrable 8 ms in 9, a sporadic 1 ms in 10 gets 10 ms of
the first 180, where a deferrable one would get 18.

**Limit the refills of a sporadic reservation that may be busy.** Each gap between slices and each
overrun can split a refill, so without a limit the budget can crumble into slices of a few
microseconds. While a report leaves more refills than the limit, the two that are closest in time
become one, at the later time. The cost is that some budget comes back late. With 1 µs between
slices, a flooded budget of 4 ms in 10 got this much in a second:

| Limit | Slices | Time |
|-|-:|-:|
| None | 79,000 | 400 ms |
| 8 | 1,000 | 395 ms |
| 1 | 290 | 300 ms |

A limit is a `RefillLimit`, which is 1 or more. A lower one is a compile error, or a panic if it's
only known at run time, so check a number from outside with `RefillLimit.of(n)`.

**`status` copies every pending refill,** so it's slow on a budget that has crumbled. Set a limit if
you call it often.

## A shortest slice

A slice usually ends as soon as another reservation can start, even one that won't go first, so it
can be too short to be worth the switch. After `set_shortest_slice(id, length)`, a slice of that
reservation's that would be shorter is lengthened to exactly `length`. The same job runs, from the
same start. **You can still get a shorter slice,** for these reasons:

- **It never goes beyond the remaining budget.**
- **It never goes past the moment when a sporadic reservation's job would go first.** It does go
  past one with a later or equal deadline.
- **It never puts another reservation's deadline at risk.** It holds up other work with an earlier
  deadline only if that's sure to catch up in time, whatever you submit, resize or reserve
  afterward. The time for catching up has to be beyond the capacity, or be part of this
  reservation's share that it has spent in advance. Capacity that's merely unreserved doesn't count,
  so a capacity under 100% lets more slices be lengthened.
- **It holds up no earlier deadline in a crowd,** which is more than 8 other reservations that can
  start during the lengthened slice, or that are ready and would go first once its deadline moves.
  It still goes past any number of later deadlines.

If any work can't be held up, the slice ends when the first work with an earlier deadline can run.

The promise about deadlines has two limits. **Regular sporadic work has no guarantee,** with or
without a shortest slice: any wait for its turn, as while other work catches up, puts off its
refills too. And **lengthening may use up time beyond the capacity that you'd left for switching,**
so time between slices can make work late that would otherwise have been on time.

The lengthened slice is the slice as granted. Using all of it is no overrun, and only the time that
you report is charged. A job that you submit for another reservation during it counts from its end,
while one that was already queued keeps its deadline.

A reservation starts with a shortest slice of zero, which lengthens nothing. You can set any length
from zero up, under any policy and at any time, though a slice that's running stays as granted.
Setting it moves no time on and takes no capacity, and resizing keeps it. It fails with
`:unknown_reservation`, or else with `:negative_time`.

Keep a shortest slice near the length of its jobs. A much longer one can make scheduling slow, since
a slice that ends early has the same reservations looked at again for the next.

## Resizing and removing

You can resize or remove a reservation at any time, except during its own slice. It *settles* at the
first microsecond when it would have both its whole budget and a fresh deadline. Its old share may
already have been spent, so that's held until then, or until `next` says to wait or that there are
no jobs. Whatever needs that room fails with `:over_capacity` meanwhile, so try it again later. Once
`next` has said that, a constant-bandwidth reservation settles at once if it hasn't run since,
though never before its last resize does.

```stet
import realtime/budgets { Scheduler }

fn main() {
  var scheduler = Scheduler<Text>.new(), now = Clock.monotonic()
  audio = scheduler.reserve(2ms, 10ms, :constant_bandwidth, now)
  reverb = scheduler.reserve(5ms, 10ms, :constant_bandwidth, now)
  scheduler.submit(reverb, "tail", now)
  :run(_, job) = scheduler.next(now) else return
  scheduler.pause(4ms, job)
  now += 4ms

  // Unload the reverb, to make room for smaller buffers.
  removal = scheduler.remove(reverb, now)
  for dropped in removal.jobs { Console.print("dropped {dropped}") }

  starts_at = scheduler.resize(audio, 3ms, 5ms, now) catch :over_capacity {
    Console.print("its share is held for up to {removal.settles_at - now}")
    now = removal.settles_at  // This stands in for running your usual loop until then.
    scheduler.resize(audio, 3ms, 5ms, now)
  }

  for buffer in 0..3 { scheduler.submit(audio, "buffer", starts_at + 5ms * buffer) }
}
```

A resized reservation keeps its id, policy, limit on refills, shortest slice, jobs and place in
ties, and starts over as if it were made when it settles. Until then a deferrable or sporadic one
has no budget. A constant-bandwidth one may go on at once, with a deadline one new period after it
settles, or a fresh one once `next` has had nothing to run. Admission counts each at the largest of
its present and held shares, so growth needs room only for the difference.

- **Resize regular work between its jobs,** and queue the new ones from the time that `resize`
  returns. A job that's under way loses its deadline, and may lose its budget until then.
- **Spare time that was used can hold a share for long.** A constant-bandwidth reservation of 2 ms
  in 10 that has had the whole processor for a minute settles four minutes later. If other work
  always has something to run, its share is held for all that time.

## Speed

These timings are rough, and depend on the machine. bench/main.stet reproduces only the three that
say so, since it sets no shortest slice and no limit on refills, and never resizes or removes. Build
it with `stet build bench/main.stet -o tmp/bench`, and run tmp/bench.

| What | Time | Where it's measured |
|-|-|-|
| Granting and charging a slice, with 3 reservations | 40 ns | bench/main.stet |
| The same, with 10,000 | 200 ns | bench/main.stet |
| A slice whose report joins refills, with a limit of 8 | 100 ns | By hand |
| The same, with a limit of 1,000 | 4 µs | By hand |
| The benchmark's slices, if each reservation has a shortest slice of 200 µs | Twice as long | By hand |
| Scheduling with a shortest slice, beside 1,000 small streams that leave no slice long enough | Five times as long as with none | test/many_streams.stet |
| Making 10,000 reservations | 0.1 s in all | bench/main.stet |
| Making 100,000 | 7 s in all | By hand |
| Resizing or removing, with 100 reservations | 1 µs | By hand |
| The same, with 10,000 | 40 to 70 µs | By hand |
| Freeing 10,000 held shares at once | 0.2 s | By hand |

- `reserve` and `status` allocate, and so do queues as they grow. `reserve` gets slower with each
  reservation.
- A report that joins refills looks at all of that reservation's refills.
- Lengthening a slice allocates, and looks at each reservation whose start it passes, and at no
  more than a dozen others.
- Resizing and removing allocate, and look at every reservation. The call that frees a held share,
  which may be `next`, allocates too, and takes up to about as long again for each. Nothing is kept
  of a share once it's freed, though lists keep the room that they once needed.

## What's proved

These rules are proved. That they keep regular work on time is only tested.

- **Slices.** A slice starts at `now`, or at the latest time seen if that's later. It's never empty,
  and never longer than the remaining budget that `status` reports. Unless it's lengthened, it ends
  exactly when its budget is spent, its deadline is about to move or another reservation can start,
  whichever is first.
- **Shortest slices.** The same job runs from the same start with one as without. Its slice is never
  shorter for it, nor lengthened beyond it. A slice falls short of it only if the remaining budget
  does, or if other work can run by the slice's end and has the earlier deadline then. No slice goes
  on once a queued sporadic job can run and has the earlier deadline. Judging whether other work can
  wait is only tested. Setting a shortest slice changes nothing else, and no other call changes it.
- **What runs.** A job runs whenever one has arrived, is first in its queue and has budget. It's
  from the reservation with the earliest deadline, or the oldest of those that tie.
- **Resuming.** A wait ends at the very first time when a job can run, and `next` is idle only if
  there are no jobs. An exhausted reservation has budget again exactly at its `resumes_at`, unless
  you resize or remove it.
- **Idle time.** If `next` has said to wait or that it's idle, or a report has left no job able to
  run, a job that turns up meanwhile gets the budget and the deadline of one that arrives when you
  ask again. You have to ask by the time that a job which was already queued can run. A report frees
  no held share and forgives no debt.
- **Forgiving.** Once `next` has said to wait or that it's idle, each constant-bandwidth reservation
  would have its whole budget and a fresh deadline at any later time, until it runs or is resized.
- **Jobs submitted during a slice.** If a job for another reservation arrives by the slice's end, it
  gets the budget and the deadline of a job that arrives at that end. That's the end as granted or
  as reported, whichever is sooner.
- **Breaks.** After a report, a reservation carries on under its deadline if it has a job that can
  run straight away. Otherwise it may get a fresh deadline when it can next run.
- **Jobs.** Each reservation's jobs come back in the order that they were submitted, with a paused
  job first, either to run or from `remove`. None is lost or repeated.
- **Charges.** All the time that's reported, overrun included, comes out of that reservation's
  budget, and returns as the table of policies says, unless refills are joined. Its deadline moves a
  period for each budget. Sporadic slices with no gap between them count as spent when the first
  began.
- **Runaways.** If a slice uses all of a deferrable or sporadic reservation's remaining budget, and
  n whole budgets more, that reservation gets nothing until over n periods after the slice began.
- **Bystanders.** `finish`, `pause`, `submit`, `reserve`, `resize` and `remove` change no other
  reservation, except that a report sets the time that new jobs count from, as above. `next` leaves
  every budget and deadline as it was going to be, apart from that forgiving. Time still passes, so
  an overrun delays the others, and a deferrable one can lose a period's budget to it.
- **Sporadic budgets.** The remaining budget plus the pending refills always equals the full budget,
  even after an overrun. `status` lists the refills in order of time. Each comes when it says,
  unless an overrun, a join or a resize of that reservation puts it off.
- **Limits on refills.** A reservation never has more pending refills than its limit. A report joins
  just enough of them to meet the limit, and leaves alone what's back by the slice's end. Joining
  never brings budget back sooner. It puts budget off no further than the next refill that's left,
  but each later report can put the same budget off again.
- **Settling.** `resize` and `remove` give the first time at which the reservation would have its
  whole budget and a fresh deadline, counting from `now`, or from when its last resize settles.
- **Resizing.** A reservation keeps its id, policy, limit on refills, jobs and place in ties. It
  starts over with the whole new budget, and a deadline one new period after it settles. A
  deferrable or sporadic one gets that budget only when it settles, so it never resumes sooner than
  it would have.
- **Removing.** The id is unknown for good, whatever is reserved later.
- **Admission.** Each reservation counts at the largest of its present share and those held for it,
  and the total never exceeds the capacity. A valid reservation or resize is accepted exactly when
  the total fits, with no rounding.
- **Held shares.** An old share counts until it settles or `next` has nothing to run, and no longer.
  A removed reservation's record is dropped once nothing is held for it.
- **Failures.** A call fails only for the reason that its `Problem` gives, and then leaves the
  scheduler as it was. A `submit` or a `pause` that fails doesn't hand its job back.

Where the proofs stop:

- Each is about one call, from any state that the scheduler can be in. proved.stet also checks what
  `status` and `next` said against the call that follows.
- They're checked with Int as the type of job, and assume the claims of Stet's own libraries.
- A refill or a deadline that's beyond the clock's range never comes.
- The scheduler believes the times that you report, and can't tell another scheduler's id from its
  own.

## What's only tested

- Regular work meets its deadlines on a fully reserved processor, whatever floods the other
  reservations, as long as jobs keep to their slices. The runs have random splits of the processor,
  reservations that are made while others are busy, slices that are paused early, and jobs that turn
  up during a slice, for which the caller pauses at once. In other runs regular work is queued
  ahead, and the caller doesn't pause for new jobs, or only looks for them after each wait or
  report. No time passes between slices.
- Regular work that's queued ahead stays on time while other reservations keep being made, resized
  and removed, during slices and between them, and take all the capacity that they can get. With
  overruns, constant-bandwidth work keeps to the limit on lateness above.
- With random shortest slices, regular work still meets its deadlines in both those kinds of run,
  and the limits on lateness and the hard limits still hold. A job that was queued before a
  lengthened slice keeps its deadline. Sporadic work beside one flood runs at the very same times,
  whatever that flood's shortest slice is.
- Once `next` has had nothing to run, queued ticks are on time in a flood, after a random past of
  overruns, late asking, spare time and resizes. So they are after a sleep that follows a report.
- Beside the crowds in test/many_streams.stet, where slices are used in full, a shortest slice makes
  scheduling at most ten times as slow.
- After a million rounds of reserving, resizing and removing, time and memory are level.
- Regular constant-bandwidth work is late by no more than one overrun for each reservation, plus its
  longest wait for a slice during which it turned up, if the caller follows the advice above.
- Without overruns, the hard limits in the table of policies hold, with or without a limit on
  refills.
- The refills that are joined are the closest pair, or the earliest of those that tie. Only the
  search for that pair is proved.
- With a limit of 8 and 1 or 20 µs between slices, a flooded budget of 4 ms in 10 gets over 380 ms
  in its fifth second, in under 1,500 slices, and a control loop of 2 ms in 10 stays on time.
- Over long runs of calls, every answer agrees with a model that steps through each microsecond.
- A new project can release both examples above, a program that makes every call, and one whose own
  claim relies on the package's. slow/release.sh checks that, and has to be run by hand.

## What's checked at run time

Four `panic` calls test that a ready reservation has a job, that an exhausted sporadic budget has a
refill, and that a share which is taken out of the total fits in it and has a period. A fifth tests
indexes and states that are also proved, so that your release needn't prove any of the package's
claims unless your own rely on them. The package's own indexes and arithmetic are proved safe, apart
from the count of reservations ever made, which would panic at 2^56.
