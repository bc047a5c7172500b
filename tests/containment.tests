// Runs regular work beside hostile work, and looks only at what got the processor, and when. The
// runs are drawn at random, with times in microseconds. bystanders.tests has hand-worked cases.

import budgets { Policy, RefillLimit, ReservationId, Scheduler }
import random
import ./helpers { at, offset_of, reserve_micros }
import ./jobs { Job, report }

type Class {
  policy: Policy,
  budget: Int,
  period: Int,
  made_at: Int = 0,
  shortest_slice: Int = 0,
  is_runaway: Bool = false,
  id: ReservationId? = none,  // None until it's made.
  ran: List<Int> = [],  // Each microsecond in which it had the processor.
  lateness: Int = 0,  // The most that one of its jobs was late by.
  longest_wait: Int = 0,  // The most of another's slice that was left when one of its jobs arrived.
}

fn Class.period_of(self, time: Int) -> Int { (time - @made_at) / @period }

fn Class.check_hard_limit(self) {
  for i in @budget..@ran.size {
    (first, one_too_many) = (@ran[i - @budget], @ran[i])
    match @policy {
      :deferrable => expect @period_of(first) < @period_of(one_too_many)
      :sporadic => expect one_too_many - first >= @period
      :constant_bandwidth => {}
    }
  }
}

// Something that the scheduler is told at a time, about the class with this index.
data Event { time: Int, index: Int, action: Action }
type Action = reserve | submit(Job, Int)  // This holds the job's arrival.

// How the caller treats slices.
data Caller {
  overrun: Int = 0,  // A runaway keeps the processor for up to this long after each slice.
  pauses_early: Bool = false,
  pauses_for_new_jobs: Bool = true,
  polls: Bool = false,  // It only finds new jobs once a wait is over or a slice has been reported.
}

type Run {
  rng: random.Rng,
  scheduler: Scheduler<Job> = Scheduler.new(),
  classes: List<Class> = [],
  events: List<Event> = [],
  max_scale: Int = 8,  // The most that a new class's budget and period are multiplied by.
  max_refills: RefillLimit? = none,  // This is for every sporadic class.
}

const horizon = 1200

// Plans to reserve `share` parts of the `whole` processor, with a random period.
fn Run.add_class(edit self, share: Int, whole: Int, policy: Policy, made_at: Int) -> Class {
  scale = 1 + @rng.below(@max_scale)
  class = Class { policy, budget: share * scale, period: whole * scale, made_at }
  @events.push(Event { time: made_at, index: @classes.size, action: :reserve })
  @classes.push(class)
  class
}

// Plans a job for the latest class, which is submitted up to `notice` before it arrives.
fn Run.add_job(edit self, job: Job, arrival: Int, notice: Int) {
  index = @classes.size - 1
  time = max(arrival - notice, @classes[index].made_at)
  @events.push(Event { time, index, action: :submit(job, arrival) })
}

fn Run.add_hostile(edit self, share: Int, whole: Int, made_at: Int, notice: Int) {
  policy = Policy.all[@rng.below(3)]
  class = @add_class(share, whole, policy, made_at)
  var arrival = made_at
  while arrival < horizon {
    arrival += @rng.below(6 * class.period)
    job = Job.of_micros(1 + @rng.below(5 * class.budget))
    @add_job(job, arrival, notice)
  }
}

fn Run.add_regular(edit self, share: Int, whole: Int, made_at: Int, notice: Int) {
  policy: Policy = if @rng.below(2) == 0 { :deferrable } else { :constant_bandwidth }
  class = @add_class(share, whole, policy, made_at)
  phase = if policy is :deferrable { 0 } else { @rng.below(class.period) }
  for tick in 0..(horizon - made_at) / class.period {
    arrival = made_at + phase + tick * class.period
    left = if @rng.below(4) == 0 { 1 + @rng.below(class.budget) } else { class.budget }
    @add_job(Job.of_micros(left, due: arrival + class.period), arrival, notice)
  }
}

// Fills the whole processor with three hostile classes and two regular ones. All of them are made
// at the start, and all their jobs are queued then.
fn Run.queued_ahead(seed: u64) -> Run {
  var run = Run { rng: random.new(seed) }
  for twelfths in [1, 2, 3] { run.add_hostile(twelfths, 12, 0, 2 * horizon) }
  for twelfths in [2, 4] { run.add_regular(twelfths, 12, 0, 2 * horizon) }
  run.classes[2].is_runaway = true
  run
}

// Splits the whole processor at random, among a hostile class, a regular one and any more of each.
// Some are made while others are busy, and most jobs turn up with little or no notice.
fn Run.live(seed: u64) -> Run {
  var run = Run { rng: random.new(seed) }
  whole = 2 + run.rng.below(19)
  var left = whole
  while left > 0 {
    index = run.classes.size
    share = 1 + run.rng.below(if index == 0 { left - 1 } else { left })
    made_at = run.rng.below(2) * run.rng.below(horizon / 2)
    notice = [0, 0, 3, 2 * horizon][run.rng.below(4)]
    if index == 0 or (index > 1 and run.rng.below(2) == 0) {
      run.add_hostile(share, whole, made_at, notice)
    } else {
      run.add_regular(share, whole, made_at, notice)
    }

    left -= share
  }

  run.classes[0].is_runaway = true
  run
}

// Splits the whole processor at random, between regular work that's queued ahead and hostile work
// that turns up with no notice.
fn Run.with_surprises(seed: u64) -> Run {
  var run = Run { rng: random.new(seed) }
  shares = List.filled_by(2 + run.rng.below(3), _ => 1 + run.rng.below(6))
  for index, share in shares {
    if index % 2 == 0 {
      run.add_hostile(share, shares.sum(), 0, 0)
    } else {
      run.add_regular(share, shares.sum(), 0, 2 * horizon)
    }
  }

  run
}

// Like `with_surprises`, but the regular work stops and starts. A slice that's granted in one of
// its lulls can be long, since no tick cuts it short.
fn Run.with_long_slices(seed: u64) -> Run {
  var run = Run { rng: random.new(seed), max_scale: 40 }
  shares = List.filled_by(3, _ => 1 + run.rng.below(3))
  run.add_hostile(shares[0], shares.sum(), 0, 0)
  run.max_scale = 2
  run.add_hostile(shares[1], shares.sum(), 0, 0)
  run.add_regular(shares[2], shares.sum(), 0, 2 * horizon)

  lull = 20 + run.rng.below(80)
  run.events.retain(event => {
    event.action is not :submit(job, arrival) or job.due is none or arrival / lull % 2 == 1
  })

  run
}

// Gives each class a shortest slice, from none to a little over its budget.
fn Run.with_shortest_slices(take self) -> Run {
  for edit class in @classes { class.shortest_slice = @rng.below(class.budget + 3) }
  self
}

// Tells the scheduler of each event up to `until`. If it `stops_at_job`, it returns the time of the
// first job that's submitted. Otherwise it returns `until`.
fn Run.tell(edit self, until: Int, stops_at_job: Bool) -> Int {
  while @events.last() is some(event) and event.time <= until {
    _ = @events.pop()
    edit class = @classes[event.index]
    match event.action {
      :reserve => {
        Class { budget, period, policy, .. } = class
        id = reserve_micros(edit @scheduler, budget, period, policy, @max_refills, event.time)
        @scheduler.set_shortest_slice(id, class.shortest_slice * 1us)
        class.id = id
      }
      :submit(job, arrival) => {
        @scheduler.submit(class.id else panic("it isn't made yet"), job, at(arrival * 1us))
        if stops_at_job { return event.time }
      }
    }
  }

  until
}

// Runs a job from `start`, reports it, and returns the time that it stopped.
fn Run.perform(edit self, index: Int, job: Job, start: Int, allowed: Int, caller: Caller) -> Int {
  overrun = if @classes[index].is_runaway { caller.overrun } else { 0 }
  var length = min(job.left.micros(), allowed + overrun)
  if caller.pauses_early and @rng.below(3) == 0 { length = @rng.below(length) }

  var end = start + length
  untold = copy @events[@events.partition_point(event => event.time > end)..]
  if not caller.polls {
    // A job that turns up shortens the slice, but a runaway still goes on beyond that.
    interrupted = @tell(start + min(length, allowed), caller.pauses_for_new_jobs)
    end = @tell(min(interrupted + overrun, end), false)
  }

  for event in untold {
    if event.index != index and event.action is :submit(_, arrival) {
      edit waiter = @classes[event.index]
      waiter.longest_wait = max(waiter.longest_wait, min(start + allowed, end) - arrival)
    }
  }

  used = end - start
  edit class = @classes[index]
  for time in start..end { class.ran.push(time) }
  report(edit @scheduler, job, used * 1us)
  if used == job.left.micros() and job.due is some(due) {
    class.lateness = max(class.lateness, end - due.micros())
  }

  end
}

// Runs every job, and returns the classes with what they got.
fn Run.run_all(take self, caller: Caller) -> List<Class> {
  work = @events.sum(event => if event.action is :submit(job, _) { job.left.micros() } else { 0 })
  @events.sort_by(event => event.time)
  @events.reverse()
  var now = 0
  loop {
    _ = @tell(now, false)
    next_event = @events.last()?.time
    match @scheduler.next(at(now * 1us)) {
      :run(slice, job) => {
        index = @classes.find_where(class => class.id == slice.reservation) else panic("unknown id")
        now = @perform(index, job, now, slice.length.micros(), caller)
      }
      :wait_until(time) => {
        resumes = offset_of(time).micros()
        now = if caller.polls { resumes } else { min(resumes, next_event else resumes) }
      }
      :idle => now = next_event else break
    }
  }

  // A job that was lost would never count as late.
  expect @classes.sum(class => class.ran.size) == work
  @classes
}

// Runs the seed's work when it's all queued ahead, and its live work with and without early pauses.
// Then it runs some of that again, with a limit on refills.
fn classes_of_each_run(seed: u64, overrun: Int) -> List<Class> {
  max_refills = RefillLimit.of(1 + Int(seed % 3))
  Run.queued_ahead(seed).run_all(Caller { overrun })
    + Run.live(seed).run_all(Caller { overrun })
    + Run.live(seed).run_all(Caller { overrun, pauses_early: true })
    + Run { ..Run.queued_ahead(seed), max_refills }.run_all(Caller { overrun })
    + Run { ..Run.live(seed), max_refills }.run_all(Caller { overrun, pauses_early: true })
}

test "with the processor fully reserved, no flood makes regular work late" {
  for seed in 0..300 {
    expect classes_of_each_run(u64(seed), 0).all(class => class.lateness == 0)
  }
}

test "no flood makes regular work late, from a generated seed" (seed: u64) {
  expect classes_of_each_run(seed, 0).all(class => class.lateness == 0)
}

test "no flood makes queued work late if the caller only polls for new jobs" {
  for seed in 0..500 {
    classes = Run.with_surprises(u64(seed)).run_all(Caller { polls: true })
    for class in classes { expect class.lateness == 0 }
  }
}

test "no flood makes queued work late, whether or not the caller pauses for new jobs" {
  caller = Caller { pauses_for_new_jobs: each(false, true), pauses_early: each(false, true) }
  for seed in 0..500 {
    for run in [Run.with_surprises(u64(seed)), Run.with_long_slices(u64(seed))] {
      for class in run.run_all(caller) { expect class.lateness == 0 }
    }
  }
}

test "no shortest slice makes regular work late, or breaks a hard limit" {
  pauses_early = each(false, true)
  for seed in 0..200 {
    for run in [Run.queued_ahead(u64(seed)), Run.live(u64(seed))] {
      for class in run.with_shortest_slices().run_all(Caller { pauses_early }) {
        expect class.lateness == 0
        class.check_hard_limit()
      }
    }
  }
}

test "no shortest slice makes queued work late if the caller doesn't pause for new jobs" {
  caller = Caller { pauses_for_new_jobs: false, polls: each(false, true) }
  for seed in 0..300 {
    for run in [Run.with_surprises(u64(seed)), Run.with_long_slices(u64(seed))] {
      for class in run.with_shortest_slices().run_all(caller) { expect class.lateness == 0 }
    }
  }
}

test "shortest slices add nothing to the lateness that an overrun or a wait causes" {
  pauses_for_new_jobs = each(false, true)
  for seed in 0..300 {
    caller = Caller { overrun: seed % 20, pauses_for_new_jobs }
    for class in Run.live(u64(seed)).with_shortest_slices().run_all(caller) {
      if class.policy is :constant_bandwidth {
        expect class.lateness <= class.longest_wait + caller.overrun
      }
    }
  }
}

// A flood of another policy has the whole of its share, and sporadic jobs are queued ahead beside
// it. The flood is made first, so it would win a tie anyway.
fn Run.beside_sporadic_work(seed: u64) -> Run {
  var run = Run { rng: random.new(seed), max_scale: 20 }
  policy: Policy = if seed % 2 == 0 { :deferrable } else { :constant_bandwidth }
  _ = run.add_class(4, 10, policy, 0)
  run.add_job(Job.of_micros(horizon), 0, 0)
  run.max_scale = 4
  for _ in 0..1 + run.rng.below(3) {
    class = run.add_class(2, 10, :sporadic, 0)
    for tick in 0..horizon / class.period {
      job = Job.of_micros(1 + run.rng.below(class.budget))
      run.add_job(job, tick * class.period + run.rng.below(class.period), 2 * horizon)
    }
  }

  run
}

test "sporadic work runs at the very same times, whatever another's shortest slice is" {
  for seed in 0..300 {
    var run = Run.beside_sporadic_work(u64(seed))
    usual = run.run_all(Caller {})
    run.classes[0].shortest_slice = 1 + run.rng.below(run.classes[0].budget)
    for index, class in run.run_all(Caller {}) {
      if class.policy is :sporadic { expect class.ran == usual[index].ran }
    }
  }
}

// This shows that the runs are tight enough for a mistake to make something late.
test "regular work that isn't queued ahead is often late if the caller doesn't pause for it" {
  var late_runs = 0
  for seed in 0..100 {
    classes = Run.live(u64(seed)).run_all(Caller { pauses_for_new_jobs: false })
    if classes.any(class => class.lateness > 0) { late_runs += 1 }
  }

  expect late_runs >= 10
}

// That's on top of its longest wait, which is nothing for work that's queued ahead.
test "one runaway's overruns delay regular constant-bandwidth work by one overrun at most" {
  for seed in 0..300 {
    overrun = 1 + seed % 20
    for class in classes_of_each_run(u64(seed), overrun) {
      if class.policy is :constant_bandwidth {
        expect class.lateness <= class.longest_wait + overrun
      }
    }
  }
}

test "several runaways delay regular constant-bandwidth work by one overrun each at most" {
  var beyond_one_overrun = 0
  for seed in 0..300 {
    overrun = 1 + seed % 20
    for planned in [Run.queued_ahead(u64(seed)), Run.live(u64(seed))] {
      var run = copy planned
      for event in planned.events {
        if event.action is :submit(job, _) and job.due is none {
          run.classes[event.index].is_runaway = true
        }
      }

      runaways = run.classes.count(class => class.is_runaway)
      for class in run.run_all(Caller { overrun }) {
        if class.policy is not :constant_bandwidth { continue }
        expect class.lateness <= class.longest_wait + runaways * overrun
        if class.lateness > class.longest_wait + overrun { beyond_one_overrun += 1 }
      }
    }
  }

  expect beyond_one_overrun > 0
}

test "regular constant-bandwidth work that the caller doesn't pause for bears only its own wait" {
  pauses_early = each(false, true)
  for seed in 0..300 {
    overrun = seed % 2 * (seed % 20)
    caller = Caller { overrun, pauses_early, pauses_for_new_jobs: false }
    for class in Run.live(u64(seed)).run_all(caller) {
      if class.policy is :constant_bandwidth {
        expect class.lateness <= class.longest_wait + overrun
      }
    }
  }
}

test "a deferrable class gets one budget in each period, and a sporadic one in any such window" {
  for seed in 0..100 {
    for class in classes_of_each_run(u64(seed), 0) { class.check_hard_limit() }
  }
}
