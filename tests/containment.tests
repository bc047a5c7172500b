// Runs regular work beside hostile work, and looks only at what got the processor, and when.

import budgets { Policy, ReservationId, Scheduler }
import random
import ./helpers { ask, at, offset_of }

data Job { left: Int, due: Int? }  // Times are in microseconds. Only regular jobs are due.

type Class {
  id: ReservationId,
  policy: Policy,
  budget: Int,
  period: Int,
  ran: List<Int> = [],  // Each microsecond in which it had the processor.
  lateness: Int = 0,    // The most that one of its jobs was late by.
}

type Run { scheduler: Scheduler<Job> = Scheduler.new(), classes: List<Class> = [] }

const horizon = 1200

// Reserves a number of twelfths of the processor, with a random period.
fn Run.add_class(edit self, twelfths: Int, policy: Policy, edit rng: random.Rng) -> Class {
  scale = 1 + rng.below(8)
  (budget, period) = (twelfths * scale, 12 * scale)
  id = @scheduler.reserve(budget * 1us, period * 1us, policy, at(0s))
  class = Class { id, policy, budget, period }
  @classes.push(class)
  class
}

// Fills the whole processor with three hostile classes and two regular ones.
fn Run.new(seed: Int) -> Run {
  var run = Run {}, rng = random.new(u64(seed))
  for twelfths in [1, 2, 3] {
    class = run.add_class(twelfths, Policy.all[rng.below(3)], edit rng)
    var arrival = 0
    while arrival < horizon {
      arrival += rng.below(6 * class.period)
      job = Job { left: 1 + rng.below(5 * class.budget), due: none }
      run.scheduler.submit(class.id, job, at(arrival * 1us))
    }
  }

  for twelfths in [2, 4] {
    policy: Policy = if rng.below(2) == 0 { :deferrable } else { :constant_bandwidth }
    class = run.add_class(twelfths, policy, edit rng)
    phase = if policy is :deferrable { 0 } else { rng.below(class.period) }
    for tick in 0..horizon / class.period {
      arrival = phase + tick * class.period
      left = if rng.below(4) == 0 { 1 + rng.below(class.budget) } else { class.budget }
      run.scheduler.submit(class.id, Job { left, due: arrival + class.period }, at(arrival * 1us))
    }
  }

  run
}

// Runs every job. The third hostile class keeps the processor for up to `overrun` after each slice.
fn Run.run_all(edit self, overrun: Int) {
  var now = 0
  loop {
    match @scheduler.next(at(now * 1us)) {
      :run(slice, job) => {
        index = @classes.find_where(class => class.id == slice.reservation) else panic("unknown id")
        used = min(job.left, slice.length.micros() + if index == 2 { overrun } else { 0 })
        edit class = @classes[index]
        for time in now..now + used { class.ran.push(time) }
        now += used
        if used < job.left {
          @scheduler.pause(used * 1us, Job { ..job, left: job.left - used })
        } else {
          @scheduler.finish(used * 1us)
          if job.due is some(due) { class.lateness = max(class.lateness, now - due) }
        }
      }
      :wait_until(time) => now = offset_of(time).micros()
      :idle => return
    }
  }
}

test "with the processor fully reserved, no flood makes regular work late" {
  for seed in 0..300 {
    var run = Run.new(seed)
    run.run_all(0)
    expect run.classes.all(class => class.lateness == 0)
  }
}

test "repeated overruns delay regular constant-bandwidth work by one overrun at most" {
  for seed in 0..300 {
    var run = Run.new(seed)
    overrun = 1 + seed % 20
    run.run_all(overrun)
    for class in run.classes {
      if class.policy is :constant_bandwidth { expect class.lateness <= overrun }
    }
  }
}

// So regular work that needs its whole deferrable budget can't catch up after such an overrun.
test "a deferrable budget is lost if another's overrun takes up its whole period" {
  var scheduler = Scheduler<Text>.new()
  runaway = scheduler.reserve(1ms, 10ms, :deferrable, at(0s))
  bystander = scheduler.reserve(2ms, 10ms, :deferrable, at(0s))
  scheduler.submit(runaway, "runaway", at(0s))
  scheduler.submit(bystander, "bystander", at(0s))
  expect ask(edit scheduler, 0s) == "run runaway for 1ms"
  scheduler.finish(10ms)
  expect ask(edit scheduler, 10ms) == "run bystander for 2ms"
  scheduler.pause(2ms, "bystander")
  expect ask(edit scheduler, 12ms) == "wait until 20ms"
}

test "a deferrable class gets one budget in each period, and a sporadic one in any such window" {
  for seed in 0..100 {
    var run = Run.new(seed)
    run.run_all(0)
    for class in run.classes {
      for i in class.budget..class.ran.size {
        (first, one_too_many) = (class.ran[i - class.budget], class.ran[i])
        match class.policy {
          :deferrable => expect first / class.period < one_too_many / class.period
          :sporadic => expect one_too_many - first >= class.period
          :constant_bandwidth => {}
        }
      }
    }
  }
}

// If the burst's deadline were the end of its period, it would run until 10 ms, and the tick that's
// due at 11 ms would end at 13 ms.
test "a deferrable burst at the end of its period can't push aside a control loop" {
  var scheduler = Scheduler<Text>.new()
  bursts = scheduler.reserve(5ms, 10ms, :deferrable, at(0s))
  control = scheduler.reserve(3ms, 6ms, :constant_bandwidth, at(0s))
  scheduler.submit(bursts, "burst", at(5ms))
  scheduler.submit(control, "tick", at(5ms))
  expect ask(edit scheduler, 5ms) == "run tick for 3ms"
}

test "an overrun leaves the other reservations' budgets and deadlines alone" {
  var scheduler = Scheduler<Text>.new()
  runaway = scheduler.reserve(1ms, 10ms, each(Policy.all), at(0s))
  bystander = scheduler.reserve(5ms, 20ms, each(Policy.all), at(0s))
  scheduler.submit(runaway, "runaway", at(0s))
  scheduler.submit(bystander, "bystander", at(0s))
  before = scheduler.status(bystander)
  expect ask(edit scheduler, 0s) == "run runaway for 1ms"
  scheduler.pause(12ms, "runaway")
  expect scheduler.status(bystander) == before
  expect ask(edit scheduler, 12ms) == "run bystander for 5ms"
}
