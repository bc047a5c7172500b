// Runs regular work beside plug-ins that keep being loaded, resized and unloaded. They flood their
// reservations, and take all the capacity that they can get. Times are in microseconds.

import budgets { Policy, ReservationId, Scheduler }
import random
import ./helpers { at, offset_of, reserve_micros }
import ./jobs { Job, report }

type Engine {
  rng: random.Rng,
  max_overrun: Int,
  has_shortest_slices: Bool,
  scheduler: Scheduler<Job> = Scheduler.new(),
  plug_ins: List<ReservationId> = [],
  outstanding: Int = 0,  // The work that has neither run nor been handed back.
  ticks_run: Int = 0,

  // Since `next` last had nothing to run: each plug-in's longest overrun at its present size, and
  // the sum of the longest at each size.
  longest_overruns: Map<ReservationId, Int> = Map(),
  allowed_lateness: Int = 0,
}

const horizon = 600

fn Engine.submit(edit self, id: ReservationId, job: Job, arrival: Int) {
  @scheduler.submit(id, job, at(arrival * 1us))
  @outstanding += job.left.micros()
}

fn Engine.pick_shortest_slice(edit self, id: ReservationId, budget: Int) {
  if @has_shortest_slices {
    @scheduler.set_shortest_slice(id, @rng.below(budget + 3) * 1us)
  }
}

// Deferrable work doesn't make up for an overrun, so it's only regular in runs that have none.
fn Engine.add_regular(edit self, now: Int) {
  is_deferrable = @max_overrun == 0 and @rng.below(2) == 0
  policy: Policy = if is_deferrable { :deferrable } else { :constant_bandwidth }
  budget = 1 + @rng.below(8)
  period = budget * (3 + @rng.below(4))
  id = reserve_micros(edit @scheduler, budget, period, policy, none, now) catch :over_capacity {
    return
  }

  @pick_shortest_slice(id, budget)
  for tick in 1..=(horizon - now) / period {
    @submit(id, Job.of_micros(budget, due: now + tick * period), now + (tick - 1) * period)
  }
}

// Takes the largest budget that fits, for a new plug-in or one that's `resized`.
fn Engine.grab(edit self, resized: ReservationId?, now: Int) {
  (period, policy) = (2 + @rng.below(40), Policy.all[@rng.below(3)])
  for budget in reverse 1..period {
    {
      if resized is some(id) {
        _ = @scheduler.resize(id, budget * 1us, period * 1us, at(now * 1us))
        @longest_overruns[id] = 0
      } else {
        id = reserve_micros(edit @scheduler, budget, period, policy, none, now)
        @plug_ins.push(id)
        @pick_shortest_slice(id, budget)
        @submit(id, Job.of_micros(1 + @rng.below(100)), now)
      }
    } catch :over_capacity {
      continue
    }

    return
  }
}

fn Engine.change_modes(edit self, now: Int) {
  while now < horizon and @rng.below(3) == 0 {
    if not @plug_ins.is_empty() {
      index = @rng.below(@plug_ins.size)
      match @rng.below(4) {
        0 => {
          removal = @scheduler.remove(@plug_ins.remove(index), at(now * 1us))
          @outstanding -= removal.jobs.sum(job => job.left.micros())
        }
        1 => {
          _ = @scheduler.resize(@plug_ins[index], 1us, 100us, at(now * 1us))
          @longest_overruns[@plug_ins[index]] = 0
        }
        else => @grab(@plug_ins[index], now)
      }
    }

    @grab(none, now)
  }
}

// Runs a job while modes change, reports it, and returns the time that it stopped.
fn Engine.perform(edit self, id: ReservationId, job: Job, start: Int, allowed: Int) -> Int {
  overrun = if job.due is none { @rng.below(@max_overrun + 1) } else { 0 }
  used = min(job.left.micros(), allowed + overrun)
  edit longest = @longest_overruns.get_or_insert(id, 0)
  @allowed_lateness += max(used - allowed - longest, 0)
  longest = max(longest, used - allowed)

  @plug_ins.retain(other => other != id)
  @change_modes(start + @rng.below(used + 1))
  if job.due is none { @plug_ins.push(id) }

  @outstanding -= used
  report(edit @scheduler, job, used * 1us)
  if used == job.left.micros() and job.due is some(due) {
    expect start + used - due.micros() <= @allowed_lateness
    @ticks_run += 1
  }

  start + used
}

fn run_engine(seed: u64, max_overrun: Int, has_shortest_slices: Bool = false) {
  var engine = Engine { rng: random.new(seed), max_overrun, has_shortest_slices }, now = 0
  engine.add_regular(now)
  loop {
    if engine.rng.below(20) == 0 { engine.add_regular(now) }
    engine.change_modes(now)
    decision = engine.scheduler.next(at(now * 1us))
    if decision is not :run(_, _) {
      engine.longest_overruns.clear()
      engine.allowed_lateness = 0
    }

    match decision {
      :run(slice, job) => now = engine.perform(slice.reservation, job, now, slice.length.micros())
      :wait_until(time) => now = min(offset_of(time).micros(), now + engine.rng.below(5))
      :idle => break
    }
  }

  expect engine.outstanding == 0 and engine.ticks_run > 0
}

test "no series of mode changes makes queued work late, or loses a job" {
  for seed in 0..300 { run_engine(u64(seed), 0) }
}

test "no series of mode changes makes queued work late, from a generated seed" (seed: u64) {
  run_engine(seed, 0)
}

test "while modes change, each reservation's longest overrun counts once for each size it has had" {
  for seed in 0..300 { run_engine(u64(seed), 1 + seed % 20) }
}

test "while modes change, no shortest slice makes queued work late, or adds to an overrun" {
  for seed in 0..600 {
    run_engine(u64(seed), seed % 2 * (seed % 20), has_shortest_slices: true)
  }
}
