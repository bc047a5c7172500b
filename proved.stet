// Rules about several calls, stated with nothing but what a user can see. This file is only here
// for its proofs, and can't be imported.

import ./budgets { Decision, Policy, Problem, ReservationId, Scheduler }

// An exhausted reservation has budget again at the time that `status` gave, and not before.
pub fn resumes_when_status_said(
  edit scheduler: Scheduler<Int>,
  id: ReservationId,
  later: MonotonicTime,
) -> Bool fails Problem {
  claim if succeeds { result }

  promised = scheduler.status(id).resumes_at else return true
  _ = scheduler.next(later)
  (scheduler.status(id).remaining > 0s) == (later >= promised)
}

// After a wait, a job runs if the time has come. Asking early gives the same time again.
pub fn runs_when_the_wait_is_over(
  edit scheduler: Scheduler<Int>,
  now: MonotonicTime,
  later: MonotonicTime,
) -> Bool fails Problem {
  claim if succeeds { result }

  :wait_until(promised) = scheduler.next(now) else return true
  match scheduler.next(later) {
    :run(slice, _) => later >= promised and slice.start == later
    :wait_until(time) => later < promised and time == promised
    :idle => false
  }
}

// A slice is never longer than the budget that `status` gave just before it was granted.
pub fn slice_fits_what_status_said(edit scheduler: Scheduler<Int>, id: ReservationId) -> Bool
    fails Problem {
  claim if succeeds { result }

  remaining = scheduler.status(id).remaining
  :run(slice, _) = scheduler.next(MonotonicTime.distant_past()) else return true
  slice.reservation != id or slice.length <= remaining
}

// A shortest slice changes nothing about what runs and when, and never shortens its own slices.
pub fn a_shortest_slice_only_lengthens(
  edit scheduler: Scheduler<Int>,
  id: ReservationId,
  now: MonotonicTime,
) -> Bool fails Problem {
  claim if succeeds { result }

  var plain = copy scheduler
  plain.set_shortest_slice(id, 0s)
  usual = plain.next(now)
  decision = scheduler.next(now)

  // The proof is slow unless it takes these one at a time.
  prove (decision is :run(_, _)) == (usual is :run(_, _))
  prove (decision is :idle) == (usual is :idle)
  prove if decision is :wait_until(time) and usual is :wait_until(usual_time) { time == usual_time }
  prove if decision is :run(slice, _) and usual is :run(usual_slice, _) {
    slice.reservation == usual_slice.reservation
  }

  prove if decision is :run(_, job) and usual is :run(_, usual_job) { job == usual_job }
  prove if decision is :run(slice, _) and usual is :run(usual_slice, _) {
    slice.reservation != id or slice.length >= usual_slice.length
  }

  match decision {
    :run(slice, job) => usual is :run(usual_slice, usual_job)
      and slice.reservation == usual_slice.reservation
      and slice.start == usual_slice.start
      and job == usual_job
      and (slice.reservation != id or slice.length >= usual_slice.length)
    :wait_until(time) => usual is :wait_until(usual_time) and time == usual_time
    :idle => usual is :idle
  }
}

// A job that turns up while the processor has nothing to do is owed none of that time, however long
// ago it arrived. It would otherwise make that time up at the expense of regular work.
pub fn idle_time_is_owed_to_nobody(
  edit scheduler: Scheduler<Int>,
  id: ReservationId,
  now: MonotonicTime,
  arrival: MonotonicTime,
  later: MonotonicTime,
) -> Bool fails Problem {
  claim if succeeds { result }

  if not is_idle_until(scheduler.next(now), later) or arrival > later { return true }
  counts_as_just_arrived(edit scheduler, id, arrival, later)
}

// That holds from a report that leaves nothing to run, even if the caller sleeps without asking.
pub fn idle_time_after_a_report_is_owed_to_nobody(
  edit scheduler: Scheduler<Int>,
  id: ReservationId,
  used: Duration,
  unfinished: Int?,
  arrival: MonotonicTime,
  later: MonotonicTime,
) -> Bool fails Problem {
  claim if succeeds { result }

  if unfinished is some(job) { scheduler.pause(used, job) } else { scheduler.finish(used) }
  var asker = copy scheduler
  decision = asker.next(MonotonicTime.distant_past())
  if not is_idle_until(decision, later) or arrival > later { return true }
  counts_as_just_arrived(edit scheduler, id, arrival, later)
}

// Nor is a job owed any of another reservation's slice, if it's submitted during that slice.
pub fn a_slice_is_owed_to_nobody_else(
  edit scheduler: Scheduler<Int>,
  id: ReservationId,
  now: MonotonicTime,
  arrival: MonotonicTime,
  used: Duration,
  is_finished: Bool,
  later: MonotonicTime,
) -> Bool fails Problem {
  claim if succeeds { result }

  :run(slice, job) = scheduler.next(now) else return true
  end = slice.start + min(slice.length, used)
  if slice.reservation == id or arrival > end { return true }

  // It gets the same budget and deadline as a job that arrives just as the slice ends.
  var fresh = copy scheduler
  fresh.submit(id, 0, end)
  scheduler.submit(id, 0, arrival)
  spec before = scheduler
  spec fresh_before = fresh
  spec unfinished = if is_finished { none } else { some(job) }
  prove before.waits_like(fresh_before, end)
  if is_finished { fresh.finish(used) } else { fresh.pause(used, job) }
  if is_finished { scheduler.finish(used) } else { scheduler.pause(used, job) }
  proof scheduler.reports_alike(fresh, before, fresh_before, used, unfinished, end)
  proof scheduler.arrival_is_ignored(fresh, id, end, later)
  agree_after_asking(edit scheduler, edit fresh, id, later)
}

// Resizing is no way out of a debt: an exhausted reservation resumes no sooner than it would have.
pub fn resizing_never_resumes_sooner(
  edit scheduler: Scheduler<Int>,
  id: ReservationId,
  budget: Duration,
  period: Duration,
  now: MonotonicTime,
) -> Bool fails Problem {
  claim if succeeds { result }

  promised = scheduler.status(id).resumes_at else return true
  settles_at = scheduler.resize(id, budget, period, now)
  resumes_at = scheduler.status(id).resumes_at else now

  // The proof is slow unless it takes these one at a time.
  prove promised <= settles_at
  prove settles_at <= resumes_at
  promised <= resumes_at
}

// A removed reservation's id never reaches one that's made later.
pub fn a_removed_id_stays_unknown(
  edit scheduler: Scheduler<Int>,
  id: ReservationId,
  budget: Duration,
  period: Duration,
  policy: Policy,
  now: MonotonicTime,
) -> Bool fails Problem {
  claim if succeeds { result }

  _ = scheduler.remove(id, now)
  _ = scheduler.reserve(budget, period, policy, now)
  _ = scheduler.status(id) catch :unknown_reservation { return true }
  false
}

fn is_idle_until(decision: Decision<Int>, time: MonotonicTime) -> Bool {
  match decision {
    :run(_, _) => false
    :wait_until(end) => time <= end
    :idle => true
  }
}

// Submits a job, and asks what to do at `now`. Returns whether it gets the same budget and deadline
// as a job that has only just arrived.
fn counts_as_just_arrived(
  edit scheduler: Scheduler<Int>,
  id: ReservationId,
  arrival: MonotonicTime,
  now: MonotonicTime,
) -> Bool fails Problem {
  proved require arrival <= now and scheduler.is_waiting_until(now)

  claim if succeeds { result }

  var fresh = copy scheduler
  fresh.submit(id, 0, now)
  scheduler.submit(id, 0, arrival)
  proof scheduler.arrival_is_ignored(fresh, id, now, now)
  agree_after_asking(edit scheduler, edit fresh, id, now)
}

// Asks both schedulers what to do, and compares a reservation's budget and deadline.
fn agree_after_asking(
  edit scheduler: Scheduler<Int>,
  edit other: Scheduler<Int>,
  id: ReservationId,
  now: MonotonicTime,
) -> Bool fails Problem {
  claim if succeeds and (old scheduler).treats_alike(old other, id, now) { result }
  claim if succeeds { now < MonotonicTime.distant_future() }

  is_busy = scheduler.next(now) is :run(_, _)
  is_other_busy = other.next(now) is :run(_, _)
  prove if (old scheduler).treats_alike(old other, id, now) { is_busy == is_other_busy }
  (ours, theirs) = (scheduler.status(id), other.status(id))
  ours.remaining == theirs.remaining and ours.deadline == theirs.deadline
}
