// Shares one processor among classes of work, each of which has a time budget per period.
//
// Make a reservation for each class, and `submit` its jobs. Then ask `next` what to run, run it,
// and report the time that it used with `finish` or `pause`. The scheduler reads no clock and runs
// nothing itself. A time that's earlier than one it has already seen counts as that later time.

pub module

must only panic explicitly

// This file has the types, the public calls and their claims. The parts have the rest.
part scheduler/steps, scheduler/lengthening, scheduler/specs, core/proofs/budgets

import ./core/account
import ./core/agenda { Agenda, Entry }
import ./core/capacity
import ./core/ledger { Ledger }
import ./core/pace { Pace }
import ./core/rate { Rate }
import ./core/reservation { Queued, Reservation }
import ./core/roster { Roster }
import ./core/sporadic

// How much of the processor may be reserved, from 1 to 100.
pub type Percent = capacity.Percent

// How spent budget comes back.
// - :deferrable: in full at the start of each period.
// - :sporadic: one period after the slice that spent it began. Slices with no gap count as one.
// - :constant_bandwidth: at once, with a deadline that's a period later.
pub type Policy = account.Policy

// An `amount` of a sporadic budget that comes back `at` a time.
pub type Refill = sporadic.Refill

// The most refills that a sporadic reservation may have pending, which is 1 or more.
pub type RefillLimit = sporadic.RefillLimit

// A reservation's `remaining` budget, the time that it `resumes_at` if that's exhausted, its
// pending `refills`, its `deadline` and its number of `queued_jobs`.
pub type Status = reservation.Status

// Nothing ties an id to one scheduler, so use it only with the one that it came from.
pub type ReservationId { number: Size }

ReservationId is Equal

// Permission to run one job from `start`, for at most `length`.
pub data TimeSlice { reservation: ReservationId, start: MonotonicTime, length: Duration }

pub type Decision<Job> =
  | run(TimeSlice, Job)
  | wait_until(MonotonicTime)  // There are jobs, but none can run before then.
  | idle                       // There are no jobs.

// A removed reservation's queued jobs, in order, and when its share will be free at the latest.
pub data Removal<Job: Owned> { jobs: List<Job>, settles_at: MonotonicTime }

// A call that fails changes nothing.
pub table Problem     | message: Str {
  invalid_budget      | "a budget has to be positive, and no longer than its period"
  over_capacity       | "the reservations would total more than the capacity"
  unknown_reservation | "the reservation isn't one of this scheduler's"
  slice_running       | "the last slice hasn't been reported yet"
  no_slice            | "there's no slice to report"
  negative_time       | "the time used can't be negative"
  end_of_time         | "the time has to be before the distant future"
}

Problem is Shown {
  fn text(self) -> Text { @message }
}

// A ready reservation is in `ready` under its deadline, and a waiting one is in `waiting` under the
// end of its wait. Neither time changes until the reservation has been taken out again. A
// reservation has the same index in `reservations`, the roster and the ledger.
pub type Scheduler<Job: Owned> {
  ledger: Ledger,
  now: MonotonicTime = MonotonicTime.distant_past(),
  reservations: List<Reservation<Job>> = [],  // In the order that they were made.
  roster: Roster = Roster.new(),
  ready: Agenda = Agenda.new(),
  waiting: Agenda = Agenda.new(),
  running: TimeSlice? = none,

  // The constant-bandwidth reservations that were charged or resized since `next` last had nothing
  // to run. It saves looking at all the others then.
  debtors: Set<ReservationId> = Set(),

  // The end of the last wait or slice that `next` gave, which may still be ahead. An early report
  // brings it forward, and one that leaves nothing to run begins a wait.
  wait_or_slice_end: MonotonicTime = MonotonicTime.distant_future(),
}
  claim @now < MonotonicTime.distant_future()
  claim every each in @reservations { each.is_no_later_than(@now) }
  claim @roster.numbers.size == @reservations.size

  // Each reservation's rate is in the ledger, which keeps the total within the limit.
  claim @ledger.reserved == @reservations.size
  claim every index, each in @reservations {
    @ledger.shares.get(index) is some(share) and share.present == each.pace.rate
  }

  claim every pub method { @ledger.capacity.limit == old @ledger.capacity.limit }
  claim every pub method except [reserve, reserve_sporadic, resize, remove] {
    @rates() == (old self).rates()
  }
  claim every pub method except [reserve, reserve_sporadic, remove] {
    identical(@roster, old @roster)
  }

  claim every pub method except [reserve, reserve_sporadic, resize, remove, next] {
    identical(@ledger, old @ledger)
  }

  // A removed reservation's id is unknown for good.
  claim every pub method {
    every number: Size {
      if (old @roster).is_retired(number) { @roster.is_retired(number) }
    }
  }

  // A reservation keeps the limit on refills that it was made with.
  claim every pub method except [remove] {
    every index, each in old @reservations {
      @reservations.get(index) is some(kept)
        and kept.account.max_refills() == each.account.max_refills()
    }
  }

  // Nothing else changes a shortest slice, not even a resize.
  claim every pub method except [remove, set_shortest_slice] {
    every index, each in old @reservations {
      @reservations.get(index) is some(kept) and kept.shortest_slice == each.shortest_slice
    }
  }

  claim every pub method except [next, finish, pause] {
    @wait_or_slice_end == old @wait_or_slice_end
  }

  // Only a debtor can owe anything, and a removed reservation isn't kept as one.
  claim every id in @debtors {
    @reservations.get(@index_of(id)) is some(debtor) and debtor.account is :constant_bandwidth
  }

  claim every index, each in @reservations {
    each.account is not :constant_bandwidth
      or each.pace.owes_nothing_at(@now)
      or @debtors.has(ReservationId { number: @roster.numbers[index] })
  }

  // Each reservation is listed where its state says, just once, and nowhere else.
  claim every entry: Entry {
    @ready.count(entry)
      == Int(@reservations.get(entry.index) is some(listed) and listed.is_ready_by(entry.time))
  }

  claim every entry: Entry {
    @waiting.count(entry) == Int(
      @reservations.get(entry.index) is some(listed) and listed.state == :waiting(entry.time)
    )
  }

  claim if @running is some(slice) {
    @reservations.get(@index_of(slice.reservation)) is some(owner)
      and owner.account.is_at(slice.start)
      and @wait_or_slice_end == slice.start + slice.length
  }

  claim every index, each in @reservations {
    (each.state is :running) == (@running is some(slice) and @index_of(slice.reservation) == index)
  }

// Time between slices is charged to nobody, so it's best to start each where the last one ended.
pub fn Scheduler.new(capacity: Percent = 100) -> Scheduler<Job> {
  claim result.ledger.capacity.limit == capacity and result.rates() == []
  claim result.now == MonotonicTime.distant_past()
    and result.wait_or_slice_end == MonotonicTime.distant_future()

  Scheduler { ledger: Ledger.new(capacity) }
}

// Reserves `budget` in each `period`, starting with a full budget at `now`.
pub fn Scheduler.reserve(
  edit self,
  budget: Duration,
  period: Duration,
  policy: Policy,
  now: MonotonicTime,
) -> ReservationId fails Problem {
  spec refusal = (old self).why_not_reserved(budget, period, now)

  claim if fails Problem(problem) { refusal == problem } else { refusal is none }
  claim if fails { identical(self, old self) }
  claim if succeeds {
    @has_reserved(old self, result, budget, period, policy, none, now)
  }

  @add_reservation(budget, period, policy, none, now)
}

// Like `reserve`, for a sporadic reservation with at most `max_refills` refills pending, so that
// its budget can't crumble into tiny slices. While a report leaves more, the two that are closest
// in time become one, at the later time. Some budget then comes back late.
pub fn Scheduler.reserve_sporadic(
  edit self,
  budget: Duration,
  period: Duration,
  max_refills: RefillLimit,
  now: MonotonicTime,
) -> ReservationId fails Problem {
  spec refusal = (old self).why_not_reserved(budget, period, now)

  claim if fails Problem(problem) { refusal == problem } else { refusal is none }
  claim if fails { identical(self, old self) }
  claim if succeeds {
    @has_reserved(old self, result, budget, period, :sporadic, max_refills, now)
  }

  @add_reservation(budget, period, :sporadic, max_refills, now)
}

// Gives a reservation a new budget and period, and returns when it settles. That's once it would
// have had its whole budget and a fresh deadline, and it starts over as if it were made then. Its
// old share is held until then, or until `next` says to wait or that there are no jobs.
pub fn Scheduler.resize(
  edit self,
  id: ReservationId,
  budget: Duration,
  period: Duration,
  now: MonotonicTime,
) -> MonotonicTime fails Problem {
  spec refusal = (old self).why_not_resized(id, budget, period, now)
  spec place = (old self).index_of(id)

  claim if fails Problem(problem) { refusal == problem } else { refusal is none }
  claim if fails { identical(self, old self) }
  claim @running == old @running and @has_changed_only(id, old self)
  claim if succeeds {
    @now == max(old @now, now) and (old self).is_settling_time(result, place, @now)
  }

  claim if succeeds {
    0s < budget <= period
      and @reservations[place].has_started_over(
        (old @reservations)[place],
        Rate { budget, period },
        result,
        @now,
      )
      and @ledger.has_resized(old @ledger, place, Rate { budget, period }, result, @now)
  }

  index = @index_to_change(id)
  if not 0s < budget <= period { fail :invalid_budget }
  check_time(now)
  rate = Rate { budget, period }
  settles_at = @settling_time(index, now)
  if not @ledger.resize(index, rate, settles_at, max(@now, now)) { fail :over_capacity }

  @now = max(@now, now)
  @ready.remove(index)
  @waiting.remove(index)
  edit reservation = @reservations[index]
  reservation.restart(rate, settles_at, @now)
  if reservation.account is :constant_bandwidth { @debtors.add(id) }
  add_to_agenda(index, reservation, edit @ready, edit @waiting)
  settles_at
}

// Removes a reservation and hands back its jobs. Its id is unknown from then on. Its share is held
// until it settles, or until `next` says to wait or that there are no jobs.
pub fn Scheduler.remove(edit self, id: ReservationId, now: MonotonicTime) -> Removal<Job>
    fails Problem {
  spec refusal = (old self).why_not_removed(id, now)
  spec place = (old self).index_of(id)

  claim if fails Problem(problem) { refusal == problem } else { refusal is none }
  claim if fails { identical(self, old self) }
  claim @running == old @running
  claim if succeeds {
    @now == max(old @now, now)
      and (old self).is_settling_time(result.settles_at, place, @now)
      and @ledger.has_removed(old @ledger, place, result.settles_at, @now)
  }

  claim if succeeds {
    identical(result.jobs, (old @reservations)[place].queue.items().map(queued => queued.job))
  }

  // The others are left alone, and keep their ids and their order.
  claim if succeeds {
    identical(@reservations, (old @reservations).without(place))
      and @roster.numbers == (old @roster).numbers.without(place)
      and @roster.is_retired(id.number)
  }

  index = @index_to_change(id)
  check_time(now)

  settles_at = @settling_time(index, now)
  @now = max(@now, now)
  @ledger.remove(index, settles_at, @now)
  confirm(index < @roster.numbers.size)
  @roster.remove(index)
  @debtors.swap_remove(id)
  @ready.remove_and_renumber(index)
  @waiting.remove_and_renumber(index)
  Removal { jobs: @reservations.remove(index).into_jobs(), settles_at }
}

// From now on, a slice of this reservation's that would be shorter than `length` is lengthened to
// it. That never goes beyond the remaining budget, holds up a sporadic job that would go first, or
// puts the deadline of other regular work at risk. In a crowd, it holds up no earlier deadline.
pub fn Scheduler.set_shortest_slice(edit self, id: ReservationId, length: Duration) fails Problem {
  spec is_known = (old @roster).numbers.has(id.number)

  claim if not is_known {
    fails :unknown_reservation
  } else if length < 0s {
    fails :negative_time
  } else {
    succeeds
  }

  claim if fails { identical(self, old self) }
  claim @now == old @now and @running == old @running and @has_changed_only(id, old self)
  claim if succeeds {
    spec was = (old self).reservation(id)
    spec changed = @reservation(id)
    changed.shortest_slice == length
      and changed.has_jobs_and_budget_of(was)
      and changed.is_expected == was.is_expected
  }

  edit reservation = @reservations.get(@index_of(id)) else fail :unknown_reservation
  if length < 0s { fail :negative_time }
  reservation.set_shortest_slice(length)
}

// Queues a job behind the reservation's others, to run no earlier than `arrival`. If that's in the
// future, as a control loop's next tick is, slices are cut short so that it can start on time.
// If it's during a wait or another reservation's slice, the deadline counts from when that ends. A
// report that leaves nothing to run begins a wait.
pub fn Scheduler.submit(edit self, id: ReservationId, take job: Job, arrival: MonotonicTime)
    fails Problem {
  claim fails
    == (@index_of(id) >= old @reservations.size or arrival == MonotonicTime.distant_future())
  claim if fails {
    if @index_of(id) >= old @reservations.size {
      fails :unknown_reservation
    } else {
      fails :end_of_time
    }
  }

  claim if fails { identical(self, old self) }

  // The job goes behind those that are already queued.
  claim if succeeds {
    identical(
      @reservation(id).queue.items(),
      (old self).reservation(id).queue.items() + [Queued { job, arrival: max(arrival, @now) }],
    )
  }

  // No budget or deadline changes, not even its own reservation's.
  claim @now == old @now and @running == old @running and @has_changed_only(id, old self)
  claim if succeeds {
    identical(@reservation(id).account, (old self).reservation(id).account)
      and @reservation(id).pace == (old self).reservation(id).pace
  }

  // A reservation that had no job doesn't go on under its old deadline, but waits to be woken.
  claim if succeeds {
    spec was = (old self).reservation(id).state
    spec state = @reservation(id).state
    if was is :idle { state is :waiting(_) } else { state == was }
  }

  index = @index_of(id)
  edit reservation = @reservations.get(index) else fail :unknown_reservation
  check_time(arrival)

  was_idle = reservation.state is :idle
  reservation.enqueue(job, max(arrival, @now))
  if was_idle {
    add_to_agenda(index, reservation, edit @ready, edit @waiting)
  }
}

// Says what to do at `now`. Of the reservations that can run, the one with the earliest deadline
// hands over its first job. The slice ends with its budget, or when another reservation can start,
// unless it's lengthened toward its reservation's shortest slice. If nothing can run, every
// constant-bandwidth debt is forgiven.
pub fn Scheduler.next(edit self, now: MonotonicTime) -> Decision<Job> fails Problem {
  claim terminates
  claim fails == (old @running is not none or now == MonotonicTime.distant_future())
  claim if fails {
    if old @running is none { fails :end_of_time } else { fails :slice_running }
  }

  claim if fails { identical(self, old self) }
  claim if succeeds { @now == max(old @now, now) }
  claim if succeeds {
    @wait_or_slice_end == match result {
      :run(slice, _) => slice.start + slice.length
      :wait_until(end) => end
      :idle => MonotonicTime.distant_future()
    }
  }

  // The last wait ended when it said that it would, or now if that's sooner.
  spec new_jobs_from = min(old @wait_or_slice_end, max(old @now, now))

  // What runs. Something does whenever a job has arrived and has budget, and only such a job runs.
  // No reservation that could run is passed over, except for one whose deadline is no later.
  claim if succeeds { (result is :run(_, _)) == (old self).has_work_at(@now) }
  claim if succeeds and result is :run(slice, _) {
    @running == slice and slice.start == @now and (old self).owner_of(slice).has_work_at(@now)
  }

  claim if succeeds {
    every other in @reservations {
      if other.can_run(@now) {
        result is :run(slice, _) and @owner_of(slice).pace.deadline <= other.pace.deadline
      }
    }
  }

  claim if succeeds and result is :run(slice, _) { @is_oldest_in_tie(slice) }
  claim if succeeds { @has_only_handed_over(old self, result) }

  // How long its slice is. It's never empty, and never longer than the remaining budget. It ends
  // only when that's spent, when its deadline is about to move, or when another reservation can
  // start. If that's too short, it's lengthened, unless it gives way to an earlier deadline.
  claim if succeeds and result is :run(slice, _) {
    0s < slice.length <= @owner_of(slice).status(@now, @new_jobs_from()).remaining
      and slice.length <= @rates()[@index_of(slice.reservation)].budget
  }

  claim if succeeds and result is :run(slice, _) {
    spec allowed = (old self).owner_of(slice).allowance_at(@now, new_jobs_from)
    (slice.length.micros() <= allowed or @may_be_lengthened(slice))
      and (slice.length.micros() >= allowed or (old self).has_wakeup_during(slice))
  }

  claim if succeeds and result is :run(slice, _) { @is_long_enough(slice) or @must_give_way(slice) }
  claim if succeeds and result is :run(slice, _) { @holds_up_no_sporadic_job(slice) }
  claim if succeeds { @ends_in_time_for_others(result) }

  // When nothing runs. A wait ends at the very first time when something can run, and it's idle
  // only if it has no job.
  claim if succeeds and result is :wait_until(end) {
    @now < end
      and (end == MonotonicTime.distant_future() or (old self).has_work_at(end))
      and every time: MonotonicTime {
        if time < end { not (old self).has_work_at(time) }
      }
  }

  claim if succeeds {
    (result is :idle) == every each in old @reservations { each.queue.size == 0 }
  }

  claim if succeeds and result is not :run(_, _) { @has_no_constant_bandwidth_debt() }

  // What else changes. A held share is freed when it settles, or as soon as there's nothing to run.
  claim if succeeds {
    spec freed_until = if result is :run(_, _) { @now } else { MonotonicTime.distant_future() }
    @ledger.has_released(old @ledger, freed_until)
  }

  // Asking spends nothing, and moves no deadline, except by forgiving those debts.
  claim @reservations.size == old @reservations.size
  claim every index, each in old @reservations {
    @reservations[index].has_future_of(each, @now, new_jobs_from)
      or (each.account is :constant_bandwidth and not (old self).has_work_at(@now))
  }

  // Each reservation that has work now has its deadline, and the rest aren't touched, unless
  // they're forgiven, or a short slice makes them expected.
  claim if succeeds {
    every index, each in old @reservations {
      if each.has_work_at(@now) {
        @reservations[index].state is :ready | :running
          and @reservations[index].pace == each.pace_at(@now, new_jobs_from)
      } else if result is not :run(_, _) {
        @reservations[index].is_only_forgiven_from(each, @now)
      } else if result is :run(slice, _) and @may_be_lengthened(slice) {
        @reservations[index].is_same_or_expected(each)
      } else {
        identical(@reservations[index], each)
      }
    }
  }

  if @running is not none { fail :slice_running }
  check_time(now)

  @now = max(@now, now)
  @wake_due()
  proof @firsts_are_earliest()
  proof @just_those_with_work_are_ready(old self)
  chosen = @ready.first() else return @begin_wait()

  spec woken = self
  (slice, job) = @grant_slice(chosen.index)
  proof @granting_keeps_futures(woken, old self)
  :run(@lengthen(chosen.index, slice), job)
}

// Reports that the job is over, and how long it ran from the start of its slice. All of that is
// charged to its reservation, even if it's more than the slice allowed.
pub fn Scheduler.finish(edit self, used: Duration) fails Problem {
  claim fails == not (old self).can_report(used)
  claim if fails Problem(problem) { problem == (old self).why_not_reported(used) }
  claim if fails { identical(self, old self) } else { @has_charged(old self, used) }
  claim if succeeds { @has_ended_slice(old self, used, none) }

  @report(used, none)
}

// Like `finish`, for a job that has more to do. It goes back to the front of its queue.
pub fn Scheduler.pause(edit self, used: Duration, take job: Job) fails Problem {
  claim fails == not (old self).can_report(used)
  claim if fails Problem(problem) { problem == (old self).why_not_reported(used) }
  claim if fails { identical(self, old self) } else { @has_charged(old self, used) }
  claim if succeeds { @has_ended_slice(old self, used, some(job)) }

  @report(used, some(job))
}

// Describes a reservation at the latest time that the scheduler has seen. A slice that's still
// running hasn't been charged, and is taken to end as it was granted.
pub fn Scheduler.status(self, id: ReservationId) -> Status fails Problem {
  claim if @index_of(id) < @reservations.size { succeeds } else { fails :unknown_reservation }
  claim if succeeds { result == @reservation(id).status(@now, @new_jobs_from()) }

  claim if succeeds and @reservation(id).account.policy() == :sporadic {
    result.remaining.micros() + sporadic.total(result.refills)
      == @rates()[@index_of(id)].budget.micros()
  }

  claim if succeeds and @reservation(id).account.max_refills() is some(limit) {
    result.refills.size <= limit
  }

  claim if succeeds { sporadic.is_in_order(result.refills) }
  claim if succeeds { result.queued_jobs == @reservation(id).queue.size }

  // An exhausted reservation has budget again exactly at `resumes_at`.
  claim if succeeds and @reservation(id).state is not :running {
    @reservation(id).is_described_by(result, @now, @new_jobs_from())
  }

  claim if succeeds and result.resumes_at is some(time) {
    time > @now and @reservation(id).account is not :constant_bandwidth
  }

  reservation = @reservations.get(@index_of(id)) else fail :unknown_reservation
  reservation.status(@now, @new_jobs_from())
}
