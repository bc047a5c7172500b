// The terms that the scheduler's claims are stated in. None of this is built. Keep it apart from
// the code that it checks, even where they look alike, or one slip would change both.

part of budgets

spec fn Scheduler.rates(self) -> [Rate] { @reservations.map(each => each.pace.rate) }

spec fn Scheduler.reservation(self, id: ReservationId) -> Reservation<Job> {
  require @index_of(id) < @reservations.size

  @reservations[@index_of(id)]
}

spec fn Scheduler.owner_of(self, slice: TimeSlice) -> Reservation<Job> {
  require @index_of(slice.reservation) < @reservations.size

  @reservation(slice.reservation)
}

spec fn Scheduler.has_work_at(self, time: MonotonicTime) -> Bool {
  any each in @reservations { each.has_work_at(time) }
}

spec fn Scheduler.has_changed_only(self, id: ReservationId, before: Scheduler<Job>) -> Bool {
  @reservations.size == before.reservations.size and every index, each in before.reservations {
    index == @index_of(id) or identical(@reservations[index], each)
  }
}

// Whether it's in a wait that lasts at least until a time.
internal spec fn Scheduler.is_waiting_until(self, time: MonotonicTime) -> Bool {
  @running is none and time <= @wait_or_slice_end
}

// Whether another scheduler's reservations differ only in when their waits were over, before `end`.
internal spec fn Scheduler.waits_like(self, other: Scheduler<Job>, end: MonotonicTime) -> Bool {
  @now == other.now
    and @running == other.running
    and identical(@roster, other.roster)
    and @reservations.size == other.reservations.size
    and every index, each in @reservations { each.waits_like(other.reservations[index], end) }
}

// Whether a reservation has the same budget and deadline ahead of it in another scheduler, if both
// are next asked at `now`. Either both have something to run then, or neither has.
internal spec fn Scheduler.treats_alike(
  self,
  other: Scheduler<Job>,
  id: ReservationId,
  now: MonotonicTime,
) -> Bool {
  asked = max(@now, now)
  ours = @reservations.get(@index_of(id)) else return false
  theirs = other.reservations.get(other.index_of(id)) else return false
  @now == other.now
    and @wait_or_slice_end == other.wait_or_slice_end
    and @has_work_at(asked) == other.has_work_at(asked)
    and ours.has_future_of(theirs, asked, min(@wait_or_slice_end, asked))
    and ours.has_work_at(asked) == theirs.has_work_at(asked)
}

spec fn Scheduler.why_not_reserved(
  self,
  budget: Duration,
  period: Duration,
  now: MonotonicTime,
) -> Problem? {
  if not 0s < budget <= period { return :invalid_budget }
  if now == MonotonicTime.distant_future() { return :end_of_time }
  if not @ledger.has_room_for(Rate { budget, period }, max(@now, now)) { return :over_capacity }
  none
}

spec fn Scheduler.why_not_changed(self, id: ReservationId) -> Problem? {
  if not @roster.numbers.has(id.number) { return :unknown_reservation }
  if @running is some(slice) and slice.reservation == id { return :slice_running }
  none
}

spec fn Scheduler.why_not_resized(
  self,
  id: ReservationId,
  budget: Duration,
  period: Duration,
  now: MonotonicTime,
) -> Problem? {
  if @why_not_changed(id) is some(problem) { return problem }
  if not 0s < budget <= period { return :invalid_budget }
  if now == MonotonicTime.distant_future() { return :end_of_time }
  has_room = @ledger.has_room_to_resize(@index_of(id), Rate { budget, period }, max(@now, now))
  if has_room { none } else { :over_capacity }
}

spec fn Scheduler.why_not_removed(self, id: ReservationId, now: MonotonicTime) -> Problem? {
  if @why_not_changed(id) is some(problem) { return problem }
  if now == MonotonicTime.distant_future() { :end_of_time } else { none }
}

// Whether it's the first time at which a reservation is settled, from `now` and its last resize on.
spec fn Scheduler.is_settling_time(
  self,
  settles_at: MonotonicTime,
  index: Size,
  now: MonotonicTime,
) -> Bool {
  reservation = @reservations.get(index) else return false
  earliest = max(now, @ledger.shares[index].settles_at)
  settles_at >= earliest and every time: MonotonicTime {
    if earliest <= time < MonotonicTime.distant_future() {
      reservation.is_settled_at(time) == (time >= settles_at)
    }
  }
}

// There's one more reservation, which starts with a full budget, and the others are left alone.
spec fn Scheduler.has_reserved(
  self,
  before: Scheduler<Job>,
  id: ReservationId,
  budget: Duration,
  period: Duration,
  policy: Policy,
  max_refills: RefillLimit?,
  now: MonotonicTime,
) -> Bool {
  made = @reservations.get(@index_of(id)) else return false
  @index_of(id) == before.reservations.size
    and id.number == before.roster.issued
    and @roster.numbers == before.roster.numbers + [id.number]
    and 0s < budget <= period
    and @rates() == before.rates() + [Rate { budget, period }]
    and @now == max(before.now, now)
    and @ledger.has_admitted(before.ledger, Rate { budget, period }, @now)
    and @running == before.running
    and identical(@reservations[..@index_of(id)], before.reservations)
    and made.account.policy() == policy
    and made.account.max_refills() == max_refills
    and made.balance_at(@now, @new_jobs_from()) == budget.micros()
    and made.pace.credit == budget
    and made.pace.deadline == @now + period
    and made.queue.size == 0
    and made.shortest_slice == 0s
    and match made.account {
      :deferrable(account) => account.period_end == @now + period
      :sporadic(account) => account.streak_start == @now and account.streak_end == @now
      :constant_bandwidth => true
    }
}

spec fn Scheduler.can_report(self, used: Duration) -> Bool {
  @running is some(slice) and used >= 0s and slice.start + used < MonotonicTime.distant_future()
}

spec fn Scheduler.why_not_reported(self, used: Duration) -> Problem {
  if @running is none { :no_slice } else if used < 0s { :negative_time } else { :end_of_time }
}

// The reservation that was running has paid for all of the time, both with its deadline and out of
// its budget, and no other has been touched.
spec fn Scheduler.has_charged(self, before: Scheduler<Job>, used: Duration) -> Bool {
  before.running is some(slice)
    and @reservations.size == before.reservations.size
    and every index, each in before.reservations {
      if index == @index_of(slice.reservation) {
        @reservations[index].pace.has_paid(each.pace, used)
          and @reservations[index].pace.has_moved_by_periods(each.pace, used)
          and @reservations[index].account.has_paid(each.account, used)
          and identical(
            @reservations[index].account,
            each.account.after_slice(used, slice.start + used),
          )
          and @reservations[index].is_held_back(each, slice.start, used)
      } else {
        identical(@reservations[index], each)
      }
    }
}

// The time has moved on to the end of the slice, and an unfinished job is first in its queue again.
// The reservation goes on under its deadline exactly if it has a job that can run straight away. If
// none has, a wait has begun.
spec fn Scheduler.has_ended_slice(
  self,
  before: Scheduler<Job>,
  used: Duration,
  unfinished: Job?,
) -> Bool {
  slice = before.running else return false
  (index, end) = (@index_of(slice.reservation), slice.start + used)
  @running is none
    and @now == max(before.now, end)
    and if any each in @reservations { each.can_run(@now) } {
      @wait_or_slice_end == slice.start + min(slice.length, used)
    } else {
      @is_first_wakeup(@wait_or_slice_end)
    }
    and index < @reservations.size
    and not @reservations[index].is_expected
    and @reservations[index].has_taken_back(before.reservations[index], unfinished, end)
    and (@reservations[index].state is :ready) == @reservations[index].has_work_at(end)
}

// Whether it's the first time at which a queued job can run, or the distant future if there's none.
spec fn Scheduler.is_first_wakeup(self, time: MonotonicTime) -> Bool {
  (time == MonotonicTime.distant_future()
      or any each in @reservations { each.state == :waiting(time) })
    and every each in @reservations { each.state is not :waiting(until) or time <= until }
}

spec fn Scheduler.has_nobody_to_wake(self) -> Bool {
  @waiting.first() is not some(entry) or entry.time > @now
}

spec fn Scheduler.has_only_woken(self, before: Scheduler<Job>) -> Bool {
  @reservations.size == before.reservations.size and every index, each in before.reservations {
    identical(@reservations[index], each)
      or @reservations[index].is_woken_from(each, @now, @new_jobs_from())
  }
}

spec fn Scheduler.has_only_set_expected(self, before: Scheduler<Job>) -> Bool {
  @now == before.now
    and identical(@roster, before.roster)
    and identical(@ledger, before.ledger)
    and @reservations.size == before.reservations.size
    and every index, each in before.reservations { @reservations[index].is_same_or_expected(each) }
}

// Whether each older reservation that could run has a later deadline than the slice's own.
spec fn Scheduler.is_oldest_in_tie(self, slice: TimeSlice) -> Bool {
  index = @index_of(slice.reservation)
  index < @reservations.size and every other in @reservations[..index] {
    if other.can_run(@now) { @owner_of(slice).pace.deadline < other.pace.deadline }
  }
}

// Whether any job that runs was first in its queue, and every other job is still where it was.
spec fn Scheduler.has_only_handed_over(
  self,
  before: Scheduler<Job>,
  decision: Decision<Job>,
) -> Bool {
  @reservations.size == before.reservations.size and every index, each in before.reservations {
    if decision is :run(slice, job) and @index_of(slice.reservation) == index {
      @reservations[index].has_handed_over(each, job)
    } else {
      identical(@reservations[index].queue, each.queue)
    }
  }
}

// Whether each constant-bandwidth reservation will get its whole budget and a fresh deadline,
// whenever it next has a job.
spec fn Scheduler.has_no_constant_bandwidth_debt(self) -> Bool {
  every each in @reservations {
    every time: MonotonicTime {
      if each.account is :constant_bandwidth and time >= @now { each.is_settled_at(time) }
    }
  }
}

// Whether a reservation that has no work at a slice's start can start by its end.
spec fn Scheduler.has_wakeup_during(self, slice: TimeSlice) -> Bool {
  any other in @reservations {
    other.state is :waiting(until)
      and until - slice.start <= slice.length
      and (until == MonotonicTime.distant_future() or other.has_work_at(until))
      and not other.has_work_at(slice.start)
  }
}

// Whether a slice or a wait is over by the time that another reservation can start. A slice that's
// lengthened needn't be, but that reservation's deadline still counts from when it could start.
spec fn Scheduler.ends_in_time_for_others(self, decision: Decision<Job>) -> Bool {
  every other in @reservations {
    if other.state is :waiting(until) {
      match decision {
        :run(slice, _) => (slice.length <= until - @now or @may_be_lengthened(slice))
          and (slice.start + slice.length <= until or other.is_expected)
        :wait_until(time) => @now < time <= until
        :idle => false
      }
    }
  }
}

// Whether a slice has its reservation's shortest slice, or else all of its remaining budget.
spec fn Scheduler.is_long_enough(self, slice: TimeSlice) -> Bool {
  chosen = @reservations.get(@index_of(slice.reservation)) else return false
  slice.length >= min(chosen.shortest_slice, chosen.account.remaining(chosen.pace))
}

spec fn Scheduler.may_be_lengthened(self, slice: TimeSlice) -> Bool {
  @reservations.get(@index_of(slice.reservation)) is some(chosen)
    and slice.length <= chosen.shortest_slice
}

spec fn Scheduler.has_reservation_for(self, rival: Rival) -> Bool {
  any other in @reservations {
    other.state is :ready | :waiting(_) and rival == as_rival(other, @now)
  }
}

// Whether another reservation can run by the end of a slice, and has the earlier deadline then.
spec fn Scheduler.must_give_way(self, slice: TimeSlice) -> Bool {
  chosen = @reservations.get(@index_of(slice.reservation)) else return false
  end = slice.start + slice.length
  any other in @reservations {
    other.can_run(end)
      and other.pace_at(end, slice.start).deadline < chosen.pace.deadline_after(slice.length)
  }
}

// Whether, all through a slice, no sporadic reservation can run and has the earlier deadline.
spec fn Scheduler.holds_up_no_sporadic_job(self, slice: TimeSlice) -> Bool {
  chosen = @reservations.get(@index_of(slice.reservation)) else return false
  every other in @reservations {
    every used: Duration {
      time = slice.start + used
      if other.account is :sporadic(_) and 0s <= used < slice.length and other.can_run(time) {
        other.pace_at(time, slice.start).deadline >= chosen.pace.deadline_after(used)
      }
    }
  }
}

// Whether a rival has been added, or wouldn't go first before the slice ends.
spec fn Lengthening.allows_for(self, rival: Rival) -> Bool {
  @rivals.has(rival) or @longest() <= @time_until_turn(rival)
}

// Whether all that has happened to it is that rivals were added.
spec fn Lengthening.is_grown_from(self, before: Lengthening) -> Bool {
  @start == before.start
    and @pace == before.pace
    and @wanted == before.wanted
    and @longest() <= before.longest()
    and every rival in before.rivals { @rivals.has(rival) }
}
