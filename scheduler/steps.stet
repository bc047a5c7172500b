// The private steps that the scheduler's public calls are made of. Those of `next` are inline,
// since it runs for every slice.

part of budgets

// An unknown id's index is past the end of the reservations.
fn Scheduler.index_of(self, id: ReservationId) -> Size { @roster.find_or_end(id.number) }

// There's no telling when a reservation settles until its slice has been charged.
fn Scheduler.index_to_change(self, id: ReservationId) -> Size fails Problem {
  index = @index_of(id)
  reservation = @reservations.get(index) else fail :unknown_reservation
  if reservation.state is :running { fail :slice_running }
  index
}

// It's never before the last resize settles. The deadline would say as much, unless a very long
// period has put that beyond the clock's range. This is inline so that its callers know what it
// confirms, which the ledger requires of a change.
inline fn Scheduler.settling_time(self, index: Size, now: MonotonicTime) -> MonotonicTime {
  require index < @reservations.size

  confirm(index < @ledger.reserved <= @ledger.shares.size)
  resize_settles_at = @ledger.shares[index].settles_at
  settles_at = @reservations[index].settles_at(max(max(@now, now), resize_settles_at))
  confirm(settles_at >= resize_settles_at)
  settles_at
}

fn Scheduler.add_reservation(
  edit self,
  budget: Duration,
  period: Duration,
  policy: Policy,
  max_refills: RefillLimit?,
  now: MonotonicTime,
) -> ReservationId fails Problem {
  require max_refills is none or policy is :sporadic

  spec refusal = (old self).why_not_reserved(budget, period, now)

  claim if fails Problem(problem) { refusal == problem } else { refusal is none }
  claim if fails { identical(self, old self) }
  claim if succeeds {
    @has_reserved(old self, result, budget, period, policy, max_refills, now)
  }

  if not 0s < budget <= period { fail :invalid_budget }
  check_time(now)
  rate = Rate { budget, period }
  if not @ledger.admit(rate, max(@now, now)) { fail :over_capacity }

  @now = max(@now, now)
  @reservations.push(Reservation.new(rate, policy, max_refills, @now))
  ReservationId { number: @roster.add() }
}

fn Scheduler.report(edit self, used: Duration, take unfinished: Job?) fails Problem {
  claim terminates
  claim fails == not (old self).can_report(used)
  claim if fails Problem(problem) { problem == (old self).why_not_reported(used) }
  claim if fails { identical(self, old self) } else { @has_charged(old self, used) }
  claim if succeeds { @has_ended_slice(old self, used, unfinished) }

  slice = @running else fail :no_slice
  if used < 0s { fail :negative_time }
  end = slice.start + used
  check_time(end)

  index = @index_of(slice.reservation)
  @now = max(@now, end)
  @running = none
  confirm(index < @reservations.size and @reservations[index].state is :running)
  edit reservation = @reservations[index]
  reservation.stop(slice.start, used, unfinished)
  if reservation.account is :constant_bandwidth { @debtors.add(slice.reservation) }
  add_to_agenda(index, reservation, edit @ready, edit @waiting)

  // With nothing to run, the caller may sleep without being told to wait.
  proof @firsts_are_earliest()
  wakeup = @waiting.first()?.time else MonotonicTime.distant_future()
  is_idle = @ready.first() is none and wakeup > @now
  @wait_or_slice_end = if is_idle { wakeup } else { min(@wait_or_slice_end, end) }
}

// The earliest time that a new job's deadline may count from. That's `wait_or_slice_end`, except
// that asking `next` cuts a wait short, while only a report does that to a slice. If a deadline
// counted from any sooner, its reservation would be owed time that's gone, at the others' expense.
fn Scheduler.new_jobs_from(self) -> MonotonicTime {
  if @running is none { min(@wait_or_slice_end, @now) } else { @wait_or_slice_end }
}

// Wakes each reservation whose wait is over.
inline fn Scheduler.wake_due(edit self) {
  proved require @running is none

  claim @now == old @now and @running == old @running and @rates() == (old self).rates()
  claim @has_nobody_to_wake()
  claim @wait_or_slice_end == old @wait_or_slice_end and @has_only_woken(old self)
  claim identical(@roster, old @roster) and identical(@ledger, old @ledger)

  new_jobs_from = @new_jobs_from()
  while @waiting.first() is some(entry) and entry.time <= @now {
    decreases @waiting.size()

    _ = @waiting.take_first()
    confirm(entry.index < @reservations.size)
    edit reservation = @reservations[entry.index]
    confirm(reservation.state is :waiting(until) and until < MonotonicTime.distant_future())
    reservation.wake(new_jobs_from)
    @ready.add(Entry { time: reservation.pace.deadline, index: entry.index })
  }
}

// Starts the first ready reservation's job. Its slice ends when another reservation can start, if
// it's allowed that long.
inline fn Scheduler.grant_slice(edit self, index: Size) -> (TimeSlice, Job) {
  proved require @running is none and @has_nobody_to_wake()
  proved require @ready.first() is some(first) and first.index == index

  _ = @ready.take_first()
  @ledger.release(@now)
  confirm(index < @reservations.size and index < @roster.numbers.size)
  confirm(@reservations[index].state is :ready)
  (job, allowed) = @reservations[index].start(@now)
  length = if @waiting.first() is some(wakeup) { min(allowed, wakeup.time - @now) } else { allowed }
  id = ReservationId { number: @roster.numbers[index] }
  slice = TimeSlice { reservation: id, start: @now, length }
  @running = slice
  @wait_or_slice_end = @now + length
  (slice, job)
}

// With nothing to run, nobody is still behind because of a share that was spent. So none needs to
// be held or repaid.
inline fn Scheduler.begin_wait(edit self) -> Decision<Job> {
  proved require @running is none
  proved require every each in @reservations { each.state is :idle | :waiting(_) }

  wakeup = @waiting.first()?.time
  @ledger.release(MonotonicTime.distant_future())
  @forgive_debts()
  @wait_or_slice_end = wakeup else MonotonicTime.distant_future()
  if wakeup is some(time) { :wait_until(time) } else { :idle }
}

fn Scheduler.forgive_debts(edit self) {
  proved require every each in @reservations { each.state is :idle | :waiting(_) }

  claim identical(self, Scheduler { ..old self, reservations: @reservations, debtors: @debtors })
  claim @debtors.size == 0 and @reservations.size == old @reservations.size
  claim every index, each in old @reservations {
    @reservations[index].is_only_forgiven_from(each, @now)
  }

  for id in @debtors {
    invariant @reservations.size == old @reservations.size
    invariant every index, each in old @reservations {
      @reservations[index].is_only_forgiven_from(each, @now)
    }

    invariant every index, each in @reservations {
      each.account is not :constant_bandwidth
        or each.pace.owes_nothing_at(@now)
        or _rest.has(ReservationId { number: @roster.numbers[index] })
    }

    index = @index_of(id)
    confirm(index < @reservations.size)
    @reservations[index].forgive(@now)
  }

  @debtors.clear()
}

fn add_to_agenda<Job: Owned>(
  index: Size,
  reservation: Reservation<Job>,
  edit ready: Agenda,
  edit waiting: Agenda,
) {
  match reservation.state {
    :ready => ready.add(Entry { time: reservation.pace.deadline, index })
    :waiting(until) => waiting.add(Entry { time: until, index })
    :idle | :running => {}
  }
}

// A refill or a deadline that's beyond the clock's range is kept as the distant future. If that
// time could come, such a refill would arrive early.
fn check_time(time: MonotonicTime) fails Problem {
  if time == MonotonicTime.distant_future() { fail :end_of_time }
}

// Tests a fact that's also proved, for an index or a `require` that follows. A user's release
// checks generic code's guards again for its own type of job, and can't use the claims for that.
inline fn confirm(fact: Bool) {
  proved require fact

  if not fact { panic("the scheduler's records disagree") }
}
