// Lemmas about the scheduler, for its own proofs and for those in proved.stet.

part of budgets

proof fn Scheduler.firsts_are_earliest(self) {
  claim every index, each in @reservations {
    if each.state is :ready {
      @ready.first() is some(first)
        and first.time <= each.pace.deadline
        and (first.time < each.pace.deadline or first.index <= index)
    }
  }

  claim every each in @reservations {
    if each.state is :waiting(until) { @waiting.first() is some(first) and first.time <= until }
  }

  prove every index, each in @reservations {
    if each.state is :ready { @ready.count(Entry { time: each.pace.deadline, index }) == 1 }
  }

  prove every index, each in @reservations {
    if each.state is :waiting(until) { @waiting.count(Entry { time: until, index }) == 1 }
  }
}

// What `next` knows once it has woken the reservations whose wait is over.
proof fn Scheduler.just_those_with_work_are_ready(self, before: Scheduler<Job>) {
  require @running is none and @has_only_woken(before) and @has_nobody_to_wake()
  require before.running is none and before.now <= @now

  claim every index, each in before.reservations {
    if each.has_work_at(@now) {
      @reservations[index].state is :ready
        and @reservations[index].pace == each.pace_at(@now, @new_jobs_from())
    } else {
      identical(@reservations[index], each)
    }
  }

  // This names the reservation that a slice may end for, which is slow to find otherwise.
  claim if @waiting.first() is some(first) {
    before.reservations.get(first.index) is some(other)
      and other.state == :waiting(first.time)
      and (first.time == MonotonicTime.distant_future() or other.has_work_at(first.time))
      and not other.has_work_at(@now)
  }

  @firsts_are_earliest()
}

// Neither waking nor granting a slice changes what a budget or a deadline is going to be.
proof fn Scheduler.granting_keeps_futures(self, woken: Scheduler<Job>, before: Scheduler<Job>) {
  require woken.has_only_woken(before) and @reservations.size == woken.reservations.size
  require every index, each in woken.reservations {
    identical(@reservations[index], each)
      or @reservations[index].has_future_of(each, woken.now, woken.new_jobs_from())
  }

  claim every index, each in before.reservations {
    @reservations[index].has_future_of(each, woken.now, woken.new_jobs_from())
  }
}

// It makes no difference when a job arrived, if that was before the last wait or slice ended.
internal proof fn Scheduler.arrival_is_ignored(
  self,
  other: Scheduler<Job>,
  id: ReservationId,
  end: MonotonicTime,
  now: MonotonicTime,
) {
  require @waits_like(other, end), @running is none, @index_of(id) < @reservations.size
  require end <= @wait_or_slice_end == other.wait_or_slice_end, end <= max(@now, now)

  claim now == MonotonicTime.distant_future() or @treats_alike(other, id, now)

  asked = max(@now, now)
  if now < MonotonicTime.distant_future() {
    prove every index, each in @reservations {
      each.has_work_at(asked) == other.reservations[index].has_work_at(asked)
    }
  }
}

// Two schedulers that differ only in that way still do after the same report.
internal proof fn Scheduler.reports_alike(
  self,
  other: Scheduler<Job>,
  before: Scheduler<Job>,
  other_before: Scheduler<Job>,
  used: Duration,
  unfinished: Job?,
  end: MonotonicTime,
) {
  require before.waits_like(other_before, end) and before.can_report(used) and end <= @now
  require @has_charged(before, used) and @has_ended_slice(before, used, unfinished)
  require other.has_charged(other_before, used)
  require other.has_ended_slice(other_before, used, unfinished)
  require identical(@roster, before.roster) and identical(other.roster, other_before.roster)
  require @rates() == before.rates() and other.rates() == other_before.rates()

  claim @waits_like(other, end) and @wait_or_slice_end == other.wait_or_slice_end

  if before.running is some(slice) {
    index = before.index_of(slice.reservation)
    prove @index_of(slice.reservation) == index and other.index_of(slice.reservation) == index
    prove before.reservations[index].waits_like(other_before.reservations[index], end)
    prove @rates()[index] == other.rates()[index]
    spec ours = @reservations[index]
    spec theirs = other.reservations[index]
    prove identical(ours.account, theirs.account)
    prove identical(ours.queue.items(), theirs.queue.items())
    prove ours.state == theirs.state
  }

  prove @waits_like(other, end)
  prove every index, each in other.reservations {
    each.can_run(@now) == @reservations[index].can_run(@now)
      and (each.can_run(@now) or each.state == @reservations[index].state)
  }
}
