// Lemmas about how much of a list of refills is due by a time.

part of sporadic

proof fn due_after_delay(before: [Refill], after: [Refill], delay: Duration, time: MonotonicTime) {
  require delay >= 0s, time < MonotonicTime.distant_future(), after.size == before.size
  require every i, was in before {
    was.at > MonotonicTime.distant_past()
      and after[i].at == was.at + delay
      and after[i].amount == was.amount
  }

  claim due_by(after, time) == due_by(before, time - delay)

  if before.size > 0 { due_after_delay(before[1..], after[1..], delay, time) }
}

proof fn first_is_due_first(refills: [Refill], time: MonotonicTime) {
  require refills.size > 0, is_in_order(refills)

  claim if refills[0].at <= time {
    due_by(refills, time) >= refills[0].amount.micros()
  } else {
    due_by(refills, time) == 0
  }
}

// Once any of them is due, all of them are a period later.
proof fn all_due_within_period(refills: [Refill], period: Duration, time: MonotonicTime) {
  require period > 0s, is_within_period(refills, period)
  require every refill in refills { refill.at > MonotonicTime.distant_past() }

  claim 0 <= due_by(refills, time - period) <= due_by(refills, time) <= total(refills)
  claim due_by(refills, time - period) == 0 or due_by(refills, time) == total(refills)
}

// A slice that spends the whole budget leaves none until the next refill, or for a period longer
// for each budget by which it went over.
pub proof fn Sporadic.is_held_back(self, before: Sporadic, used: Duration, time: MonotonicTime) {
  require @rate == before.rate,
    before.remaining <= used,
    @has_paid(before, used, may_be_joined: true)
  require before.now <= @now <= time < MonotonicTime.distant_future()

  claim if @remaining_at(time) > 0 {
    time - before.now > @rate.period * ((used - before.remaining) / @rate.budget)
  }
}
