// The constant-bandwidth rule, after Abeni and Buttazzo. It gives a reservation deadlines that
// advance by a period for each budget that it spends. If the earliest deadline always runs first,
// no reservation can then take more than its rate at the expense of the others.

import ./rate { Rate, product }

// The credit is the time that may still be spent under the current deadline.
pub type Pace {
  pub readonly rate: Rate,
  pub readonly credit: Duration,
  pub readonly deadline: MonotonicTime,
}
  claim 0s < @credit <= @rate.budget

pub fn Pace.new(rate: Rate, now: MonotonicTime) -> Pace {
  Pace { rate, credit: rate.budget, deadline: now + rate.period }
}

// Call this when a reservation that had nothing to run becomes ready. If spending the old credit
// by the old deadline would take at least its rate, it starts afresh.
pub fn Pace.wake(edit self, now: MonotonicTime) {
  claim @rate == old @rate and @credit >= old @credit

  claim self == (old self).woken_at(now)

  // Pausing never wins an earlier deadline, or more than its rate until that deadline.
  claim @deadline >= old @deadline
  claim @credit.micros() * @rate.period.micros()
      <= (@deadline - now).micros() * @rate.budget.micros()
    or @deadline == MonotonicTime.distant_future()

  if product(@credit, @rate.period) >= product(@deadline - now, @rate.budget) {
    self = Pace.new(@rate, now)
  }
}

// The first time, from `now` on, at which it would start afresh on waking.
pub fn Pace.fresh_at(self, now: MonotonicTime) -> MonotonicTime {
  claim result >= now
  claim every time: MonotonicTime {
    if time >= now { @is_fresh_at(time) == (time >= result) }
  }

  // This is how long the credit would last at its rate, rounded down.
  lasts = product(@credit, @rate.period) / i128(@rate.budget.micros())
  max(now, @deadline - Int(lasts) * 1us)
}

// How much it will have spent in advance of its share at a time, rounded down. That's negative if
// its share alone couldn't supply its credit by the deadline.
pub fn Pace.lead_at(self, time: MonotonicTime) -> Duration {
  @rate.share_of(@deadline - time) - @credit
}

// Each time that the credit runs out, it's refilled at once and the deadline moves a period later.
pub fn Pace.charge(edit self, used: Duration) {
  require used >= 0s

  claim @rate == old @rate and @deadline >= old @deadline
  claim @has_paid(old self, used) and @has_moved_by_periods(old self, used)

  if used < @credit {
    @credit -= used
    return
  }

  excess = used - @credit
  @deadline += @rate.period * (excess / @rate.budget + 1)
  @credit = @rate.budget - excess % @rate.budget
}

pub spec fn Pace.is_fresh_at(self, now: MonotonicTime) -> Bool {
  @credit.micros() * @rate.period.micros() >= (@deadline - now).micros() * @rate.budget.micros()
}

// Whether it has its whole credit, and its deadline is no further off than a fresh one.
pub spec fn Pace.owes_nothing_at(self, now: MonotonicTime) -> Bool {
  @credit == @rate.budget and @deadline <= now + @rate.period
}

pub spec fn Pace.woken_at(self, now: MonotonicTime) -> Pace {
  if @is_fresh_at(now) {
    Pace { rate: @rate, credit: @rate.budget, deadline: now + @rate.period }
  } else {
    self
  }
}

// The deadline once `used` has been spent, if that's at most a whole budget.
pub spec fn Pace.deadline_after(self, used: Duration) -> MonotonicTime {
  if used < @credit { @deadline } else { @deadline + @rate.period }
}

// Whether every microsecond that was used since `before` has been paid for, with credit or with a
// later deadline at the reservation's rate.
pub spec fn Pace.has_paid(self, before: Pace, used: Duration) -> Bool {
  on_deadline = used.micros() - (before.credit.micros() - @credit.micros())
  on_deadline * @rate.period.micros()
      == (@deadline - before.deadline).micros() * @rate.budget.micros()
    or @deadline == MonotonicTime.distant_future()
}

// Whether the deadline has moved one period for each time that the credit ran out, and no further.
pub spec fn Pace.has_moved_by_periods(self, before: Pace, used: Duration) -> Bool {
  refills = if used < before.credit { 0 } else { (used - before.credit) / @rate.budget + 1 }
  @credit.micros() == before.credit.micros() - used.micros() + refills * @rate.budget.micros()
    and @deadline == before.deadline + @rate.period * refills
}
