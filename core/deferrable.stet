// The deferrable policy: the budget is full again at the start of each period. It can be spent at
// any time in that period, and what's left then is lost.

part proofs/deferrable

import ./rate { Rate }

// An overrun makes the balance negative, and the following periods' budgets pay that off.
pub type Deferrable {
  pub readonly rate: Rate,
  pub readonly balance: Duration,
  pub readonly now: MonotonicTime,
  pub readonly period_end: MonotonicTime,
}
  claim @balance <= @rate.budget and @now <= @period_end
  claim @now < @period_end or @period_end == MonotonicTime.distant_future()

pub fn Deferrable.new(rate: Rate, now: MonotonicTime) -> Deferrable {
  Deferrable { rate, balance: rate.budget, now, period_end: now + rate.period }
}

// Returns a budget that's empty until `start`, and as good as new then.
pub fn Deferrable.starting_at(rate: Rate, start: MonotonicTime, now: MonotonicTime) -> Deferrable {
  if start <= now { return Deferrable.new(rate, now) }
  Deferrable { rate, balance: 0s, now, period_end: start }
}

pub fn Deferrable.remaining(self) -> Duration { max(@balance, 0s) }

// If there's no budget, returns the start of the first period that has some.
pub fn Deferrable.resumes_at(self) -> MonotonicTime? {
  claim every time: MonotonicTime {
    if time < MonotonicTime.distant_future() {
      (@balance_at(time) > 0) == (result is not some(resumes) or resumes <= time)
    }
  }

  if @balance > 0s { none } else { @period_end + @rate.period * (-@balance / @rate.budget) }
}

// The first time, from `now` on, at which it has its whole budget.
pub fn Deferrable.whole_at(self, now: MonotonicTime) -> MonotonicTime {
  claim result >= now
  claim every time: MonotonicTime {
    if now <= time < MonotonicTime.distant_future() {
      (@balance_at(time) == @rate.budget.micros()) == (time >= result)
    }
  }

  if @balance == @rate.budget { return now }
  periods_in_debt = if @balance >= 0s { 0 } else { (-@balance - 1us) / @rate.budget + 1 }
  max(now, @period_end + @rate.period * periods_in_debt)
}

// Adds a budget for each period that has begun by `now`.
pub fn Deferrable.advance(edit self, now: MonotonicTime) {
  claim @rate == old @rate and @balance >= old @balance
  claim if now < old @period_end { @balance == old @balance and @period_end == old @period_end }
  claim if now >= old @period_end and old @balance >= 0s { @balance == @rate.budget }

  // Budget is back exactly when `resumes_at` said that it would be.
  claim if now < MonotonicTime.distant_future() and (old self).resumes_at() is some(time) {
    (@balance > 0s) == (now >= time)
  }

  claim if now < MonotonicTime.distant_future() { now < @period_end }
  claim @now == max(old @now, now)
  claim if now < MonotonicTime.distant_future() { @has_reached(old self, now) }

  // Nothing about the future changes.
  claim every time: MonotonicTime {
    if now <= time < MonotonicTime.distant_future() {
      @balance_at(time) == (old self).balance_at(time)
        and @period_end_at(time) == (old self).period_end_at(time)
    }
  }

  @now = max(@now, now)
  if now < @period_end { return }
  periods = (now - @period_end) / @rate.period + 1

  // The last budget is added separately, since all of them together may not fit in a Duration.
  @balance = min(@balance + @rate.budget * (periods - 1), 0s) + @rate.budget
  @period_end += @rate.period * periods

  // Without this, the search only succeeds with a saved proof, which a user's release doesn't have.
  prove every time: MonotonicTime {
    if now <= time < MonotonicTime.distant_future() {
      @balance_at(time) == (old self).balance_at(time)
        and @period_end_at(time) == (old self).period_end_at(time)
    }
  } by {
    @keeps_future(old self, now, time)
  }
}

// Charges a slice that begins now. What runs past the end of this period comes out of the next
// budget, or the next period could have that much on top of its own.
pub fn Deferrable.charge(edit self, used: Duration) {
  require used >= 0s

  claim @rate == old @rate
  claim if used <= old (@period_end - @now) {
    @balance == old @balance - used and @period_end == old @period_end
  } else if old @balance >= 0s {
    @balance <= old @balance - used + @rate.budget
  }

  // The whole slice has been paid for, once the budget has been advanced to its end.
  claim every after: Deferrable {
    spec end = old @now + used
    if old @balance >= 0s
        and end < MonotonicTime.distant_future()
        and after.has_reached(self, end) {
      after.has_paid(old self, used)
    }
  }

  in_period = min(used, @period_end - @now)
  @balance -= in_period
  if used > in_period {
    @advance(@period_end)
    @balance -= used - in_period
  }
}

// The balance that it will have at a time, in microseconds, if it spends none before then.
pub spec fn Deferrable.balance_at(self, time: MonotonicTime) -> Int {
  if time < @period_end { return @balance.micros() }
  periods = (time - @period_end).micros() / @rate.period.micros() + 1
  min(@balance.micros() + periods * @rate.budget.micros(), @rate.budget.micros())
}

// The end of the period that a time is in.
pub spec fn Deferrable.period_end_at(self, time: MonotonicTime) -> MonotonicTime {
  if time < @period_end { return @period_end }
  @period_end + @rate.period * ((time - @period_end) / @rate.period + 1)
}

// Whether it's what `before` becomes by a time.
pub spec fn Deferrable.has_reached(self, before: Deferrable, time: MonotonicTime) -> Bool {
  @balance.micros() == before.balance_at(time) and @period_end == before.period_end_at(time)
}

// Whether a slice has been charged in full, as of its end. Each period that began during it has
// added a budget, and all that's lost is what was unspent when the first of those began.
pub spec fn Deferrable.has_paid(self, before: Deferrable, used: Duration) -> Bool {
  Rate { budget, period } = before.rate
  in_period = before.period_end - before.now
  periods = if used < in_period { 0 } else { (used - in_period) / period + 1 }
  lost = if periods == 0 { 0 } else { max(before.balance.micros() - in_period.micros(), 0) }
  @balance.micros() == before.balance.micros() - used.micros() - lost + periods * budget.micros()
    and @period_end == before.period_end + period * periods
}
