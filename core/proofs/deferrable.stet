// Lemmas about the periods that begin by a time.

part of deferrable

// The periods that begin by a time are those that had begun by `now`, and those since.
proof fn Deferrable.keeps_future(
  self,
  before: Deferrable,
  now: MonotonicTime,
  time: MonotonicTime,
) {
  require @rate == before.rate, before.period_end <= now <= time < MonotonicTime.distant_future()
  require @has_reached(before, now)

  claim @balance_at(time) == before.balance_at(time)
  claim @period_end_at(time) == before.period_end_at(time)

  period = @rate.period.micros()
  begun = (now - before.period_end).micros() / period + 1
  all = (time - before.period_end).micros() / period + 1
  if time >= @period_end {
    since = (time - @period_end).micros() / period + 1
    prove all == begun + since
  }
}

// A slice that spends the whole budget leaves none until the period is over, or for a period longer
// for each budget by which it went over.
pub proof fn Deferrable.is_held_back(
  self,
  before: Deferrable,
  used: Duration,
  time: MonotonicTime,
) {
  require @rate == before.rate, 0s < before.balance <= used, @has_paid(before, used)
  require before.now + used <= time < MonotonicTime.distant_future()

  claim if @balance_at(time) > 0 {
    time - before.now > @rate.period * ((used - before.balance) / @rate.budget)
  }

  // It takes more new periods than there are whole budgets in the excess.
  (budget, period) = (@rate.budget.micros(), @rate.period.micros())
  excess = (used - before.balance).micros()
  in_period = before.period_end - before.now
  during = if used < in_period { 0 } else { (used - in_period) / @rate.period + 1 }
  since = if time < @period_end { 0 } else { (time - @period_end) / @rate.period + 1 }
  if @balance_at(time) > 0 {
    prove (during + since) * budget > excess
    prove (time - before.period_end).micros() >= (during + since - 1) * period
  }
}
