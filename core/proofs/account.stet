// A lemma about how long an overrun holds a budget back, under either policy that has a hard limit.

part of account

pub proof fn Account.is_held_back(
  self,
  before: Account,
  pace: Pace,
  start: MonotonicTime,
  used: Duration,
  time: MonotonicTime,
) {
  require @has_rate(pace.rate), before.has_rate(pace.rate), before.is_at(start)
  require 0s < before.remaining(pace) <= used, @has_paid(before, used)
  require start + used <= time < MonotonicTime.distant_future()

  claim if self is not :constant_bandwidth and @has_budget_at(time) {
    time - start > pace.rate.period * ((used - before.remaining(pace)) / pace.rate.budget)
  }

  if self is :deferrable(budget) and before is :deferrable(was) {
    budget.is_held_back(was, used, time)
  }

  if self is :sporadic(budget) and before is :sporadic(was) { budget.is_held_back(was, used, time) }
}
