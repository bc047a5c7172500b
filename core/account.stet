// A reservation's budget, kept by the rules of its policy. An account only learns the time from
// `advance`, so a reservation costs nothing while it has nothing to do.

part proofs/account

import ./deferrable { Deferrable }
import ./pace { Pace }
import ./rate { Rate }
import ./sporadic { Refill, RefillLimit, Sporadic }

pub type Policy = deferrable | sporadic | constant_bandwidth

// A constant-bandwidth reservation has no limit but its Pace, whose credit is its budget.
pub type Account = deferrable(Deferrable) | sporadic(Sporadic) | constant_bandwidth

// Only a sporadic account has refills to limit.
pub fn Account.new(
  rate: Rate,
  policy: Policy,
  max_refills: RefillLimit?,
  now: MonotonicTime,
) -> Account {
  match policy {
    :deferrable => :deferrable(Deferrable.new(rate, now))
    :sporadic => :sporadic(Sporadic.new(rate, max_refills, now))
    :constant_bandwidth => :constant_bandwidth
  }
}

// Starts over with a new rate, and no budget until `start`.
pub fn Account.restart(edit self, rate: Rate, start: MonotonicTime, now: MonotonicTime) {
  self = match self {
    :deferrable(_) => :deferrable(Deferrable.starting_at(rate, start, now))
    :sporadic(budget) => :sporadic(Sporadic.starting_at(rate, budget.max_refills, start, now))
    :constant_bandwidth => :constant_bandwidth
  }
}

pub fn Account.remaining(self, pace: Pace) -> Duration {
  match self {
    :deferrable(budget) => budget.remaining()
    :sporadic(budget) => budget.remaining
    :constant_bandwidth => pace.credit
  }
}

// If the budget is exhausted, returns when there will be some again.
pub fn Account.resumes_at(self) -> MonotonicTime? {
  claim every time: MonotonicTime {
    if time < MonotonicTime.distant_future() {
      @has_budget_at(time) == (result is not some(resumes) or resumes <= time)
    }
  }

  match self {
    :deferrable(budget) => budget.resumes_at()
    :sporadic(budget) => budget.resumes_at()
    :constant_bandwidth => none
  }
}

// The first time, from `now` on, at which none of the budget is still to come back.
pub fn Account.whole_at(self, now: MonotonicTime) -> MonotonicTime {
  match self {
    :deferrable(budget) => budget.whole_at(now)
    :sporadic(budget) => budget.whole_at(now)
    :constant_bandwidth => now
  }
}

// The time from which a job has both arrived and has budget.
pub fn Account.earliest_start(self, arrival: MonotonicTime) -> MonotonicTime {
  if @resumes_at() is some(time) { max(arrival, time) } else { arrival }
}

pub fn Account.pending_refills(self) -> List<Refill> {
  if self is :sporadic(budget) { budget.refills.into_list() } else { [] }
}

pub fn Account.advance(edit self, now: MonotonicTime) {
  match edit self {
    :deferrable(budget) => budget.advance(now)
    :sporadic(budget) => budget.advance(now)
    :constant_bandwidth => {}
  }
}

// Charges a slice that began at the time that the account was last advanced to.
fn Account.charge(edit self, used: Duration) {
  require used >= 0s

  match edit self {
    :deferrable(budget) => budget.charge(used)
    :sporadic(budget) => budget.charge(used)
    :constant_bandwidth => {}
  }
}

// Charges a slice, moves on to its end, and then joins any refills that are over the limit.
pub fn Account.end_slice(edit self, used: Duration, end: MonotonicTime) {
  require used >= 0s

  @charge(used)
  @advance(end)
  if edit self is :sporadic(budget) { budget.limit_refills() }
}

// This shows that accounts which are alike stay so. `has_paid` leaves open which refills are
// joined.
pub spec fn Account.after_slice(self, used: Duration, end: MonotonicTime) -> Account {
  var account = copy self
  if used >= 0s { account.end_slice(used, end) }
  account
}

// The microseconds of budget that it will have at a time, if it spends none before then. A debt is
// negative.
pub spec fn Account.balance_at(self, pace: Pace, time: MonotonicTime) -> Int {
  match self {
    :deferrable(budget) => budget.balance_at(time)
    :sporadic(budget) => budget.remaining_at(time)
    :constant_bandwidth => pace.credit.micros()
  }
}

pub spec fn Account.has_budget_at(self, time: MonotonicTime) -> Bool {
  match self {
    :deferrable(budget) => budget.balance_at(time) > 0
    :sporadic(budget) => budget.remaining_at(time) > 0
    :constant_bandwidth => true
  }
}

// Whether a slice that began at `before`'s time has come out of the budget, as of its end. A
// constant-bandwidth reservation pays with its Pace alone.
pub spec fn Account.has_paid(self, before: Account, used: Duration) -> Bool {
  match self {
    :deferrable(budget) => before is :deferrable(was) and budget.has_paid(was, used)
    :sporadic(budget) => {
      is_at_limit = budget.max_refills is some(limit) and budget.refills.size == limit
      before is :sporadic(was)
        and budget.now == was.now + used
        and budget.has_paid(was, used, may_be_joined: is_at_limit)
    }
    :constant_bandwidth => before is :constant_bandwidth
  }
}

// Whether budget that's spent at a time would come back just when it would have `before`.
pub spec fn Account.has_timing_of(self, before: Account, time: MonotonicTime) -> Bool {
  match self {
    :deferrable(budget) => {
      before is :deferrable(was) and budget.period_end_at(time) == was.period_end_at(time)
    }
    :sporadic(budget) => before is :sporadic(was)
      and budget.max_refills == was.max_refills
      and budget.streak_start == was.streak_start
      and budget.streak_end == was.streak_end
    :constant_bandwidth => before is :constant_bandwidth
  }
}

pub spec fn Account.is_at(self, time: MonotonicTime) -> Bool {
  match self {
    :deferrable(budget) => budget.now == time
    :sporadic(budget) => budget.now == time
    :constant_bandwidth => true
  }
}

pub spec fn Account.is_no_later_than(self, time: MonotonicTime) -> Bool {
  match self {
    :deferrable(budget) => budget.now <= time
    :sporadic(budget) => budget.now <= time
    :constant_bandwidth => true
  }
}

pub spec fn Account.has_rate(self, rate: Rate) -> Bool {
  match self {
    :deferrable(budget) => budget.rate == rate
    :sporadic(budget) => budget.rate == rate
    :constant_bandwidth => true
  }
}

pub spec fn Account.policy(self) -> Policy {
  match self {
    :deferrable(_) => :deferrable
    :sporadic(_) => :sporadic
    :constant_bandwidth => :constant_bandwidth
  }
}

pub spec fn Account.max_refills(self) -> RefillLimit? {
  if self is :sporadic(budget) { budget.max_refills } else { none }
}

pub spec fn Account.is_within_refill_limit(self) -> Bool {
  :sporadic(budget) = self else return true
  budget.max_refills is not some(limit) or budget.refills.size <= limit
}
