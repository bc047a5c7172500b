// A share of the processor, stated as a budget of time in each period.
pub data Rate { budget: Duration, period: Duration } where 0s < budget <= period

// Whether one rate takes no more of the processor than another. Having none takes nothing.
pub fn is_at_most(rate: Rate?, bound: Rate?) -> Bool {
  claim result == (budget_of(rate) * period_of(bound) <= budget_of(bound) * period_of(rate))

  ours = rate else return true
  theirs = bound else return false
  product(ours.budget, theirs.period) <= product(theirs.budget, ours.period)
}

// The part of a length of time that a rate is entitled to, rounded down.
pub fn Rate.share_of(self, time: Duration) -> Duration {
  (time.micros().mul_div(@budget.micros(), @period.micros(), :floor) else never) * 1us
}

pub fn product(a: Duration, b: Duration) -> i128 { i128(a.micros()) * i128(b.micros()) }

// These are in microseconds. No rate counts as 0 in 1.
pub spec fn budget_of(rate: Rate?) -> Int {
  if rate is some(it) { it.budget.micros() } else { 0 }
}

pub spec fn period_of(rate: Rate?) -> Int {
  if rate is some(it) { it.period.micros() } else { 1 }
}
