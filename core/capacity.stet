// Admission control: decides whether one more reservation fits.

import big { Nat }
import ./rate { Rate }

pub type Percent = Int where 1 <= it <= 100

// The admitted rates add up to numerator / denominator. The fraction is exact, since rounding up
// would refuse three thirds, and rounding down would admit a little too much.
pub type Capacity { pub readonly limit: Percent, numerator: Nat, denominator: Nat }

pub fn Capacity.new(limit: Percent) -> Capacity {
  claim result.limit == limit and result.is_sum_of([])

  Capacity { limit, numerator: Nat.zero(), denominator: Nat.from_u64(1) }
}

// Adds a rate to the total, or returns false if the total would then be over the limit.
pub fn Capacity.admit(edit self, rate: Rate) -> Bool {
  claim @limit == old @limit
  claim result or identical(self, old self)
  claim every rates: [Rate] {
    if (old self).is_sum_of(rates) {
      result == fit_within(rates + [rate], @limit) and (not result or @is_sum_of(rates + [rate]))
    }
  }

  budget = Nat.from_u64(u64(rate.budget.micros()))
  period = Nat.from_u64(u64(rate.period.micros()))
  numerator = @numerator.mul(period).add(@denominator.mul(budget))
  denominator = @denominator.mul(period)
  if numerator.mul(Nat.from_u64(100)).compare(denominator.mul(Nat.from_u64(u64(@limit)))) > 0 {
    return false
  }

  @numerator = numerator
  @denominator = denominator
  true
}

pub spec fn Capacity.is_sum_of(self, rates: [Rate]) -> Bool {
  @numerator.value() == demand(rates) and @denominator.value() == common_period(rates)
}

// Whether the rates add up to no more than `limit` percent of the processor.
pub spec fn fit_within(rates: [Rate], limit: Int) -> Bool {
  100 * demand(rates) <= limit * common_period(rates)
}

// A span of microseconds that holds a whole number of each rate's periods.
spec fn common_period(rates: [Rate]) -> Int {
  last = rates.last() else return 1
  common_period(rates[..rates.size - 1]) * last.period.micros()
}

// The microseconds of budget that the rates are given, all together, in their common period.
spec fn demand(rates: [Rate]) -> Int {
  last = rates.last() else return 0
  earlier = rates[..rates.size - 1]
  demand(earlier) * last.period.micros() + common_period(earlier) * last.budget.micros()
}
