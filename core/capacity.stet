// An exact total of rates, and the limit that it has to fit within.

part proofs/capacity

import big { Nat }
import ./rate { Rate, budget_of, is_at_most, period_of }

pub type Percent = Int where 1 <= it <= 100

// The admitted rates add up to numerator / denominator. The fraction is exact, since rounding up
// would refuse three thirds, and rounding down would admit a little too much.
pub type Capacity { pub readonly limit: Percent, numerator: Nat, denominator: Nat }

pub fn Capacity.new(limit: Percent) -> Capacity {
  claim result.limit == limit and result.is_sum_of([])

  Capacity { limit, numerator: Nat.zero(), denominator: Nat.from_u64(1) }
}

// Adds a rate to the total, or returns false if the total would then be over the limit.
pub fn Capacity.admit(edit self, rate: Rate) -> Bool {
  claim @limit == old @limit
  claim result or identical(self, old self)
  claim every rates: [Rate?] {
    if (old self).is_sum_of(rates) {
      result == fit_within(rates + [some(rate)], @limit)
        and (not result or @is_sum_of(rates + [some(rate)]))
    }
  }

  total = @plus(rate)
  if not total.fits() { return false }
  self = total
  true
}

// Puts `rate` in place of one that's in the total, whether or not it fits.
pub fn Capacity.replace(edit self, was: Rate?, rate: Rate?) {
  claim @limit == old @limit
  claim every rates: [Rate?] {
    every index in 0..rates.size {
      if (old self).is_sum_of(rates) and rates[index] == was {
        @is_sum_of(rates.with_item_at(index, rate))
      }
    }
  } by {
    add_last(rates, index)
    add_last(rates.with_item_at(index, rate), index)
    prove (old self).is_sum_of(rates.without(index) + [was])
    prove @is_sum_of(rates.without(index) + [rate])
  }

  if rate != was { self = @minus(was).plus(rate) }
}

pub fn Capacity.fits(self) -> Bool {
  @numerator.mul(Nat.from_u64(100)).compare(@denominator.mul(Nat.from_u64(u64(@limit)))) <= 0
}

fn Capacity.plus(self, rate: Rate?) -> Capacity {
  claim result.limit == @limit
  claim every rates: [Rate?] {
    if @is_sum_of(rates) { result.is_sum_of(rates + [rate]) }
  }

  (budget, period) = as_fraction(rate else return self)
  Capacity {
    limit: @limit,
    numerator: @numerator.mul(period).add(@denominator.mul(budget)),
    denominator: @denominator.mul(period),
  }
}

// The period is divided out again, or the fraction would grow with every rate that was ever in it.
fn Capacity.minus(self, rate: Rate?) -> Capacity {
  claim result.limit == @limit
  claim every rates: [Rate?] {
    if @is_sum_of(rates + [rate]) { result.is_sum_of(rates) }
  } by {
    prove @denominator.value() == common_period(rates) * period_of(rate)
    prove result.denominator.value() == common_period(rates)
    big.division_is_unique(demand(rates) * period_of(rate), period_of(rate), demand(rates), 0)
  }

  (budget, period) = as_fraction(rate else return self)
  denominator = quotient(@denominator, period)
  rest = @numerator.checked_sub(denominator.mul(budget)) else panic("the rate is in the total")
  Capacity { limit: @limit, numerator: quotient(rest, period), denominator }
}

fn as_fraction(rate: Rate) -> (Nat, Nat) {
  (Nat.from_u64(u64(rate.budget.micros())), Nat.from_u64(u64(rate.period.micros())))
}

fn quotient(multiple: Nat, period: Nat) -> Nat {
  division = multiple.long_div_rem(period) else panic("a period is positive")
  take division.quotient
}

pub spec fn Capacity.is_sum_of(self, rates: [Rate?]) -> Bool {
  @numerator.value() == demand(rates) and @denominator.value() == common_period(rates)
}

// Whether the rates add up to no more than `limit` percent of the processor.
pub spec fn fit_within(rates: [Rate?], limit: Int) -> Bool {
  100 * demand(rates) <= limit * common_period(rates)
}

pub spec fn have_same_total(rates: [Rate?], others: [Rate?]) -> Bool {
  demand(rates) == demand(others) and common_period(rates) == common_period(others)
}

// A span of microseconds that holds a whole number of each rate's periods.
spec fn common_period(rates: [Rate?]) -> Int {
  claim result > 0

  last = rates.last() else return 1
  common_period(rates[..rates.size - 1]) * period_of(last)
}

// The microseconds of budget that the rates are given, all together, in their common period.
spec fn demand(rates: [Rate?]) -> Int {
  claim result >= 0

  last = rates.last() else return 0
  earlier = rates[..rates.size - 1]
  demand(earlier) * period_of(last) + common_period(earlier) * budget_of(last)
}
