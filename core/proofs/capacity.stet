// Lemmas about one rate's part in a total.

part of capacity

// A total is the same whichever of its rates is added last.
proof fn add_last(rates: [Rate?], index: Int) {
  require 0 <= index < rates.size

  spec others = rates.without(index)

  claim common_period(rates) == common_period(others) * period_of(rates[index])
  claim demand(rates)
    == demand(others) * period_of(rates[index]) + common_period(others) * budget_of(rates[index])

  earlier = rates[..rates.size - 1]
  if index < earlier.size {
    add_last(earlier, index)
    prove others[..others.size - 1] == earlier.without(index)
    prove others[others.size - 1] == rates[rates.size - 1]
  }
}

pub proof fn move_to_end(rates: [Rate?], index: Int) {
  require 0 <= index < rates.size

  claim have_same_total(rates, rates.without(index) + [rates[index]])

  add_last(rates, index)
}

pub proof fn same_change_keeps_same_total(
  rates: [Rate?],
  others: [Rate?],
  index: Int,
  rate: Rate?,
) {
  require 0 <= index < rates.size, index < others.size
  require rates[index] == others[index], have_same_total(rates, others)

  claim have_same_total(rates.with_item_at(index, rate), others.with_item_at(index, rate))

  add_last(rates, index)
  add_last(others, index)
  prove common_period(rates.without(index)) == common_period(others.without(index))
  prove demand(rates.without(index)) == demand(others.without(index))
  add_last(rates.with_item_at(index, rate), index)
  add_last(others.with_item_at(index, rate), index)
}

pub proof fn smaller_rate_fits(rates: [Rate?], index: Int, rate: Rate?, limit: Int) {
  require 0 <= index < rates.size, fit_within(rates, limit), is_at_most(rate, rates[index])

  claim fit_within(rates.with_item_at(index, rate), limit)

  others = rates.without(index)
  add_last(rates, index)
  add_last(rates.with_item_at(index, rate), index)

  // The old rate was within the room that the others leave, so a smaller one is too.
  room = limit * common_period(others) - 100 * demand(others)
  scale = 100 * common_period(others)
  was = rates[index]
  prove scale * budget_of(was) <= room * period_of(was)
}
