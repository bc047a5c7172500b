test "three thirds fit exactly, and then nothing else does" {
  var capacity = Capacity.new(100)
  for period in [3ms, 21ms, 33ms] { expect capacity.admit(Rate { budget: period / 3, period }) }
  expect not capacity.admit(Rate { budget: 1us, period: 24h * 365 * 30_000 })
}

test "a refused rate takes up no room" {
  var capacity = Capacity.new(80)
  expect capacity.admit(Rate { budget: 5ms, period: 10ms })
  expect not capacity.admit(Rate { budget: 3001us, period: 10ms })
  expect capacity.admit(Rate { budget: 3ms, period: 10ms })
}

type Small = Int where 1 <= it <= 10

// Every period from 1 to 10 divides 2520.
test "it agrees with counting the budgets in 2520 us" (limit: Percent, pairs: [(Small, Small)]) {
  var capacity = Capacity.new(limit), total = 0
  for (a, b) in pairs {
    (budget, period) = (min(a, b), max(a, b))
    wanted = total + budget * (2520 / period)
    fits = wanted * 100 <= limit * 2520
    expect capacity.admit(Rate { budget: budget * 1us, period: period * 1us }) == fits
    if fits { total = wanted }
  }
}

test "a rate that's taken out leaves no trace" (first: Rate, second: Rate, third: Rate) {
  var capacity = Capacity.new(100), never_had_it = Capacity.new(100)
  for rate in [first, second, third] { capacity.replace(none, rate) }
  capacity.replace(second, none)
  for rate in [first, third] { never_had_it.replace(none, rate) }
  expect capacity == never_had_it
}
