import /tests/helpers { at }

fn tenths(count: Int) -> Rate { Rate { budget: count * 1ms, period: 10ms } }

fn ledger_of(counts: [Int]) -> Ledger {
  var ledger = Ledger.new(100)
  for count in counts { expect ledger.admit(tenths(count), at(0s)) }
  ledger
}

test "a removed share takes up room until it settles, and is then forgotten" {
  var ledger = ledger_of([6, 4])
  ledger.remove(0, at(8ms), at(4ms))
  expect not ledger.admit(tenths(1), at(7999us))
  expect ledger.admit(tenths(6), at(8ms))
  expect ledger == ledger_of([4, 6])
}

test "growth needs room only for the difference" {
  var ledger = ledger_of([2, 5])
  expect not ledger.resize(0, tenths(6), at(10ms), at(2ms))
  expect ledger.resize(0, tenths(5), at(10ms), at(2ms))
}

test "only its own reservation can grow back into a share that's held" {
  var ledger = ledger_of([5, 5])
  expect ledger.resize(0, tenths(1), at(10ms), at(0s))
  expect not ledger.resize(1, tenths(6), at(10ms), at(0s))
  expect ledger.resize(0, tenths(5), at(10ms), at(0s))
}

test "a change that's refused frees nothing" {
  var ledger = ledger_of([2, 4, 4])
  ledger.remove(0, at(8ms), at(4ms))
  before = copy ledger
  expect not ledger.admit(tenths(3), at(9ms))
  expect not ledger.resize(0, tenths(7), at(9ms), at(9ms))
  expect ledger == before
}
