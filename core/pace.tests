import /tests/helpers { at }

fn two_in_ten() -> Pace { Pace.new(Rate { budget: 2ms, period: 10ms }, at(0s)) }

test "spent credit returns at once, with a later deadline" {
  var pace = two_in_ten()
  pace.charge(1500us)
  expect pace.credit == 500us and pace.deadline == at(10ms)
  pace.charge(500us)
  expect pace.credit == 2ms and pace.deadline == at(20ms)
}

test "an overrun costs a period for each budget in it" {
  var pace = two_in_ten()
  pace.charge(7ms)
  expect pace.credit == 1ms and pace.deadline == at(40ms)
}

test "half the credit keeps its deadline until half the period has gone" {
  var pace = two_in_ten()
  pace.charge(1ms)
  pace.wake(at(4999us))
  expect pace.credit == 1ms and pace.deadline == at(10ms)
  pace.wake(at(5ms))
  expect pace.credit == 2ms and pace.deadline == at(15ms)
}

test "a deadline beyond the clock's range is the distant future" {
  var pace = Pace.new(Rate { budget: 1us, period: 24h }, at(0s))
  pace.charge(24h)
  expect pace.deadline == MonotonicTime.distant_future()
}
