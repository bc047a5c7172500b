import ./helpers { ask, four_in_ten }

test "each piece of budget returns one period after it was spent" {
  var (scheduler, _) = four_in_ten(:sporadic, 2ms)
  expect ask(edit scheduler, 2ms) == "run job for 4ms"
  scheduler.pause(1ms, "job")
  expect ask(edit scheduler, 6ms) == "run job for 3ms"
  scheduler.pause(3ms, "job")
  expect ask(edit scheduler, 10ms) == "wait until 12ms"
  expect ask(edit scheduler, 12ms) == "run job for 1ms"
  scheduler.pause(1ms, "job")
  expect ask(edit scheduler, 13ms) == "wait until 16ms"
  expect ask(edit scheduler, 16ms) == "run job for 3ms"
}

test "an overrun spends the next refill in advance" {
  var (scheduler, _) = four_in_ten(:sporadic, 0s)
  expect ask(edit scheduler, 0s) == "run job for 4ms"
  scheduler.pause(7ms, "job")
  expect ask(edit scheduler, 7ms) == "wait until 10ms"
  expect ask(edit scheduler, 10ms) == "run job for 1ms"
  scheduler.pause(1ms, "job")
  expect ask(edit scheduler, 11ms) == "wait until 20ms"
}

test "a long overrun costs a period for each budget in it" {
  var (scheduler, _) = four_in_ten(:sporadic, 0s)
  expect ask(edit scheduler, 0s) == "run job for 4ms"
  scheduler.pause(4001ms, "job")
  expect ask(edit scheduler, 4001ms) == "wait until 10s"
  expect ask(edit scheduler, 10s) == "run job for 3ms"
}

test "a slice that used no time costs nothing" {
  var (scheduler, _) = four_in_ten(:sporadic, 0s)
  expect ask(edit scheduler, 0s) == "run job for 4ms"
  scheduler.pause(0s, "job")
  expect ask(edit scheduler, 0s) == "run job for 4ms"
}
