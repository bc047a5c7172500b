import ./helpers { ask, at, four_in_ten }

test "each piece of budget returns one period after it was spent" {
  var (scheduler, _) = four_in_ten(:sporadic, 2ms)
  expect ask(edit scheduler, 2ms) == "run job for 4ms"
  scheduler.pause(1ms, "job")
  expect ask(edit scheduler, 6ms) == "run job for 3ms"
  scheduler.pause(3ms, "job")
  expect ask(edit scheduler, 10ms) == "wait until 12ms"
  expect ask(edit scheduler, 12ms) == "run job for 1ms"
  scheduler.pause(1ms, "job")
  expect ask(edit scheduler, 13ms) == "wait until 16ms"
  expect ask(edit scheduler, 16ms) == "run job for 3ms"
}

test "an overrun spends the next refill in advance" {
  var (scheduler, _) = four_in_ten(:sporadic, 0s)
  expect ask(edit scheduler, 0s) == "run job for 4ms"
  scheduler.pause(7ms, "job")
  expect ask(edit scheduler, 7ms) == "wait until 10ms"
  expect ask(edit scheduler, 10ms) == "run job for 1ms"
  scheduler.pause(1ms, "job")
  expect ask(edit scheduler, 11ms) == "wait until 20ms"
}

test "a long overrun costs a period for each budget in it" {
  var (scheduler, _) = four_in_ten(:sporadic, 0s)
  expect ask(edit scheduler, 0s) == "run job for 4ms"
  scheduler.pause(4001ms, "job")
  expect ask(edit scheduler, 4001ms) == "wait until 10s"
  expect ask(edit scheduler, 10s) == "run job for 3ms"
}

test "a slice that used no time costs nothing" {
  var (scheduler, _) = four_in_ten(:sporadic, 0s)
  expect ask(edit scheduler, 0s) == "run job for 4ms"
  scheduler.pause(0s, "job")
  expect ask(edit scheduler, 0s) == "run job for 4ms"
}

// Each tick cuts a slice short at a new point in the period, without getting to run first. If every
// cut left a refill of its own, the slices would shrink toward a microsecond.
test "a busy reservation's budget doesn't crumble into tiny slices" {
  var (scheduler, id) = four_in_ten(:sporadic, 0s)
  logger = scheduler.reserve(1ms, 30_007us, :constant_bandwidth, at(0s))
  for tick in 0..2_000 { scheduler.submit(logger, "tick", at(30_007us * tick)) }

  var now = at(0s)
  while now < at(60s) {
    match scheduler.next(now) {
      :run(slice, job) => {
        if job == "tick" {
          scheduler.finish(slice.length)
        } else {
          scheduler.pause(slice.length, job)
        }

        now += slice.length
      }
      :wait_until(time) => now = time
      :idle => panic("the sporadic job never finishes")
    }
  }

  expect scheduler.status(id).refills.size == 1
}
