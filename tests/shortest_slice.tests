import budgets { Percent, Policy, Refill, ReservationId, Scheduler }
import ./helpers { admits, ask, at, four_in_ten, reserve_with }
import ./jobs { Driver, Job, endless, lateness_of_ticks, submit_tick }

// Returns a scheduler whose one reservation has 4 ms in every 10, a shortest slice and a job for 0.
fn with_shortest(
  length: Duration,
  policy: Policy = :constant_bandwidth,
) -> (Scheduler<Text>, ReservationId) {
  var (scheduler, id) = four_in_ten(policy, 0s)
  scheduler.set_shortest_slice(id, length)
  (scheduler, id)
}

test "a tick with a shortest slice isn't cut in two by a refill" {
  (shortest, granted) = each((0s, 800us), (1ms, 1ms))
  var scheduler = Scheduler<Text>.new()
  control = reserve_with(edit scheduler, 2ms, 10ms, ["tick"])
  scheduler.submit(control, "tick", at(10ms))
  scheduler.set_shortest_slice(control, shortest)
  reserve_with(edit scheduler, 4ms, 10ms, ["other"], 0s, :sporadic)

  expect ask(edit scheduler, 0s) == "run tick for 2ms"
  scheduler.finish(800us)
  expect ask(edit scheduler, 800us) == "run other for 4ms"
  scheduler.pause(4ms, "other")
  expect ask(edit scheduler, 4800us) == "wait until 10ms"
  expect ask(edit scheduler, 10ms) == "run tick for {granted}"
  scheduler.finish(granted)
  expect ask(edit scheduler, 10ms + granted) == "run other for 4ms"
}

test "a slice is lengthened past several arrivals, and using all of it is no overrun" {
  var (scheduler, id) = with_shortest(1ms, each(Policy.all))
  reserve_with(edit scheduler, 10ms, 100ms, ["other"], 300us)
  reserve_with(edit scheduler, 5ms, 50ms, ["other"], 600us, :deferrable)
  expect ask(edit scheduler, 0s) == "run job for 1ms"
  scheduler.pause(1ms, "job")
  expect scheduler.status(id).remaining == 3ms and scheduler.status(id).deadline == at(10ms)
  expect ask(edit scheduler, 1ms) == "run job for 3ms"
}

test "a slice that's already as long stays as it is" {
  (arrival, granted) = each((999us, 1ms), (1ms, 1ms), (1001us, 1001us))
  var (scheduler, _) = with_shortest(1ms)
  reserve_with(edit scheduler, 10ms, 100ms, ["other"], arrival)
  expect ask(edit scheduler, 0s) == "run job for {granted}"
}

test "a slice that nothing cuts short has the whole budget" {
  var (scheduler, _) = with_shortest(1ms)
  reserve_with(edit scheduler, 10ms, 100ms, [])
  expect ask(edit scheduler, 0s) == "run job for 4ms"
}

test "a shortest slice lengthens no other reservation's slices" {
  var (scheduler, _) = four_in_ten(:constant_bandwidth, 0s)
  other = reserve_with(edit scheduler, 10ms, 100ms, ["other"], 300us)
  scheduler.set_shortest_slice(other, 1ms)
  expect ask(edit scheduler, 0s) == "run job for 0.3ms"
}

test "only the time that's reported is charged" {
  var (scheduler, id) = with_shortest(2ms, :sporadic)
  other = reserve_with(edit scheduler, 10ms, 100ms, ["other"], 500us)
  expect ask(edit scheduler, 0s) == "run job for 2ms"
  scheduler.finish(200us)
  expect scheduler.status(id).remaining == 3800us
  expect scheduler.status(id).refills == [Refill { at: at(10ms), amount: 200us }]
  expect ask(edit scheduler, 200us) == "wait until 0.5ms"
  expect ask(edit scheduler, 500us) == "run other for 10ms"
  expect scheduler.status(other).deadline == at(100500us)
}

test "a job submitted during a lengthened slice counts from its end, and one queued ahead doesn't" {
  var (scheduler, _) = with_shortest(2ms)
  queued_ahead = reserve_with(edit scheduler, 10ms, 100ms, ["other"], 500us)
  surprised = reserve_with(edit scheduler, 5ms, 50ms, [])
  expect ask(edit scheduler, 0s) == "run job for 2ms"
  scheduler.submit(surprised, "surprise", at(1ms))
  scheduler.finish(2ms)
  expect scheduler.status(queued_ahead).deadline == at(100500us)
  expect ask(edit scheduler, 2ms) == "run surprise for 5ms"
  expect scheduler.status(surprised).deadline == at(52ms)
  expect scheduler.status(queued_ahead).deadline == at(100500us)
}

test "a job whose reservation is resized during a lengthened slice counts from its end" {
  var (scheduler, _) = with_shortest(2ms)
  other = reserve_with(edit scheduler, 10ms, 100ms, ["other"], 500us)
  expect ask(edit scheduler, 0s) == "run job for 2ms"
  _ = scheduler.resize(other, 1ms, 2ms, at(0s))
  scheduler.finish(2ms)
  expect scheduler.status(other).deadline == at(4ms)
}

test "setting it during its own slice leaves that as granted" {
  var (scheduler, id) = with_shortest(1ms)
  reserve_with(edit scheduler, 10ms, 100ms, ["other"], 300us)
  reserve_with(edit scheduler, 5ms, 50ms, ["other"], 1200us)
  expect ask(edit scheduler, 0s) == "run job for 1ms"
  before = scheduler.status(id)
  scheduler.set_shortest_slice(id, 0s)
  expect scheduler.status(id) == before
  scheduler.pause(1ms, "job")
  expect ask(edit scheduler, 1ms) == "run job for 0.2ms"
}

test "a failure to set it changes nothing, and resizing keeps it" {
  var (scheduler, id) = with_shortest(1ms)
  reserve_with(edit scheduler, 10ms, 100ms, ["other"], 300us)
  removed = reserve_with(edit scheduler, 5ms, 50ms, [])
  _ = scheduler.remove(removed, at(0s))
  expect scheduler.set_shortest_slice(removed, -1us) fails :unknown_reservation
  expect scheduler.set_shortest_slice(id, -1us) fails :negative_time
  _ = scheduler.resize(id, 3ms, 6ms, at(0s))
  expect ask(edit scheduler, 0s) == "run job for 1ms"
  expect scheduler.status(id).deadline == at(6ms)
}

test "it takes no capacity" {
  var (scheduler, _) = with_shortest(24h)
  expect admits(edit scheduler, 6ms, 10ms, 0s)
}

test "a slice is lengthened no further than the remaining budget" {
  forever = Duration.from_seconds(Int.max_value())
  var (scheduler, _) = with_shortest(each(4001us, forever), each(Policy.all))
  reserve_with(edit scheduler, 10ms, 100ms, ["other"], 3700us)
  expect ask(edit scheduler, 0s) == "run job for 4ms"
  scheduler.pause(3500us, "job")
  expect ask(edit scheduler, 3500us) == "run job for 0.5ms"
}

test "a slice is lengthened only as far as a tick that it would make late" {
  var (scheduler, _) = with_shortest(3ms, each(Policy.all))
  reserve_with(edit scheduler, 10ms, 100ms, ["other"], 300us)
  reserve_with(edit scheduler, 1ms, 2ms, ["other"], 500us)
  expect ask(edit scheduler, 0s) == "run job for 0.5ms"
}

test "a slice holds up an earlier deadline, if that's sure to be met" {
  (shortest, granted) = each((2ms, 2ms), (3500us, 3500us), (3501us, 1ms))
  var scheduler = Scheduler<Text>.new()
  id = reserve_with(edit scheduler, 5ms, 10ms, ["job"])
  scheduler.set_shortest_slice(id, shortest)
  control = reserve_with(edit scheduler, 2500us, 5ms, ["other"], 1ms)
  expect ask(edit scheduler, 0s) == "run job for {granted}"
  scheduler.pause(granted, "job")
  expect ask(edit scheduler, granted) == "run other for 2.5ms"
  expect scheduler.status(control).deadline == at(6ms)
}

// Its shortest slice would end at 5 ms, which leaves time for a tick of 2 ms that's due at 11 ms.
fn with_room_to_spare(capacity: Percent) -> Scheduler<Text> {
  var scheduler = Scheduler<Text>.new(capacity)
  id = reserve_with(edit scheduler, 10ms, 100ms, ["job"])
  scheduler.set_shortest_slice(id, 5ms)
  reserve_with(edit scheduler, 2ms, 10ms, ["other"], 1ms)
  scheduler
}

test "a tick isn't held up on the strength of capacity that may yet be reserved" {
  var scheduler = with_room_to_spare(100)
  expect ask(edit scheduler, 0s) == "run job for 1ms"

  // Running for 5 ms anyway shows why: the tick ends at 11.13 ms.
  scheduler.finish(5ms)
  newcomer = scheduler.reserve(4130us, 5900us, :constant_bandwidth, at(5ms))
  scheduler.submit(newcomer, "new", at(5ms))
  expect ask(edit scheduler, 5ms) == "run new for 4.13ms"
  scheduler.finish(4130us)
  expect ask(edit scheduler, 9130us) == "run other for 2ms"
}

test "a tick can catch up in the time that's beyond the capacity" {
  var scheduler = with_room_to_spare(90)
  expect ask(edit scheduler, 0s) == "run job for 5ms"
}

test "a lengthened slice may use up the time that was left for switching" {
  (shortest, end) = each((0s, 9020us), (3ms, 11_020us))
  var scheduler = Scheduler<Job>.new(90)
  background = scheduler.reserve(10ms, 100ms, :constant_bandwidth, at(0s))
  control = scheduler.reserve(8ms, 10ms, :constant_bandwidth, at(0s))
  scheduler.set_shortest_slice(background, shortest)
  scheduler.submit(background, endless, at(0s))
  scheduler.submit(control, Job { left: 8ms, due: 11ms }, at(1ms))

  turns = Driver { gap: 20us }.run(edit scheduler, 0s, 20ms)
  expect turns.filter_map(turn => turn.lateness) == [end - 11ms]
}

// At 10 ms, its deferrable reservation has 4 ms of budget, but its deadline moves from 18 ms to
// 28 ms once 2 ms of that is spent.
fn with_deadline_about_to_move() -> Scheduler<Text> {
  var (scheduler, id) = four_in_ten(:deferrable, 8ms)
  scheduler.set_shortest_slice(id, 4ms)
  expect ask(edit scheduler, 8ms) == "run job for 4ms"
  scheduler.pause(2ms, "job")
  scheduler
}

test "a slice is lengthened past a move of its own deadline" {
  var scheduler = with_deadline_about_to_move()
  expect ask(edit scheduler, 10ms) == "run job for 4ms"
}

test "a slice still ends when its deadline moves, if ready work might be late otherwise" {
  var scheduler = with_deadline_about_to_move()
  reserve_with(edit scheduler, 6ms, 10ms, ["other"], 10ms)

  // Nothing is asked until 13 ms, so the job that's due at 20 ms has no time to lose.
  expect ask(edit scheduler, 13ms) == "run job for 2ms"
}

test "a slice goes on when its deadline moves, if ready work can wait" {
  var scheduler = with_deadline_about_to_move()
  reserve_with(edit scheduler, 6ms, 10ms, ["other"], 10ms)
  expect ask(edit scheduler, 10ms) == "run job for 4ms"
}

// Like `with_room_to_spare`, with an endless job and a tick in each of 100 periods.
fn beside_ticks(policy: Policy) -> Scheduler<Job> {
  var scheduler = Scheduler<Job>.new(90)
  id = scheduler.reserve(10ms, 100ms, :constant_bandwidth, at(0s))
  scheduler.set_shortest_slice(id, 5ms)
  scheduler.submit(id, endless, at(0s))
  control = scheduler.reserve(2ms, 10ms, policy, at(0s))
  for tick in 0..100 { submit_tick(edit scheduler, control, 1ms + 10ms * tick) }
  scheduler
}

test "a slice isn't lengthened past a sporadic tick that would go first" {
  (policy, granted) = each((Policy.sporadic, 1ms), (Policy.constant_bandwidth, 5ms))
  var scheduler = beside_ticks(policy)
  expect scheduler.next(at(0s)) is :run(slice, _) and slice.length == granted
}

test "sporadic ticks don't fall behind beside a shortest slice" {
  var scheduler = beside_ticks(:sporadic)
  expect lateness_of_ticks(edit scheduler, 0s, 2s) == List.filled(100, -8ms)
}

test "a slice is lengthened past a sporadic job with a later or equal deadline" {
  (period, granted) = each((9001us, 3ms), (9ms, 3ms), (8999us, 1ms))
  var (scheduler, _) = with_shortest(3ms)
  reserve_with(edit scheduler, 100us, period, ["other"], 1ms, :sporadic)
  expect ask(edit scheduler, 0s) == "run job for {granted}"
}

test "a slice ends when its deadline moves, if a sporadic job is ready to go first" {
  var scheduler = with_deadline_about_to_move()
  reserve_with(edit scheduler, 6ms, 10ms, ["other"], 10ms, :sporadic)
  expect ask(edit scheduler, 10ms) == "run job for 2ms"
}

test "a slice holds up an earlier deadline only if at most 8 reservations start during it" {
  (others, granted) = each((7, 5ms), (8, 1ms))
  period = each(20ms, 1s)
  var scheduler = with_room_to_spare(90)
  for _ in 0..others { reserve_with(edit scheduler, 1us, period, ["other"], 4999us) }

  // These only start as it ends.
  for _ in 0..20 { reserve_with(edit scheduler, 1us, period, ["other"], 5ms) }
  expect ask(edit scheduler, 0s) == "run job for {granted}"
}

test "ready work that would come to go first counts toward those 8" {
  (others, granted) = each((8, 4ms), (9, 2ms))
  var scheduler = with_deadline_about_to_move()
  for _ in 0..others { reserve_with(edit scheduler, 1us, 10ms, ["other"], 10ms) }
  for _ in 0..20 { reserve_with(edit scheduler, 1us, 18ms, ["other"], 10ms) }
  expect ask(edit scheduler, 10ms) == "run job for {granted}"
}

test "a slice is lengthened past any number of later deadlines, as far as an earlier one" {
  (period, granted) = each((1s, 3ms), (5ms, 2500us))
  var (scheduler, _) = with_shortest(3ms)
  ids = List.filled_by(
    200,
    index => reserve_with(edit scheduler, 1us, 1s, ["other"], 10us * (index + 1)),
  )
  reserve_with(edit scheduler, 1us, period, ["other"], 2500us)
  expect ask(edit scheduler, 0s) == "run job for {granted}"
  scheduler.finish(granted)
  for index, id in ids {
    expect scheduler.status(id).deadline == at(1s + 10us * (index + 1))
  }
}
