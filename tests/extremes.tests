import budgets { Policy, ReservationId, Scheduler }
import ./helpers { admits, ask, at, reserve_with }

const year = 24h * 365

test "a year's overrun of a microsecond's budget is charged exactly" {
  var scheduler = Scheduler<Text>.new()
  id = scheduler.reserve(1us, 10us, each(:deferrable, :sporadic), at(0s))
  scheduler.submit(id, "job", at(0s))
  expect ask(edit scheduler, 0s) == "run job for 0.001ms"
  scheduler.pause(year, "job")
  expect scheduler.status(id).resumes_at == at(year * 10)
}

test "a debt that can't be paid within the clock's range is never paid" {
  end = MonotonicTime.distant_future()
  var scheduler = Scheduler<Text>.new()
  id = scheduler.reserve(1us, year, each(:deferrable, :sporadic), at(0s))
  scheduler.submit(id, "job", at(0s))
  expect ask(edit scheduler, 0s) == "run job for 0.001ms"
  scheduler.pause(1s, "job")
  expect scheduler.next(end - 1us) is :wait_until(time) and time == end
}

test "the share of a debt that can't be paid is held until there's nothing to run" {
  var scheduler = Scheduler<Text>.new()
  id = reserve_with(edit scheduler, 1us, year, ["job"], policy: :deferrable)
  expect ask(edit scheduler, 0s) == "run job for 0.001ms"
  scheduler.finish(1s)
  expect scheduler.remove(id, at(1s)).settles_at == MonotonicTime.distant_future()
  expect not admits(edit scheduler, 1ms, 1ms, year)
  expect ask(edit scheduler, year) == "idle"
  expect admits(edit scheduler, 1ms, 1ms, year)
}

test "a reservation of the whole processor never has to wait" {
  var scheduler = Scheduler<Text>.new(), now = at(3ms)
  id = scheduler.reserve(10ms, 10ms, each(Policy.all), at(0s))
  scheduler.submit(id, "job", now)
  for _ in 0..20 {
    :run(slice, job) = scheduler.next(now) else panic("it had to wait")
    expect slice.start == now
    used = min(slice.length, 7ms)
    scheduler.pause(used, job)
    now += used
  }
}

test "making a reservation during a slice doesn't change what the slice is charged" {
  var scheduler = Scheduler<Text>.new()
  id = scheduler.reserve(4ms, 10ms, each(:deferrable, :sporadic), at(0s))
  scheduler.submit(id, "job", at(0s))
  expect ask(edit scheduler, 0s) == "run job for 4ms"
  _ = scheduler.reserve(1ms, 10ms, :sporadic, at(12ms))
  scheduler.pause(13ms, "job")
  expect scheduler.status(id).resumes_at == at(30ms)
}

unique type Buffer { samples: List<F32> }

test "a job needn't be copyable, and an id can be a key" {
  var scheduler = Scheduler<Buffer>.new(), names = Map<ReservationId, Text>()
  id = scheduler.reserve(1ms, 5ms, :sporadic, at(0s))
  names[id] = "audio"
  scheduler.submit(id, Buffer { samples: [0.5] }, at(0s))
  :run(slice, buffer) = scheduler.next(at(0s)) else panic("nothing ran")
  expect names.get(slice.reservation) == "audio" and buffer.samples == [0.5]
  scheduler.pause(1ms, buffer)
  expect scheduler.remove(id, at(1ms)).jobs[0].samples == [0.5]
}

test "times of any size keep the rules" (
  policy: Policy,
  a: Duration,
  b: Duration,
  rounds: [(Duration, Duration)],
) {
  budget = max(min(a.abs(), b.abs()), 1us)
  var scheduler = Scheduler<Text>.new(), now = at(0s)
  id = scheduler.reserve(budget, max(max(a.abs(), b.abs()), 1us), policy, now)
  scheduler.submit(id, "job", now)
  for (delay, used) in rounds {
    now += delay.abs()
    decision = scheduler.next(now) catch :end_of_time { return }
    status = scheduler.status(id)
    match decision {
      :run(slice, job) => {
        expect 0s < slice.length <= status.remaining <= budget
        scheduler.pause(used.abs(), job) catch :end_of_time { return }
        now += used.abs()
      }
      :wait_until(time) => expect time > now and status.resumes_at == time
      :idle => panic("the job was lost")
    }
  }
}
