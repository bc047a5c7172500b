// Compares the scheduler with a model that has no heaps and little division. The model steps
// through every microsecond, and looks at every reservation.

import budgets { Policy, Problem, RefillLimit, ReservationId, Scheduler }
import random
import ./helpers { at, offset_of, reserve_micros }

type Class {
  policy: Policy,
  budget: Int,
  period: Int,
  max_refills: RefillLimit?,
  credit: Int,
  deadline: Int,
  balance: Int,                 // Deferrable only.
  period_end: Int,              // Deferrable only.
  tokens: List<Int>,            // Sporadic only: when each microsecond of the budget is available.
  jobs: List<(Int, Int)> = [],  // Each job and its arrival, including one that's running.
  ran: List<(Int, Int)> = [],   // The start and end of each slice that used any time.
  held: List<(Int, Int)> = [],  // Each share that it has given up, and when that settles.
  resize_settles: Int = 0,
  shortest_slice: Int = 0,
  is_known: Bool = false,  // Whether `next` has been asked since its first job began to wait.
  is_active: Bool = false,
  is_removed: Bool = false,
}

// Every period that a step can have divides 2520.
fn share_of(budget: Int, period: Int) -> Int { budget * 2520 / period }

fn Class.counted(self, now: Int) -> Int {
  var largest = if @is_removed { 0 } else { share_of(@budget, @period) }
  for (share, until) in @held {
    if now < until { largest = max(largest, share) }
  }

  largest
}

fn Class.remaining(self, now: Int) -> Int {
  match @policy {
    :deferrable => max(@balance, 0)
    :sporadic => @tokens.count(time => time <= now)
    :constant_bandwidth => @credit
  }
}

fn Class.can_run(self, now: Int) -> Bool {
  @jobs.first() is some((_, arrival)) and arrival <= now and @remaining(now) > 0
}

fn Class.reach(edit self, now: Int) {
  if now == @period_end {
    @balance = min(@balance + @budget, @budget)
    @period_end += @period
  }
}

fn Class.activate(edit self, now: Int, counted_from: Int) {
  if not @is_active and @can_run(now) {
    @is_active = true
    @is_known = false
    if @credit * @period >= (@deadline - counted_from) * @budget {
      @credit = @budget
      @deadline = counted_from + @period
    }
  }
}

// A slice that follows on from others counts as having begun when the first of them did, unless
// that was a whole period ago. This looks only at when they ran.
fn Class.spent_from(self, now: Int) -> Int {
  starts = @ran.map(((start, _)) => start) + [now]
  var began = starts[0]
  for i, (_, end) in @ran {
    if starts[i + 1] > end or starts[i + 1] - began >= @period { began = starts[i + 1] }
  }

  began
}

fn Class.spend_one(edit self, slice_start: Int, spent_from: Int) {
  @balance -= 1
  available = @tokens.remove(0)
  @tokens.push(@period + if available <= slice_start { spent_from } else { available })
  @tokens.sort()
  @credit -= 1
  if @credit == 0 {
    @credit = @budget
    @deadline += @period
  }
}

// A refill is all the tokens that become available at one time.
fn Class.join_refills(edit self, now: Int) {
  limit = @max_refills else return
  loop {
    var times = @tokens.filter(time => time > now)
    times.dedup()
    if times.size <= limit { return }

    pairs = List.filled_by(times.size - 1, i => (times[i], times[i + 1]))
    (earlier, later) = pairs.min_by(((a, b)) => (b - a, a)) else panic("there are two or more")
    @tokens = @tokens.map(time => if time == earlier { later } else { time })
  }
}

// The first time, from now on, at which the class has budget and it's no earlier than `arrival`.
fn Class.first_time_with_budget(self, now: Int, arrival: Int) -> Int {
  var future = copy self, time = now
  while time < arrival or future.remaining(time) == 0 {
    time += 1
    future.reach(time)
  }

  time
}

fn Class.settling_time(self, now: Int) -> Int {
  var future = copy self, time = now
  loop {
    is_whole = @policy is :constant_bandwidth or future.remaining(time) == @budget
    is_fresh = @credit * @period >= (@deadline - time) * @budget
    if is_whole and is_fresh and time >= @resize_settles { return time }
    time += 1
    future.reach(time)
  }
}

type Model {
  now: Int = 0,
  classes: List<Class> = [],
  running: Int? = none,
  asleep_until: Int = Int.max_value(),
}

// The scheduler sleeps through a wait or a slice, but not an overrun, and finds no new work then.
fn Model.pass(edit self, micros: Int) {
  for _ in 0..micros {
    for edit class in @classes {
      if class.is_known or @now >= @asleep_until { class.activate(@now, @now) }
    }

    @now += 1
    for edit class in @classes { class.reach(@now) }
  }
}

fn Model.look_for_work(edit self) {
  for edit class in @classes { class.activate(@now, @now) }
}

fn Model.room(self) -> Int { 2520 - @classes.sum(class => class.counted(@now)) }

fn Model.fits(self, budget: Int, period: Int) -> Bool { share_of(budget, period) <= @room() }

// Gives up a class's share, and returns when that settles.
fn Model.give_up(edit self, index: Int) -> Int {
  edit class = @classes[index]
  if class.is_removed { fail Problem.unknown_reservation }
  if @running == index { fail Problem.slice_running }
  settles = class.settling_time(@now)
  class.held.push((share_of(class.budget, class.period), settles))
  class.is_active = false
  class.is_known = false
  settles
}

fn Model.resize(edit self, index: Int, budget: Int, period: Int) -> Text {
  settles = @give_up(index)
  if budget > period { fail Problem.invalid_budget }

  is_settled = settles == @now
  @classes[index] = Class {
    ..@classes[index],
    budget,
    period,
    credit: budget,
    deadline: settles + period,
    balance: if is_settled { budget } else { 0 },
    period_end: if is_settled { settles + period } else { settles },
    tokens: List.filled(budget, settles),
    ran: [],
    resize_settles: settles,
  }

  if @room() < 0 { fail Problem.over_capacity }
  "settles at {settles}"
}

fn Model.remove(edit self, index: Int) -> Text {
  settles = @give_up(index)
  edit class = @classes[index]
  class.is_removed = true
  jobs = class.jobs.map(((job, _)) => job)
  class.jobs.clear()
  "settles at {settles} with {jobs}"
}

// What its share comes to between two times.
fn Class.supply(self, from: Int, to: Int) -> Int { (@budget * (to - from)).floor_div(@period) }

fn Class.lead(self, now: Int) -> Int { @supply(now, @deadline) - @credit }

// Whether, by each of their deadlines, it gives back as much as the others have fallen behind.
fn Class.makes_up_for(self, others: [Class], now: Int, is_ahead: Bool) -> Bool {
  others.all(due => {
    sooner = others.filter(other => other.deadline <= due.deadline)
    given_back = if is_ahead { min(@lead(now), @supply(now, due.deadline)) } else { 0 }
    sooner.sum(other => max(-other.lead(now), 0)) <= given_back
  })
}

// Tries out a slice of the `wanted` length, and sees whom it holds up.
fn Model.lengthened(self, index: Int, wanted: Int) -> Int {
  var trial = copy self, first_turn: Model? = none, held_up = List<Class>(), overtaking = 0
  others = @classes[..index] + @classes[index + 1..]
  for _ in 0..wanted {
    trial.look_for_work()
    deadline = trial.classes[index].deadline
    held_up = trial.classes.filter(class => class.is_active and class.deadline < deadline)
    overtaking = others.count(class => class.is_active and class.deadline < deadline)
    if first_turn is none and not held_up.is_empty() { first_turn = trial }
    trial.classes[index].spend_one(@now, @now)
    trial.pass(1)
  }

  turn = first_turn else return wanted
  started = trial.classes.count(class => class.is_active) - @classes.count(class => class.is_active)
  is_crowded = started + overtaking > 8
  if is_crowded or held_up.any(class => class.policy is :sporadic) { return turn.now - @now }

  is_ahead = turn.classes[index].lead(turn.now) >= 0
  is_safe = [turn, trial].all(end => end.classes[index].makes_up_for(held_up, end.now, is_ahead))
  if is_safe { wanted } else { turn.now - @now }
}

// The first time at which a class that isn't active can run one of the jobs that it has now.
fn Model.wakeup(self) -> Int? {
  @classes
    .filter(class => not class.is_active)
    .filter_map(class => class.first_time_with_budget(@now, (try class.jobs.first()).1))
    .min()
}

fn Model.next(edit self) -> Text {
  @look_for_work()
  for edit class in @classes {
    class.is_known = not class.is_active and not class.jobs.is_empty()
  }

  wakeup = @wakeup()
  var chosen: Int? = none
  for index, class in @classes {
    if class.is_active and (chosen is not some(best) or class.deadline < @classes[best].deadline) {
      chosen = index
    }
  }

  @running = chosen
  @asleep_until = wakeup else Int.max_value()
  if chosen is none {
    for edit class in @classes {
      class.held.clear()
      if class.policy is :constant_bandwidth {
        class.credit = class.budget
        class.deadline = @now
      }
    }
  }

  index = chosen else return if wakeup is some(time) { "wait until {time}" } else { "idle" }
  class = @classes[index]
  var length = min(class.remaining(@now), class.credit)
  if wakeup is some(time) { length = min(length, time - @now) }
  if length < class.shortest_slice {
    length = @lengthened(index, min(class.shortest_slice, class.remaining(@now)))
  }

  @asleep_until = @now + length
  "run {class.jobs[0].0} of {index} from {@now} for {length}"
}

fn Model.report(edit self, index: Int, used: Int, is_finished: Bool) {
  start = @now
  spent_from = @classes[index].spent_from(start)
  for _ in 0..used {
    @classes[index].spend_one(start, spent_from)
    @pass(1)
  }

  edit class = @classes[index]
  class.join_refills(@now)
  if used > 0 { class.ran.push((start, @now)) }
  if is_finished { _ = class.jobs.remove(0) }
  class.is_active = class.can_run(@now)
  @running = none
  is_idle = not @classes.any(other => other.can_run(@now))
  @asleep_until = if is_idle { @wakeup() else Int.max_value() } else { @now }
}

type Small = Int where 0 <= it <= 9
type Use = whole_slice | exactly(Small) | runaway
type Change = resize(Small, Small) | remove

type Step =
  | reserve(Policy, Small, Small)  // These give the budget and the period.
  | reserve_sporadic(Small, Small, Small)  // The last gives the limit on refills.
  | submit(Small, Small)  // These pick a reservation and an arrival, which may be in the past.
  | next(Small)  // This much time passes first.
  | report(Use, Bool)
  | change(Small, Change, Small)      // These pick a reservation, and how much time passes first.
  | set_shortest_slice(Small, Small)  // These pick a reservation and a length.

type Pair {
  scheduler: Scheduler<Int> = Scheduler.new(),
  model: Model = Model {},
  ids: List<ReservationId> = [],
  jobs_made: Int = 0,
  granted: Int = 0,
}

fn micros(time: MonotonicTime) -> Int { offset_of(time).micros() }

fn Pair.reserve(edit self, policy: Policy, budget: Int, period: Int, max_refills: RefillLimit?) {
  now = @model.now
  if budget > period or not @model.fits(budget, period) {
    _ = reserve_micros(edit @scheduler, budget, period, policy, max_refills, now) catch problem {
      expect problem == if budget > period { :invalid_budget } else { :over_capacity }
      return
    }

    panic("it should have been refused")
  }

  @ids.push(reserve_micros(edit @scheduler, budget, period, policy, max_refills, now))
  @model.classes.push(Class {
    policy,
    budget,
    period,
    max_refills,
    credit: budget,
    deadline: now + period,
    balance: budget,
    period_end: now + period,
    tokens: List.filled(budget, now),
  })
}

fn Pair.submit(edit self, index: Int, arrival: Int) {
  @jobs_made += 1
  if @model.classes[index].is_removed {
    expect @scheduler.submit(@ids[index], @jobs_made, at(arrival * 1us)) fails :unknown_reservation
    return
  }

  @scheduler.submit(@ids[index], @jobs_made, at(arrival * 1us))
  @model.classes[index].jobs.push((@jobs_made, arrival))
}

fn Pair.next(edit self, delay: Int) {
  @model.pass(delay)
  answer = match @scheduler.next(at(@model.now * 1us)) {
    :run(slice, job) => {
      @granted = slice.length.micros()
      index = @ids.find(slice.reservation) else panic("an unknown id")
      "run {job} of {index} from {micros(slice.start)} for {@granted}"
    }
    :wait_until(time) => "wait until {micros(time)}"
    :idle => "idle"
  }

  expect answer == @model.next()
}

fn Pair.report(edit self, index: Int, use: Use, is_finished: Bool) {
  used = match use {
    :whole_slice => @granted
    :exactly(n) => n
    :runaway => 23
  }

  job = @model.classes[index].jobs[0].0
  if is_finished { @scheduler.finish(used * 1us) } else { @scheduler.pause(used * 1us, job) }
  @model.report(index, used, is_finished)
}

// The model only keeps a change that succeeds, along with the time that passed before it.
fn Pair.change(edit self, index: Int, change: Change, delay: Int) {
  var changed = copy @model
  changed.pass(delay)
  now = at(changed.now * 1us)
  expected = {
    match change {
      :resize(a, b) => changed.resize(index, a / 2 + 1, b + 1)
      :remove => changed.remove(index)
    }
  } catch problem {
    _ = @change_scheduler(index, change, now) catch actual {
      expect actual == problem
      return
    }

    panic("it should have been refused")
  }

  expect @change_scheduler(index, change, now) == expected
  @model = changed
}

fn Pair.change_scheduler(edit self, index: Int, change: Change, now: MonotonicTime) -> Text {
  match change {
    :resize(a, b) => {
      settles = @scheduler.resize(@ids[index], (a / 2 + 1) * 1us, (b + 1) * 1us, now)
      "settles at {micros(settles)}"
    }
    :remove => {
      removal = @scheduler.remove(@ids[index], now)
      "settles at {micros(removal.settles_at)} with {removal.jobs}"
    }
  }
}

fn Pair.set_shortest_slice(edit self, index: Int, length: Int) {
  if @model.classes[index].is_removed {
    expect @scheduler.set_shortest_slice(@ids[index], length * 1us) fails :unknown_reservation
  } else if length < 0 {
    expect @scheduler.set_shortest_slice(@ids[index], length * 1us) fails :negative_time
  } else {
    @scheduler.set_shortest_slice(@ids[index], length * 1us)
    @model.classes[index].shortest_slice = length
  }
}

// Picks a reservation that hasn't been removed, or else the first, which may have been.
fn Pair.picked(self, pick: Small) -> Int {
  indexes = List
    .filled_by(@ids.size, index => index)
    .filter(index => index == 0 or not @model.classes[index].is_removed)
  indexes[pick % indexes.size]
}

fn Pair.compare_statuses(self) {
  now = @model.now
  var awake = copy @model
  counted_from = if @model.running is none { now } else { @model.asleep_until }
  for edit class in awake.classes { class.activate(now, counted_from) }
  for index, class in awake.classes {
    if class.is_removed {
      expect @scheduler.status(@ids[index]) fails :unknown_reservation
      continue
    }

    status = @scheduler.status(@ids[index])
    expect status.queued_jobs == class.jobs.size - Int(@model.running == index)
    expect status.deadline.map(micros) == if class.is_active { some(class.deadline) } else { none }

    // A constant-bandwidth reservation that isn't active shows what a job would get if it came now.
    starts_afresh = class.policy is :constant_bandwidth
      and not class.is_active
      and class.credit * class.period >= (class.deadline - now) * class.budget

    expect status.remaining.micros()
      == if starts_afresh { class.budget } else { class.remaining(now) }

    resumes_at = class.first_time_with_budget(now, now)
    expect status.resumes_at.map(micros) == if resumes_at > now { some(resumes_at) } else { none }

    pending = status.refills.flat_map(each => List.filled(each.amount.micros(), micros(each.at)))
    expect pending == class.tokens.filter(time => class.policy is :sporadic and time > now)
    if class.max_refills is some(limit) { expect status.refills.size <= limit }
  }
}

fn Pair.apply(edit self, step: Step) {
  match step {
    :reserve(policy, a, b) => @reserve(policy, a / 2 + 1, b + 1, none)
    :reserve_sporadic(a, b, c) => @reserve(:sporadic, a / 2 + 1, b + 1, c % 3 + 1)
    :submit(pick, offset) => if not @ids.is_empty() {
      @submit(@picked(pick), max(@model.now + 2 * offset - 8, 0))
    }
    :next(delay) => if @model.running is none { @next(max(delay - 5, 0)) }
    :report(use, is_finished) => if @model.running is some(index) {
      @report(index, use, is_finished)
    }
    :change(pick, change, delay) => if not @ids.is_empty() {
      @change(@picked(pick), change, if @model.running is none { max(delay - 5, 0) } else { 0 })
    }
    :set_shortest_slice(pick, length) => if not @ids.is_empty() {
      @set_shortest_slice(@picked(pick), length - 1)
    }
  }

  @compare_statuses()
}

test "the scheduler agrees with the model" (steps: List<Step>) {
  var pair = Pair {}
  for step in steps { pair.apply(step) }
}

fn random_step(edit rng: random.Rng, has_limits: Bool) -> Step {
  (a, b) = (rng.below(10), rng.below(10))
  match rng.below(20) {
    0 if has_limits => :reserve_sporadic(a, max(b, 5), rng.below(10))
    0..=1 => :reserve(Policy.all[rng.below(3)], a / 2, max(b, 5))
    2..=5 => :submit(a, b)
    6..=12 => :next(a)
    13 => :report(if a == 0 { :runaway } else { :exactly(b) }, b < 5)
    14 => :report(:exactly(b / 4), a < 5)
    else => :report(:whole_slice, a < 6)
  }
}

// Generated lists are short, so few of them get as far as several busy reservations.
test "the scheduler agrees with the model over long runs" {
  for seed in 0..200 {
    var pair = Pair {}, rng = random.new(u64(seed))
    for _ in 0..500 { pair.apply(random_step(edit rng, has_limits: seed >= 100)) }
  }
}

test "the scheduler agrees with the model while reservations are resized and removed" {
  for seed in 0..200 {
    var pair = Pair {}, rng = random.new(u64(seed))
    for _ in 0..500 {
      pair.apply(random_step(edit rng, has_limits: true))
      while rng.below(3 + seed % 10) == 0 {
        resize = Change.resize(rng.below(10), rng.below(10))
        change: Change = if rng.below(8) == 0 { :remove } else { resize }
        pair.apply(:change(rng.below(10), change, rng.below(10)))
      }
    }
  }
}

test "the scheduler agrees with the model while slices are lengthened" {
  for seed in 0..300 {
    var pair = Pair {}, rng = random.new(u64(seed))

    // Few random budgets are large enough to have their slices cut short.
    pair.reserve(Policy.all[seed % 3], 3 + rng.below(3), 10, none)
    for _ in 0..400 {
      pair.apply(random_step(edit rng, has_limits: seed % 2 == 0))
      (a, b) = (rng.below(10), rng.below(10))
      match rng.below(200) {
        0 => pair.apply(:change(a, :remove, b))
        1..=5 => pair.apply(:change(a, :resize(rng.below(10), rng.below(10)), b))
        6..=25 => pair.apply(:set_shortest_slice(a, b))
        else => {}
      }
    }
  }
}

test "the scheduler agrees with the model while slices are lengthened in a crowd" {
  for seed in 0..60 {
    var pair = Pair {}, rng = random.new(u64(seed))
    pair.reserve(Policy.all[seed % 3], 30, 60, none)
    pair.set_shortest_slice(0, 5 + rng.below(26))
    for _ in 0..14 {
      policy: Policy = if rng.below(12) == 0 { :sporadic } else { :constant_bandwidth }
      pair.reserve(policy, 1, [30, 45, 63, 120][rng.below(4)], none)
    }

    for _ in 0..150 {
      for index, class in copy pair.model.classes {
        if class.jobs.is_empty() { pair.submit(index, pair.model.now + rng.below(50)) }
      }

      pair.apply(:next(0))
      if pair.model.running is none { pair.next(1) }
      pair.apply(:report(:whole_slice, pair.model.running != 0))
    }
  }
}

// Few random runs have a sporadic overrun that's followed at once by another slice, or by one just
// a microsecond later.
test "a sporadic reservation agrees with the model in every run of three short slices" {
  (budget, period) = each((2, 2), (2, 3), (3, 4), (2, 5))
  max_refills: RefillLimit? = each(none, 1, 2)
  for gaps in 0..4 * 4 {
    for lengths in 0..5 * 5 * 5 {
      var pair = Pair {}
      pair.reserve(:sporadic, budget, period, max_refills)
      pair.submit(0, 0)
      for i, gap in [0, gaps / 4, gaps % 4] {
        pair.next(gap)
        while pair.model.running is none { pair.next(1) }
        pair.apply(:report(:exactly(lengths / 5.pow(i) % 5), false))
      }
    }
  }
}
