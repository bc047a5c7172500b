// One class of work: its queue of jobs, its budget and its deadline.

import ./account { Account, Policy }
import ./pace { Pace }
import ./rate { Rate }
import ./sporadic { Refill, RefillLimit, due_by }

// A reservation is idle if it has no job, and waiting until a time if its first job can't run yet.
pub type State = idle | waiting(MonotonicTime) | ready | running

pub data Status {
  remaining: Duration,
  resumes_at: MonotonicTime?,  // When there will be budget again, or none if there is some.
  refills: List<Refill>,       // A sporadic reservation's pending refills, earliest first.
  deadline: MonotonicTime?,    // None unless a job is running, or is ready to.
  queued_jobs: Size,           // This doesn't count a job that's running.
}

pub data Queued<Job: Owned> { job: Job, arrival: MonotonicTime }

// The job that's running isn't in the queue, since the caller has it.
pub type Reservation<Job: Owned> {
  pub readonly state: State,
  pub readonly pace: Pace,
  pub readonly account: Account,
  pub readonly queue: Deque<Queued<Job>>,
  pub readonly shortest_slice: Duration = 0s,

  // Whether it was already waiting when a slice was to be lengthened past the end of that wait. Its
  // first job then isn't a new one, so that slice doesn't put off its deadline.
  pub readonly is_expected: Bool = false,
}
  claim @state is :running or (@state is :idle) == (@queue.size == 0)
  claim if @state is :ready | :running { @account.resumes_at() is none }
  claim if @state is :waiting(until) and @account.resumes_at() is some(time) { time <= until }

  // A wait is no shorter and no longer than the first job needs.
  claim if @state is :waiting(until) {
    @queue.first() is some(first) and until == @account.earliest_start(first.arrival)
  }

  claim @account.has_rate(@pace.rate)
  claim @account.is_within_refill_limit()
  claim every method { @account.max_refills() == (old @account).max_refills() }
  claim every method { @account.policy() == (old @account).policy() }
  claim every method except [restart] { @pace.rate == old @pace.rate }
  claim every method except [set_shortest_slice] { @shortest_slice == old @shortest_slice }
  claim if @is_expected { @state is :waiting(_) }

pub fn Reservation.new(
  rate: Rate,
  policy: Policy,
  max_refills: RefillLimit?,
  now: MonotonicTime,
) -> Reservation<Job> {
  account = Account.new(rate, policy, max_refills, now)
  Reservation { state: :idle, pace: Pace.new(rate, now), account, queue: Deque() }
}

pub fn Reservation.enqueue(edit self, take job: Job, arrival: MonotonicTime) {
  @queue.push_back(Queued { job, arrival })
  if @state is :idle { @state = :waiting(@account.earliest_start(arrival)) }
}

pub fn Reservation.set_shortest_slice(edit self, length: Duration) { @shortest_slice = length }

pub fn Reservation.set_expected(edit self) {
  require @state is :waiting(_)

  @is_expected = true
}

// A deadline counts from when the wait was over, however late that was noticed. Unless the job was
// expected, that's no sooner than `new_jobs_from`, when the scheduler's last wait or slice ended.
fn Reservation.counts_from(
  self,
  until: MonotonicTime,
  new_jobs_from: MonotonicTime,
) -> MonotonicTime {
  if @is_expected { until } else { max(until, new_jobs_from) }
}

// Ends a wait.
pub fn Reservation.wake(edit self, new_jobs_from: MonotonicTime) {
  require @state is :waiting(until) and until < MonotonicTime.distant_future()

  claim @state is :ready
  claim every now: MonotonicTime {
    if (old self).is_no_later_than(now) and (old self).can_run(now) and new_jobs_from <= now {
      @is_no_later_than(now) and @is_woken_from(old self, now, new_jobs_from)
    }
  }

  :waiting(until) = @state else panic("only a waiting reservation is woken")
  @pace.wake(@counts_from(until, new_jobs_from))
  @account.advance(until)
  @is_expected = false
  @state = :ready
}

// Returns the first job, and the longest that it may run.
pub fn Reservation.start(edit self, now: MonotonicTime) -> (Job, Duration) {
  require @state is :ready

  claim @state is :running and @pace == old @pace
  claim @has_handed_over(old self, result.0)
  claim 0s < result.1 <= @account.remaining(@pace)
  claim if (old self).is_no_later_than(now) and now < MonotonicTime.distant_future() {
    result.1.micros() == min((old @account).balance_at(@pace, now), @pace.credit.micros())
  }

  claim if (old self).is_no_later_than(now) {
    @account.is_at(now)
      and every new_jobs_from: MonotonicTime { @has_future_of(old self, now, new_jobs_from) }
  }

  first = @queue.pop_front() else panic("a ready reservation has a job")
  @account.advance(now)
  @state = :running

  // The deadline moves when the credit runs out, and it may then be another reservation's turn.
  (take first.job, min(@account.remaining(@pace), @pace.credit))
}

// Charges a slice. A job that's unfinished goes back to the front of the queue.
pub fn Reservation.stop(edit self, start: MonotonicTime, used: Duration, take unfinished: Job?) {
  require @state is :running, used >= 0s
  require start + used < MonotonicTime.distant_future()

  claim not @is_expected
  claim @state is not :running and @pace.has_paid(old @pace, used)
  claim @pace.has_moved_by_periods(old @pace, used)
  claim identical(@account, (old @account).after_slice(used, start + used))
  claim @has_taken_back(old self, unfinished, start + used)
  claim (@state is :ready) == @has_work_at(start + used)
  claim if old @state is :running and (old @account).is_at(start) {
    @is_no_later_than(start + used) and @account.has_paid(old @account, used)
  }

  claim if old @state is :running and (old @account).is_at(start) {
    @is_held_back(old self, start, used)
  }

  end = start + used
  @pace.charge(used)
  @account.end_slice(used, end)

  // The next step needs this, and is slow to find it alone.
  prove if old @state is :running and (old @account).is_at(start) {
    @account.has_paid(old @account, used)
  }

  spec had = (old @account).remaining(old @pace)
  prove every time: MonotonicTime {
    if old @state is :running
        and (old @account).is_at(start)
        and had <= used
        and end <= time < MonotonicTime.distant_future()
        and @account is not :constant_bandwidth
        and @account.has_budget_at(time) {
      time - start > @pace.rate.period * ((used - had) / @pace.rate.budget)
    }
  } by {
    @account.is_held_back(old @account, old @pace, start, used, time)
  }

  if take unfinished is some(job) { @queue.push_front(Queued { job, arrival: end }) }
  @state = if @queue.first() is some(first) {
    time = @account.earliest_start(first.arrival)
    if time <= end { :ready } else { :waiting(time) }
  } else {
    :idle
  }
}

// The first time, from `now` on, at which it would have both its whole budget and a fresh deadline
// on waking. By then its share has paid for all that it has spent.
pub fn Reservation.settles_at(self, now: MonotonicTime) -> MonotonicTime {
  claim result >= now
  claim every time: MonotonicTime {
    if now <= time < MonotonicTime.distant_future() { @is_settled_at(time) == (time >= result) }
  }

  max(@account.whole_at(now), @pace.fresh_at(now))
}

// Starts over with a new rate, as if it were made at `start`. The first job waits to be woken, like
// one that has just been submitted.
pub fn Reservation.restart(edit self, rate: Rate, start: MonotonicTime, now: MonotonicTime) {
  require @state is not :running

  claim @state is :idle | :waiting(_) and @is_no_later_than(now) and @pace.rate == rate
  claim if now <= start { @has_started_over(old self, rate, start, now) }

  @pace = Pace.new(rate, start)
  @account.restart(rate, start, now)
  @is_expected = false
  if @queue.first() is some(first) { @state = :waiting(@account.earliest_start(first.arrival)) }
}

// Forgets what it has spent in advance, so that it starts afresh when it's next woken.
pub fn Reservation.forgive(edit self, now: MonotonicTime) { @pace = Pace.new(@pace.rate, now) }

pub fn Reservation.into_jobs(take self) -> List<Job> {
  claim identical(result, (old @queue).items().map(queued => queued.job))

  var jobs = List<Job>()
  for queued in take (take @queue).into_list() { jobs.push(take queued.job) }
  jobs
}

// A running reservation is shown as it was when its slice began, since that isn't charged yet.
pub fn Reservation.status(self, now: MonotonicTime, new_jobs_from: MonotonicTime) -> Status {
  claim if @state is not :running
      and @is_no_later_than(now)
      and now < MonotonicTime.distant_future() {
    @is_described_by(result, now, new_jobs_from)
  }

  claim result.queued_jobs == @queue.size
  claim if @state is :running and @account.is_at(now) and now < MonotonicTime.distant_future() {
    @is_described_by(result, now, new_jobs_from)
  }

  var account = copy @account, pace = copy @pace
  if @state is not :running { account.advance(now) }
  match @state {
    :idle => pace.wake(now)
    :waiting(until) =>
      pace.wake(if until <= now { @counts_from(until, new_jobs_from) } else { now })
    :ready | :running => {}
  }

  has_deadline = @state is :running or @can_run(now)
  Status {
    remaining: account.remaining(pace),
    resumes_at: account.resumes_at(),
    refills: account.pending_refills(),
    deadline: if has_deadline { pace.deadline } else { none },
    queued_jobs: @queue.size,
  }
}

pub fn Reservation.can_run(self, now: MonotonicTime) -> Bool {
  @state is :ready or (@state is :waiting(until) and until <= now)
}

// Whether it belongs in the agenda of ready reservations, under this time.
pub spec fn Reservation.is_ready_by(self, time: MonotonicTime) -> Bool {
  @state is :ready and @pace.deadline == time
}

// Whether a job has arrived by a time and has budget then, if nothing is spent before that.
pub spec fn Reservation.has_work_at(self, time: MonotonicTime) -> Bool {
  @queue.first() is some(first) and first.arrival <= time and @account.has_budget_at(time)
}

// The microseconds of budget that it will have at a time, if it spends none before then.
pub spec fn Reservation.balance_at(self, time: MonotonicTime, new_jobs_from: MonotonicTime) -> Int {
  @account.balance_at(@pace_at(time, new_jobs_from), time)
}

// The microseconds that it could run for from a time, until its budget is spent or its deadline
// moves.
pub spec fn Reservation.allowance_at(
  self,
  time: MonotonicTime,
  new_jobs_from: MonotonicTime,
) -> Int {
  min(@balance_at(time, new_jobs_from), @pace_at(time, new_jobs_from).credit.micros())
}

// The credit and deadline that it would run with at a time, if no new job could start until
// `new_jobs_from`.
pub spec fn Reservation.pace_at(self, time: MonotonicTime, new_jobs_from: MonotonicTime) -> Pace {
  match @state {
    :idle => @pace.woken_at(time)
    :waiting(until) if @is_expected => @pace.woken_at(min(until, time))
    :waiting(until) => @pace.woken_at(if until <= time { max(until, new_jobs_from) } else { time })
    :ready | :running => @pace
  }
}

// Whether its budget and deadline are what they were going to be, at every time from `now` on.
pub spec fn Reservation.has_future_of(
  self,
  before: Reservation<Job>,
  now: MonotonicTime,
  new_jobs_from: MonotonicTime,
) -> Bool {
  every time: MonotonicTime {
    if now <= time < MonotonicTime.distant_future() {
      @balance_at(time, new_jobs_from) == before.balance_at(time, new_jobs_from)
        and @pace_at(time, new_jobs_from) == before.pace_at(time, new_jobs_from)
        and @account.has_timing_of(before.account, time)
    }
  }
}

pub spec fn Reservation.is_woken_from(
  self,
  before: Reservation<Job>,
  now: MonotonicTime,
  new_jobs_from: MonotonicTime,
) -> Bool {
  before.state is :waiting(until)
    and until <= now
    and @state is :ready
    and identical(@queue, before.queue)
    and @shortest_slice == before.shortest_slice
    and @has_future_of(before, now, new_jobs_from)
}

// Whether nothing has changed, except that it may now be expected.
pub spec fn Reservation.is_same_or_expected(self, before: Reservation<Job>) -> Bool {
  identical(self, before)
    or (@is_expected
      and @shortest_slice == before.shortest_slice
      and @has_jobs_and_budget_of(before))
}

// Whether nothing has changed, except that a constant-bandwidth one may have a new pace.
pub spec fn Reservation.is_only_forgiven_from(
  self,
  before: Reservation<Job>,
  now: MonotonicTime,
) -> Bool {
  identical(self, before)
    or (before.account is :constant_bandwidth
      and identical(self, Reservation { ..before, pace: Pace.new(before.pace.rate, now) }))
}

// Whether it has the same budget and deadline, and its wait differs only before `end`.
pub spec fn Reservation.waits_like(self, other: Reservation<Job>, end: MonotonicTime) -> Bool {
  @pace == other.pace
    and identical(@account, other.account)
    and @is_expected == other.is_expected
    and (@state is not :running or identical(@queue.items(), other.queue.items()))
    and (@state == other.state
      or (@state is :waiting(ours)
        and other.state is :waiting(theirs)
        and max(ours, theirs) <= end
        and not @is_expected))
}

// Whether it has the same jobs and budget, in the same state and under the same deadline.
pub spec fn Reservation.has_jobs_and_budget_of(self, before: Reservation<Job>) -> Bool {
  @state == before.state
    and @pace == before.pace
    and identical(@account, before.account)
    and identical(@queue, before.queue)
}

// Whether it would have its whole budget and a fresh deadline on waking at a time.
pub spec fn Reservation.is_settled_at(self, time: MonotonicTime) -> Bool {
  @pace.is_fresh_at(time)
    and @account.balance_at(@pace.woken_at(time), time) == @pace.rate.budget.micros()
}

// Whether it has kept its policy and jobs, and is otherwise as if it were made at `start`. Until
// then, only a constant-bandwidth reservation has any budget.
pub spec fn Reservation.has_started_over(
  self,
  before: Reservation<Job>,
  rate: Rate,
  start: MonotonicTime,
  now: MonotonicTime,
) -> Bool {
  identical(@queue, before.queue)
    and @state is :idle | :waiting(_)
    and @account.policy() == before.account.policy()
    and @account.max_refills() == before.account.max_refills()
    and @pace.rate == rate
    and @pace.credit == rate.budget
    and @pace.deadline == start + rate.period
    and (@account is not :deferrable(budget) or budget.period_end_at(start) == start + rate.period)
    and (@account is not :sporadic(budget) or budget.streak_start == budget.streak_end)
    and every time: MonotonicTime {
      if now <= time < MonotonicTime.distant_future() and @account is not :constant_bandwidth {
        @account.balance_at(@pace, time) == if time < start { 0 } else { rate.budget.micros() }
      }
    }
}

// Whether the job was at the front of the queue, and the rest are still there in order.
pub spec fn Reservation.has_handed_over(self, before: Reservation<Job>, job: Job) -> Bool {
  before.queue.size > 0
    and identical(job, before.queue[0].job)
    and identical(@queue.items(), before.queue.items()[1..])
}

// Whether the queue is as it was, behind any unfinished job, which may go on from `end`.
pub spec fn Reservation.has_taken_back(
  self,
  before: Reservation<Job>,
  unfinished: Job?,
  end: MonotonicTime,
) -> Bool {
  if unfinished is some(job) {
    identical(@queue.items(), [Queued { job, arrival: end }] + before.queue.items())
  } else {
    identical(@queue.items(), before.queue.items())
  }
}

// A slice that spends all of a deferrable or sporadic budget leaves none for a while. That's more
// than a period from its start for each whole budget by which it went over.
pub spec fn Reservation.is_held_back(
  self,
  before: Reservation<Job>,
  start: MonotonicTime,
  used: Duration,
) -> Bool {
  Rate { budget, period } = before.pace.rate
  excess = used - before.account.remaining(before.pace)
  if before.account.policy() == :constant_bandwidth or excess < 0s { return true }
  every time: MonotonicTime {
    if start + used <= time < MonotonicTime.distant_future() and @account.has_budget_at(time) {
      time - start > period * (excess / budget)
    }
  }
}

// Whether a status gives the budget and the deadline at `now`, the very first time at which there
// will be some budget, and refills that are what will really come back.
pub spec fn Reservation.is_described_by(
  self,
  status: Status,
  now: MonotonicTime,
  new_jobs_from: MonotonicTime,
) -> Bool {
  status.remaining.micros() == max(@balance_at(now, new_jobs_from), 0)
    and (status.resumes_at is none) == (status.remaining > 0s)
    and (status.deadline is not none) == (@state is :running or @has_work_at(now))
    and (status.deadline is not some(deadline) or deadline == @pace_at(now, new_jobs_from).deadline)
    and every time: MonotonicTime {
      if now <= time < MonotonicTime.distant_future() {
        balance = @balance_at(time, new_jobs_from)
        (balance > 0) == (status.resumes_at is not some(resumes) or resumes <= time)
          and (@account is not :sporadic(_)
            or balance == status.remaining.micros() + due_by(status.refills, time))
      }
    }
}

// Whether it has been told of no time after `now`, apart from the arrivals of jobs that wait.
pub spec fn Reservation.is_no_later_than(self, now: MonotonicTime) -> Bool {
  @account.is_no_later_than(now)
    and (@state is not :ready or (@queue.first() is some(first) and first.arrival <= now))
}
