// One class of work: its queue of jobs, its budget and its deadline.

import ./account { Account, Policy }
import ./pace { Pace }
import ./rate { Rate }

// A reservation is idle if it has no job, and waiting until a time if its first job can't run yet.
pub type State = idle | waiting(MonotonicTime) | ready | running

type Queued<Job: Owned> { job: Job, arrival: MonotonicTime }

// The job that's running isn't in the queue, since the caller has it.
pub type Reservation<Job: Owned> {
  pub readonly state: State,
  pub readonly pace: Pace,
  pub readonly account: Account,
  queue: Deque<Queued<Job>>,
}

pub fn Reservation.new(rate: Rate, policy: Policy, now: MonotonicTime) -> Reservation<Job> {
  account = Account.new(rate, policy, now)
  Reservation { state: :idle, pace: Pace.new(rate, now), account, queue: Deque() }
}

pub fn Reservation.enqueue(edit self, take job: Job, arrival: MonotonicTime) {
  @queue.push_back(Queued { job, arrival })
  if @state is :idle { @state = :waiting(@earliest_start(arrival)) }
}

// Ends a wait. The deadline counts from when the wait was over, however late that was noticed.
pub fn Reservation.wake(edit self) {
  :waiting(until) = @state else panic("only a waiting reservation is woken")
  @account.advance(until)
  @pace.wake(until)
  @state = :ready
}

// Returns the first job, and the longest that it may run.
pub fn Reservation.start(edit self, now: MonotonicTime) -> (Job, Duration) {
  first = @queue.pop_front() else panic("a ready reservation has a job")
  @account.advance(now)
  @state = :running

  // The deadline moves when the credit runs out, and it may then be another reservation's turn.
  (take first.job, min(@remaining(), @pace.credit))
}

// Charges a slice. A job that's unfinished goes back to the front of the queue.
pub fn Reservation.stop(edit self, start: MonotonicTime, used: Duration, take unfinished: Job?) {
  require used >= 0s

  end = start + used
  @pace.charge(used)
  @account.charge(used)
  @account.advance(end)
  if take unfinished is some(job) { @queue.push_front(Queued { job, arrival: end }) }
  @state = if @queue.first() is some(first) {
    time = @earliest_start(first.arrival)
    if time <= end { :ready } else { :waiting(time) }
  } else {
    :idle
  }
}

fn Reservation.remaining(self) -> Duration { @account.remaining(@pace) }

// The time from which a job has both arrived and has budget.
fn Reservation.earliest_start(self, arrival: MonotonicTime) -> MonotonicTime {
  if @account.resumes_at() is some(time) { max(arrival, time) } else { arrival }
}
