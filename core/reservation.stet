// One class of work: its queue of jobs, its budget and its deadline.

import ./pace { Pace }
import ./rate { Rate }

// A reservation is idle if it has no job, and waiting until a time if its first job can't run yet.
pub type State = idle | waiting(MonotonicTime) | ready | running

type Queued<Job: Owned> { job: Job, arrival: MonotonicTime }

// The job that's running isn't in the queue, since the caller has it.
pub type Reservation<Job: Owned> {
  pub readonly state: State,
  pub readonly pace: Pace,
  queue: Deque<Queued<Job>>,
}

pub fn Reservation.new(rate: Rate, now: MonotonicTime) -> Reservation<Job> {
  Reservation { state: :idle, pace: Pace.new(rate, now), queue: Deque() }
}

pub fn Reservation.enqueue(edit self, take job: Job, arrival: MonotonicTime) {
  @queue.push_back(Queued { job, arrival })
  if @state is :idle { @state = :waiting(arrival) }
}

// Ends a wait. The deadline counts from when the wait was over, however late that was noticed.
pub fn Reservation.wake(edit self) {
  :waiting(until) = @state else panic("only a waiting reservation is woken")
  @pace.wake(until)
  @state = :ready
}

// Returns the first job, and the longest that it may run.
pub fn Reservation.start(edit self) -> (Job, Duration) {
  first = @queue.pop_front() else panic("a ready reservation has a job")
  @state = :running
  (take first.job, @pace.credit)
}

// Charges a slice that ended at `end`. A job that's unfinished goes back to the front of the queue.
pub fn Reservation.stop(edit self, used: Duration, end: MonotonicTime, take unfinished: Job?) {
  require used >= 0s

  @pace.charge(used)
  if take unfinished is some(job) { @queue.push_front(Queued { job, arrival: end }) }
  @state = match @queue.first() {
    none => :idle
    some(first) => if first.arrival <= end { :ready } else { :waiting(first.arrival) }
  }
}
