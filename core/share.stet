// What one reservation takes up of the capacity. A rate that it has given up may already have been
// spent, so that's held until the change settles.

import ./rate { Rate, is_at_most }

pub data Hold { rate: Rate, until: MonotonicTime }

pub type Share {
  pub readonly present: Rate?,  // None once the reservation has been removed.
  pub readonly holds: Deque<Hold> = Deque(),
  pub readonly settles_at: MonotonicTime = MonotonicTime.distant_past(),  // For its last change.
}
  claim every hold in @holds { hold.until <= @settles_at }

  // Only holds that can come to count are kept: each is smaller than those before, and lasts
  // longer.
  claim every j in 0..@holds.size {
    every i in 0..j {
      @holds[i].until < @holds[j].until and not is_at_most(@holds[i].rate, @holds[j].rate)
    }
  }

pub fn Share.new(rate: Rate) -> Share { Share { present: rate } }

// The largest of its present rate and those that haven't been released.
pub fn Share.counted(self) -> Rate? { larger(@present, @holds.first()?.rate) }

// The largest of its present rate and those that are still held at `now`.
pub fn Share.counted_at(self, now: MonotonicTime) -> Rate? {
  larger(@present, @holds.get(@count_due(now))?.rate)
}

pub fn Share.is_freed(self) -> Bool { @present is none and @holds.is_empty() }

// Gives up the present rate, which stays held if the change settles after `now`.
pub fn Share.change(edit self, rate: Rate?, settles_at: MonotonicTime, now: MonotonicTime) {
  require settles_at >= @settles_at

  if @present is some(given_up) and settles_at > now {
    while @holds.last() is some(last) and is_at_most(last.rate, given_up) { @holds.pop_back() }
    if @holds.last()?.until != settles_at {
      @holds.push_back(Hold { rate: given_up, until: settles_at })
    }
  }

  @present = rate
  @settles_at = settles_at
}

// Forgets the holds that are over by `now`.
pub fn Share.release(edit self, now: MonotonicTime) {
  for _ in 0..@count_due(now) { @holds.pop_front() }
}

fn Share.count_due(self, now: MonotonicTime) -> Size {
  var due = 0
  while due < @holds.size and @holds[due].until <= now { due += 1 }
  due
}

fn larger(a: Rate?, b: Rate?) -> Rate? {
  if is_at_most(b, a) { a } else { b }
}
