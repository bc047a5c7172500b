// What one reservation takes up of the capacity. A rate that it has given up may already have been
// spent, so that's held until the change settles.

import ./rate { Rate, is_at_most }

pub data Hold { rate: Rate, until: MonotonicTime }

pub type Share {
  pub readonly present: Rate?,  // None once the reservation has been removed.
  pub readonly holds: Deque<Hold> = Deque(),
  pub readonly settles_at: MonotonicTime = MonotonicTime.distant_past(),  // For its last change.
}
  claim every hold in @holds { hold.until <= @settles_at }

  // Only holds that can come to count are kept: each is smaller than those before, and lasts
  // longer.
  claim steps_down(@holds.items())

pub fn Share.new(rate: Rate) -> Share { Share { present: rate } }

// The largest of its present rate and those that haven't been released.
pub fn Share.counted(self) -> Rate? {
  claim is_at_most(@present, result)
  claim every hold in @holds { is_at_most(hold.rate, result) }

  larger(@present, @holds.first()?.rate)
}

// The largest of its present rate and those that are still held at `now`.
pub fn Share.counted_at(self, now: MonotonicTime) -> Rate? {
  claim result == @present or any hold in @holds { now < hold.until and result == hold.rate }
  claim is_at_most(@present, result)
  claim every hold in @holds {
    if now < hold.until { is_at_most(hold.rate, result) }
  }

  larger(@present, @holds.get(@count_due(now))?.rate)
}

pub fn Share.is_freed(self) -> Bool {
  claim result == (@counted() is none)

  @present is none and @holds.is_empty()
}

// Gives up the present rate, which stays held if the change settles after `now`.
pub fn Share.change(edit self, rate: Rate?, settles_at: MonotonicTime, now: MonotonicTime) {
  require settles_at >= @settles_at

  claim @is_changed_from(old self, rate, settles_at, now)
  claim @counted() == rate or is_at_most(@counted(), (old self).counted())

  if @present is some(given_up) and settles_at > now {
    add_hold(edit @holds, Hold { rate: given_up, until: settles_at })
  }

  @present = rate
  @settles_at = settles_at
}

// Forgets the holds that are over by `now`.
pub fn Share.release(edit self, now: MonotonicTime) {
  claim @present == old @present and @settles_at == old @settles_at
  claim @holds.items() == (old @holds).items()[(old self).count_due(now)..]
  claim @counted() == (old self).counted_at(now)
  claim if (old self).count_due(now) == 0 { identical(self, old self) }

  for done in 0..@count_due(now) {
    invariant @holds.items() == (old @holds).items()[done..]

    @holds.pop_front()
  }
}

fn Share.count_due(self, now: MonotonicTime) -> Size {
  claim result <= @holds.size
  claim every index in 0..@holds.size { (@holds[index].until <= now) == (index < result) }

  var due = 0
  while due < @holds.size and @holds[due].until <= now { due += 1 }
  due
}

// Adds a hold that ends no sooner than the others, in place of those that are no larger.
fn add_hold(edit holds: Deque<Hold>, added: Hold) {
  proved require steps_down(holds.items()), every hold in holds { hold.until <= added.until }

  claim steps_down(holds.items()) and covers(holds.items(), added)
  claim every hold in old holds { covers(holds.items(), hold) }
  claim every hold in holds { hold == added or (old holds).items().has(hold) }

  spec before = holds.items()
  while holds.last() is some(last) and is_at_most(last.rate, added.rate) {
    invariant holds.size <= before.size and holds.items() == before[..holds.size]
    invariant every i in holds.size..before.size { is_at_most(before[i].rate, added.rate) }

    holds.pop_back()
  }

  prove every i in 0..holds.size { not is_at_most(before[i].rate, added.rate) }

  if holds.last()?.until != added.until { holds.push_back(added) }

  // The last hold covers the one that was added, and so all those that were dropped.
  spec newest = holds[holds.size - 1]
  prove newest.until == added.until and is_at_most(added.rate, newest.rate)
}

fn larger(a: Rate?, b: Rate?) -> Rate? {
  if is_at_most(b, a) { a } else { b }
}

// Whether the rate that it gave up is held too. Nothing is freed early, and nothing else is held.
pub spec fn Share.is_changed_from(
  self,
  before: Share,
  rate: Rate?,
  settles_at: MonotonicTime,
  now: MonotonicTime,
) -> Bool {
  @present == rate
    and @settles_at == settles_at
    and every hold in before.holds { covers(@holds.items(), hold) }
    and (settles_at <= now
      or before.present is not some(given_up)
      or covers(@holds.items(), Hold { rate: given_up, until: settles_at }))
    and every hold in @holds {
      before.holds.items().has(hold)
        or (hold.rate == before.present and hold.until == settles_at and settles_at > now)
    }
}

pub spec fn Share.released_at(self, now: MonotonicTime) -> Share {
  var share = copy self
  share.release(now)
  share
}

// Whether at least as much is held for at least as long.
spec fn covers(holds: [Hold], wanted: Hold) -> Bool {
  any hold in holds {
    is_at_most(wanted.rate, hold.rate) and wanted.until <= hold.until
  }
}

spec fn steps_down(holds: [Hold]) -> Bool {
  every j in 0..holds.size {
    every i in 0..j {
      holds[i].until < holds[j].until and not is_at_most(holds[i].rate, holds[j].rate)
    }
  }
}
