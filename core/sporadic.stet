// The sporadic policy: the time that a slice used comes back one period after the slice began.

part proofs/sporadic

import ./rate { Rate }

pub data Refill { at: MonotonicTime, amount: Duration } where amount > 0s

pub type RefillLimit = Int where it >= 1

// Slices with no gap between them make up a streak, whose time comes back as one refill. Otherwise
// each cut would split the budget for good. That's safe, since the later part can't be spent again
// until the earlier part has been.
pub type Sporadic {
  pub readonly rate: Rate,
  pub readonly max_refills: RefillLimit?,
  pub readonly remaining: Duration,
  pub readonly refills: Deque<Refill>,
  pub readonly now: MonotonicTime,
  pub readonly streak_start: MonotonicTime,
  pub readonly streak_end: MonotonicTime,
}
  // Budget is never made or lost, even by an overrun.
  claim @remaining >= 0s and @remaining.micros() + total(@refills.items()) == @rate.budget.micros()

  // The first refill is the earliest, and none is overdue.
  claim is_in_order(@refills.items())
  claim every refill in @refills {
    @now < refill.at or refill.at == MonotonicTime.distant_future()
  }

  // No refill is more than a period after the first of the budget is available.
  claim is_within_period(@refills.items(), @rate.period)
  claim if @remaining > 0s {
    every refill in @refills { refill.at <= @now + @rate.period }
  }
  claim @streak_start <= @now
  claim every method { @max_refills == old @max_refills }
  claim every method except [charge] {
    @streak_start == old @streak_start and @streak_end == old @streak_end
  }

pub fn Sporadic.new(rate: Rate, max_refills: RefillLimit?, now: MonotonicTime) -> Sporadic {
  Sporadic {
    rate,
    max_refills,
    remaining: rate.budget,
    refills: Deque(),
    now,
    streak_start: now,
    streak_end: now,
  }
}

// Returns a budget that's empty until `start`, and as good as new then.
pub fn Sporadic.starting_at(
  rate: Rate,
  max_refills: RefillLimit?,
  start: MonotonicTime,
  now: MonotonicTime,
) -> Sporadic {
  whole = Sporadic.new(rate, max_refills, now)
  if start <= now { return whole }
  Sporadic {
    ..whole,
    remaining: 0s,
    refills: Deque.of([Refill { at: start, amount: rate.budget }]),
  }
}

// If there's no budget, returns the time of the first refill.
pub fn Sporadic.resumes_at(self) -> MonotonicTime? {
  claim every time: MonotonicTime {
    (@remaining_at(time) > 0) == (result is not some(resumes) or resumes <= time)
  }

  if @remaining > 0s { none } else { @refills[0].at }
}

// The first time, from `now` on, at which it has its whole budget.
pub fn Sporadic.whole_at(self, now: MonotonicTime) -> MonotonicTime {
  claim result >= now
  claim every time: MonotonicTime {
    if now <= time < MonotonicTime.distant_future() {
      (@remaining_at(time) == @rate.budget.micros()) == (time >= result)
    }
  }

  if @refills.last() is some(last) { max(now, last.at) } else { now }
}

// Takes in the refills that are due by `now`.
pub fn Sporadic.advance(edit self, now: MonotonicTime) {
  claim @rate == old @rate and @remaining >= old @remaining

  // Budget is back exactly when `resumes_at` said that it would be.
  claim if (old self).resumes_at() is some(time) { (@remaining > 0s) == (@now >= time) }
  claim @now == max(old @now, now) and (@refills.size == 0 or @refills[0].at > @now)

  // Nothing about the future changes.
  claim @remaining.micros() == @remaining_at(@now)
  claim every time: MonotonicTime {
    if time >= @now { @remaining_at(time) == (old self).remaining_at(time) }
  }

  @now = max(@now, now)
  while @refills.first() is some(refill) and refill.at <= @now {
    invariant every time: MonotonicTime {
      if time >= @now {
        @remaining.micros() + due_by(@refills.items(), time) == (old self).remaining_at(time)
      }
    }

    @remaining += refill.amount
    @refills.pop_front()
  }
}

// Charges a slice that begins now.
pub fn Sporadic.charge(edit self, used: Duration) {
  require used >= 0s

  claim @rate == old @rate and @remaining == max(old @remaining - used, 0s)
  claim @now == old @now
  claim if @now < MonotonicTime.distant_future() { @has_paid(old self, used, may_be_joined: false) }

  @streak_start = @spent_from()
  @streak_end = @now + used
  spent = min(used, @remaining)
  if spent > 0s {
    @remaining -= spent
    add_refill(edit @refills, Refill { at: @streak_start + @rate.period, amount: spent })
  }

  if used > spent { @borrow(used - spent) }
}

// Joins the closest refills until they're within the limit. Call this once a slice has been charged
// and its end reached, or a refill that's due by then could be put off.
pub fn Sporadic.limit_refills(edit self) {
  claim @rate == old @rate and @remaining == old @remaining and @now == old @now
  claim if @max_refills is some(limit) and old @refills.size > limit {
    @refills.size == limit
  } else {
    identical(self, old self)
  }

  claim is_joined_from(@refills.items(), old @refills.items())

  limit = @max_refills else return
  while @refills.size > limit {
    decreases @refills.size

    @join_closest()
  }
}

// Puts off the earlier of the two closest refills until the later one.
fn Sporadic.join_closest(edit self) {
  require @refills.size >= 2

  claim @rate == old @rate and @remaining == old @remaining and @now == old @now
  claim @refills.size == old @refills.size - 1
  claim is_joined_from(@refills.items(), old @refills.items())

  spec before = @refills.items()
  index = closest_pair(@refills)
  earlier = @refills.remove(index)
  spec rest = @refills.items()
  prove total(rest) == total(before) - earlier.amount.micros()
  prove rest[index].amount.micros() + earlier.amount.micros() <= @rate.budget.micros()

  @refills[index].amount += earlier.amount
  prove total(@refills.items()) == total(rest) + earlier.amount.micros()
  prove every time: MonotonicTime {
    due_by(@refills.items(), time)
      == due_by(rest, time) + if rest[index].at <= time { earlier.amount.micros() } else { 0 }
  }

  // No refill that's left comes while the amount is put off.
  prove every i, refill in @refills.items() {
    refill.at == before[if i < index { i } else { i + 1 }].at
  }

  prove every i in 0..index { before[i].at < earlier.at }
}

// The start of the streak that a slice would be in if it began now. A streak is over once its
// refill has come.
fn Sporadic.spent_from(self) -> MonotonicTime {
  if @now == @streak_end and @now < @streak_start + @rate.period { @streak_start } else { @now }
}

// Pays for an overrun by spending the earliest refills in advance. Each then comes a period later.
fn Sporadic.borrow(edit self, overrun: Duration) {
  require overrun > 0s, @remaining == 0s

  claim @rate == old @rate and @remaining == 0s and @now == old @now
  claim every time: MonotonicTime {
    if time < MonotonicTime.distant_future() {
      spec earlier = time - @rate.period * (overrun / @rate.budget)
      due_by(@refills.items(), time) == due_after_borrowing(
        due_by(old @refills.items(), earlier),
        due_by(old @refills.items(), earlier - @rate.period),
        (overrun % @rate.budget).micros(),
      )
    }
  }

  // The refills hold the whole budget, so each budget's worth of overrun moves all of them.
  rounds = overrun / @rate.budget
  if rounds > 0 { put_off(edit @refills, @rate.period * rounds) }

  spec before = @refills.items()
  prove every time: MonotonicTime {
    if time < MonotonicTime.distant_future() {
      due_by(before, time) == due_by(old @refills.items(), time - @rate.period * rounds)
    }
  } by {
    due_after_delay(old @refills.items(), before, @rate.period * rounds, time)
  }

  var owed = overrun % @rate.budget
  while owed > 0s {
    invariant 0s <= owed <= overrun % @rate.budget
    invariant every time: MonotonicTime {
      if time < MonotonicTime.distant_future() {
        due_by(@refills.items(), time) == due_after_borrowing(
          due_by(before, time),
          due_by(before, time - @rate.period),
          (overrun % @rate.budget - owed).micros(),
        )
      }
    }

    invariant total(@refills.items()) == @rate.budget.micros()
    invariant is_in_order(@refills.items()) and is_within_period(@refills.items(), @rate.period)
    invariant every refill in @refills {
      @now < refill.at or refill.at == MonotonicTime.distant_future()
    }

    spec pending = @refills.items()
    spec paid = (overrun % @rate.budget - owed).micros()
    first = @refills.pop_front() else panic("an exhausted budget has a refill")
    borrowed = min(owed, first.amount)
    if borrowed < first.amount {
      @refills.push_front(Refill { at: first.at, amount: first.amount - borrowed })
    }

    add_refill(edit @refills, Refill { at: first.at + @rate.period, amount: borrowed })
    prove every time: MonotonicTime {
      if time < MonotonicTime.distant_future() {
        due_by(@refills.items(), time)
          == due_by(pending, time)
            - (if first.at <= time { borrowed.micros() } else { 0 })
            + (if first.at <= time - @rate.period { borrowed.micros() } else { 0 })
      }
    }

    prove every time: MonotonicTime {
      if time < MonotonicTime.distant_future() {
        due_by(@refills.items(), time) == due_after_borrowing(
          due_by(before, time),
          due_by(before, time - @rate.period),
          paid + borrowed.micros(),
        )
      }
    } by {
      first_is_due_first(pending, time)
      first_is_due_first(pending, time - @rate.period)
      all_due_within_period(before, @rate.period, time)
      all_due_within_period(before, @rate.period, time - @rate.period)
    }

    owed -= borrowed
  }
}

fn put_off(edit refills: Deque<Refill>, delay: Duration) {
  claim refills.size == old refills.size and total(refills.items()) == total(old refills.items())
  claim every i, was in old refills.items() {
    refills[i].at == was.at + delay and refills[i].amount == was.amount
  }

  for done in 0..refills.size {
    invariant every i, was in old refills.items() {
      refills[i].at == (if i < done { was.at + delay } else { was.at })
        and refills[i].amount == was.amount
    }

    refills[done].at += delay
  }
}

// A new refill is the latest, unless its streak has had an overrun, which put off earlier ones.
fn add_refill(edit refills: Deque<Refill>, refill: Refill) {
  claim if total(old refills.items()) + refill.amount.micros() <= 1 << 60 {
    total(refills.items()) == total(old refills.items()) + refill.amount.micros()
      and every time: MonotonicTime {
        due_by(refills.items(), time)
          == due_by(old refills.items(), time)
            + if refill.at <= time { refill.amount.micros() } else { 0 }
      }
  }

  claim if is_in_order(old refills.items()) { is_in_order(refills.items()) }
  claim every each in refills {
    each.at == refill.at or any was in old refills { was.at == each.at }
  }

  var place = refills.size
  while place > 0 and refills[place - 1].at > refill.at { place -= 1 }

  if place > 0 and refills[place - 1].at == refill.at {
    refills[place - 1].amount += refill.amount
  } else {
    refills.insert(place, refill)
  }
}

// Returns the index of the first of the two refills that are closest in time.
fn closest_pair(refills: Deque<Refill>) -> Size {
  require refills.size >= 2

  claim result + 1 < refills.size
  claim every index in 0..refills.size - 1 {
    gap_after(refills, result) <= gap_after(refills, index)
  }

  // A tie goes to the earliest pair.
  claim every index in 0..result { gap_after(refills, result) < gap_after(refills, index) }

  var closest = 0
  for index in 1..refills.size - 1 {
    if gap_after(refills, index) < gap_after(refills, closest) { closest = index }
  }

  closest
}

fn gap_after(refills: Deque<Refill>, index: Size) -> Duration {
  require index + 1 < refills.size

  refills[index + 1].at - refills[index].at
}

// The microseconds of budget that it will have at a time, if it spends none before then.
pub spec fn Sporadic.remaining_at(self, time: MonotonicTime) -> Int {
  @remaining.micros() + due_by(@refills.items(), time)
}

// Whether a slice has been charged in full, as seen in the budget at every time from now on. What
// it had comes back a period after its streak began. An overrun then puts off the whole budget by a
// period for each budget in it, and the earliest part by one more for the rest. If refills
// `may_be_joined`, there can be less than that, but not now or when one of them comes.
pub spec fn Sporadic.has_paid(self, before: Sporadic, used: Duration, may_be_joined: Bool) -> Bool {
  Rate { budget, period } = before.rate
  is_in_streak = before.now == before.streak_end and before.now - before.streak_start < period
  spent = min(used, before.remaining)
  overrun = used - spent
  @streak_start == (if is_in_streak { before.streak_start } else { before.now })
    and @streak_end == before.now + used
    and every time: MonotonicTime {
      if @now <= time < MonotonicTime.distant_future() {
        earlier = time - period * (overrun / budget)
        unjoined = (before.remaining - spent).micros() + due_after_borrowing(
          before.due_with(spent, @streak_start + period, earlier),
          before.due_with(spent, @streak_start + period, earlier - period),
          (overrun % budget).micros(),
        )

        if may_be_joined and time > @now and not has_refill_at(@refills.items(), time) {
          @remaining_at(time) <= unjoined
        } else {
          @remaining_at(time) == unjoined
        }
      }
    }
}

// What's due by a time, with one more refill.
spec fn Sporadic.due_with(self, amount: Duration, at: MonotonicTime, time: MonotonicTime) -> Int {
  due_by(@refills.items(), time) + if at <= time { amount.micros() } else { 0 }
}

// What's due by some time, once the earliest `borrowed` microseconds have been put off by a period.
spec fn due_after_borrowing(was_due: Int, was_due_a_period_before: Int, borrowed: Int) -> Int {
  max(was_due - borrowed, 0) + min(was_due_a_period_before, borrowed)
}

pub spec fn due_by(refills: [Refill], time: MonotonicTime) -> Int {
  refills.sum(refill => if refill.at <= time { refill.amount.micros() } else { 0 })
}

// In microseconds, since a sum of Durations would be clamped.
pub spec fn total(refills: [Refill]) -> Int { refills.sum(refill => refill.amount.micros()) }

// Whether no budget comes sooner than `before`, and none is put off past the next refill that's
// left.
spec fn is_joined_from(refills: [Refill], before: [Refill]) -> Bool {
  every time: MonotonicTime {
    if has_refill_at(refills, time) {
      has_refill_at(before, time) and due_by(refills, time) == due_by(before, time)
    } else {
      due_by(refills, time) <= due_by(before, time)
    }
  }
}

spec fn has_refill_at(refills: [Refill], time: MonotonicTime) -> Bool {
  any refill in refills { refill.at == time }
}

pub spec fn is_in_order(refills: [Refill]) -> Bool {
  every j in 0..refills.size {
    every i in 0..j { refills[i].at <= refills[j].at }
  }
}

spec fn is_within_period(refills: [Refill], period: Duration) -> Bool {
  every a in refills {
    every b in refills { b.at <= a.at + period }
  }
}
