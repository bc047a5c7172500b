// Admission control: keeps every reservation's share, and decides whether a change fits.

part proofs/ledger

import ./capacity {
  Capacity, Percent, fit_within, have_same_total, move_to_end, same_change_keeps_same_total,
  smaller_rate_fits,
}
import ./rate { Rate, is_at_most }
import ./share { Share }

// The reservations' shares come first, in order. Those of removed ones follow, until they're freed.
pub type Ledger {
  pub readonly capacity: Capacity,
  pub readonly shares: List<Share> = [],
  pub readonly reserved: Size = 0,      // How many of the shares still have a reservation.
  next_release: MonotonicTime? = none,  // No hold ends before this. It saves looking at them all.
}
  claim @reserved <= @shares.size
  claim every index, share in @shares { (share.present is not none) == (index < @reserved) }

  // The capacity's total is that of the shares, and it's within the limit.
  claim @capacity.is_sum_of(counted(@shares)) and fit_within(counted(@shares), @capacity.limit)
  claim every method { @capacity.limit == old @capacity.limit }

  // Nothing is kept of a reservation that's gone and freed.
  claim every share in @shares { not share.is_freed() }
  claim every share in @shares { is_in_time_for(@next_release, share) }

pub fn Ledger.new(limit: Percent) -> Ledger { Ledger { capacity: Capacity.new(limit) } }

// Adds a reservation's share, or returns false if it doesn't fit at `now`.
pub fn Ledger.admit(edit self, rate: Rate, now: MonotonicTime) -> Bool {
  claim result == (old self).has_room_for(rate, now)
  claim if result { @has_admitted(old self, rate, now) } else { identical(self, old self) }
  claim every index in 0..old @reserved { @shares[index].present == (old @shares)[index].present }

  var capacity = @capacity_at(now)
  if not capacity.admit(rate) { return false }

  @release(now)
  @capacity = capacity
  spec kept = counted(@shares)
  @shares.insert(@reserved, Share.new(rate))
  prove counted(@shares).without(@reserved) == kept and counted(@shares)[@reserved] == rate
  proof move_to_end(counted(@shares), @reserved)
  @reserved += 1
  true
}

// Gives a reservation a new rate, or returns false if that doesn't fit at `now`.
pub fn Ledger.resize(
  edit self,
  index: Size,
  rate: Rate,
  settles_at: MonotonicTime,
  now: MonotonicTime,
) -> Bool {
  require index < @reserved, settles_at >= @shares[index].settles_at

  claim result == (old self).has_room_to_resize(index, rate, now)
  claim if result {
    @has_resized(old self, index, rate, settles_at, now)
  } else {
    identical(self, old self)
  }

  claim every other in 0..@reserved {
    other == index or @shares[other].present == (old @shares)[other].present
  }

  // What's held for it fits already, so it's enough to try the new rate in its place.
  var trial = @capacity_at(now)
  trial.replace(@shares[index].counted_at(now), rate)
  spec rates = counted_at(@shares, now)
  prove trial.is_sum_of(rates.with_item_at(index, rate))
  prove if is_at_most(rate, rates[index]) {
    fit_within(rates.with_item_at(index, rate), @capacity.limit)
  } by {
    smaller_rate_fits(rates, index, rate, @capacity.limit)
  }

  if not trial.fits() { return false }

  @release(now)
  spec kept = counted(@shares)
  proof same_change_keeps_same_total(rates, kept, index, rate)
  edit share = @shares[index]
  was = share.counted()
  share.change(rate, settles_at, now)
  @capacity.replace(was, share.counted())
  @next_release = sooner_release(@next_release, share)

  // It now counts at the new rate, which was tried, or at no more than it did.
  spec largest = share.counted()
  prove counted(@shares) == kept.with_item_at(index, largest)
  prove if largest != rate { fit_within(counted(@shares), @capacity.limit) } by {
    smaller_rate_fits(kept, index, largest, @capacity.limit)
  }

  true
}

// Ends a reservation's share. Those of the later reservations each move down a place.
pub fn Ledger.remove(edit self, index: Size, settles_at: MonotonicTime, now: MonotonicTime) {
  require index < @reserved, settles_at >= @shares[index].settles_at

  claim @has_removed(old self, index, settles_at, now)
  claim every other in 0..@reserved {
    @shares[other].present == (old @shares)[if other < index { other } else { other + 1 }].present
  }

  @release(now)
  spec kept = counted(@shares)
  var share = @shares.remove(index)
  @reserved -= 1
  was = share.counted()
  share.change(none, settles_at, now)
  @capacity.replace(was, share.counted())
  @next_release = sooner_release(@next_release, share)

  // It counts for no more than it did, and moving it to the end doesn't change the total.
  spec changed = kept.with_item_at(index, share.counted())
  proof smaller_rate_fits(kept, index, share.counted(), @capacity.limit)
  proof move_to_end(changed, index)
  prove @capacity.is_sum_of(changed)
  prove counted(@shares) == changed.without(index)
  prove counted(@shares + [share]) == changed.without(index) + [changed[index]]

  if not share.is_freed() { @shares.push(share) }
}

// Frees the rates that are held until `now` or sooner.
pub fn Ledger.release(edit self, now: MonotonicTime) {
  claim @has_released(old self, now)
  claim have_same_total(counted(@shares), counted_at(old @shares, now))
  claim every index in 0..@reserved {
    identical(@shares[index], (old @shares)[index].released_at(now))
  }

  claim every index in 0..@reserved { @shares[index].present == (old @shares)[index].present }

  spec released = each_released(@shares, now)
  prove counted(released) == counted_at(@shares, now)
  proof freed_shares_count_for_nothing(released)
  proof reserved_shares_stay(released, @reserved)
  prove if not @may_release(now) { identical(released, @shares) }

  if not @may_release(now) { return }

  @capacity = @capacity_at(now)
  @next_release = none
  for done, edit share in @shares {
    invariant @shares.size == released.size
    invariant every index in 0..done { identical(@shares[index], released[index]) }
    invariant every index in done..@shares.size { identical(@shares[index], (old @shares)[index]) }
    invariant every index in 0..done { is_in_time_for(@next_release, released[index]) }

    share.release(now)
    @next_release = sooner_release(@next_release, share)
  }

  prove identical(@shares, released)
  @shares.retain(share => not share.is_freed())
}

// What the total would be after `release`, which a change that's refused mustn't call.
fn Ledger.capacity_at(self, now: MonotonicTime) -> Capacity {
  claim result.limit == @capacity.limit and result.is_sum_of(counted_at(@shares, now))
  claim fit_within(counted_at(@shares, now), @capacity.limit)

  spec before = counted(@shares)
  spec after = counted_at(@shares, now)
  prove if not @may_release(now) { after == before }
  if not @may_release(now) { return @capacity }

  var capacity = copy @capacity
  for done, share in @shares {
    invariant capacity.is_sum_of(after[..done] + before[done..])

    spec rates = after[..done] + before[done..]
    proof smaller_rate_fits(rates, done, after[done], @capacity.limit)
    capacity.replace(share.counted(), share.counted_at(now))
  }

  capacity
}

fn Ledger.may_release(self, now: MonotonicTime) -> Bool {
  @next_release is some(time) and time <= now
}

fn sooner_release(time: MonotonicTime?, share: Share) -> MonotonicTime? {
  first = share.holds.first() else return time
  min(first.until, time else first.until)
}

pub spec fn Ledger.has_room_for(self, rate: Rate, now: MonotonicTime) -> Bool {
  fit_within(counted_at(@shares, now) + [some(rate)], @capacity.limit)
}

// Whether the total fits, with a reservation at the larger of a new rate and what it counts at now.
pub spec fn Ledger.has_room_to_resize(self, index: Size, rate: Rate, now: MonotonicTime) -> Bool {
  rates = counted_at(@shares, now)
  index < rates.size
    and (is_at_most(rate, rates[index])
      or fit_within(rates.with_item_at(index, rate), @capacity.limit))
}

// Whether just the holds that are over by `now` have gone.
pub spec fn Ledger.has_released(self, before: Ledger, now: MonotonicTime) -> Bool {
  @reserved == before.reserved and identical(@shares, before.kept_at(now))
}

// Whether there's one more share, with nothing held for it, beside those that are kept at `now`.
pub spec fn Ledger.has_admitted(self, before: Ledger, rate: Rate, now: MonotonicTime) -> Bool {
  @reserved == before.reserved + 1
    and identical(@shares[before.reserved], Share.new(rate))
    and identical(@shares.without(before.reserved), before.kept_at(now))
}

// Whether just one has changed, of the shares that are kept at `now`.
pub spec fn Ledger.has_resized(
  self,
  before: Ledger,
  index: Size,
  rate: Rate,
  settles_at: MonotonicTime,
  now: MonotonicTime,
) -> Bool {
  kept = before.kept_at(now)
  @reserved == before.reserved
    and @shares.size == kept.size
    and index < kept.size
    and @shares[index].is_changed_from(kept[index], rate, settles_at, now)
    and identical(@shares, kept.with_item_at(index, @shares[index]))
}

// Whether a share has moved behind the others, or has gone if there's nothing to hold for it.
pub spec fn Ledger.has_removed(
  self,
  before: Ledger,
  index: Size,
  settles_at: MonotonicTime,
  now: MonotonicTime,
) -> Bool {
  kept = before.kept_at(now)
  was = kept.get(index) else return false
  @reserved == before.reserved - 1
    and if was.holds.size == 0 and settles_at <= now {
      identical(@shares, kept.without(index))
    } else {
      @shares.last() is some(last)
        and last.is_changed_from(was, none, settles_at, now)
        and identical(@shares, kept.without(index) + [last])
    }
}

spec fn Ledger.kept_at(self, now: MonotonicTime) -> [Share] {
  not_freed(each_released(@shares, now))
}

spec fn each_released(shares: [Share], now: MonotonicTime) -> [Share] {
  shares.map(share => share.released_at(now))
}

spec fn not_freed(shares: [Share]) -> [Share] { shares.filter(share => not share.is_freed()) }

spec fn is_in_time_for(release: MonotonicTime?, share: Share) -> Bool {
  share.holds.first() is not some(first) or (release is some(time) and time <= first.until)
}

spec fn counted(shares: [Share]) -> [Rate?] { shares.map(share => share.counted()) }

spec fn counted_at(shares: [Share], now: MonotonicTime) -> [Rate?] {
  shares.map(share => share.counted_at(now))
}
