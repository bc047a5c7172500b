// Admission control: keeps every reservation's share, and decides whether a change fits.

import ./capacity { Capacity, Percent, fit_within }
import ./rate { Rate }
import ./share { Share }

// The reservations' shares come first, in order. Those of removed ones follow, until they're freed.
pub type Ledger {
  pub readonly capacity: Capacity,
  pub readonly shares: List<Share> = [],
  pub readonly reserved: Size = 0,      // How many of the shares still have a reservation.
  next_release: MonotonicTime? = none,  // No hold ends before this. It saves looking at them all.
}
  claim @reserved <= @shares.size
  claim every index, share in @shares { (share.present is not none) == (index < @reserved) }

  // The capacity's total is that of the shares, and it's within the limit.
  claim @capacity.is_sum_of(counted(@shares)) and fit_within(counted(@shares), @capacity.limit)

pub fn Ledger.new(limit: Percent) -> Ledger { Ledger { capacity: Capacity.new(limit) } }

// Adds a reservation's share, or returns false if it doesn't fit at `now`.
pub fn Ledger.admit(edit self, rate: Rate, now: MonotonicTime) -> Bool {
  var capacity = @capacity_at(now)
  if not capacity.admit(rate) { return false }

  @release(now)
  @capacity = capacity
  @shares.insert(@reserved, Share.new(rate))
  @reserved += 1
  true
}

// Gives a reservation a new rate, or returns false if that doesn't fit at `now`.
pub fn Ledger.resize(
  edit self,
  index: Size,
  rate: Rate,
  settles_at: MonotonicTime,
  now: MonotonicTime,
) -> Bool {
  require index < @reserved, settles_at >= @shares[index].settles_at

  // What's held for it fits already, so it's enough to try the new rate in its place.
  var trial = @capacity_at(now)
  trial.replace(@shares[index].counted_at(now), rate)
  if not trial.fits() { return false }

  @release(now)
  edit share = @shares[index]
  was = share.counted()
  share.change(rate, settles_at, now)
  @capacity.replace(was, share.counted())
  @next_release = sooner_release(@next_release, share)
  true
}

// Ends a reservation's share. Those of the later reservations each move down a place.
pub fn Ledger.remove(edit self, index: Size, settles_at: MonotonicTime, now: MonotonicTime) {
  require index < @reserved, settles_at >= @shares[index].settles_at

  @release(now)
  var share = @shares.remove(index)
  @reserved -= 1
  was = share.counted()
  share.change(none, settles_at, now)
  @capacity.replace(was, share.counted())
  @next_release = sooner_release(@next_release, share)
  if not share.is_freed() { @shares.push(share) }
}

// Frees the rates that are held until `now` or sooner.
pub fn Ledger.release(edit self, now: MonotonicTime) {
  if not @may_release(now) { return }

  @capacity = @capacity_at(now)
  @next_release = none
  for edit share in @shares {
    share.release(now)
    @next_release = sooner_release(@next_release, share)
  }

  @shares.retain(share => not share.is_freed())
}

// What the total would be after `release`, which a change that's refused mustn't call.
fn Ledger.capacity_at(self, now: MonotonicTime) -> Capacity {
  var capacity = copy @capacity
  if @may_release(now) {
    for share in @shares { capacity.replace(share.counted(), share.counted_at(now)) }
  }

  capacity
}

fn Ledger.may_release(self, now: MonotonicTime) -> Bool {
  @next_release is some(time) and time <= now
}

fn sooner_release(time: MonotonicTime?, share: Share) -> MonotonicTime? {
  first = share.holds.first() else return time
  min(first.until, time else first.until)
}

pub spec fn Ledger.has_room_for(self, rate: Rate, now: MonotonicTime) -> Bool {
  fit_within(counted_at(@shares, now) + [some(rate)], @capacity.limit)
}

spec fn counted(shares: [Share]) -> [Rate?] { shares.map(share => share.counted()) }

spec fn counted_at(shares: [Share], now: MonotonicTime) -> [Rate?] {
  shares.map(share => share.counted_at(now))
}
