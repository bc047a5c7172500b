// How far a slice can be lengthened without making another reservation miss a deadline.
//
// It does no harm while its own deadline is the earliest. After that it holds up work that should
// go first, which is safe only if that can be made up in time that nobody can claim. Capacity
// that's free doesn't count, since it may be reserved as soon as the slice ends. Sporadic work
// can't make it up at all, since a delay puts off its refills too.

import ./capacity { Percent }
import ./pace { Pace }

// Another reservation, which can run from `start` on, with that pace.
pub data Rival { start: MonotonicTime, pace: Pace, is_sporadic: Bool }

// A slice that begins at `start`, for a reservation with that pace.
pub data Lengthening { start: MonotonicTime, pace: Pace, capacity: Percent }

// Returns the `wanted` length if every rival can wait that long. Otherwise it's the time until one
// of them would go first.
pub fn Lengthening.length(self, wanted: Duration, rivals: [Rival]) -> Duration {
  require wanted <= @pace.rate.budget

  claim result <= wanted
  claim result == wanted or any rival in rivals {
    rival.start - @start <= result and rival.pace.deadline < @pace.deadline_after(result)
  }

  claim every rival in rivals {
    if rival.is_sporadic { not @holds_up(rival, result) }
  }

  var harmless = wanted
  for rival in rivals { harmless = min(harmless, @time_until_turn(rival)) }
  if harmless == wanted { return wanted }
  if rivals.any(rival => rival.is_sporadic and @time_until_turn(rival) < wanted) { return harmless }

  var held_up = rivals.filter(rival => @time_until_turn(rival) < wanted)
  held_up.sort_by(rival => rival.pace.deadline)

  // The slice may be reported at any time between the two. The margin is concave in that time, so
  // it's enough to try both ends, as long as they agree on whether its own share counts.
  is_ahead = @lead_after(harmless) >= 0s
  can_wait = @can_wait(held_up, harmless, is_ahead) and @can_wait(held_up, wanted, is_ahead)
  if can_wait { wanted } else { harmless }
}

// How long it is until a rival can run and has the earlier deadline. A slice is never longer than a
// budget, so its own deadline moves once at most.
fn Lengthening.time_until_turn(self, rival: Rival) -> Duration {
  if rival.pace.deadline < @pace.deadline {
    rival.start - @start
  } else if rival.pace.deadline < @pace.deadline + @pace.rate.period {
    max(rival.start - @start, @pace.credit)
  } else {
    @pace.rate.budget
  }
}

// Whether the rivals, which are in order of deadline, can all catch up once `used` has been spent.
fn Lengthening.can_wait(self, rivals: [Rival], used: Duration, is_ahead: Bool) -> Bool {
  end = @start + used
  var owed = 0s
  for rival in rivals {
    left = rival.pace.deadline - end
    if left <= 0s { return false }

    // Nobody can claim what's beyond the capacity, or a share that was spent in advance. That's
    // held even if its reservation is resized or removed.
    var spare = Int(i128(left.micros()) * (100 - @capacity) / 100) * 1us
    if is_ahead { spare += min(@lead_after(used), @pace.rate.share_of(left)) }
    owed += max(-rival.pace.lead_at(end), 0s)
    if owed > spare { return false }
  }

  true
}

fn Lengthening.lead_after(self, used: Duration) -> Duration { @pace.lead_at(@start + used) + used }

// Whether a rival can run and has the earlier deadline in the last microsecond of a slice.
pub spec fn Lengthening.holds_up(self, rival: Rival, length: Duration) -> Bool {
  rival.start - @start < length and rival.pace.deadline < @pace.deadline_after(length - 1us)
}
