// How far a slice can be lengthened without making another reservation miss a deadline.
//
// It does no harm while its own deadline is the earliest. After that it holds up work that should
// go first, which is safe only if that can be made up in time that nobody can claim. Capacity
// that's free doesn't count, since it may be reserved as soon as the slice ends. Sporadic work
// can't make it up at all, since a delay puts off its refills too.

import ./capacity { Percent }
import ./pace { Pace }

// Another reservation, which can run from `start` on, with that pace.
pub data Rival { start: MonotonicTime, pace: Pace, is_sporadic: Bool }

// A slice with more rivals than this holds up none of them. Judging a whole crowd for each short
// slice would take longer than running it.
const max_rivals = 8

// A slice that begins at `start`, for a reservation with that pace, and its rivals so far.
pub type Lengthening {
  pub readonly start: MonotonicTime,
  pub readonly pace: Pace,
  pub readonly wanted: Duration,
  pub readonly rivals: List<Rival> = [],
  capacity: Percent,
  harmless: Duration,  // The time until one of the rivals would go first.
}
  claim @harmless <= @wanted <= @pace.rate.budget
  claim every rival in @rivals { @harmless <= @time_until_turn(rival) }
  claim @harmless == @wanted or any rival in @rivals { @harmless == @time_until_turn(rival) }

pub fn Lengthening.new(
  start: MonotonicTime,
  pace: Pace,
  wanted: Duration,
  capacity: Percent,
) -> Lengthening {
  require wanted <= pace.rate.budget

  Lengthening { start, pace, wanted, capacity, harmless: wanted }
}

pub fn Lengthening.add(edit self, rival: Rival) {
  claim @is_grown_from(old self) and @rivals == old @rivals + [rival]

  @harmless = min(@harmless, @time_until_turn(rival))
  @rivals.push(rival)
}

// The longest that the slice may yet be. A rival that could only come in after that can't matter.
pub fn Lengthening.longest(self) -> Duration {
  if @rivals.size > max_rivals { @harmless } else { @wanted }
}

// Returns the `wanted` length if every rival can wait that long. Otherwise it's the time until one
// of them would go first.
pub fn Lengthening.length(self) -> Duration {
  claim result <= @longest() <= @wanted
  claim result == @wanted or any rival in @rivals {
    rival.start - @start <= result and rival.pace.deadline < @pace.deadline_after(result)
  }

  claim every rival in @rivals {
    if rival.is_sporadic { result <= @time_until_turn(rival) }
  }

  if @longest() == @harmless { return @harmless }

  var held_up = @rivals.filter(rival => @time_until_turn(rival) < @wanted)
  if held_up.any(rival => rival.is_sporadic) { return @harmless }
  held_up.sort_by(rival => rival.pace.deadline)

  // The slice may be reported at any time between the two. The margin is concave in that time, so
  // it's enough to try both ends, as long as they agree on whether its own share counts.
  is_ahead = @lead_after(@harmless) >= 0s
  can_wait = @can_wait(held_up, @harmless, is_ahead) and @can_wait(held_up, @wanted, is_ahead)
  if can_wait { @wanted } else { @harmless }
}

// How long it is until a rival can run and has the earlier deadline. A slice is never longer than a
// budget, so its own deadline moves once at most.
pub fn Lengthening.time_until_turn(self, rival: Rival) -> Duration {
  if rival.pace.deadline < @pace.deadline {
    rival.start - @start
  } else if rival.pace.deadline < @pace.deadline + @pace.rate.period {
    max(rival.start - @start, @pace.credit)
  } else {
    @pace.rate.budget
  }
}

// Whether the rivals, which are in order of deadline, can all catch up once `used` has been spent.
fn Lengthening.can_wait(self, rivals: [Rival], used: Duration, is_ahead: Bool) -> Bool {
  end = @start + used
  var owed = 0s
  for rival in rivals {
    left = rival.pace.deadline - end
    if left <= 0s { return false }

    // Nobody can claim what's beyond the capacity, or a share that was spent in advance. That's
    // held even if its reservation is resized or removed.
    var spare = Int(i128(left.micros()) * (100 - @capacity) / 100) * 1us
    if is_ahead { spare += min(@lead_after(used), @pace.rate.share_of(left)) }
    owed += max(-rival.pace.lead_at(end), 0s)
    if owed > spare { return false }
  }

  true
}

fn Lengthening.lead_after(self, used: Duration) -> Duration { @pace.lead_at(@start + used) + used }

// Whether a rival has been added, or wouldn't go first before the slice ends.
pub spec fn Lengthening.allows_for(self, rival: Rival) -> Bool {
  @rivals.has(rival) or @longest() <= @time_until_turn(rival)
}

// Whether all that has happened to it is that rivals were added.
pub spec fn Lengthening.is_grown_from(self, before: Lengthening) -> Bool {
  @start == before.start
    and @pace == before.pace
    and @wanted == before.wanted
    and @longest() <= before.longest()
    and every rival in before.rivals { @rivals.has(rival) }
}
