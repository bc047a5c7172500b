// How far a slice can be lengthened without making another reservation miss a deadline.

import ./pace { Pace }

// Another reservation, which can run from `start` on, with that pace.
pub data Rival { start: MonotonicTime, pace: Pace }

// A slice that begins at `start`, for a reservation with that pace.
pub data Lengthening { start: MonotonicTime, pace: Pace }

// Returns the `wanted` length, or less if a rival would go first before that's over.
pub fn Lengthening.length(self, wanted: Duration, rivals: [Rival]) -> Duration {
  var turn = wanted
  for rival in rivals { turn = min(turn, @turn_before(rival)) }
  turn
}

// How long it is until a rival can run and has the earlier deadline. A slice is never longer than a
// budget, so its own deadline moves once at most.
fn Lengthening.turn_before(self, rival: Rival) -> Duration {
  if rival.pace.deadline < @pace.deadline {
    rival.start - @start
  } else if rival.pace.deadline < @pace.deadline + @pace.rate.period {
    max(rival.start - @start, @pace.credit)
  } else {
    @pace.rate.budget
  }
}
