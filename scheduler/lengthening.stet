// How far a slice can be lengthened without making another reservation miss a deadline.
//
// It does no harm while its own deadline is the earliest. After that it holds up work that should
// go first, which is safe only if that can be made up in time that nobody can claim. Capacity
// that's free doesn't count, since it may be reserved as soon as the slice ends. Sporadic work
// can't make it up at all, since a delay puts off its refills too.
//
// `Scheduler.lengthen` finds the slice's rivals, and `Lengthening.length` then judges them.

part of budgets

// Another reservation, which can run from `start` on, with that pace.
data Rival { start: MonotonicTime, pace: Pace, is_sporadic: Bool }

// The agenda that rivals are looked for in.
type Source = ready | waiting

const max_rivals = 8

// A slice that begins at `start`, for a reservation with that pace, and its rivals so far.
type Lengthening {
  start: MonotonicTime,
  pace: Pace,
  wanted: Duration,
  rivals: List<Rival> = [],
  capacity: Percent,
  harmless: Duration,  // The time until one of the rivals would go first.
}
  claim @harmless <= @wanted <= @pace.rate.budget
  claim every rival in @rivals { @harmless <= @time_until_turn(rival) }
  claim @harmless == @wanted or any rival in @rivals { @harmless == @time_until_turn(rival) }

// Lengthens the slice that has just been granted, if it's under its reservation's shortest slice.
inline fn Scheduler.lengthen(edit self, index: Size, slice: TimeSlice) -> TimeSlice {
  proved require @running == slice and slice.start == @now and index == @index_of(slice.reservation)
  proved require @reservations.get(index) is some(own) and 0s < slice.length <= own.pace.credit
  proved require every other in @reservations {
    match other.state {
      :waiting(until) => slice.length <= until - @now
      :ready => @owner_of(slice).pace.deadline <= other.pace.deadline
      :idle | :running => true
    }
  }

  spec chosen = (old self).owner_of(slice)
  spec longest = min(chosen.shortest_slice, chosen.account.remaining(chosen.pace))

  claim @running == result and result == TimeSlice { ..slice, length: result.length }
  claim @has_only_set_expected(old self)
  claim if slice.length >= chosen.shortest_slice { identical(self, old self) }
  claim slice.length <= result.length <= max(slice.length, longest)
  claim result.length <= chosen.pace.rate.budget
  claim result.length >= longest or @must_give_way(result)
  claim @holds_up_no_sporadic_job(result)
  claim every other in @reservations {
    if other.state is :waiting(until) and until < @now + result.length { other.is_expected }
  }

  // Making a reservation expected keeps the deadline that it was going to have.
  claim every place, each in old @reservations {
    every new_jobs_from: MonotonicTime {
      if new_jobs_from <= @now {
        @reservations[place].has_future_of(each, @now, new_jobs_from)
      }
    }
  }

  confirm(index < @reservations.size)
  if slice.length >= @reservations[index].shortest_slice { return slice }

  pace = @reservations[index].pace
  wanted = min(@reservations[index].shortest_slice, @reservations[index].account.remaining(pace))
  if wanted <= slice.length { return slice }

  confirm(wanted <= pace.rate.budget)
  var lengthening = Lengthening.new(@now, pace, wanted, @ledger.capacity.limit)
  @add_rivals(:ready, edit lengthening)
  @add_rivals(:waiting, edit lengthening)

  prove every rival in lengthening.rivals { @has_reservation_for(rival) }
  prove every other in @reservations {
    if other.state is :ready { lengthening.allows_for(as_rival(other, @now)) }
  }

  lengthened = TimeSlice { ..slice, length: lengthening.length() }
  prove every other in @reservations {
    if other.account is :sporadic(_) and other.state is :ready | :waiting(_) {
      lengthened.length <= lengthening.time_until_turn(as_rival(other, @now))
    }
  }

  spec end = @now + lengthened.length
  prove every other in @reservations {
    spec rival = as_rival(other, @now)
    if other.state is :ready | :waiting(_) and rival.start - @now <= lengthened.length {
      other.can_run(end) and other.pace_at(end, @now) == rival.pace
    }
  }

  @running = lengthened
  @wait_or_slice_end = @now + lengthened.length
  lengthened
}

// Adds the rivals that are in one of the agendas, and has those that are waiting keep their
// deadlines. An agenda only shows its first entry, so each rival is taken out to see the next, and
// they're all put back afterward. That saves looking at every other reservation.
inline fn Scheduler.add_rivals(edit self, source: Source, edit lengthening: Lengthening) {
  proved require lengthening.start == @now

  claim @has_only_set_expected(old self)
  claim @running == old @running and lengthening.is_grown_from(old lengthening)
  claim every rival in lengthening.rivals {
    (old lengthening).rivals.has(rival) or @has_reservation_for(rival)
  }

  claim if source is :ready {
    identical(@reservations, old @reservations) and every other in @reservations {
      if other.state is :ready { lengthening.allows_for(as_rival(other, @now)) }
    }
  }

  claim if source is :waiting {
    every other in @reservations {
      if other.state is :waiting(until) and until - @now < lengthening.longest() {
        other.is_expected and lengthening.rivals.has(as_rival(other, @now))
      }
    }
  }

  edit agenda = if source is :ready { @ready } else { @waiting }
  spec whole = agenda
  var taken = List<Entry>()
  while agenda.first() is some(entry) {
    decreases agenda.size()

    // The search changes no reservation, except to make it expected.
    invariant @reservations.size == old @reservations.size
    invariant every index, each in old @reservations {
      @reservations[index].is_same_or_expected(each)
    }

    // Each entry is either still there, or has been taken.
    invariant every each: Entry {
      agenda.count(each) + taken.count(other => other == each) == whole.count(each)
    }

    invariant every each in taken {
      @reservations.get(each.index) is some(other)
        and (source is :ready or other.is_expected)
        and lengthening.rivals.has(as_rival(other, @now))
    }

    confirm(entry.index < @reservations.size)
    edit reservation = @reservations[entry.index]
    if not lengthening.is_rivaled_by(reservation) { break }

    if reservation.state is :waiting(_) { reservation.set_expected() }
    lengthening.add(as_rival(reservation, @now))
    _ = agenda.take_first()
    taken.push(entry)
  }

  prove every index, other in @reservations {
    if source is :ready and other.state is :ready {
      spec own = Entry { time: other.pace.deadline, index }
      taken.has(own) or agenda.count(own) > 0
    }
  }

  prove every index, other in @reservations {
    if source is :waiting and other.state is :waiting(until) {
      spec own = Entry { time: until, index }
      taken.has(own) or agenda.count(own) > 0
    }
  }

  prove if source is :ready and agenda.first() is some(first) {
    @reservations.get(first.index) is some(other) and other.is_ready_by(first.time)
  }

  agenda.put_back(taken)
}

// When a reservation that's ready or waiting can start, and the pace that it will have then.
fn as_rival<Job: Owned>(reservation: Reservation<Job>, now: MonotonicTime) -> Rival {
  is_sporadic = reservation.account is :sporadic(_)
  var rival = Rival { start: now, pace: reservation.pace, is_sporadic }
  if reservation.state is :waiting(until) {
    rival.start = until
    rival.pace.wake(until)
  }

  rival
}

fn Lengthening.new(
  start: MonotonicTime,
  pace: Pace,
  wanted: Duration,
  capacity: Percent,
) -> Lengthening {
  require wanted <= pace.rate.budget

  Lengthening { start, pace, wanted, capacity, harmless: wanted }
}

fn Lengthening.add(edit self, rival: Rival) {
  claim @is_grown_from(old self) and @rivals == old @rivals + [rival]

  @harmless = min(@harmless, @time_until_turn(rival))
  @rivals.push(rival)
}

// Whether a reservation that's ready or waiting is a rival. One that's waiting is if it can start
// during the slice, and one that's ready is if it would go first once the slice's deadline moves.
inline fn Lengthening.is_rivaled_by<Job: Owned>(self, other: Reservation<Job>) -> Bool {
  if other.state is :waiting(until) { return until - @start < @longest() }
  @time_until_turn(as_rival(other, @start)) < @longest()
}

// In a crowd, a slice holds up none of its rivals. Judging a whole crowd for each short slice would
// take longer than running it.
fn Lengthening.is_crowded(self) -> Bool { @rivals.size > max_rivals }

// The longest that the slice may yet be.
fn Lengthening.longest(self) -> Duration {
  if @is_crowded() { @harmless } else { @wanted }
}

// Returns the `wanted` length if every rival may be kept waiting that long. Otherwise it's the time
// until one of them would go first.
fn Lengthening.length(self) -> Duration {
  claim result <= @longest() <= @wanted
  claim result == @wanted or any rival in @rivals {
    rival.start - @start <= result and rival.pace.deadline < @pace.deadline_after(result)
  }

  claim every rival in @rivals {
    if rival.is_sporadic { result <= @time_until_turn(rival) }
  }

  if @harmless == @wanted { return @wanted }
  if @is_crowded() { return @harmless }

  var held_up = @rivals.filter(rival => @time_until_turn(rival) < @wanted)
  if held_up.any(rival => rival.is_sporadic) { return @harmless }
  held_up.sort_by(rival => rival.pace.deadline)

  // The slice may be reported at any time between the two. The margin is concave in that time, so
  // it's enough to try both ends, as long as they agree on whether its own share counts.
  is_ahead = @lead_after(@harmless) >= 0s
  can_wait = @can_wait(held_up, @harmless, is_ahead) and @can_wait(held_up, @wanted, is_ahead)
  if can_wait { @wanted } else { @harmless }
}

// How long it is until a rival can run and has the earlier deadline. A slice is never longer than a
// budget, so its own deadline moves once at most.
fn Lengthening.time_until_turn(self, rival: Rival) -> Duration {
  if rival.pace.deadline < @pace.deadline {
    rival.start - @start
  } else if rival.pace.deadline < @pace.deadline + @pace.rate.period {
    max(rival.start - @start, @pace.credit)
  } else {
    @pace.rate.budget
  }
}

// Whether the rivals, which are in order of deadline, can all catch up once `used` has been spent.
fn Lengthening.can_wait(self, rivals: [Rival], used: Duration, is_ahead: Bool) -> Bool {
  end = @start + used
  var owed = 0s
  for rival in rivals {
    left = rival.pace.deadline - end
    if left <= 0s { return false }

    // Nobody can claim what's beyond the capacity, or a share that was spent in advance. That's
    // held even if its reservation is resized or removed.
    var spare = Int(i128(left.micros()) * (100 - @capacity) / 100) * 1us
    if is_ahead { spare += min(@lead_after(used), @pace.rate.share_of(left)) }
    owed += max(-rival.pace.lead_at(end), 0s)
    if owed > spare { return false }
  }

  true
}

fn Lengthening.lead_after(self, used: Duration) -> Duration { @pace.lead_at(@start + used) + used }
