# Notes

## Open questions
- **When does sporadic budget count as spent?** SPEC.md says that it returns "one period after it
  was spent", so it returns one period after the slice that used it began. The textbook sporadic
  server counts from when the reservation became ready, which is earlier if it had to wait its
  turn. Under SPEC.md's rule, that wait also delays the refill. So regular work that needs its whole
  sporadic budget can fall further behind in every period, even if nothing overruns.
- **Which reservation goes first?** SPEC.md doesn't say. The one with the earliest deadline does,
  and all three policies get their deadlines by the constant-bandwidth rule. If a deferrable
  reservation's deadline were the end of its period, it could spend two budgets back to back and
  make regular work late, even though the reservations fit the capacity. The price is that a burst
  at the end of one period can leave it with no turn at all in the next.
- **Should a sporadic reservation's refills be limited in number?** They aren't, since SPEC.md says
  exactly when each comes. If the caller leaves a microsecond between slices, a busy budget of 4 ms
  can end up as 2,000 refills, and the uncharged time between so many slices can make regular work
  late. A limit, as POSIX has, would stop that, but some budget would come back late.
- **Should a bystander get back the budget that another's overrun kept it from using?** A deferrable
  or sporadic one doesn't, so that its hard limit holds. If it needs its whole budget, each overrun
  puts it further behind for good. Carrying the budget over would break the limit for a while.
- **Should another scheduler's id be refused?** It's taken for the reservation that was made in the
  same position, if there is one. To tell them apart, `new` would need a name or a random number.

## Rules that must always hold
1. I'm never granted a slice that's longer than my reservation's remaining budget.
2. A sporadic reservation's remaining budget and pending refills add up to its full budget.
3. An overrun is charged in full to the reservation that overran, and to no other.
4. Reservations that total more than the capacity are refused, and those that fit are accepted.
5. While jobs keep to their slices and no time passes between slices, regular work that I queue
   ahead is on time, whenever other jobs are submitted, and whether or not I pause for them. So is
   regular work that I submit as it turns up, if I pause for it at once.
6. An exhausted reservation resumes when I was told that it would, and no queued job is lost.

## Other rules that a user would notice
- Rule 5 doesn't cover regular work on a sporadic reservation, because of the first open question.
  It also needs the caller to follow README.md's advice on keeping regular work on time.
- Time never goes back. A `now` or an arrival that's earlier than the latest time seen counts as
  that time, and reporting a slice moves the time on to its end.
- A job that turns up during a wait, while the scheduler is idle, or before the first `next` has its
  deadline counted from the following `next`, or from the end of the wait if that's sooner.
- Until a slice is reported, `status` takes it to end as it was granted. So an early report can
  bring forward the deadline that was shown for a job submitted during it.
- A call that's given the distant future fails. A refill or a deadline that would be beyond the
  clock's range is kept as the distant future, so it never comes.
- Equal deadlines go to the reservation that was made first.
- A slice may be shorter than the remaining budget. It ends when another reservation can start, even
  one that won't go first, and when its own deadline is about to move.
- A job that hasn't arrived yet holds up those that were submitted after it to that reservation.
- A deferrable reservation's periods count from when it was made. A slice that crosses into a new
  period is charged to each period for its part.
- A deferrable budget that isn't spent in its period is lost, even if another's overrun was the cause.
- Sporadic slices with no gap between them come back as one refill, a period after the first began.
  A slice that starts once that refill has come begins a new one. An overrun among them still comes
  back a period after the refills that it spent in advance.
- A constant-bandwidth reservation that uses spare time keeps its later deadline afterward.
- A reservation that had to wait catches up first, since its deadline stayed where it was.
- The capacity only limits what may be reserved. Constant-bandwidth work may use all the spare time.
