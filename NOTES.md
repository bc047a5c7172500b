# Notes

## Open questions
- After a wait, a constant-bandwidth reservation whose resize hasn't settled gets a deadline one
  period after its next job can run, as rule 12 needs. Only its settling time stays put off. Would
  you rather have its deadline count from when the resize settles?
- Should removing or resizing a reservation begin a wait, as a report does? Today it doesn't. If it
  takes away the last job that could run, or the one that a report's wait was to end for, a sleep
  without asking `next` is still owed to a job with an old arrival.

## Rules that must always hold
1. I'm never granted a slice that's longer than my reservation's remaining budget.
2. A sporadic reservation's remaining budget and pending refills add up to its full budget, and it
   never has more pending refills than its limit.
3. An overrun is charged in full to the reservation that overran, and to no other.
4. Shares never total more than the capacity, and whatever fits is accepted, with no rounding. Each
   reservation, removed or not, counts at the largest of its present share and those still held.
5. While jobs keep to their slices and no time passes between slices, regular work that I queue
   ahead is on time, whenever other jobs are submitted, and whether or not I pause for them. So is
   regular work that I submit as it turns up, if I pause for it at once. No series of resizes,
   removals and new reservations makes another reservation's regular work late, if I queue it ahead.
6. An exhausted reservation resumes when I was told that it would, unless I resize or remove it.
   Every queued job is handed over to run or handed back on removal, and none is lost or repeated.
7. Joining refills never brings budget back sooner, so a sporadic reservation's hard limit in any
   window of one period still holds.
8. Resizing never brings deferrable or sporadic budget back sooner.
9. Time and memory don't grow with the number of reservations that are gone and freed, or of past
   resizes whose shares no longer count.
10. From the same state, `next` hands over the same job at the same start with a shortest slice as
    without one, and the slice is never shorter for it.
11. A program that imports the package can be released.
12. Once I've been told to wait or that there are no jobs, no earlier wait, overrun or use of spare
    time makes regular constant-bandwidth work late, if I queue it ahead.
13. When a report leaves no job able to run, the idle time that follows is owed to nobody, whether
    or not I ask what to run before I sleep.

## Other rules that a user would notice
- Sporadic budget counts as spent when its slice began, so waiting for a turn also delays the
  refill. Rule 5 therefore doesn't cover regular work on a sporadic reservation. If that needs its
  whole budget, it can fall further behind in every period, even if nothing overruns.
- The earliest deadline goes first, by the constant-bandwidth rule for every policy. So a deferrable
  burst at the end of one period can leave its reservation with no turn at all in the next.
- Another scheduler's id is taken for the reservation that was made in the same position, if any.
- Resizing or removing fails for the first of these: an unknown id, the reservation's own slice not
  yet reported, an invalid budget, the distant future, over capacity. A call that fails doesn't move
  the time on, so it frees no share.
- There's no limit on held shares. Each takes a few words until it's freed.
- A reservation never settles before its last resize does, even if the held shares were freed early.
  A size that's replaced before it settles is held like any other.
- A deferrable or sporadic debt that can't be paid within the clock's range settles in the distant
  future. Its share is then held until `next` says to wait or that there are no jobs.
- Time never goes back. A `now` or an arrival that's earlier than the latest time seen counts as
  that time, and reporting a slice moves the time on to its end.
- A job that turns up during a wait, while the scheduler is idle, or before the first `next` has its
  deadline counted from the following `next`, or from the end of the wait if that's sooner. That
  includes regular work that's only queued after a report that left nothing to run.
- Until a slice is reported, `status` takes it to end as it was granted. So an early report can
  bring forward the deadline that was shown for a job submitted during it.
- A call that's given the distant future fails. A refill or a deadline that would be beyond the
  clock's range is kept as the distant future, so it never comes.
- Equal deadlines go to the reservation that was made first.
- A slice may be shorter than the remaining budget. It ends when another reservation can start, even
  one that won't go first, and when its own deadline is about to move, unless it's lengthened.
- A shortest slice gives way to rules 1 and 5.
- Whether an earlier deadline can wait for a lengthened slice is judged with caution. Its work is
  taken to need its whole budget, even if it isn't regular, and what a third reservation has spent
  in advance isn't counted as time to catch up. An equal deadline waits.
- If a reservation is resized during another's lengthened slice, its first job counts as submitted
  during that slice, however long it has been queued.
- A job that hasn't arrived yet holds up those that were submitted after it to that reservation.
- A deferrable reservation's periods count from when it was made, or when its last resize settled. A
  slice that crosses into a new period is charged to each period for its part.
- A deferrable budget that isn't spent in its period is lost. Neither a deferrable nor a sporadic
  bystander gets back what another's overrun kept it from using.
- Sporadic slices with no gap between them come back as one refill, a period after the first began.
  A slice that starts once that refill has come begins a new one. An overrun among them still comes
  back a period after the refills that it spent in advance.
- Refills are joined only at a report, once the slice has been charged and the refills that are due
  by its end have come back. While more are pending than the limit, the two that are closest in time
  become one, at the later time. Of pairs that are equally close, the earliest is joined first.
- A constant-bandwidth reservation that uses spare time keeps its later deadline afterward, until
  `next` says to wait or that there are no jobs.
- A reservation that had to wait catches up first, since its deadline stayed where it was.
- The capacity only limits what may be reserved. Constant-bandwidth work may use all the spare time.
