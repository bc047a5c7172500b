# Notes

## Rules that must always hold
1. I'm never granted a slice that's longer than my reservation's remaining budget.
2. A sporadic reservation's remaining budget and pending refills add up to its full budget, and it
   never has more pending refills than its limit.
3. An overrun is charged in full to the reservation that overran, and to no other.
4. Shares never total more than the capacity, and whatever fits is accepted, with no rounding. Each
   reservation, removed or not, counts at the largest of its present share and those still held.
5. While jobs keep to their slices and no time passes between slices, regular work that I queue
   ahead is on time, whenever other jobs are submitted, and whether or not I pause for them. So is
   regular work that I submit as it turns up, if I pause for it at once. No series of resizes,
   removals and new reservations makes another reservation's regular work late, if I queue it ahead.
6. An exhausted reservation resumes when I was told that it would, unless I resize or remove it.
7. Every queued job is handed over to run or handed back on removal, and none is lost or repeated.
8. Neither joining refills nor resizing brings deferrable or sporadic budget back sooner. So a
   sporadic reservation's hard limit in any window of one period holds even if refills are joined.
9. Time and memory don't grow with the number of reservations that are gone and freed, or of past
   resizes whose shares no longer count.
10. From the same state, `next` hands over the same job at the same start with a shortest slice as
    without one, and the slice is never shorter for it.
11. A program that imports the package can be released.
12. Once I've been told to wait or that there are no jobs, no earlier wait, overrun or use of spare
    time makes regular constant-bandwidth work late, if I queue it ahead. It gets a fresh deadline
    even if its last resize hasn't settled.
13. When a report leaves no job able to run, the idle time that follows is owed to nobody, whether
    or not I ask what to run before I sleep. I do have to ask by the time that a job which was
    queued at the report could run. Removing or resizing begins no such wait.

## Other rules that a user would notice
- Time never goes back. A `now` or an arrival that's earlier than the latest time seen counts as
  that time, and reporting a slice moves the time on to its end.
- A call that's given the distant future fails. A refill or a deadline that's beyond the clock's
  range is kept as the distant future, and a deferrable or sporadic debt that can't be paid within
  that range settles then. Its share is held until `next` says to wait or that there are no jobs.
- Another scheduler's id is taken for the reservation that was made in the same position, if any.
- A job that hasn't arrived yet holds up those that were submitted after it to that reservation.
- The capacity only limits what may be reserved. Constant-bandwidth work may use all the spare time.
- Under every policy, a reservation that had to wait keeps its deadline, and so catches up first.
- A deferrable burst at the end of one period can put its deadline so far off that its reservation
  gets no turn at all in the next.
- A job that turns up during a wait, while the scheduler is idle, or before the first `next` has its
  deadline counted from the following `next`, or from the end of the wait if that's sooner.
- Until a slice is reported, `status` takes it to end as it was granted. So an early report can
  bring forward the deadline that was shown for a job submitted during it.
- A deferrable reservation's periods count from when it was made, or when its last resize settled.
  Budget that isn't spent in its period is lost, and a slice that crosses into a new period is
  charged to each period for its part.
- Sporadic work that needs its whole budget can fall further behind in every period, even if nothing
  overruns. Nor does it get back what another's overrun kept it from using.
- Sporadic slices with no gap between them share a refill only until that refill has come. A slice
  that starts after that begins a new one. An overrun among them still comes back a period after the
  refills that it spent in advance.
- Refills are joined only at a report, once the slice has been charged.
- Whether an earlier deadline can wait for a lengthened slice is judged with caution. Its work is
  taken to need its whole budget, even if it isn't regular, and what a third reservation has spent
  in advance isn't counted as time to catch up. An equal deadline waits.
- If a reservation is resized during another's lengthened slice, its first job counts as submitted
  during that slice, however long it has been queued.
- Resizing or removing fails for the first of these: an unknown id, the reservation's own slice not
  yet reported, an invalid budget, the distant future, over capacity.
- A size that's replaced before it settles is held like any other, and any number of shares may be
  held.
