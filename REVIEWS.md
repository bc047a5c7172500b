# Reviews

## 2027-01-08, at db195c4

I found one bug, which is slowness, and no wrong answer. Times are in ms unless marked.
Reservations are made at 0 and are constant-bandwidth, and the capacity is 100%, unless marked.

### What I tried
All of it ran from another project that adds the package.

- Both of README.md's examples, and the cases below.
- 100,000 random runs (36 million slices) at capacities from 20% to 100%, with shortest slices,
  early pauses, overruns, and jobs, resizes and removals during slices. Half of the runs searched
  for the longest slice that would be granted each time. No deadline was missed beyond the limit for
  overruns, no hard limit was broken, and no work was lost.
- 12 million random calls, some with times at the ends of the clock's range. Nothing panicked. With
  no shortest slice, each answer matched the version before that ticket. With one, rule 10 held.
- Shortest slices from 0 to 10, timed beside 100 to 10,000 other reservations.

### Bug: a shortest slice can make the scheduler 300 times slower, and slower than real time
- **Input.** Background has 10 in 100, a shortest slice of 5, and a job for 0 that never ends. Then
  come 1,000 streams of 8 µs in 10, and stream i (from 0) has a job for i × 10 µs. Use each slice
  in full, with no time between slices. Pause the background's job. For a stream, submit its next
  job for 10 after this one's arrival, and then finish. Go on until 60 s.
- **Right answer.** About a second's work. With no shortest slice it takes 0.48 s, and with one of 2
  it takes 0.62 s. README.md says that lengthening looks at each reservation that it might hold up,
  but its only figure is "about twice as long". A scheduler has to keep up with what it schedules.
- **What it did.** It took 140 s, for 10.6 million slices against 12 million with no shortest slice.
  Not one of them was lengthened to 5. With 100 streams of 80 µs in 10, it's 30 times slower.

### For the owner to decide
README.md or NOTES.md allows each of these, but each could hurt a user.

1. **Should a lengthened slice hold up sporadic work?** The capacity is 90%. A has 10 in 100 and an
   endless job. B has a sporadic 2 in 10, with 100 ticks of 2 queued for 1, 11, 21 and so on. Each
   ends 8 early. Give A a shortest slice of 5, and they end up to 194 late. Rule 5 leaves sporadic
   work out, but README.md says that lengthening "never puts another reservation's deadline at
   risk".
2. **Should lengthening spend the time beyond the capacity?** A user may have left that for
   switching. With the same capacity and A, B has 8 in 10 and a tick of 8 for 1, and 20 µs pass
   between slices. The tick ends 1.98 early, or 20 µs late if A's shortest slice is 3. Rule 5 leaves
   out time between slices, and that sentence of README.md doesn't.
3. **Should joining put the same budget off again and again?** A sporadic 4 in 10 with the example's
   limit of 8 gets a job of 20 µs every 200 µs, a quarter of its share. Its first refill is listed
   for 10, but nothing comes back until 48.4. It runs dry, and jobs wait up to 8.4. With no limit,
   none waits.
4. **Should idle time be owed if the caller didn't ask `next` first?** Requests has 4 in 10, and
   finishes its only job at 1. The caller sleeps without asking. At 1,000 it submits a flood that
   arrived at 2. Control has 2 in 10, with ticks of 2 queued from 1,000, and they're up to 391 late.
   With a `next` at 1, they're on time.
5. **Should idle time forgive a constant-bandwidth debt?** Control has 2 in 10, with a tick of 2 in
   each period. Its first tick takes 22. After a minute in which the processor is 80% idle, a flood
   starts on a reservation of 4 in 10, and ticks are 32 late. Spare time counts as such a debt too:
   after a minute of the whole processor, 2 in 10 settles four minutes later.
6. **Should a slice that can't be lengthened in full be lengthened as far as is safe?** A has 1 in
   100, a shortest slice of 1 and a job for 0. B has 2 in 10 and a job for 1 µs. A is granted 1 µs,
   though 79% of the processor is unreserved. This bears on NOTES.md's open question.
7. **Should a job that hasn't arrived hold up one that has?** Submit a job for 1,000 and then one
   for 0 to the same reservation, and `next` says to wait until 1,000.
8. **Should a failed `pause` hand its job back?** `pause(-1us, job)` fails and doesn't queue the
   job, so a job that can't be copied is gone.

I also saw three gaps that you've accepted or that README.md spells out. Another scheduler's id
removes this one's reservation, a deferrable burst loses its next period, and two overruns of 20
make a tick 34 late.
