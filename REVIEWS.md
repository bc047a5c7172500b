# Reviews

## 2027-01-08, at db195c4

I found one bug, which is slowness, and no wrong answer. Times are in ms unless marked.
Reservations are made at 0 and are constant-bandwidth, and the capacity is 100%, unless marked.

### What I tried
All of it ran from another project that adds the package.

- Both of README.md's examples, and the cases below.
- 100,000 random runs (36 million slices) at capacities from 20% to 100%, with shortest slices,
  early pauses, overruns, and jobs, resizes and removals during slices. Half of the runs searched
  for the longest slice that would be granted each time. No deadline was missed beyond the limit for
  overruns, no hard limit was broken, and no work was lost.
- 12 million random calls, some with times at the ends of the clock's range. Nothing panicked. With
  no shortest slice, each answer matched the version before that ticket. With one, rule 10 held.
- Shortest slices from 0 to 10, timed beside 100 to 10,000 other reservations.

### Bug: a shortest slice can make the scheduler 300 times slower, and slower than real time
- **Input.** Background has 10 in 100, a shortest slice of 5, and a job for 0 that never ends. Then
  come 1,000 streams of 8 µs in 10, and stream i (from 0) has a job for i × 10 µs. Use each slice
  in full, with no time between slices. Pause the background's job. For a stream, submit its next
  job for 10 after this one's arrival, and then finish. Go on until 60 s.
- **Right answer.** About a second's work. With no shortest slice it takes 0.48 s, and with one of 2
  it takes 0.62 s. README.md says that lengthening looks at each reservation that it might hold up,
  but its only figure is "about twice as long". A scheduler has to keep up with what it schedules.
- **What it did.** It took 140 s, for 10.6 million slices against 12 million with no shortest slice.
  Not one of them was lengthened to 5. With 100 streams of 80 µs in 10, it's 30 times slower.

### For the owner to decide
README.md or NOTES.md allows each of these, but each could hurt a user.

1. **Should a lengthened slice hold up sporadic work?** The capacity is 90%. A has 10 in 100 and an
   endless job. B has a sporadic 2 in 10, with 100 ticks of 2 queued for 1, 11, 21 and so on. Each
   ends 8 early. Give A a shortest slice of 5, and they end up to 194 late. Rule 5 leaves sporadic
   work out, but README.md says that lengthening "never puts another reservation's deadline at
   risk".
2. **Should lengthening spend the time beyond the capacity?** A user may have left that for
   switching. With the same capacity and A, B has 8 in 10 and a tick of 8 for 1, and 20 µs pass
   between slices. The tick ends 1.98 early, or 20 µs late if A's shortest slice is 3. Rule 5 leaves
   out time between slices, and that sentence of README.md doesn't.
3. **Should joining put the same budget off again and again?** A sporadic 4 in 10 with the example's
   limit of 8 gets a job of 20 µs every 200 µs, a quarter of its share. Its first refill is listed
   for 10, but nothing comes back until 48.4. It runs dry, and jobs wait up to 8.4. With no limit,
   none waits.
4. **Should idle time be owed if the caller didn't ask `next` first?** Requests has 4 in 10, and
   finishes its only job at 1. The caller sleeps without asking. At 1,000 it submits a flood that
   arrived at 2. Control has 2 in 10, with ticks of 2 queued from 1,000, and they're up to 391 late.
   With a `next` at 1, they're on time.
5. **Should idle time forgive a constant-bandwidth debt?** Control has 2 in 10, with a tick of 2 in
   each period. Its first tick takes 22. After a minute in which the processor is 80% idle, a flood
   starts on a reservation of 4 in 10, and ticks are 32 late. Spare time counts as such a debt too:
   after a minute of the whole processor, 2 in 10 settles four minutes later.
6. **Should a slice that can't be lengthened in full be lengthened as far as is safe?** A has 1 in
   100, a shortest slice of 1 and a job for 0. B has 2 in 10 and a job for 1 µs. A is granted 1 µs,
   though 79% of the processor is unreserved. This bears on NOTES.md's open question.
7. **Should a job that hasn't arrived hold up one that has?** Submit a job for 1,000 and then one
   for 0 to the same reservation, and `next` says to wait until 1,000.
8. **Should a failed `pause` hand its job back?** `pause(-1us, job)` fails and doesn't queue the
   job, so a job that can't be copied is gone.

I also saw three gaps that you've accepted or that README.md spells out. Another scheduler's id
removes this one's reservation, a deferrable burst loses its next period, and two overruns of 20
make a tick 34 late.

## 2027-01-08, at 0dddeb0

A second look at the same code, where the review above didn't go. I found two bugs. Times and
reservations are given as above.

### What I tried
All of it ran from other projects that add the package.

- Building, proving and releasing a program that imports it. The demo's chart matches README.md.
- What's left of a wait or an overrun minutes later, and the share that a flooded reservation gets.
- 100,000 random runs in which regular work is itself resized between its jobs, as README.md
  advises, beside floods and shortest slices. None of 16 million ticks was late, the hard limits
  held across resizes to the same size, and a removed share always fitted again when it settled.
- Jobs that are `none`, `()` or 10 MB, and queues of a million. None was lost or slow.
- 10,000 reservations with periods from a second to 1,000 years, and sporadic budgets that crumble
  into 98,000 refills. Only `status` got slow, as question 3 says.

### Bug 1: a program that uses the package can't be released
- **Input.** In an empty folder, run `stet new . tool` and `stet add DIR realtime/budgets`. Replace
  the files in src/ and test/ with either of README.md's examples, as src/main.stet. Run
  `stet release`.
- **Right answer.** It writes out/main, as it does if main doesn't import the package. SPEC.md asks
  for "a package that other programs import", and `stet release` is how they ship.
- **What it did.** After a minute or two, it ended with `release: FAILED: the claim at
  deps/realtime.budgets/core/deferrable.stet:69 isn't proved`, since the search reached its limit.
  `stet prove` fails there too, with or without `--thorough`. So does the release of a main that
  only runs one Int job on a constant-bandwidth reservation, and of the second example with the
  package as it was at 4e8e43e. The user's `stet build` and `stet prove deps` pass, and so does
  `stet release` in the package's own folder, so the gate doesn't show it.

### Bug 2: after one wait, a control loop's queued ticks can be late for good
- **Input.** Control has 2 in 10, requests has 4 in 10, and background has a deferrable 40 in 100.
  Background has a job of 40 for 0, and it and requests each have an endless job for 60 s.
  Background is granted 40 at 0. During that slice, submit control's first tick, for 1, and then
  finish with 40 used. Each tick takes 2, and submits the next, for 10 after its own arrival, before
  it's reported, as in the demo. Nothing overruns, and no time passes between slices.
- **Right answer.** The first four ticks are late, and no others. README.md says that
  constant-bandwidth work "makes up for an overrun or such a wait", and rule 5 that work which is
  queued ahead is on time. That's what happens if the first tick is queued before the slice, and
  background overruns until 40.
- **What it did.** The ticks catch up, and are on time for a minute in which the processor is 80%
  idle. But `status` still gives each a deadline 39 after it's due. From 60 s until I stopped at
  180 s, six ticks in ten were late, by up to 23. That's within README.md's limit for work that
  isn't queued ahead, but these ticks were. Ticks of 1.9 do recover.
- **A slow start does it too.** Queue the first tick before any slice, and first ask `next` at 500.
  The ticks catch up within a second. From 60 s on, every one is 327 to 363 late.

### For the owner to decide
README.md or NOTES.md allows each of these, but each could hurt a user.

1. **Should deferrable work be called regular, if one wait leaves it behind for good?** Control has
   a deferrable 2 in 10. During another's slice from 0 to 40, queue its ticks of 2 for 10, 20 and so
   on. Every tick in the next two minutes is 22 late, even while the processor is 80% idle.
2. **Should README.md say that a sporadic reservation may get little over half of its share?** A
   deferrable 8 in 9 and then a sporadic 1 in 10 each have an endless job. In 60 s the sporadic one
   gets 3.3 s, where a deferrable one gets all 6 s. It follows from a rule that you kept.
3. **Should there be a cheap way to read the remaining budget?** Flood a sporadic 4 in 10 that has
   no limit on refills, with jobs of 0.2 to 3 and 1 µs between slices. Working out 30 s takes 0.3 s,
   or 46 s with a `status` after each slice. With a limit of 8, it takes 4 ms.
