# Notes

## Open questions
- **When does sporadic budget count as spent?** SPEC.md says that it returns "one period after it
  was spent", so it returns one period after the slice that used it began. The textbook sporadic
  server counts from when the reservation became ready, which is earlier if it had to wait its
  turn. Under SPEC.md's rule, that wait also delays the refill.
- **Which reservation goes first?** SPEC.md doesn't say. The one with the earliest deadline does,
  and all three policies get their deadlines by the constant-bandwidth rule. If a deferrable
  reservation's deadline were the end of its period, it could spend two budgets back to back and
  make regular work late, even though the reservations fit the capacity.

## Rules that must always hold
1. I'm never granted a slice that's longer than my reservation's remaining budget.
2. A sporadic reservation's remaining budget and pending refills add up to its full budget.
3. An overrun is charged in full to the reservation that overran, and to no other.
4. Reservations that total more than the capacity are refused, and those that fit are accepted.
5. While jobs keep to their slices, no flood of other work makes my regular work late.
6. An exhausted reservation resumes when I was told that it would, and no queued job is lost.
