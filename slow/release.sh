#!/bin/sh
# Releases programs that import the package, from a new project, as a user would. That checks the
# package again for the user's type of job, so it can fail while the package's own release passes.
# It takes minutes, so the gate doesn't run it. Run it after changing the package's code or claims.

set -eu

package=$(cd "$(dirname "$0")/.." && pwd)
project=$(mktemp -d)
trap 'rm -rf "$project"' EXIT

cd "$project"
stet new . tool
stet add "$package" realtime/budgets
rm src/* test/*

# Releases and runs the program on standard input.
release() {
  cat > src/main.stet
  stet prove
  stet release
  out/main
}

examples=$(grep -c '^```stet' "$package/README.md")
for number in $(seq "$examples"); do
  awk -v wanted="$number" '/^```/ { inside = /stet/ && ++seen == wanted; next } inside' \
    "$package/README.md" | release
done

# A release only checks the calls that its program makes. So this makes every call, with a job $2
# whose type is $1, after any declaration $3.
every_call() {
  cat <<PROGRAM
import realtime/budgets { Policy, Scheduler }

${3-}

fn main() {
  var scheduler = Scheduler<$1>.new(), now = Clock.monotonic()
  var ids = Policy.all.map(policy => scheduler.reserve(1ms, 10ms, policy, now))
  ids.push(scheduler.reserve_sporadic(1ms, 10ms, 2, now))
  for id in ids {
    scheduler.set_shortest_slice(id, 1ms)
    scheduler.submit(id, $2, now)
    :run(slice, job) = scheduler.next(now) else panic("nothing ran")
    scheduler.pause(slice.length / 2, job)
    if scheduler.next(now) is :run(_, _) { scheduler.finish(slice.length / 2) }
    _ = scheduler.resize(id, 2ms, 10ms, now)
    Console.print("{scheduler.status(id).remaining} and {scheduler.remove(id, now).jobs.size} jobs")
  }
}
PROGRAM
}

every_call Int 0 | release
every_call Job ':frame("first", [1, 2])' 'type Job = tick | frame(Text, List<Int>)' | release
every_call Job 'Job { samples: [0.5] }' 'unique type Job { samples: List<F32> }' | release

# This program's claim relies on the package's. Those are then proved again, without proofs/found/,
# which `stet add` doesn't copy.
release <<'PROGRAM'
import realtime/budgets { Scheduler }

data Job { name: Text }

fn run_slice(edit scheduler: Scheduler<Job>, now: MonotonicTime) -> Duration? {
  claim if succeeds and result is some(length) { length > 0s }

  :run(slice, job) = scheduler.next(now) else return none
  scheduler.pause(slice.length, job)
  slice.length
}

fn main() {
  var scheduler = Scheduler<Job>.new(), now = Clock.monotonic()
  id = scheduler.reserve(2ms, 10ms, :deferrable, now)
  scheduler.submit(id, Job { name: "job" }, now)
  if run_slice(edit scheduler, now) is some(length) { Console.print("it ran for {length}") }
  _ = scheduler.resize(id, 1ms, 10ms, now)
  _ = scheduler.remove(id, now)
}
PROGRAM
