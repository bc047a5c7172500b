#!/bin/sh
# Releases a program whose own claim relies on the package's. Those are then proved again, for the
# user's type of job and without proofs/found/, which `stet add` doesn't copy. That can take
# minutes, so the gate doesn't run this. Run it after changing a claim or the code under one.

set -eu

package=$(cd "$(dirname "$0")/.." && pwd)
project=$(mktemp -d)
trap 'rm -rf "$project"' EXIT

cd "$project"
stet new . tool
stet add "$package" realtime/budgets
rm src/* test/*

cat > src/main.stet <<'PROGRAM'
import realtime/budgets { Scheduler }

data Job { name: Text }

fn run_slice(edit scheduler: Scheduler<Job>, now: MonotonicTime) -> Duration? {
  claim if succeeds and result is some(length) { length > 0s }

  :run(slice, job) = scheduler.next(now) else return none
  scheduler.pause(slice.length, job)
  slice.length
}

fn main() {
  var scheduler = Scheduler<Job>.new(), now = Clock.monotonic()
  id = scheduler.reserve(2ms, 10ms, :deferrable, now)
  scheduler.submit(id, Job { name: "job" }, now)
  if run_slice(edit scheduler, now) is some(length) { Console.print("it ran for {length}") }
  _ = scheduler.resize(id, 1ms, 10ms, now)
  _ = scheduler.remove(id, now)
}
PROGRAM

stet release
out/main
