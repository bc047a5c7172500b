#!/bin/sh
# Releases programs that import the package, each from a new project, as a user would. That proves
# the package's claims again without proofs/found/, which `stet add` doesn't copy, so it can fail
# while the package's own proofs pass. It takes some minutes. Run it after changing code or claims.

set -eu

package=$(cd "$(dirname "$0")/.." && pwd)
scratch=$(mktemp -d)
trap 'rm -rf "$scratch"' EXIT

# Releases and runs the program on standard input, under the name $1.
release() (
  echo "== $1"
  mkdir "$scratch/$1"
  cd "$scratch/$1"
  stet new . tool > /dev/null
  stet add "$package" realtime/budgets > /dev/null
  rm src/* test/*
  cat > src/main.stet
  stet prove < /dev/null
  stet release < /dev/null
  out/main
)

examples=$(grep -c '^```stet' "$package/README.md")
for number in $(seq "$examples"); do
  awk -v wanted="$number" '/^```/ { inside = /stet/ && ++seen == wanted; next } inside' \
    "$package/README.md" | release "example$number"
done
