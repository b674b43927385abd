#!/bin/sh
# Checks that a caller's release with no cache is as quick as it was with an earlier commit, and
# ends the same way. It takes about ten minutes. Run it from the top folder, on an idle machine.
set -eu
. helpers/caller.sh

earlier_commit=c6aa09b
rounds=3
allowed_percent=15

earlier=$program/tmp/earlier
mkdir -p "$earlier"
git -C "$package" archive $earlier_commit | tar -x -C "$earlier"

# Releases the program with the package in a folder, and prints how many milliseconds that took.
# It has to print what's `expected`, or if that's "refused", be refused because it may panic.
timed_release() {
  use "$1" > log 2>&1
  began=$(date +%s%3N)
  stet release --fresh > log 2>&1 && status=0 || status=$?
  echo $(($(date +%s%3N) - began))
  if [ "$expected" = refused ]; then
    [ $status = 1 ] && grep -q 'may panic' log
  else
    [ $status = 0 ] && [ "$(out/main)" = "$expected" ]
  fi || { tail log >&2; exit 1; }
}

# Releases the program with each version in turn. Noise only adds time, so the best times count.
compare() {
  expected=$2
  rm -f earlier.times current.times
  for _ in $(seq $rounds); do
    timed_release "$earlier" >> earlier.times
    timed_release "$package" >> current.times
  done
  before=$(sort -n earlier.times | head -1)
  now=$(sort -n current.times | head -1)
  echo "$1: $before ms before, and $now ms now"
  if [ $((100 * now)) -gt $(((100 + allowed_percent) * before)) ]; then
    echo "that grew by more than $allowed_percent%" >&2
    slower=$((slower + 1))
  fi
}

slower=0

two_edges 'must not panic' cover_numbered > src/main.stet
compare 'cover_numbered, must not panic' true

for name in cover cover_numbered_from; do
  two_edges 'must not panic' $name > src/main.stet
  compare "$name, must not panic" refused
done

two_edges 'must terminate' cover_numbered > src/main.stet
compare 'cover_numbered, must terminate' true

for number in 1 2 3; do
  block stet $number > src/main.stet
  compare "README example $number" "$(block text $number)"
done

test $slower = 0
