#!/bin/sh
# Checks that cover_numbered's work for each edge doesn't grow with the graph. It counts
# instructions, which unlike a time don't depend on the cache or on what else the machine is doing.
# Given `from`, it checks cover_numbered_from instead.
set -eu

small=2000
large=128000

# Between those sizes, n log n work grows by 55% for each edge.
allowed_percent=10

if ! command -v valgrind > /dev/null; then
  echo "counting instructions needs valgrind" | tee "${SKIP_FILE:-/dev/null}"
  exit 0
fi

folder=$(mktemp -d)
trap 'rm -rf "$folder"' EXIT
stet build bench/once.stet -o "$folder/once"

# Prints how many instructions the program runs, given these arguments.
instructions() {
  timeout 120 valgrind -q --tool=callgrind --callgrind-out-file="$folder/counts" \
    "$folder/once" "$@" > /dev/null || { echo "$*: didn't finish" >&2; exit 1; }
  sed -n 's/^summary: //p' "$folder/counts" | grep .
}

shapes=$("$folder/once")
test -n "$shapes"
for shape in $shapes; do
  small_setup=$(instructions "$shape" $small none)
  large_setup=$(instructions "$shape" $large none)
  for kind in directed undirected; do
    small_total=$(instructions "$shape" $small $kind "$@")
    large_total=$(instructions "$shape" $large $kind "$@")
    small_each=$(((small_total - small_setup) / small))
    large_each=$(((large_total - large_setup) / large))
    echo "$shape, $kind: $small_each instructions an edge, and then $large_each"
    if [ $((100 * large_each)) -gt $(((100 + allowed_percent) * small_each)) ]; then
      echo "that grew by more than $allowed_percent%" >&2
      exit 1
    fi
  done
done
