#!/bin/sh
# Adds the package to a new program, as a user would, and runs the examples in README.md there.
set -eu
. helpers/caller.sh

# Each example is followed by what it prints.
for number in 1 2 3; do
  block stet $number > src/main.stet
  stet build src/main.stet --dev -o example
  test "$(./example)" = "$(block text $number)"
done
