#!/bin/sh
# Adds the package to a new program, as a user would, and runs the examples in README.md there.
set -eu
. helpers/caller.sh

block stet 1 > src/main.stet
stet build src/main.stet --dev -o example
test "$(./example)" = "GATTACA
CA GA"

block stet 2 > src/main.stet
stet build src/main.stet --dev -o example
test "$(./example)" = "$(block text 1)"

block stet 3 > src/main.stet
stet build src/main.stet --dev -o example
test "$(./example)" = "$(block text 2)"
