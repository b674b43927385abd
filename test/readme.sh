#!/bin/sh
# Adds the package to a new program, as a user would, and runs the example in README.md there.
set -e

package=$PWD
program=$(mktemp -d)
trap 'rm -rf "$program"' EXIT

cd "$program"
mkdir src
cp "$package/package.stet" .
sed -n '/^```stet$/,/^```$/p' "$package/README.md" | grep -v '^```' > src/main.stet
stet add "$package" local/euler
stet build src/main.stet --dev -o example

test "$(./example)" = "GATTACA
CA GA"
