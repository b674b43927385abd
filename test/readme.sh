#!/bin/sh
# Adds the package to a new program, as a user would, and runs the examples in README.md there.
set -e

package=$PWD
program=$(mktemp -d)
trap 'rm -rf "$program"' EXIT

# Prints a block of README.md, given its language and its number among those in that language.
block() {
  awk -v fence="\`\`\`$1" -v wanted="$2" \
    '/^```/ { inside = $0 == fence && ++seen == wanted; next } inside' "$package/README.md"
}

cd "$program"
mkdir src
cp "$package/package.stet" .
block stet 1 > src/main.stet
stet add "$package" local/euler
stet build src/main.stet --dev -o example

test "$(./example)" = "GATTACA
CA GA"

block stet 2 > src/main.stet
stet build src/main.stet --dev -o example
test "$(./example)" = "$(block text 1)"

block stet 3 > src/main.stet
stet build src/main.stet --dev -o example
test "$(./example)" = "$(block text 2)"
