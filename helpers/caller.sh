# A script in test/ sources this to act as a user of the package. It makes a new program, adds the
# package to it, and leaves the script in that program's folder, which is removed at the end.

package=$PWD
program=$(mktemp -d)
trap 'rm -rf "$program"' EXIT

# Prints a block of README.md, given its language and its number among those in that language.
block() {
  awk -v fence="\`\`\`$1" -v wanted="$2" \
    '/^```/ { inside = $0 == fence && ++seen == wanted; next } inside' "$package/README.md"
}

cd "$program"
mkdir src
cp "$package/package.stet" .
block stet 1 > src/main.stet
stet add "$package" local/euler
