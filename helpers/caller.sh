# A script in test/ sources this to act as a user of the package. It makes a new program, adds the
# package to it, and leaves the script in that program's folder, which is removed at the end.

package=$PWD
program=$(mktemp -d)
trap 'rm -rf "$program"' EXIT

# Prints a block of README.md, given its language and its number among those in that language.
block() {
  awk -v fence="\`\`\`$1" -v wanted="$2" \
    '/^```/ { inside = $0 == fence && ++seen == wanted; next } inside' "$package/README.md"
}

# Prints a program that covers the edges 0-1 and 1-0, and says whether that's a circuit. It's given
# the program's `must` line, and the name of the call that it makes.
two_edges() {
  case $2 in
    cover) call='cover(edges, :directed, edge => edge, (a, b) => a < b)' ;;
    cover_numbered) call='cover_numbered(edges, :directed, 2, edge => edge)' ;;
    cover_numbered_from) call='cover_numbered_from(edges, :directed, 2, edge => edge, 1).cover' ;;
  esac
  cat <<END
import local/euler

$1

fn main() {
  edges: List<(Int, Int)> = [(0, 1), (1, 0)]
  found = euler.$call
  Console.print("{found.is_circuit()}")
}
END
}

# Has the program use the package that's in this folder, in place of any that it had.
use() {
  rm -rf deps
  cp "$1/package.stet" .
  stet add "$1" local/euler
}

cd "$program"
mkdir src
block stet 1 > src/main.stet
use "$package"
