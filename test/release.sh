#!/bin/sh
# Releases programs that use the package, as a user would. None should take much longer than a plain
# cover, which takes seconds. So none may have to prove a claim of the package's again, for its own
# types and functions. It would if it reached a `pub` function that has a `proved require`.
set -eu
. helpers/caller.sh

# Releases the program on standard input. The time limit also stops a runaway proof before it fills
# the memory.
release() {
  cat > src/main.stet
  stet release --time-limit 30 -v > log 2>&1 || { tail log >&2; exit 1; }
  grep -q 'claims=none' log || { grep ': proved' log >&2; exit 1; }
}

for number in 1 2 3; do
  block stet $number > example.txt
  release < example.txt
done

# The examples don't make the numbered calls.
release <<'END'
import local/euler { Position }

fn main() {
  edges: List<(Int, Int)> = [(0, 1), (1, 0)]
  plain = euler.cover_numbered(edges, :directed, 2, edge => edge)
  begun = euler.cover_numbered_from(edges, :directed, 2, edge => edge, 1)
  home = Position { x: 0, y: 0 }
  plan = euler.plan_numbered(edges, :directed, 2, edge => edge, x => Position { x, y: 0 }, home)
  Console.print("{plain.is_circuit()} {begun.is_start_used} {plan.total}")
}
END
test "$(out/main)" = "true true 0"

# The nodes are of a recursive type, and the order and the positions recurse too.
release <<'END'
import local/euler { Position }

type N = zero | more(N)
data Road { from: N, to: N }

fn key(n: N) -> Int { match n { :zero => 0; :more(t) => 1 + key(t) } }
fn make(i: Int) -> N { if i == 0 { N.zero } else { N.more(make(i - 1)) } }
fn less(a: N, b: N) -> Bool { key(a) < key(b) }

fn main() {
  roads = List<Road>.filled_by(4, i => Road { from: make((i + 1) % 4), to: make((i + 2) % 4) })
  plan = euler.plan(roads, :undirected, r => (r.from, r.to), less,
    v => Position { x: Int(less(v, make(3))), y: 0 }, Position { x: 0, y: 0 }) catch _ { panic("range") }
  Console.print("{plan.trails.size}")
}
END
test "$(out/main)" = 1
