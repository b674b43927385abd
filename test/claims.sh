#!/bin/sh
# Releases a program whose own claims rely on those of all six calls. That proves the package's
# claims again, and a proof that passes in the package can fail in a caller. Under `must not panic`
# such a failure only shows as time: its search runs to the limit, and so does each that needs it.
set -eu
. helpers/caller.sh

cat > src/main.stet <<'END'
import local/euler { Cover, CoverFrom, Kind, OutOfRange, Plan, Position, UnknownNode }

type Edge = (Int, Int)
data Answers { plain: Cover<Edge, Int>, begun: CoverFrom<Edge, Int>, plan: Plan<Edge, Int> }

fn ends(edge: Edge) -> (Int, Int) { edge }
fn is_less(a: Int, b: Int) -> Bool { a < b }
fn place(x: Int) -> Position { Position { x, y: 0 } }

// Each answer has the fewest trails, so none has more than another.
spec fn are_as_good(found: Answers) -> Bool {
  found.begun.cover.trails.size == found.plain.trails.size
    and found.begun.cover.is_circuit() == found.plain.is_circuit()
    and found.plan.trails.size == found.plain.trails.size
    and found.plan.hops.size == found.plain.trails.size
}

// A circuit has no unbalanced nodes, and any that are named are in order.
spec fn is_reported(found: Cover<Edge, Int>) -> Bool {
  nodes = found.unbalanced
  (not found.is_circuit() or nodes.is_empty())
    and every at in 1..nodes.size { nodes[at - 1] < nodes[at] }
}

// The first trail begins at a start that's used, and none begins at one that isn't.
spec fn is_begun(found: CoverFrom<Edge, Int>, start: Int) -> Bool {
  trails = found.cover.trails
  if found.is_start_used { return trails.size > 0 and trails[0].start == start }
  every trail in trails { trail.start != start }
}

fn compared(edges: [Edge], kind: Kind, start: Int) -> Answers fails OutOfRange<Int> {
  claim if succeeds { are_as_good(result) }
  claim if succeeds { is_reported(result.plain) and is_begun(result.begun, start) }

  Answers {
    plain: euler.cover(edges, kind, ends, is_less),
    begun: euler.cover_from(edges, kind, ends, is_less, start),
    plan: euler.plan(edges, kind, ends, is_less, place, place(0)),
  }
}

// The counts of nodes differ, so these aren't of one graph, and only their claims relate them.
fn numbered(edges: [Edge], kind: Kind, start: Int) -> Answers fails UnknownNode | OutOfRange<Int> {
  claim if succeeds { are_as_good(result) }
  claim if succeeds { is_reported(result.plain) and is_begun(result.begun, start) }

  Answers {
    plain: euler.cover_numbered(edges, kind, 2, ends),
    begun: euler.cover_numbered_from(edges, kind, 3, ends, start),
    plan: euler.plan_numbered(edges, kind, 4, ends, place, place(0)),
  }
}

fn main() {
  edges: List<Edge> = [(0, 1), (1, 0)]
  for found in [compared(edges, :directed, 1), numbered(edges, :directed, 1)] {
    Console.print("{found.plain.is_circuit()} {found.begun.is_start_used} {found.plan.total}")
  }
}
END
stet release > log 2>&1 || { tail log >&2; exit 1; }
test "$(out/main)" = "true true 0
true true 0"

two_edges 'must not panic' cover_numbered > src/main.stet
stet release > log 2>&1 || { tail log >&2; exit 1; }
test "$(out/main)" = true
