import euler { Cover, Kind }
import sim
import tasks
import ../helpers/walk { Pair }
import ./model

fn cover(edges: [Pair], kind: Kind) -> Cover<Pair, Int> {
  euler.cover(edges, kind, edge => edge, (a, b) => a < b)
}

test "no edges need no trails" {
  expect cover([], each(Kind.all)) == Cover { trails: [], unbalanced: [], pieces: [] }
}

test "fragments are chained by nodes that borrow from them" {
  fragments: List<Text> = ["TAC", "GAT", "TTA", "ACA", "ATT"]
  found = euler.cover(fragments, :directed, text => (text[..2], text[1..]), (a, b) => a < b)
  expect found.trails.size == 1
  expect found.trails[0].steps.map(step => step.edge) == ["GAT", "ATT", "TTA", "TAC", "ACA"]
  expect found.unbalanced == ["CA", "GA"]
}

test "nodes that the order can't tell apart are one node, named as it was first" {
  roads: List<(Text, Text)> = [("Ayr", "Bath"), ("BATH", "cork"), ("Cork", "bath")]
  found = euler.cover(roads, :undirected, road => road, (a, b) => a.lower_ascii() < b.lower_ascii())
  expect found.trails.size == 1 and found.unbalanced == ["Ayr", "Bath"]
}

test "both zeros are one node, which keeps the sign that it had first" {
  edges: List<(F64, F64)> = [(-0.0, F64.infinity()), (F64.infinity(), 0.0)]
  found = euler.cover(edges, :directed, edge => edge, (a, b) => a < b)
  expect found.is_circuit()
  trail = found.trails[0]
  expect trail.steps.map(step => step.index) == [0, 1]
  expect trail.start.bits() == 1 << 63 and trail.end.bits() == 1 << 63
}

test "the report follows the caller's order" {
  edges: List<Pair> = [(1, 2), (3, 4)]
  found = euler.cover(edges, :directed, edge => edge, (a, b) => a > b)
  expect found.unbalanced == [4, 3, 2, 1] and found.pieces == [4, 2]
}

test "an order that isn't strict is refused" {
  edges: List<Pair> = [(1, 2), (2, 1)]
  sim.allow_panics(2)
  expect tasks.isolated(() => euler.cover(edges, :directed, edge => edge, (a, b) => a <= b)) fails
  expect tasks.isolated(() => euler.cover(edges, :directed, edge => edge, (a, b) => a == b)) fails
}

test "nodes may be any numbers" (edges: List<Pair>, kind: Kind) {
  found = cover(edges, kind)
  model.expect_valid(edges, kind, found.trails)
  expect found.unbalanced == model.unbalanced(edges, kind)
  expect found.pieces == model.pieces(edges)
}

type Node = Int where 0 <= it < 12

test "comparing nodes gives the same cover as numbering them" (
  pairs: List<(Node, Node)>,
  kind: Kind,
) {
  edges = pairs.map(((from, to)) => (Int(from), Int(to)))
  expect cover(edges, kind) == euler.cover_numbered(edges, kind, 12, edge => edge)
}
