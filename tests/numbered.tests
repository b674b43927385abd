import euler { Cover, Kind, UnknownNode }
import random
import ../helpers/walk { Pair }
import ./model

// With few nodes, generated edges often meet, repeat and loop.
const node_count = 7

type Node = Int where 0 <= it < node_count
type SmallGraph = List<(Node, Node)> where it.size <= 8

fn cover(edges: [Pair], kind: Kind) -> Cover<Pair, Int> {
  euler.cover_numbered(edges, kind, node_count, edge => edge)
}

// The indexes of each trail's edges.
fn indexes(found: Cover<Pair, Int>) -> List<List<Size>> {
  found.trails.map(trail => trail.steps.map(step => step.index))
}

fn expect_same_as_search(edges: [Pair], kind: Kind) {
  found = cover(edges, kind)
  model.expect_valid(edges, kind, found.trails)
  expect found.trails.size == model.fewest_trails(edges, kind)
  expect found.is_circuit() == model.has_circuit(edges, kind)
  expect found.trails.map(trail => (trail.is_closed, trail.start)).is_sorted()
  expect found.unbalanced == model.unbalanced(edges, kind)
  expect found.pieces == model.pieces(edges)

  // The report says something exactly when it has a missing circuit to explain.
  is_silent = found.unbalanced.is_empty() and found.pieces.is_empty()
  expect is_silent == (found.is_circuit() or edges.is_empty())
}

test "no edges need no trails" {
  found = euler.cover_numbered(List<Pair>(), each(Kind.all), each(0, 3), edge => edge)
  expect found.trails.is_empty() and not found.is_circuit()
  expect found.unbalanced.is_empty() and found.pieces.is_empty()
}

test "a loop is a circuit" {
  found = cover([(3, 3)], each(Kind.all))
  expect found.is_circuit() and found.trails[0].start == 3
}

test "parallel edges make a circuit only if one can be travelled backward" {
  edges: List<Pair> = [(0, 1), (0, 1)]
  expect indexes(cover(edges, :directed)) == [[0], [1]]
  found = cover(edges, :undirected)
  expect found.is_circuit()
  expect found.trails[0].steps.map(step => step.direction) == [:forward, :backward]
}

test "a cycle that the first walk misses is spliced in" {
  expect indexes(cover([(0, 1), (1, 2), (1, 3), (3, 1)], each(Kind.all))) == [[0, 2, 3, 1]]
}

test "open trails come before closed ones" {
  expect indexes(cover([(0, 1), (1, 0), (5, 6)], each(Kind.all))) == [[2], [0, 1]]
}

test "every bank and island of Königsberg has an odd number of bridges" {
  found = cover([(0, 1), (0, 1), (0, 2), (0, 2), (0, 3), (1, 3), (2, 3)], :undirected)
  expect found.trails.size == 2 and found.unbalanced == [0, 1, 2, 3] and found.pieces.is_empty()
}

test "edges that only point at one node are still one piece" {
  found = cover([(0, 2), (1, 2)], :directed)
  expect found.unbalanced == [0, 1, 2] and found.pieces.is_empty()
}

test "each piece is named, whether or not it's balanced, and a node with no edges isn't" {
  found = cover([(6, 5), (3, 3), (2, 1), (1, 2)], each(Kind.all))
  expect found.unbalanced == [5, 6] and found.pieces == [1, 3, 5]
}

test "a node that's out of range is refused" {
  node = each(-1, node_count, Int.max_value(), Int.min_value())
  edge = each((0, node), (node, 0))
  expect cover([(0, 1), edge], :directed) fails UnknownNode { index: 1, node }
}

test "of several ends that are out of range, the first is named" {
  kind = each(Kind.all)
  expect cover([(0, 1), (2, 8), (-1, 3), (9, 9)], kind) fails UnknownNode { index: 1, node: 8 }
  expect cover([(0, 1), (9, -1), (8, 0)], kind) fails UnknownNode { index: 1, node: 9 }
}

test "with no nodes, any edge is refused" {
  edges: List<Pair> = [(0, 0)]
  expect euler.cover_numbered(edges, each(Kind.all), 0, edge => edge) fails UnknownNode {
    index: 0,
    node: 0,
  }
}

expect "{UnknownNode { index: 1, node: 9 }}" == "edge 1 has an end at node 9, which is out of range"

test "every graph of three edges on four nodes is covered as well as a search can" {
  edges = List.filled_by(3, _ => (each(0..4), each(0..4)))
  expect_same_as_search(edges, each(Kind.all))
}

test "a small graph is covered as well as a search can" (pairs: SmallGraph, kind: Kind) {
  expect_same_as_search(pairs.map(((from, to)) => (Int(from), Int(to))), kind)
}

test "a shuffled round trip is put back together" (stops: List<Node>, seed: u64, kind: Kind) {
  var edges = List<Pair>(), rng = random.new(seed)
  for at, stop in stops { edges.push((stop, stops[(at + 1) % stops.size])) }
  rng.shuffle(edit edges)
  found = cover(edges, kind)
  model.expect_valid(edges, kind, found.trails)
  expect found.is_circuit() == not stops.is_empty()
}
