// How often the caller's own functions are called. They may be slow, or have effects.
import euler { Kind, Position }
import random

const node_count = 5

type Node = Int where 0 <= it < node_count

// Gives the ends of the edge at an index, and records that it was asked.
fn ask(pairs: [(Node, Node)], index: Int, edit asked: List<Int>) -> (Int, Int) {
  asked.push(index)
  (pairs[index].0, pairs[index].1)
}

// The same for a node's position.
fn place(node: Int, edit placed: List<Int>) -> Position {
  placed.push(node)
  Position { x: node, y: 0 }
}

test "cover asks for each edge's ends once" (pairs: List<(Node, Node)>, kind: Kind) {
  edges = List<Int>.filled_by(pairs.size, index => index)
  var asked = List<Int>()
  _ = euler.cover(edges, kind, edge => ask(pairs, edge, edit asked), (a, b) => a < b)
  expect asked.sorted() == edges
}

test "cover_numbered asks for each edge's ends once" (pairs: List<(Node, Node)>, kind: Kind) {
  edges = List<Int>.filled_by(pairs.size, index => index)
  var asked = List<Int>()
  _ = euler.cover_numbered(edges, kind, node_count, edge => ask(pairs, edge, edit asked))
  expect asked.sorted() == edges
}

test "a cover from a preferred start asks for each edge's ends once" (
  pairs: List<(Node, Node)>,
  kind: Kind,
  start: Node,
  is_numbered: Bool,
) {
  edges = List<Int>.filled_by(pairs.size, index => index)
  var asked = List<Int>()
  _ = if is_numbered {
    euler.cover_numbered_from(edges, kind, node_count, edge => ask(pairs, edge, edit asked), start)
  } else {
    euler.cover_from(edges, kind, edge => ask(pairs, edge, edit asked), (a, b) => a < b, Int(start))
  }

  expect asked.sorted() == edges
}

test "a plan asks once for each edge's ends, and for the position of each node with an edge" (
  pairs: List<(Node, Node)>,
  kind: Kind,
  is_numbered: Bool,
) {
  edges = List<Int>.filled_by(pairs.size, index => index)
  var asked = List<Int>(), placed = List<Int>()
  home = Position { x: 0, y: 0 }
  _ = if is_numbered {
    euler.plan_numbered(
      edges,
      kind,
      node_count,
      edge => ask(pairs, edge, edit asked),
      node => place(node, edit placed),
      home,
    )
  } else {
    euler.plan(
      edges,
      kind,
      edge => ask(pairs, edge, edit asked),
      (a, b) => a < b,
      node => place(node, edit placed),
      home,
    )
  }

  expect asked.sorted() == edges
  expect placed.sorted()
    == Set.of(pairs.flat_map(pair => [Int(pair.0), Int(pair.1)])).keys().sorted()
}

test "a refused edge isn't asked about again" {
  edges: List<Int> = [1, node_count]
  var asked = List<Int>()
  expect euler.cover_numbered(edges, each(Kind.all), node_count, edge => {
    asked.push(edge)
    (0, edge)
  }) fails

  expect asked.sorted() == edges
}

// A merge sort of 2^13 ends needs up to 13 comparisons for each. This allows a few more for its
// short runs and for the numbering, and six to check each end's place, but not a second sort.
test "cover compares nodes about as often as one sort of the ends" (seed: u64, kind: Kind) {
  var rng = random.new(seed), comparisons = 0
  edges = List<(Int, Int)>.filled_by(1 << 12, _ => (rng.below(1 << 13), rng.below(1 << 13)))
  _ = euler.cover(
    edges,
    kind,
    edge => edge,
    (a, b) => {
      comparisons += 1
      a < b
    },
  )

  expect comparisons <= 24 * (1 << 13)
}
