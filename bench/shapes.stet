// Graphs of any size, in shapes that punish recursion or repeated work.
import euler { Kind }
import random
import ../helpers/walk { Pair }

pub type Shape =
  // One trail that's far too long for recursion.
  | path
  // Each detour is only found from inside the one before it.
  | nested_cycles
  // A path with a loop at each node, which is quadratic if a splice moves the rest of the trail.
  | beads
  // This would take quadratic time if a node's used edges were looked at again.
  | loops
  // These would if each open trail, or each closed one, did any work on the whole graph.
  | separate_edges
  | separate_circuits
  // These would if each trail did any work on all the edges of its piece, or of its first node.
  | star
  | parallel_edges
  // A round trip between random nodes, in random order, so that nearly every step misses the cache.
  | shuffled_trip
  // One piece with many unbalanced nodes: a random tree, and as many random edges again.
  | sparse_random

pub data Sample { node_count: Size, edges: List<Pair> }

// Makes a graph of about this many edges.
pub fn Shape.sample(self, size: Size) -> Sample {
  half = size / 2
  edges: List<Pair> = match self {
    :path => path(size)
    :nested_cycles => List<Pair>.filled_by(half, at => (at + 1, at)) + path(half)
    :beads => path(half) + List<Pair>.filled_by(half, at => (at, at))
    :loops => List<Pair>.filled(size, (0, 0))
    :separate_edges => List<Pair>.filled_by(size, at => (2 * at, 2 * at + 1))
    :separate_circuits => List<Pair>.filled_by(2 * half, at => (at, at ^ 1))
    :star => List<Pair>.filled_by(size, at => (0, at + 1))
    :parallel_edges => List<Pair>.filled(size, (0, 1))
    :shuffled_trip => shuffled_trip(size)
    :sparse_random => sparse_random(half)
  }

  highest = edges.map(edge => max(edge.0, edge.1)).max() else panic("a sample has edges")
  Sample { node_count: highest + 1, edges }
}

// How many trails, unbalanced nodes and pieces a sample's cover has, if its shape settles that.
pub fn Shape.counts(self, size: Size, kind: Kind) -> (Int, Int, Int)? {
  match self {
    :path | :beads => (1, 2, 0)
    :nested_cycles | :loops | :shuffled_trip => (1, 0, 0)
    :separate_edges => (size, 2 * size, size)
    :separate_circuits => (size / 2, 0, size / 2)
    :star if kind is :directed => (size, size + 1, 0)
    :star => (size.ceil_div(2), size + size % 2, 0)
    :parallel_edges if kind is :directed => (size, 2, 0)
    :parallel_edges => (1, 2 * (size % 2), 0)
    :sparse_random => none
  }
}

fn path(size: Size) -> List<Pair> { List<Pair>.filled_by(size, at => (at, at + 1)) }

fn shuffled_trip(size: Size) -> List<Pair> {
  var rng = random.new(1)
  stops = List<Int>.filled_by(size, _ => rng.below(size / 4))
  var edges = List<Pair>.filled_by(size, at => (stops[at], stops[(at + 1) % size]))
  rng.shuffle(edit edges)
  edges
}

fn sparse_random(tree_size: Size) -> List<Pair> {
  var rng = random.new(1)
  var edges = List<Pair>.filled_by(tree_size, at => (at + 1, rng.below(at + 1)))
  for _ in 0..tree_size { edges.push((rng.below(tree_size), rng.below(tree_size))) }
  rng.shuffle(edit edges)
  edges
}
