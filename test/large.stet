// Covers large graphs whose answers are known, checks each cover, and prints the times. Each
// graph has a million edges, unless an argument gives another number.
import euler { Cover, Kind }
import random

type Pair = (Int, Int)

// A graph, and how many trails, unbalanced nodes and pieces its cover should have.
data Sample { name: Text, node_count: Size, edges: List<Pair>, expected: (Int, Int, Int) }

data WrongCover { sample: Text }
data Usage {}

Usage is Shown {
  fn text(self) -> LogLine { "give a number of edges, of at least 4" }
}

// One trail that's far too long for recursion.
fn path(size: Size) -> Sample {
  edges = List<Pair>.filled_by(size, at => (at, at + 1))
  Sample { name: "path", node_count: size + 1, edges, expected: (1, 2, 0) }
}

// Each detour is only found from inside the one before it.
fn nested_cycles(size: Size) -> Sample {
  half = size / 2
  edges =
    List<Pair>.filled_by(half, at => (at + 1, at)) + List<Pair>.filled_by(half, at => (at, at + 1))
  Sample { name: "nested cycles", node_count: half + 1, edges, expected: (1, 0, 0) }
}

// This would take quadratic time if a node's used edges were looked at again.
fn loops(size: Size) -> Sample {
  Sample {
    name: "loops",
    node_count: 1,
    edges: List<Pair>.filled(size, (0, 0)),
    expected: (1, 0, 0),
  }
}

// This would take quadratic time if each trail did any work on the whole graph.
fn separate_edges(size: Size) -> Sample {
  edges = List<Pair>.filled_by(size, at => (2 * at, 2 * at + 1))
  Sample { name: "separate edges", node_count: 2 * size, edges, expected: (size, 2 * size, size) }
}

// A round trip between random nodes, in random order, so that nearly every step misses the cache.
fn shuffled_trip(size: Size) -> Sample {
  var rng = random.new(1)
  node_count = size / 4
  stops = List<Int>.filled_by(size, _ => rng.below(node_count))
  var edges = List<Pair>.filled_by(size, at => (stops[at], stops[(at + 1) % size]))
  rng.shuffle(edit edges)
  Sample { name: "shuffled trip", node_count, edges, expected: (1, 0, 0) }
}

fn is_right(sample: Sample, kind: Kind, found: Cover<Pair, Int>) -> Bool {
  var is_seen = List.filled(sample.edges.size, false)
  for trail in found.trails {
    var at = trail.start
    for step in trail.steps {
      (first, second) = sample.edges[step.index]
      (from, to) = if step.direction is :forward { (first, second) } else { (second, first) }
      is_wrong_way = kind is :directed and step.direction is :backward
      if is_seen[step.index] or from != at or is_wrong_way { return false }
      is_seen[step.index] = true
      at = to
    }
  }

  counts: (Int, Int, Int) = (found.trails.size, found.unbalanced.size, found.pieces.size)
  not is_seen.has(false) and counts == sample.expected
}

fn time(
  sample: Sample,
  kind: Kind,
  cover: fn() -> Cover<Pair, Int> fails euler.UnknownNode,
) -> Int {
  start = Clock.monotonic()
  found = cover()
  elapsed = Clock.monotonic() - start
  if not is_right(sample, kind, found) { fail WrongCover { sample: sample.name } }
  elapsed.ms()
}

fn run(sample: Sample) {
  for kind in Kind.all {
    numbered = time(sample, kind, () => {
      euler.cover_numbered(sample.edges, kind, sample.node_count, edge => edge)
    })

    compared =
      time(sample, kind, () => euler.cover(sample.edges, kind, edge => edge, (a, b) => a < b))
    Console.print("{sample.name}, {kind.name}: {numbered} ms numbered, {compared} ms compared")
  }
}

fn parse_size(text: Str) -> Size? {
  size = try Size.of(try text.to_int())
  if size >= 4 { size } else { none }
}

fn main() {
  size: Size = match Env.args() {
    [] => 1_000_000
    [arg] => parse_size(arg.utf8_lossy()) else fail Usage {}
    else => fail Usage {}
  }

  run(path(size))
  run(nested_cycles(size))
  run(loops(size))
  run(separate_edges(size))
  run(shuffled_trip(size))
}
