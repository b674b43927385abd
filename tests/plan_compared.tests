import euler { Direction, Kind, Plan, Position }
import random
import ../helpers/points { Line, Point, at }
import ../helpers/walk { Pair }

// Nodes are points, ordered by x and then y, and each is its own position.
fn plan(lines: [Line], kind: Kind, home: Point = (0, 0)) -> Plan<Line, Point> {
  euler.plan(lines, kind, line => line, (a, b) => a < b, at, at(home))
}

fn steps_of(found: Plan<Line, Point>) -> List<List<(Size, Direction)>> {
  found.trails.map(trail => trail.steps.map(step => (step.index, step.direction)))
}

fn ends_of(found: Plan<Line, Point>) -> List<Line> {
  found.trails.map(trail => (trail.start, trail.end))
}

const rows: List<Line> = [((0, 0), (10, 0)), ((0, 1), (10, 1)), ((0, 2), (10, 2))]

test "undirected rows are drawn to and fro" {
  found = plan(rows, :undirected)
  expect steps_of(found) == [[(0, :forward)], [(1, :backward)], [(2, :forward)]]
  expect ends_of(found)[1] == ((10, 1), (0, 1))
  expect found.hops == [0.0, 1.0, 1.0] and found.total == 2.0
}

test "directed rows are all drawn forward" {
  found = plan(rows, :directed)
  expect steps_of(found) == [[(0, :forward)], [(1, :forward)], [(2, :forward)]]
  expect found.hops == [0.0, 101.0.sqrt(), 101.0.sqrt()] and found.total.to_fixed(5) == "20.09975"
}

test "a closed trail begins at its nearest node" {
  square: List<Line> = [((0, 0), (4, 0)), ((4, 0), (4, 4)), ((4, 4), (0, 4)), ((0, 4), (0, 0))]
  found = plan(square, :directed, (7, 8))
  expect steps_of(found) == [[(2, :forward), (3, :forward), (0, :forward), (1, :forward)]]
  expect ends_of(found) == [((4, 4), (4, 4))] and found.total == 5.0
  expect found.is_circuit() and found.unbalanced.is_empty() and found.pieces.is_empty()
}

test "a closed trail may come before an open one" {
  found = plan([((9, 12), (9, 20)), ((3, 4), (3, 4))], :undirected)
  expect steps_of(found) == [[(1, :forward)], [(0, :forward)]]
  expect found.hops == [5.0, 10.0] and found.total == 15.0
  expect found.unbalanced == [(9, 12), (9, 20)] and found.pieces == [(3, 4), (9, 12)]
}

test "a loop is still forward in a trail that's begun at its far end" {
  found = plan([((0, 0), (5, 0)), ((5, 0), (5, 0)), ((5, 0), (9, 0))], :undirected, (9, 0))
  expect steps_of(found) == [[(2, :backward), (1, :forward), (0, :backward)]]
  expect ends_of(found) == [((9, 0), (0, 0))] and found.total == 0.0
}

test "a tie goes to the earlier trail, even at its far end" {
  found = plan([((5, 0), (9, 0)), ((3, 4), (-3, 4))], :undirected)
  expect steps_of(found) == [[(1, :backward)], [(0, :forward)]]
  expect found.hops == [5.0, 20.0.sqrt()]
}

test "a tie between trails follows the caller's order" {
  loops: List<Pair> = [(1, 1), (-2, -2), (4, 4)]
  home = at((0, 0))
  rising = euler.plan(loops, :undirected, edge => edge, (a, b) => a < b, x => at((x, 0)), home)
  falling = euler.plan(loops, :undirected, edge => edge, (a, b) => a > b, x => at((x, 0)), home)
  expect rising.trails.map(trail => trail.start) == [1, -2, 4]
  expect falling.trails.map(trail => trail.start) == [1, 4, -2]
  for found in [rising, falling] { expect found.hops == [1.0, 3.0, 6.0] and found.total == 10.0 }
}

test "no edges need no trails and no hops" {
  found = plan([], each(Kind.all))
  expect found == Plan { trails: [], hops: [], total: 0.0, unbalanced: [], pieces: [] }
}

test "the home is named if it's out of range, and otherwise the lowest node" {
  lines: List<Line> = [((7, 1_000_000_001), (0, 0)), ((0, 0), (6, -1_000_000_001))]
  expect plan(lines, each(Kind.all)) fails :node((6, -1_000_000_001))
  expect plan(lines, each(Kind.all), (1_000_000_001, 0)) fails :home
}

fn outside_if_odd(node: Int) -> Position {
  at((if node % 2 == 1 { 1_000_000_001 } else { 0 }, 0))
}

test "the lowest node that's out of range is the lowest in the caller's order" {
  edges: List<Pair> = [(1, 2), (3, 4)]
  home = at((0, 0))
  expect euler.plan(
    edges,
    :directed,
    edge => edge,
    (a, b) => a < b,
    outside_if_odd,
    home,
  ) fails :node(1)
  expect euler.plan(
    edges,
    :directed,
    edge => edge,
    (a, b) => a > b,
    outside_if_odd,
    home,
  ) fails :node(3)
}

// Plans fragments whose nodes borrow from them, and are the same in either case.
fn plan_fragments(fragments: [Text], position: fn(Str) -> Position) -> Plan<Text, Str> {
  euler.plan(
    fragments,
    :directed,
    text => (text[..1], text[1..]),
    (a, b) => a.lower_ascii() < b.lower_ascii(),
    position,
    at((0, 0)),
    name: node => "{node}",
  )
}

test "nodes may borrow from the edges, and are placed and named as they're first mentioned" {
  fragments: List<Text> = ["aB", "bc", "CA"]
  found = plan_fragments(fragments, node => at((if node == "B" { 1 } else { 2 }, 0)))
  expect found.trails[0].start == "B" and found.trails[0].end == "B" and found.total == 1.0
  expect plan_fragments(
    fragments,
    node => at((if node == "a" { 0 } else { 1 << 40 }, 0)),
  ) fails :node("B")
}

test "comparing nodes gives the same plan as numbering them" (seed: u64, size: u8, kind: Kind) {
  var rng = random.new(seed)
  edges = List<Pair>.filled_by(size, _ => (rng.below(300), rng.below(300)))
  positions = List.filled_by(300, _ => at((rng.below(20), rng.below(20))))
  home = at((9, 9))
  expect euler.plan(edges, kind, edge => edge, (a, b) => a < b, node => positions[node], home)
    == euler.plan_numbered(edges, kind, 300, edge => edge, node => positions[node], home)
}
