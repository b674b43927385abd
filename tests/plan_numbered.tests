import euler { Kind, OutOfRange, Plan, UnknownNode }
import random
import ../bench/drawings { Drawing }
import ../helpers/points { Line, Point, at }
import ../helpers/walk { Pair }
import ./model
import ./plan_model

const limit = 1_000_000_000
const origin: Point = (0, 0)

fn plan(edges: [Pair], kind: Kind, positions: [Point], home: Point) -> Plan<Pair, Int> {
  euler.plan_numbered(
    edges,
    kind,
    positions.size,
    edge => edge,
    node => at(positions[node]),
    at(home),
  )
}

fn ends_of(found: Plan<Pair, Int>) -> List<Pair> {
  found.trails.map(trail => (trail.start, trail.end))
}

fn expect_same_as_model(edges: [Pair], kind: Kind, positions: [Point], home: Point) {
  found = plan(edges, kind, positions, home)
  model.expect_valid(edges, kind, found.trails)
  plain = euler.cover_numbered(edges, kind, positions.size, edge => edge)
  plan_model.expect_nearest_first(plain, kind, positions, home, found)
}

const five_nodes: List<Point> = [(0, 0), (6, 0), (9, 0), (6, 0), (limit + 1, 0)]

test "nodes that share a position keep their trails separate" {
  found = plan([(0, 1), (2, 3)], :undirected, five_nodes, origin)
  expect ends_of(found) == [(0, 1), (3, 2)] and found.total == 0.0
}

test "an unknown node is reported first, then the home, and then a node's position" {
  edges: List<Pair> = [(0, 1), (2, 3), (3, 4)]
  far_home = (0, -limit - 1)
  expect plan(edges, :undirected, five_nodes, origin) fails :node(4)
  expect plan(edges, :undirected, five_nodes, far_home) fails :home
  expect plan(edges + [(0, 5)], :undirected, five_nodes, far_home) fails UnknownNode {
    index: 3,
    node: 5,
  }
}

test "the lowest node that's out of range is named, even in the middle of a trail" {
  bad = each(limit + 1, -limit - 1, Int.max_value(), Int.min_value())
  outside = each((bad, 0), (0, bad))
  positions = [outside, origin, outside, outside]
  expect plan([(3, 2), (2, 1)], each(Kind.all), positions, origin) fails :node(2)
  expect plan([], :directed, positions, outside) fails :home
}

expect "{OutOfRange<Int>.home}" == "the pen's home is out of range"
expect "{OutOfRange<Int>.node(4)}" == "the position of node 4 is out of range"

test "no edges need no trails and no hops" {
  found = plan([], each(Kind.all), five_nodes, (3, 4))
  expect found == Plan { trails: [], hops: [], total: 0.0, unbalanced: [], pieces: [] }
  expect not found.is_circuit()
}

test "a hop may cross the whole sheet" {
  found = plan([(0, 0)], each(Kind.all), [(limit, -limit)], (-limit, limit))
  expect found.hops == [8e18.sqrt()]
}

test "nearness is exact where floats would tie" {
  positions = [(limit, 1), (limit, 0)]
  expect ends_of(plan([(0, 0), (1, 1)], :directed, positions, (-limit, 0))) == [(1, 1), (0, 0)]
}

test "a start beats an end at the same distance" {
  expect ends_of(plan([(1, 0)], :undirected, [(3, 4), (0, 5)], origin)) == [(0, 1)]
}

test "a node that's visited twice is entered at its first visit" {
  positions = [(9, 0), (1, 0), (5, 5)]
  found = plan([(0, 1), (1, 2), (2, 1), (1, 0)], :directed, positions, origin)
  expect found.trails[0].steps.map(step => step.index) == [1, 2, 3, 0]
}

// With few nodes on a small sheet, edges often meet and distances often tie.
type Node = Int where 0 <= it < 9
type Near = Int where -2 <= it <= 2

test "a small plan is the model's" (
  pairs: List<(Node, Node)>,
  places: [(Near, Near); 10],
  kind: Kind,
) {
  positions = places.map(((x, y)) => (Int(x), Int(y)))
  edges = pairs.map(((from, to)) => (Int(from), Int(to)))
  expect_same_as_model(edges, kind, positions[..9], positions[9])
}

// How far apart nodes are, from all at one position to anywhere in range.
const reaches: List<Int> = [0, 1, 4, 30, limit]

type Reach = Int where 0 <= it < 5

test "a plan of many open and closed trails is the model's" (seed: u64, reach: Reach, kind: Kind) {
  var rng = random.new(seed)
  far = reaches[reach]
  positions = List.filled_by(201, _ => (rng.below(2 * far + 1) - far, rng.below(2 * far + 1) - far))

  // The first hundred nodes are joined at random, and the rest in rings of four.
  var edges = List<Pair>.filled_by(80, _ => (rng.below(100), rng.below(100)))
  for node in 100..200 { edges.push((node, node - node % 4 + (node + 1) % 4)) }
  rng.shuffle(edit edges)
  expect_same_as_model(edges, kind, positions[..200], positions[200])
}

// In several of these the pen keeps coming back, so a search leans on what earlier ones found.
test "a plan of each kind of drawing is the model's" {
  expect_drawn_as_model(each(Drawing.all).lines(1000), each(Kind.all))
}

test "a plan of lines from any slant or circle is the model's" (seed: u64, size: u8, kind: Kind) {
  drawing = each(Drawing.all.filter(one => one.trial is :ten_seeds))
  expect_drawn_as_model(drawing.lines(2 * Int(size), seed), kind)
}

fn expect_drawn_as_model(lines: [Line], kind: Kind) {
  nodes = Set.of(lines.flat_map(line => [line.0, line.1])).keys()
  numbers = Map.of_pairs(List.filled_by(nodes.size, number => (nodes[number], number)))
  edges = lines.map(line => (numbers[line.0], numbers[line.1]))
  expect_same_as_model(edges, kind, nodes, origin)
}
