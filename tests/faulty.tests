// Orders that aren't valid on the ends that they're given, because of the data or of a slip.
import euler { Kind, Position, Trail }
import sim
import tasks
import ../core/numbering { number_nodes }
import ../helpers/walk
import ./order_model { is_same, is_valid, misplaces_an_end }

type Point = (F64, F64)
type Stroke = (Point, Point)

const nan = 0.0 / 0.0

const home = Position { x: 0, y: 0 }

// Ways that a caller might order points. Only the first is valid, and only without NaN.
type Order = lexical | with_tolerance | either_coordinate | both_coordinates | unequal

fn Order.is_before(self, a: Point, b: Point) -> Bool {
  match self {
    :lexical => a < b
    :with_tolerance => if (a.0 - b.0).abs() > 1.0 { a.0 < b.0 } else { a.1 < b.1 - 1.0 }
    :either_coordinate => a.0 < b.0 or a.1 < b.1
    :both_coordinates => a.0 < b.0 and a.1 < b.1
    :unequal => (a.0.bits(), a.1.bits()) != (b.0.bits(), b.1.bits())
  }
}

const coordinates: List<F64> = [0.0, 1.0, 2.0, 3.0, nan]

type Choice = Int where 0 <= it < 5

// The outline of a square, in strokes of length 1.
fn square(side: Int) -> List<Stroke> {
  far = F64(side)
  List.filled_by(side, at => F64(at)).flat_map(at => {
    [
      ((at, 0.0), (at + 1.0, 0.0)),
      ((far, at), (far, at + 1.0)),
      ((at, far), (at + 1.0, far)),
      ((0.0, at), (0.0, at + 1.0)),
    ]
  })
}

type Call = cover | cover_from | plan

fn Call.trails<Node: Copy + Owned>(
  self,
  edges: [(Node, Node)],
  kind: Kind,
  is_before: fn(Node, Node) -> Bool,
) -> List<Trail<(Node, Node), Node>> {
  if self is :cover {
    return euler.cover(edges, kind, edge => edge, is_before).trails
  }

  if self is :cover_from {
    (_, start) = edges.last() else return []
    return euler.cover_from(edges, kind, edge => edge, is_before, start).cover.trails
  }

  // Each node is nearer to home than the one before it, so that trails are turned and restarted.
  var x = 1_000_000
  found = euler.plan(
    edges,
    kind,
    edge => edge,
    is_before,
    _ => {
      x -= 1
      Position { x, y: 0 }
    },
    home,
  )

  found.trails
}

// All three calls have to panic.
fn expect_refused<Node: Copy + Owned>(strokes: [(Node, Node)], is_before: fn(Node, Node) -> Bool) {
  kind = each(Kind.all)
  sim.allow_panics(3)
  expect tasks.isolated(() => euler.cover(strokes, kind, stroke => stroke, is_before)) fails
  expect tasks.isolated(() => {
    euler.cover_from(strokes, kind, stroke => stroke, is_before, strokes[0].0)
  }) fails

  expect tasks.isolated(() => {
    euler.plan(strokes, kind, stroke => stroke, is_before, _ => home, home)
  }) fails tasks.StopReport { .. }
}

// Only a faulty order may be refused, and one that misplaces an end has to be. Trails that are
// returned have each edge once, and no jump.
fn expect_no_jump<Node: Copy + Owned>(
  edges: [(Node, Node)],
  kind: Kind,
  is_before: fn(Node, Node) -> Bool,
) {
  call = each(Call.all)
  sim.allow_panics(1)
  trails = tasks.isolated(() => call.trails(edges, kind, is_before)) catch tasks.StopReport(_) {
    expect not is_valid(edges.flat_map(edge => [edge.0, edge.1]), is_before)
    return
  }

  expect not misplaces_an_end(edges, is_before)
  expect walk.first_fault(edges, kind, trails, (a, b) => is_same(a, b, is_before)) == none
}

// A start that's used is where the first trail begins, and any other leaves the plain cover.
fn expect_honest(
  edges: [(Choice, Choice)],
  kind: Kind,
  is_before: fn(Choice, Choice) -> Bool,
  start: Choice,
) {
  found = tasks.isolated(() => {
    euler.cover_from(edges, kind, edge => edge, is_before, start)
  }) catch tasks.StopReport(_) {
    expect not is_valid(edges.flat_map(edge => [edge.0, edge.1]), is_before)
    return
  }

  if not found.is_start_used {
    expect found.cover == euler.cover(edges, kind, edge => edge, is_before)
    return
  }

  trail = found.cover.trails[0]
  step = trail.steps[0]
  origin = if step.direction is :forward { step.edge.0 } else { step.edge.1 }
  expect is_same(trail.start, start, is_before) and is_same(origin, start, is_before)
}

// These orders are refused.

test "a NaN doesn't make a circuit of strokes that don't meet" {
  expect_refused([((3.0, 0.0), (nan, 0.0)), ((1.0, 0.0), (2.0, 0.0))], (a, b) => a < b)
}

test "a NaN doesn't join two strokes that have none" {
  strokes: List<Stroke> = [
    ((nan, nan), (0.0, 0.0)),
    ((1.0, 1.0), (2.0, 2.0)),
    ((5.0, 5.0), (6.0, 6.0)),
  ]

  expect_refused(strokes, (a, b) => a < b)
}

test "an order that compares both coordinates at once doesn't join points that it can tell apart" {
  strokes: List<Stroke> = [((0.0, 9.0), (1.0, 1.0)), ((2.0, 2.0), (9.0, 0.0))]
  expect_refused(strokes, (a, b) => a.0 < b.0 and a.1 < b.1)
}

test "a NaN doesn't lead a trail across a gap" {
  expect_refused([(1.0, 2.0), (nan, 3.0)], (a, b) => a < b)
}

test "an order that goes by either coordinate doesn't break up a square" {
  expect euler.cover(square(5), :undirected, stroke => stroke, (a, b) => a < b).is_circuit()
  expect_refused(square(5), (a, b) => a.0 < b.0 or a.1 < b.1)
}

test "that order is refused on a unit square too, however its sides are listed" {
  var left = square(1)
  sides = List.filled_by(4, _ => left.remove(each(0..left.size)))
  expect euler.cover(sides, :undirected, stroke => stroke, (a, b) => a < b).is_circuit()
  expect_refused(sides, (a, b) => a.0 < b.0 or a.1 < b.1)
}

// A failure that was caught here would make the call return, so only a panic passes.
test "a misplaced end is a panic, even if the home or every node is out of range" {
  edges: List<(F64, F64)> = [(1.0, 2.0), (nan, 3.0)]
  outside = Position { x: 1_000_000_001, y: 0 }
  (position, pen) = each((home, outside), (outside, home))
  sim.allow_panics(1)
  expect tasks.isolated(() => {
    _ = euler.plan(edges, :directed, edge => edge, (a, b) => a < b, _ => position, pen) catch _ {}
  }) fails tasks.StopReport { .. }
}

test "every call refuses an order that isn't strict" {
  expect_refused([(1, 2), (2, 1)], (a, b) => a <= b)
}

// Each of these orders is valid on the ends that it's given, though not on all values.

test "with no edges, even an order that isn't strict is accepted" {
  edges = List<(Int, Int)>()
  kind = each(Kind.all)
  expect euler.cover(edges, kind, edge => edge, (a, b) => a <= b).trails.is_empty()
  expect euler.cover_from(edges, kind, edge => edge, (a, b) => a <= b, 1).cover.trails.is_empty()
  expect euler.plan(edges, kind, edge => edge, (a, b) => a <= b, _ => home, home).trails.is_empty()
}

test "a lone edge from NaN is a loop" {
  trails = each(Call.all).trails([(nan, 5.0)], :directed, (a, b) => a < b)
  expect trails.size == 1 and trails[0].is_closed
}

test "a point with a NaN is the same as the only other that has its x" {
  strokes: List<Stroke> = [((0.0, 0.0), (1.0, 1.0)), ((1.0, nan), (2.0, 0.0))]
  trails = each(Call.all).trails(strokes, :directed, (a, b) => a < b)
  expect trails.map(trail => (trail.start, trail.end)) == [((0.0, 0.0), (2.0, 0.0))]
}

test "a lone edge is a loop if neither end is less in both coordinates" {
  strokes: List<Stroke> = [((0.0, 1.0), (1.0, 0.0))]
  trails = each(Call.all).trails(strokes, each(Kind.all), (a, b) => a.0 < b.0 and a.1 < b.1)
  expect trails.size == 1 and trails[0].is_closed
}

// These hold of any order, whether or not it's refused.

test "no trail jumps, whatever the points and however they're ordered" (
  drawn: List<(Choice, Choice, Choice, Choice)>,
  order: Order,
  kind: Kind,
) {
  strokes: List<Stroke> = drawn.map(((x1, y1, x2, y2)) => {
    ((coordinates[x1], coordinates[y1]), (coordinates[x2], coordinates[y2]))
  })

  expect_no_jump(strokes, kind, (a, b) => order.is_before(a, b))
}

test "no trail jumps, whichever nodes are said to be before which" (
  edges: List<(Choice, Choice)>,
  before: List<(Choice, Choice)>,
  kind: Kind,
) {
  expect_no_jump(edges, kind, (a, b) => a != b and before.has((a, b)))
}

test "a NaN never joins two different nodes" (drawn: List<(Choice, Choice)>, kind: Kind) {
  edges = drawn.map(((from, to)) => (coordinates[from], coordinates[to]))
  call = each(Call.all)
  sim.allow_panics(1)
  has_nan = edges.any(((from, to)) => from.is_nan() or to.is_nan())
  trails = tasks.isolated(() => {
    call.trails(edges, kind, (a, b) => a < b)
  }) catch tasks.StopReport(_) {
    expect has_nan
    return
  }

  // A NaN is the same as every number, so it only has a place if there's just one node.
  if has_nan {
    expect trails.size == 1 and trails[0].is_closed
    expect number_nodes(edges, edge => edge, (a, b) => a < b).nodes.size == 1
  }
}

// The rest are about a preferred start.

test "a start that's NaN isn't taken to be the lowest node" {
  strokes: List<Stroke> = [((1.0, 0.0), (2.0, 0.0)), ((2.0, 0.0), (1.0, 0.0))]
  kind = each(Kind.all)
  found = euler.cover_from(strokes, kind, stroke => stroke, (a, b) => a < b, (nan, 0.0))
  expect not found.is_start_used
  expect found.cover == euler.cover(strokes, kind, stroke => stroke, (a, b) => a < b)
}

test "a start that's NaN is used if there's only one node" {
  found = euler.cover_from([(1.0, 1.0)], :directed, edge => edge, (a, b) => a < b, nan)
  expect found.is_start_used
  expect found.cover.trails.map(trail => (trail.start, trail.end)) == [(1.0, 1.0)]
}

// 10 and 11 are one node, named 10. The start is near enough to 10, but the trail leaves from 11.
test "a tolerance doesn't set out from a value that it can tell from the start" {
  edges: List<(Int, Int)> = [(20, 10), (11, 20)]
  found = euler.cover_from(edges, :directed, edge => edge, (a, b) => a < b - 1, 9)
  expect not found.is_start_used
  expect found.cover == euler.cover(edges, :directed, edge => edge, (a, b) => a < b - 1)
}

test "a start that's said to be used is where the first trail begins, whatever the order" (
  edges: List<(Choice, Choice)>,
  before: List<(Choice, Choice)>,
  kind: Kind,
) {
  sim.allow_panics(5)
  for start in 0..5 {
    expect_honest(edges, kind, (a, b) => a != b and before.has((a, b)), start)
  }
}
