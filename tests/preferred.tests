// Covers that begin at a node that the caller prefers.
import euler { Cover, CoverFrom, Direction, Kind, UnknownNode }
import ../helpers/walk { Pair }
import ./model { ways_to_draw }

// With few nodes, generated edges often meet, repeat and loop.
const node_count = 7

type Node = Int where 0 <= it < node_count
type Found = CoverFrom<Pair, Int>

// Both calls have to give this answer.
fn cover_from(edges: [Pair], kind: Kind, start: Int) -> Found {
  found = euler.cover_numbered_from(edges, kind, node_count, edge => edge, start)
  expect euler.cover_from(edges, kind, edge => edge, (a, b) => a < b, start) == found
  found
}

fn plain_cover(edges: [Pair], kind: Kind) -> Cover<Pair, Int> {
  euler.cover_numbered(edges, kind, node_count, edge => edge)
}

fn indexes(found: Found) -> List<List<Size>> {
  found.cover.trails.map(trail => trail.steps.map(step => step.index))
}

fn first_directions(found: Found) -> List<Direction> {
  found.cover.trails[0].steps.map(step => step.direction)
}

fn ends_of(found: Found) -> List<Pair> { found.cover.trails.map(trail => (trail.start, trail.end)) }

fn expect_unused(edges: [Pair], kind: Kind, start: Int) {
  expect cover_from(edges, kind, start)
    == CoverFrom { cover: plain_cover(edges, kind), is_start_used: false }
}

test "a circuit begins and ends at the preferred start" {
  found = cover_from([(0, 1), (1, 2), (2, 3), (3, 0)], :directed, 2)
  expect found.is_start_used and indexes(found) == [[2, 3, 0, 1]] and ends_of(found) == [(2, 2)]
  expect found.cover.is_circuit()
  expect found.cover.unbalanced.is_empty() and found.cover.pieces.is_empty()
}

test "an undirected trail that ended there is reversed, and its loop is still forward" {
  found = cover_from([(0, 1), (1, 1), (1, 2)], :undirected, 2)
  expect found.is_start_used and indexes(found) == [[2, 1, 0]] and ends_of(found) == [(2, 0)]
  expect first_directions(found) == [:backward, :forward, :backward]
  expect found.cover.unbalanced == [0, 2]
}

test "a circuit that visits the node twice begins at its first visit" {
  found = cover_from([(0, 1), (1, 2), (2, 1), (1, 0)], :directed, 1)
  expect found.is_start_used and indexes(found) == [[1, 2, 3, 0]] and ends_of(found) == [(1, 1)]
}

test "a closed trail comes before the open ones if it has the preferred start" {
  found = cover_from([(0, 1), (2, 3), (4, 5), (5, 6), (6, 4)], :undirected, 5)
  expect found.is_start_used and indexes(found) == [[3, 4, 2], [0], [1]]
  expect ends_of(found) == [(5, 5), (0, 1), (2, 3)] and found.cover.trails[0].is_closed
  expect first_directions(found) == [:forward, :forward, :forward]
  expect found.cover.unbalanced == [0, 1, 2, 3] and found.cover.pieces == [0, 2, 4]
}

test "of several trails that start there, only the earliest is moved" {
  found = cover_from([(0, 1), (2, 3), (2, 4)], :directed, 2)
  expect found.is_start_used and indexes(found) == [[1], [0], [2]]
}

test "a trail that only goes through the start is passed over for one that may begin there" {
  edges: List<Pair> = [(0, 1), (1, 2), (1, 3)]
  plain = euler.cover(edges, :undirected, edge => edge, (a, b) => a < b)
  expect plain.trails.map(trail => trail.steps.map(step => step.index)) == [[0, 1], [2]]
  expect plain.trails.map(trail => (trail.start, trail.end)) == [(0, 2), (1, 3)]

  (start, end, direction) = each((1, 3, Direction.forward), (3, 1, Direction.backward))
  found = cover_from(edges, :undirected, start)
  expect found.is_start_used and indexes(found) == [[2], [0, 1]]
  expect ends_of(found)[0] == (start, end) and first_directions(found) == [direction]
  expect found.cover.trails[1] == plain.trails[0]
}

test "a start that has no edges, or is out of range, isn't used" {
  edges: List<Pair> = [(0, 1)]
  kind = each(Kind.all)
  start = each(2, 3, -1, Int.min_value(), Int.max_value())
  found = euler.cover_numbered_from(edges, kind, 3, edge => edge, start)
  expect not found.is_start_used and ends_of(found) == [(0, 1)]
  expect found.cover == euler.cover_numbered(edges, kind, 3, edge => edge)
}

test "with no edges there are no trails, and the start isn't used" {
  found = cover_from([], each(Kind.all), 0)
  expect not found.is_start_used and found.cover == Cover { trails: [], unbalanced: [], pieces: [] }
}

test "an edge with an unknown node is still a failure" {
  edges: List<Pair> = [(0, 1), (1, 3)]
  expect euler.cover_numbered_from(
    edges,
    each(Kind.all),
    3,
    edge => edge,
    each(0, 3, -1),
  ) fails UnknownNode { index: 1, node: 3 }
}

test "an open trail isn't cut to begin in its middle, even at a loop" {
  expect_unused([(0, 1), (1, 1), (1, 2)], each(Kind.all), 1)
}

test "a directed trail isn't reversed to begin at its end" {
  expect_unused([(0, 1), (1, 2)], :directed, 2)
}

test "the start is matched by the caller's order, and named as it's first mentioned" {
  edges: List<(Text, Text)> = [("a", "B"), ("b", "c"), ("c", "a")]
  found = euler.cover_from(
    edges,
    :directed,
    edge => edge,
    (a, b) => a.lower_ascii() < b.lower_ascii(),
    "b",
  )

  expect found.is_start_used and found.cover.is_circuit()
  trail = found.cover.trails[0]
  expect trail.steps.map(step => step.index) == [1, 2, 0]
  expect trail.start == "B" and trail.end == "B"
}

test "a ring is read from a known fragment, by nodes that borrow from the fragments" {
  fragments: List<Text> = ["ACG", "CGT", "GTA", "TAC"]
  known = fragments[2][..2]
  found =
    euler.cover_from(fragments, :directed, text => (text[..2], text[1..]), (a, b) => a < b, known)

  expect found.is_start_used
  expect found.cover.trails[0].steps.map(step => step.edge) == ["GTA", "TAC", "ACG", "CGT"]
}

// A slow, plain answer, by the rule that the earliest trail of the plain cover that may begin at
// the start comes first, and the rest keep their order.
fn preferring(plain: Cover<Pair, Int>, kind: Kind, start: Int) -> Found {
  for index, trail in plain.trails {
    first = ways_to_draw(trail, kind).first_where(way => way.start == start) else continue
    trails = [first] + plain.trails[..index] + plain.trails[index + 1..]
    return CoverFrom { cover: Cover { ..plain, trails }, is_start_used: true }
  }

  CoverFrom { cover: plain, is_start_used: false }
}

test "every start gives what the plain model does" (pairs: List<(Node, Node)>, kind: Kind) {
  edges = pairs.map(((from, to)) => (Int(from), Int(to)))
  for start in -1..=node_count {
    found = cover_from(edges, kind, start)
    expect found == preferring(plain_cover(edges, kind), kind, start)
    model.expect_valid(edges, kind, found.cover.trails)
  }
}

type Spelling = Int where 0 <= it < 3 * node_count

// This order runs downward, and three numbers are one node.
test "a start that ties with other values is the same node as them" (
  pairs: List<(Spelling, Spelling)>,
  kind: Kind,
  start: Spelling,
) {
  edges = pairs.map(((from, to)) => (Int(from), Int(to)))
  mentions = edges.flat_map(edge => [edge.0, edge.1])
  named = edges.map(edge => (first_name(mentions, edge.0), first_name(mentions, edge.1)))
  plain = euler.cover(named, kind, edge => edge, (a, b) => a > b)
  expected = preferring(plain, kind, first_name(mentions, start))

  found = euler.cover_from(edges, kind, edge => edge, (a, b) => a / 3 > b / 3, Int(start))
  expect found.is_start_used == expected.is_start_used
  expect indexes(found) == indexes(expected) and ends_of(found) == ends_of(expected)
  expect found.cover.unbalanced == plain.unbalanced and found.cover.pieces == plain.pieces
}

fn first_name(mentions: [Int], number: Int) -> Int {
  mentions.first_where(each => each / 3 == number / 3) else number
}

type SmallGraph = List<(Node, Node)> where it.size <= 6

// This doesn't look at the plain cover's trails. A new edge that leads to the start is free just
// when some cover with the fewest trails begins there.
test "a start is used unless that would take more trails" (
  pairs: SmallGraph,
  kind: Kind,
  start: Node,
) {
  edges = pairs.map(((from, to)) => (Int(from), Int(to)))
  with_approach = edges + [(node_count, Int(start))]
  expect cover_from(edges, kind, start).is_start_used
    == (model.fewest_trails(with_approach, kind) == model.fewest_trails(edges, kind))
}
