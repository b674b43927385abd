// Covers every edge of a multigraph exactly once with the fewest possible trails, and names the
// nodes that prevent a single circuit. It can also plan a pen's way from trail to trail.
//
// All six calls begin with the same two claims, `is_sound` and `is_best_and_explained`, which are
// spelled out at the top of core/promises.stet. A call's other claims say what's special to it.

pub module

import ./core/graph { Graph, Link, Move, Route, edge_of, is_forward }
import ./core/lookup { number_for }
import ./core/numbering { Numbering, number_nodes }
import ./core/order { checked_numbering, places_every_end, refuse_jumps, refuse_order }
import ./core/outset { solve_from }
import ./core/promises { cover_in, input_of, is_less, is_on_sheet }
import ./core/sheet { Point }
import ./core/solution { Solution, solve }
import ./core/tour { nearest_first }
import ./lemmas/answer { shows_route, shows_solution }
import ./lemmas/hops { shows_points }
import ./lemmas/report { is_in_use }
import ./lemmas/start as starts
import ./core/rules

// Whether the edges are :directed, from their first end to their second, or :undirected.
pub type Kind = graph.Kind

// An edge is travelled forward if the step starts at its first end. A loop always is.
pub type Direction = forward | backward

// One of your edges, its index in your list, and the way that it's travelled.
pub data Step<Edge> { edge: Edge, index: Size, direction: Direction }

// One or more steps, each of which starts where the one before it ended. A trail is closed if it
// ends at the node where it starts.
pub data Trail<Edge, Node> { start: Node, end: Node, is_closed: Bool, steps: List<Step<Edge>> }

// The fewest trails that cover the edges, and the nodes that prevent a single circuit. Both lists
// of nodes are in rising order.
pub data Cover<Edge, Node> {
  // Together these have each edge once. The open ones come first.
  trails: List<Trail<Edge, Node>>,
  // The nodes of odd degree, or with unequal incoming and outgoing edges if directed.
  unbalanced: List<Node>,
  // The lowest node of each piece if the edges are disconnected, and otherwise empty. Directions
  // are ignored, and a node with no edges isn't a piece.
  pieces: List<Node>,
}

// Whether the cover is one closed trail. That's false if there are no edges.
pub fn Cover.is_circuit(self) -> Bool { @trails.size == 1 and @trails[0].is_closed }

// Covers edges whose nodes are of any type. `ends` gives an edge's two ends, and is called once for
// each edge. `is_before` is a strict order, as for a sort, and two nodes are the same if neither is
// before the other. It's a panic if the order misplaces an end against its own node or a neighbor,
// as <=, == or a NaN can, or would make a trail jump. This sorts the ends, and the rest is linear.
pub fn cover<Edge: Copy, Node: Copy>(
  edges: [Edge],
  kind: Kind,
  ends: fn(Edge) -> (Node, Node),
  is_before: fn(Node, Node) -> Bool,
) -> Cover<Edge, Node> {
  spec input = input_of(edges, kind, ends)
  spec is_order = is_strict_weak_order(input.ends, is_before)

  claim promises.is_sound(input, is_before, result)
  claim if is_order { promises.is_best_and_explained(input, is_before, result) }

  // An order that misplaces an end among the nodes gets no answer, but a valid one isn't refused.
  spec named = number_nodes(edges, ends, is_before)
  claim places_every_end(input.ends, is_before, named.nodes, named.links)
  claim if is_order { refuse_order never called }

  // This lets `cover_from` prove that it gives the same cover when its start isn't used.
  spec plain = Graph { kind, node_count: named.nodes.size, links: named.links }
  claim identical(result, cover_graph(edges, named.nodes, plain))

  Numbering { nodes, links, mentions } = checked_numbering(edges, ends, is_before)
  numbered = Graph { kind, node_count: nodes.size, links }
  found = cover_graph(edges, nodes, numbered)
  proof answer.keeps_promises_if_valid(input, is_before, nodes, numbered, solve(numbered), found)
  refuse_jumps(found.trails, mentions, is_before)
  found
}

// The edge at this index is the first that has an end that isn't in 0..node_count.
pub data UnknownNode { index: Size, node: Int }

UnknownNode is Shown {
  fn text(self) -> Text {
    "edge {@index} has an end at node {@node}, which is out of range"
  }
}

// Covers edges whose nodes are numbered in 0..node_count, in time that's linear in the edges and
// the nodes. `ends` is called once for each edge.
pub fn cover_numbered<Edge: Copy>(
  edges: [Edge],
  kind: Kind,
  node_count: Size,
  ends: fn(Edge) -> (Int, Int),
) -> Cover<Edge, Int> fails UnknownNode {
  spec input = input_of(edges, kind, ends)

  claim if succeeds { promises.is_sound(input, is_less, result) }
  claim if succeeds { promises.is_best_and_explained(input, is_less, result) }

  // Edges are refused just when an end is out of range, and the first such end is named.
  claim succeeds == every edge in edges { is_in_range(ends(edge), node_count) }
  claim if fails error { is_first_unknown(edges, node_count, ends, error) }

  numbered = Graph { kind, node_count, links: checked_links(edges, node_count, ends) }
  nodes = List<Int>.filled_by(node_count, node => node)

  // Each node is its own number, so the lemmas about `cover` apply.
  prove answer.is_numbered_and_named(input, is_less, nodes, numbered)
  found = cover_graph(edges, nodes, numbered)
  proof answer.keeps_promises(input, is_less, nodes, numbered, solve(numbered), found)
  found
}

// A cover, and whether its first trail begins at the start that you preferred. If it doesn't, this
// is the plain cover.
pub data CoverFrom<Edge, Node> { cover: Cover<Edge, Node>, is_start_used: Bool }

// Gives the trails of `cover`, but the earliest that may begin at `start` comes first, and begins
// there. A closed trail may begin at any of its nodes, and an open one at its start, or at its far
// end if it's undirected. `start` is matched by `is_before`, like any other node.
pub fn cover_from<Edge: Copy, Node: Copy>(
  edges: [Edge],
  kind: Kind,
  ends: fn(Edge) -> (Node, Node),
  is_before: fn(Node, Node) -> Bool,
  start: Node,
) -> CoverFrom<Edge, Node> {
  spec input = input_of(edges, kind, ends)
  spec is_order = is_strict_weak_order(input.ends, is_before)

  claim promises.is_sound(input, is_before, result.cover)
  claim if is_order {
    promises.is_best_and_explained(input, is_before, result.cover)
  }

  // If the start is said to be used, the first trail begins there, even if the order is faulty.
  claim if result.is_start_used {
    promises.begins_at(input, is_before, result.cover.trails, start)
  }

  // Otherwise this is the plain cover, and none of its trails may begin there.
  claim if cover(edges, kind, ends, is_before) returns plain {
    result.is_start_used or identical(result.cover, plain)
  }

  claim if is_strict_weak_order(input.ends + [start], is_before) {
    result.is_start_used or promises.none_may_begin(input, is_before, result.cover.trails, start)
  }

  // The order is checked as in `cover`.
  spec named = number_nodes(edges, ends, is_before)
  claim places_every_end(input.ends, is_before, named.nodes, named.links)
  claim if is_order { refuse_order never called }

  Numbering { nodes, links, mentions } = checked_numbering(edges, ends, is_before)

  // So `number_for` never refuses these.
  prove mentions.size == 2 * links.size
  number = number_for(nodes, links, mentions, start, is_before)
  numbered = Graph { kind, node_count: nodes.size, links }
  outset = solve_from(numbered, number)
  found = cover_of(edges, nodes, outset.solution)
  proof answer.keeps_promises_if_valid(input, is_before, nodes, numbered, outset.solution, found)
  refuse_jumps(found.trails, mentions, is_before)
  prove if cover(edges, kind, ends, is_before) returns plain {
    outset.is_start_used or identical(found, plain)
  }

  proof starts.is_begun_at(input, is_before, start, nodes, numbered, number, outset, found)
  proof if is_strict_weak_order(input.ends + [start], is_before) {
    prove is_order
    starts.is_not_passed_over(input, is_before, start, nodes, numbered, number, outset, found)
  }

  CoverFrom { cover: found, is_start_used: outset.is_start_used }
}

// Begins the trails of `cover_numbered` in the same way. A start that's out of range isn't a
// failure, and just isn't used.
pub fn cover_numbered_from<Edge: Copy>(
  edges: [Edge],
  kind: Kind,
  node_count: Size,
  ends: fn(Edge) -> (Int, Int),
  start: Int,
) -> CoverFrom<Edge, Int> fails UnknownNode {
  spec input = input_of(edges, kind, ends)

  claim if succeeds { promises.is_sound(input, is_less, result.cover) }
  claim if succeeds { promises.is_best_and_explained(input, is_less, result.cover) }

  // Edges are refused as in `cover_numbered`, whatever the start.
  claim succeeds == every edge in edges { is_in_range(ends(edge), node_count) }
  claim if fails error { is_first_unknown(edges, node_count, ends, error) }

  // The rest are explained in `cover_from`.
  claim if succeeds and result.is_start_used {
    promises.begins_at(input, is_less, result.cover.trails, start)
  }

  claim if succeeds and not result.is_start_used {
    identical(result.cover, cover_numbered(edges, kind, node_count, ends))
  }

  claim if succeeds and not result.is_start_used {
    promises.none_may_begin(input, is_less, result.cover.trails, start)
  }

  numbered = Graph { kind, node_count, links: checked_links(edges, node_count, ends) }
  nodes = List<Int>.filled_by(node_count, node => node)
  number = Size.of(start)

  // Each node is its own number, so the lemmas about `cover_from` apply.
  prove answer.is_numbered_and_named(input, is_less, nodes, numbered)
  outset = solve_from(numbered, number)
  found = cover_of(edges, nodes, outset.solution)
  proof answer.keeps_promises(input, is_less, nodes, numbered, outset.solution, found)
  proof starts.is_not_passed_over(input, is_less, start, nodes, numbered, number, outset, found)
  CoverFrom { cover: found, is_start_used: outset.is_start_used }
}

// A place on the sheet. Each coordinate has to be from -1,000,000,000 to 1,000,000,000.
pub data Position { x: Int, y: Int }

// A cover's trails as a pen draws them, and how far the lifted pen travels.
pub data Plan<Edge, Node> {
  // These are in drawing order, and each one's start, end and steps are as it's drawn.
  trails: List<Trail<Edge, Node>>,
  // The length of the hop before each trail. The first is from home, and the pen doesn't go back.
  hops: List<F64>,
  // The sum of the hops.
  total: F64,
  // These two are as in the plain cover.
  unbalanced: List<Node>,
  pieces: List<Node>,
}

// Whether the plan is one closed trail. That's false if there are no edges.
pub fn Plan.is_circuit(self) -> Bool { @trails.size == 1 and @trails[0].is_closed }

// The home has a coordinate that's out of range, or else this is the lowest node that has one.
pub type OutOfRange<Node> = home | node(Node)

OutOfRange<Node: Shown> is Shown {
  fn text(self) -> Text {
    match self {
      :home => "the pen's home is out of range"
      :node(node) => "the position of node {node} is out of range"
    }
  }
}

// Plans the trails of `cover` for a pen that begins at `home`, and each time hops to the nearest
// place where a trail not yet drawn may begin. `position` is called once for each node. A failure
// can't hold a borrow, so if your nodes borrow from the edges, pass a `name` that makes a copy for
// OutOfRange, such as `node => "{node}"`.
pub fn plan<Edge: Copy, Node: Copy, Name: Owned>(
  edges: [Edge],
  kind: Kind,
  ends: fn(Edge) -> (Node, Node),
  is_before: fn(Node, Node) -> Bool,
  position: fn(Node) -> Position,
  home: Position,
  name: fn(Node) -> Name = unchanged,
) -> Plan<Edge, Node> fails OutOfRange<Name> {
  spec input = input_of(edges, kind, ends)
  spec is_order = is_strict_weak_order(input.ends, is_before)

  claim if succeeds { promises.is_sound(input, is_before, cover_in(result)) }
  claim if succeeds and is_order {
    promises.is_best_and_explained(input, is_before, cover_in(result))
  }

  // A plan is refused just when the home or a node is out of range.
  claim if is_order {
    succeeds == promises.fits_sheet(input, is_before, position, home)
  }

  // The order is checked as in `cover`.
  spec named = number_nodes(edges, ends, is_before)
  claim places_every_end(input.ends, is_before, named.nodes, named.links)
  claim if is_order { refuse_order never called }

  // The pen never hops to a place when a trail not yet drawn could begin at a nearer one.
  claim if succeeds and is_order {
    promises.is_nearest_first(input, is_before, position, home, result.trails)
  }

  claim if succeeds and is_order { promises.measures_hops(position, home, result) }

  Numbering { nodes, links, mentions } = checked_numbering(edges, ends, is_before)
  numbered = Graph { kind, node_count: nodes.size, links }
  proof if is_order { hops.fits_alike(input, is_before, position, nodes, numbered) }
  pen = point_at(home) else fail OutOfRange<Name>.home
  points = checked_points(nodes, numbered, position, name)

  // So `nearest_first` never refuses these.
  prove rules.is_placed(numbered, points)
  drawn = nearest_first(numbered, points, pen)
  found = cover_of(edges, nodes, drawn.solution)
  proof answer.keeps_promises_if_valid(input, is_before, nodes, numbered, drawn.solution, found)
  refuse_jumps(found.trails, mentions, is_before)
  proof if is_order {
    hops.are_alike(input, is_before, position, home, nodes, numbered, points, pen, drawn, found)
  }

  plan_of(found, drawn.squared_hops)
}

// The default for `name`.
pub fn unchanged<Node: Copy>(node: Node) -> Node { node }

// Plans the trails of `cover_numbered` in the same way. `position` is called once for each node
// that has an edge.
pub fn plan_numbered<Edge: Copy>(
  edges: [Edge],
  kind: Kind,
  node_count: Size,
  ends: fn(Edge) -> (Int, Int),
  position: fn(Int) -> Position,
  home: Position,
) -> Plan<Edge, Int> fails UnknownNode | OutOfRange<Int> {
  spec input = input_of(edges, kind, ends)

  claim if succeeds { promises.is_sound(input, is_less, cover_in(result)) }
  claim if succeeds {
    promises.is_best_and_explained(input, is_less, cover_in(result))
  }

  // A plan is refused just when an end is unknown, or the home or a node is out of range.
  claim succeeds
    == ((every edge in edges { is_in_range(ends(edge), node_count) })
      and promises.fits_sheet(input, is_less, position, home))

  // The rest are explained in `plan`.
  claim if succeeds {
    promises.is_nearest_first(input, is_less, position, home, result.trails)
  }

  claim if succeeds { promises.measures_hops(position, home, result) }

  numbered = Graph { kind, node_count, links: checked_links(edges, node_count, ends) }
  nodes = List<Int>.filled_by(node_count, node => node)

  // Each node is its own number, so the lemmas about `plan` apply.
  prove answer.is_numbered_and_named(input, is_less, nodes, numbered)
  proof hops.fits_alike(input, is_less, position, nodes, numbered)
  pen = point_at(home) else fail OutOfRange<Int>.home
  points = checked_points(nodes, numbered, position, unchanged)

  // So `nearest_first` never refuses these.
  prove rules.is_placed(numbered, points)
  drawn = nearest_first(numbered, points, pen)
  found = cover_of(edges, nodes, drawn.solution)
  proof answer.keeps_promises(input, is_less, nodes, numbered, drawn.solution, found)
  proof hops.are_alike(input, is_less, position, home, nodes, numbered, points, pen, drawn, found)
  plan_of(found, drawn.squared_hops)
}

fn checked_links<Edge>(edges: [Edge], node_count: Size, ends: fn(Edge) -> (Int, Int)) -> List<Link>
    fails UnknownNode {
  claim succeeds == every edge in edges { is_in_range(ends(edge), node_count) }
  claim if fails error { is_first_unknown(edges, node_count, ends, error) }
  claim if succeeds {
    result.size == edges.size and every index, link in result {
      link.from == ends(edges[index]).0 and link.to == ends(edges[index]).1
    }
  }

  var links = List<Link>()
  for index, edge in edges {
    (from, to) = ends(edge)
    if not 0 <= from < node_count { fail UnknownNode { index, node: from } }
    if not 0 <= to < node_count { fail UnknownNode { index, node: to } }
    links.push(Link { from, to })
  }

  links
}

fn point_at(position: Position) -> Point? {
  Point { x: try sheet.Coordinate.of(position.x), y: try sheet.Coordinate.of(position.y) }
}

// Asks for the position of each node that has an edge, from the lowest up.
fn checked_points<Node: Copy, Name: Owned>(
  nodes: [Node],
  numbered: Graph,
  position: fn(Node) -> Position,
  name: fn(Node) -> Name,
) -> List<Point?> fails OutOfRange<Name> {
  require nodes.size == numbered.node_count
  claim succeeds == every number, node in nodes {
    if is_in_use(numbered, number) { is_on_sheet(position(node)) }
  }

  claim if succeeds {
    rules.is_placed(numbered, result) and shows_points(position, nodes, numbered, result)
  }

  var has_edge = List.filled(numbered.node_count, false)
  for _at, link in numbered.links {
    invariant has_edge.size == nodes.size and every number, has in has_edge {
      has == any done in numbered.links[.._at] { done.from == number or done.to == number }
    }

    has_edge[link.from] = true
    has_edge[link.to] = true
  }

  var points = List<Point?>.filled(nodes.size, none)
  for number, node in nodes {
    invariant points.size == nodes.size and every done in 0..number {
      if has_edge[done] {
        points[done] is some(point) and hops.is_same_place(point, position(nodes[done]))
      }
    }

    if not has_edge[number] { continue }
    point = point_at(position(node)) else fail OutOfRange<Name>.node(name(node))
    points[number] = point
  }

  points
}

// Covers a graph, and gives the answer in terms of the edges and nodes that its numbers stand for.
fn cover_graph<Edge: Copy, Node: Copy>(
  edges: [Edge],
  nodes: [Node],
  numbered: Graph,
) -> Cover<Edge, Node> {
  require edges.size == numbered.links.size, nodes.size == numbered.node_count
  claim never panics
  claim shows_solution(edges, nodes, solve(numbered), result)

  cover_of(edges, nodes, solve(numbered))
}

fn cover_of<Edge: Copy, Node: Copy>(
  edges: [Edge],
  nodes: [Node],
  found: Solution,
) -> Cover<Edge, Node> {
  claim shows_solution(edges, nodes, found, result)

  Cover {
    trails: found.routes.map(route => trail_of(edges, nodes, route)),
    unbalanced: found.unbalanced.map(node => nodes[node]),
    pieces: found.pieces.map(node => nodes[node]),
  }
}

fn plan_of<Edge: Copy, Node: Copy>(
  take found: Cover<Edge, Node>,
  squared_hops: [Int],
) -> Plan<Edge, Node> {
  Cover { trails, unbalanced, pieces } = take found
  lengths = squared_hops.map(squared => F64(squared).sqrt())
  Plan { trails, hops: lengths, total: lengths.sum(), unbalanced, pieces }
}

fn trail_of<Edge: Copy, Node: Copy>(
  edges: [Edge],
  nodes: [Node],
  route: Route,
) -> Trail<Edge, Node> {
  claim shows_route(edges, nodes, route, result)

  Trail {
    start: nodes[route.start],
    end: nodes[route.end],
    is_closed: route.start == route.end,
    steps: route.moves.map(move => step_of(edges, move)),
  }
}

fn step_of<Edge: Copy>(edges: [Edge], move: Move) -> Step<Edge> {
  index = edge_of(move)
  Step { edge: edges[index], index, direction: if is_forward(move) { :forward } else { :backward } }
}

// The claims above are written in terms of these definitions, which are never compiled.

spec fn is_in_range(pair: (Int, Int), node_count: Int) -> Bool {
  0 <= pair.0 < node_count and 0 <= pair.1 < node_count
}

// Whether an error names the first edge with an end out of range, and the first such end of it.
spec fn is_first_unknown<Edge: Exact>(
  edges: [Edge],
  node_count: Int,
  ends: fn(Edge) -> (Int, Int),
  error: UnknownNode,
) -> Bool {
  if error.index >= edges.size { return false }
  (first, second) = ends(edges[error.index])
  (every earlier in 0..error.index { is_in_range(ends(edges[earlier]), node_count) })
    and not 0 <= error.node < node_count
    and error.node == if 0 <= first < node_count { second } else { first }
}
