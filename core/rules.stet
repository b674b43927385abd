// What the words of SPEC.md mean. The claims are written in these terms, which are never compiled
// and call none of the code.
import ./graph { Graph, Kind, Route }
import ./sheet { Point, separation }

// Whether a number is a move that this kind of graph allows. A directed one has no backward moves.
pub spec fn is_move(graph: Graph, kind: Kind, move: Int) -> Bool {
  0 <= move < 2 * graph.links.size and (kind is :undirected or move % 2 == 0)
}

// The node that a move leaves, or -1 if there's no such move.
pub spec fn tail(graph: Graph, move: Int) -> Int {
  if not 0 <= move < 2 * graph.links.size { return -1 }
  if move % 2 == 0 { graph.links[move / 2].from } else { graph.links[move / 2].to }
}

// The node that a move arrives at, or -1 if there's no such move.
pub spec fn head(graph: Graph, move: Int) -> Int {
  if not 0 <= move < 2 * graph.links.size { return -1 }
  if move % 2 == 0 { graph.links[move / 2].to } else { graph.links[move / 2].from }
}

// Whether a node has odd degree, or unequal incoming and outgoing edges if directed.
pub spec fn is_unbalanced(graph: Graph, node: Int) -> Bool {
  outgoing = graph.links.count(link => link.from == node)
  incoming = graph.links.count(link => link.to == node)
  if graph.kind is :directed { outgoing != incoming } else { (outgoing + incoming) % 2 == 1 }
}

pub spec fn is_rising(nodes: [Size]) -> Bool {
  every later in 0..nodes.size {
    every earlier in 0..later { nodes[earlier] < nodes[later] }
  }
}

// Whether some moves lead from start to end, each beginning where the one before it ended.
pub spec fn leads(graph: Graph, kind: Kind, start: Int, moves: [Size], end: Int) -> Bool {
  if moves.size == 0 { return start == end }
  tail(graph, moves[0]) == start
    and head(graph, moves[moves.size - 1]) == end
    and (every move in moves { is_move(graph, kind, move) })
    and every at in 1..moves.size { head(graph, moves[at - 1]) == tail(graph, moves[at]) }
}

pub spec fn is_trail(graph: Graph, route: Route) -> Bool {
  route.moves.size > 0 and leads(graph, graph.kind, route.start, route.moves, route.end)
}

// How many times an edge is travelled, in either direction.
pub spec fn times(moves: [Size], edge: Int) -> Int { moves.count(move => move / 2 == edge) }

pub spec fn total_times(routes: [Route], edge: Int) -> Int {
  routes.sum(route => times(route.moves, edge))
}

// Whether some routes are all trails, and together travel every edge exactly once.
pub spec fn is_cover(graph: Graph, routes: [Route]) -> Bool {
  (every route in routes { is_trail(graph, route) })
    and every edge in 0..graph.links.size { total_times(routes, edge) == 1 }
}

pub spec data Path { moves: List<Size> }

// Whether edges lead from one node to another, if their directions are ignored.
pub spec fn is_linked(graph: Graph, from: Int, to: Int) -> Bool {
  opaque

  any path: Path { leads(graph, :undirected, from, path.moves, to) }
}

// Whether all the edges can be reached from one node, if their directions are ignored.
pub spec fn is_connected(graph: Graph) -> Bool {
  graph.links.size == 0 or any hub in 0..graph.node_count {
    every link in graph.links { is_linked(graph, hub, link.from) }
  }
}

// Whether a list has the lowest node of each piece of the edges, in order, and nothing else.
pub spec fn names_each_piece(graph: Graph, nodes: [Size]) -> Bool {
  is_rising(nodes)
    and (every node in nodes { is_lowest_of_piece(graph, node) })
    and every link in graph.links {
      any node in nodes { is_linked(graph, node, link.from) }
    }
}

pub spec fn is_lowest_of_piece(graph: Graph, node: Int) -> Bool {
  (any link in graph.links { link.from == node or link.to == node })
    and every lower in 0..node { not is_linked(graph, lower, node) }
}

pub spec fn no_cover_has_fewer(graph: Graph, count: Int) -> Bool {
  every other: List<Route> {
    if is_cover(graph, other) { other.size >= count }
  }
}

pub spec fn is_circuit(routes: [Route]) -> Bool {
  routes.size == 1 and routes[0].start == routes[0].end
}

pub spec fn has_circuit(graph: Graph) -> Bool {
  any routes: List<Route> { is_cover(graph, routes) and is_circuit(routes) }
}

pub spec fn is_balanced(graph: Graph) -> Bool {
  every node in 0..graph.node_count { not is_unbalanced(graph, node) }
}

// The rest are the words of plans.

// Whether a pen may begin drawing a route at this node.
pub spec fn may_begin(graph: Graph, route: Route, node: Int) -> Bool {
  if route.start == route.end {
    return any move in route.moves { tail(graph, move) == node }
  }

  node == route.start or (node == route.end and graph.kind is :undirected)
}

// Whether each node that has an edge has a point.
pub spec fn is_placed(graph: Graph, points: [Point?]) -> Bool {
  points.size == graph.node_count and every link in graph.links {
    points[link.from] is not none and points[link.to] is not none
  }
}

// A node's point, if it has one.
pub spec fn place(points: [Point?], node: Int) -> Point {
  if 0 <= node < points.size and points[node] is some(point) { point } else { Point { x: 0, y: 0 } }
}

// The square of the distance to a node from where the pen is, after drawing `turn` routes.
pub spec fn reach(points: [Point?], home: Point, routes: [Route], turn: Int, node: Int) -> Int {
  separation(pen_at(points, home, routes, turn), place(points, node))
}

pub spec fn pen_at(points: [Point?], home: Point, routes: [Route], turn: Int) -> Point {
  if 0 < turn <= routes.size { place(points, routes[turn - 1].end) } else { home }
}

// Whether the pen never hops to a route when that or a later one could begin at a nearer node.
pub spec fn is_nearest_first(graph: Graph, points: [Point?], home: Point, routes: [Route]) -> Bool {
  every later, route in routes {
    every turn in 0..=later { is_no_nearer(graph, points, home, routes, turn, route) }
  }
}

// Whether a rival can't begin nearer to the pen than the route that's drawn at this turn does.
pub spec fn is_no_nearer(
  graph: Graph,
  points: [Point?],
  home: Point,
  routes: [Route],
  turn: Int,
  rival: Route,
) -> Bool {
  0 <= turn < routes.size and every node in 0..graph.node_count {
    if may_begin(graph, rival, node) {
      reach(points, home, routes, turn, routes[turn].start)
        <= reach(points, home, routes, turn, node)
    }
  }
}
