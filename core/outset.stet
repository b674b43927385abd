// Makes a cover set out from a node that the caller prefers, if one of its routes may begin there.
import ./graph { Graph, Route }
import ./restart { begun_at, is_offset, is_redrawing, node_at }
import ./rules { is_cover, is_trail, may_begin }
import ./solution { Solution, is_solution, solve }

pub data Outset { solution: Solution, is_start_used: Bool }

// Solves a graph, and moves the earliest route that may begin at `start` to the front.
pub fn solve_from(graph: Graph, start: Size?) -> Outset {
  claim terminates
  claim never panics

  // It's as good a cover as the plain one, and is the plain one unless the start is used.
  claim is_solution(graph, result.solution)
  claim result.is_start_used or result.solution == solve(graph)
  claim sets_out(graph, start, result)

  var solution = solve(graph)
  node = start else return Outset { solution, is_start_used: false }
  for index in 0..solution.routes.size {
    // So the route that's moved is the earliest that may begin there.
    invariant every passed in solution.routes[..index] { not may_begin(graph, passed, node) }

    offset = first_offset(graph, solution.routes[index], node) else continue
    first = begun_at(graph, solution.routes[index], offset)
    proof moving_keeps_the_cover(graph, solution.routes, index, first)
    solution.routes.remove(index)
    solution.routes.insert(0, first)
    return Outset { solution, is_start_used: true }
  }

  Outset { solution, is_start_used: false }
}

// How many moves a route makes before it first reaches this node, if it may begin there.
fn first_offset(graph: Graph, route: Route, node: Size) -> Size? {
  proved require is_trail(graph, route)
  claim never panics
  claim (result is not none) == may_begin(graph, route, node)
  claim if result is some(offset) {
    is_offset(graph, route, offset) and node_at(graph, route, offset) == node
  }

  if route.start == route.end {
    return route.moves.find_where(move => graph.origin(move) == node)
  }

  if route.start == node { return 0 }
  if route.end == node and graph.kind is :undirected { route.moves.size } else { none }
}

// The claims above are written in terms of these definitions, which are never compiled.

// Whether the first route begins at a start that's used, and none may begin at one that isn't.
pub spec fn sets_out(graph: Graph, start: Size?, outset: Outset) -> Bool {
  routes = outset.solution.routes
  node = start else return not outset.is_start_used
  if outset.is_start_used { return routes.size > 0 and routes[0].start == node }
  every route in routes { not may_begin(graph, route, node) }
}

proof fn moving_keeps_the_cover(graph: Graph, routes: [Route], index: Int, first: Route) {
  require is_cover(graph, routes), 0 <= index < routes.size
  require is_redrawing(graph, routes[index], first)
  claim is_cover(graph, [first] + routes[..index] + routes[index + 1..])
}
