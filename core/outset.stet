// Makes a cover set out from a node that the caller prefers, if one of its routes may begin there.
import ./graph { Graph, Route }
import ./restart { begun_at }
import ./solution { Solution, solve }

pub data Outset { solution: Solution, is_start_used: Bool }

// Solves a graph, and moves the earliest route that may begin at `start` to the front.
pub fn solve_from(graph: Graph, start: Size?) -> Outset {
  var solution = solve(graph)
  node = start else return Outset { solution, is_start_used: false }
  for index in 0..solution.routes.size {
    offset = first_offset(graph, solution.routes[index], node) else continue
    plain = solution.routes.remove(index)
    solution.routes.insert(0, begun_at(graph, plain, offset))
    return Outset { solution, is_start_used: true }
  }

  Outset { solution, is_start_used: false }
}

// How many moves a route makes before it first reaches this node, if it may begin there.
fn first_offset(graph: Graph, route: Route, node: Size) -> Size? {
  if route.start == route.end {
    return route.moves.find_where(move => graph.origin(move) == node)
  }

  if route.start == node { return 0 }
  if route.end == node and graph.kind is :undirected { route.moves.size } else { none }
}
