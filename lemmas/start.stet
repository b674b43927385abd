// A numbered graph's routes set out from a number just as the caller's trails do from its node.
import ../core/graph { Graph, Route }
import ../core/lookup
import ../core/numbering { is_named_by }
import ../core/outset { Outset, sets_out }
import ../core/promises { Input }
import ../core/rules
import ../core/solution { Solution, is_solution }
import ../euler { Cover, Trail }
import ./answer { is_renaming, shows_route, shows_solution }
import ./names
import ./report

// This holds under any order.
pub proof fn is_begun_at<Edge: Copy, Node: Copy>(
  input: Input<Edge, Node>,
  is_before: fn(Node, Node) -> Bool,
  start: Node,
  nodes: [Node],
  graph: Graph,
  number: Size?,
  outset: Outset,
  shown: Cover<Edge, Node>,
) {
  require graph.links.size == input.edges.size, is_solution(graph, outset.solution)
  require shows_solution(input.edges, nodes, outset.solution, shown)
  require sets_out(graph, number, outset)
  require if number is some(found) and found < nodes.size {
    lookup.only_stands_for(input.ends, is_before, nodes, graph.links, found, start)
  }

  claim if outset.is_start_used { promises.begins_at(input, is_before, shown.trails, start) }
}

pub proof fn is_not_passed_over<Edge: Copy, Node: Copy>(
  input: Input<Edge, Node>,
  is_before: fn(Node, Node) -> Bool,
  start: Node,
  nodes: [Node],
  graph: Graph,
  number: Size?,
  outset: Outset,
  shown: Cover<Edge, Node>,
) {
  require is_renaming(input, is_before, nodes, graph), is_solution(graph, outset.solution)
  require shows_solution(input.edges, nodes, outset.solution, shown)
  require sets_out(graph, number, outset)
  require lookup.misses_no_end(input.ends, is_before, graph.links, number, start)
  claim outset.is_start_used or promises.none_may_begin(input, is_before, shown.trails, start)

  routes = outset.solution.routes
  prove every at, trail in shown.trails {
    if promises.may_begin(input, is_before, trail, start) {
      number is some(found) and rules.may_begin(graph, routes[at], found)
    }
  } by {
    begins_at_its_number(input, is_before, start, nodes, graph, number, routes[at], trail)
  }
}

proof fn begins_at_its_number<Edge: Copy, Node: Copy>(
  input: Input<Edge, Node>,
  is_before: fn(Node, Node) -> Bool,
  start: Node,
  nodes: [Node],
  graph: Graph,
  number: Size?,
  route: Route,
  trail: Trail<Edge, Node>,
) {
  require is_renaming(input, is_before, nodes, graph), rules.is_trail(graph, route)
  require shows_route(input.edges, nodes, route, trail)
  require lookup.misses_no_end(input.ends, is_before, graph.links, number, start)
  require promises.may_begin(input, is_before, trail, start)
  claim number is some(found) and rules.may_begin(graph, route, found)

  if not trail.is_closed {
    // An open trail starts at an end of its first edge, and stops at an end of its last.
    last = route.moves[route.moves.size - 1]
    prove is_named_by(input.ends, nodes, graph.links, route.moves[0])
    prove is_named_by(
      input.ends,
      nodes,
      graph.links,
      if last % 2 == 0 { last + 1 } else { last - 1 },
    )
  }
}
