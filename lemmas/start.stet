// A numbered graph's routes set out from a number just as the caller's trails do from its node.
import ../core/graph { Graph }
import ../core/lookup
import ../core/outset { Outset, sets_out }
import ../core/promises { Input }
import ../core/rules
import ../core/solution { is_solution }
import ../euler { Cover }
import ./answer { is_numbered_and_named, shows_solution }

// This holds under any order.
pub proof fn is_begun_at<Edge: Copy, Node: Copy>(
  input: Input<Edge, Node>,
  is_before: fn(Node, Node) -> Bool,
  start: Node,
  nodes: [Node],
  graph: Graph,
  number: Size?,
  outset: Outset,
  shown: Cover<Edge, Node>,
) {
  require graph.links.size == input.edges.size, is_solution(graph, outset.solution)
  require shows_solution(input.edges, nodes, outset.solution, shown)
  require sets_out(graph, number, outset)
  require if number is some(found) and found < nodes.size {
    lookup.matches_each_mention(input.ends, is_before, nodes, graph.links, found, start)
  }

  claim if outset.is_start_used { promises.begins_at(input, is_before, shown.trails, start) }
}

pub proof fn is_not_passed_over<Edge: Copy, Node: Copy>(
  input: Input<Edge, Node>,
  is_before: fn(Node, Node) -> Bool,
  start: Node,
  nodes: [Node],
  graph: Graph,
  number: Size?,
  outset: Outset,
  shown: Cover<Edge, Node>,
) {
  require is_numbered_and_named(input, is_before, nodes, graph), is_solution(graph, outset.solution)
  require shows_solution(input.edges, nodes, outset.solution, shown)
  require sets_out(graph, number, outset)
  require lookup.misses_no_end(input.ends, is_before, graph.links, number, start)
  claim outset.is_start_used or promises.none_may_begin(input, is_before, shown.trails, start)

  routes = outset.solution.routes
  prove every at, trail in shown.trails {
    if promises.may_begin(input, is_before, trail, start) {
      number is some(found) and rules.may_begin(graph, routes[at], found)
    }
  } by {
    answer.route_begins_alike(input, is_before, nodes, graph, routes[at], trail, start, number)
  }
}
