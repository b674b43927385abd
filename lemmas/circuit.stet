// What a cover of one trail says about its graph.
import ../core/balance
import ../core/graph { Graph, Route }
import ../core/rules {
  has_circuit, head, is_balanced, is_circuit, is_connected, is_cover, is_linked, leads,
  no_cover_has_fewer, tail, times, total_times,
}
import ./ends
import ./paths

pub proof fn one_trail(graph: Graph, routes: [Route]) {
  require is_cover(graph, routes), routes.size == 1
  claim is_connected(graph) and graph.links.size > 0
  claim is_balanced(graph) == is_circuit(routes)

  route = routes[0]
  prove every node in 0..graph.node_count {
    rules.is_unbalanced(graph, node) == ((node == route.start) != (node == route.end))
  } by {
    ends.ends_explain_surplus(graph, routes, node)
    balance.surplus_shows_imbalance(graph, node)
  }

  prove every edge, link in graph.links { is_linked(graph, route.start, link.from) } by {
    path_links_its_edges(graph, route.start, route.moves, route.end, edge)
  }
}

pub proof fn fewest_is_a_circuit_if_any_is(graph: Graph, routes: List<Route>) {
  require is_cover(graph, routes), no_cover_has_fewer(graph, routes.size)
  claim is_circuit(routes) == has_circuit(graph)
  claim routes.is_empty() == graph.links.is_empty()

  prove every other: List<Route> {
    if is_cover(graph, other) and is_circuit(other) { is_circuit(routes) }
  } by {
    one_trail(graph, other)
    one_trail(graph, routes)
  }
}

proof fn path_links_its_edges(graph: Graph, start: Int, moves: [Size], end: Int, edge: Int) {
  require leads(graph, graph.kind, start, moves, end), 0 <= edge < graph.links.size
  claim is_linked(graph, start, end)
  claim if times(moves, edge) > 0 { is_linked(graph, start, graph.links[edge].from) }

  if moves.last() is some(last) {
    path_links_its_edges(graph, start, moves[..moves.size - 1], tail(graph, last), edge)
  }
}
