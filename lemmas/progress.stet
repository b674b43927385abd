// What's true of the routes partway through Hierholzer's algorithm.
import ../core/graph { Graph, Route }
import ../core/rules { head, is_trail, tail, times, total_times }
import ../core/unused { is_stuck }
import ./flow { is_rest_balanced }
import ./paths { is_sealed, is_spent }

// Whether some routes are all trails, and together travel just the used edges, once each.
pub spec fn covers_used(graph: Graph, is_used: [Bool], routes: [Route]) -> Bool {
  (every route in routes { is_trail(graph, route) })
    and every edge, used in is_used { total_times(routes, edge) == Int(used) }
}

// Whether no unused edge leaves any node that these moves visit.
pub spec fn has_no_detour(graph: Graph, is_used: [Bool], moves: [Size]) -> Bool {
  every move in moves {
    is_stuck(graph, graph.kind, is_used, tail(graph, move))
      and is_stuck(graph, graph.kind, is_used, head(graph, move))
  }
}

pub proof fn finished_routes_are_sealed(graph: Graph, is_used: [Bool], routes: [Route]) {
  require is_used.size == graph.links.size,
    covers_used(graph, is_used, routes),
    is_rest_balanced(graph, is_used)
  require every route in routes { has_no_detour(graph, is_used, route.moves) }
  claim is_sealed(graph, is_used)

  prove every edge, link in graph.links {
    if is_used[edge] {
      is_spent(graph, is_used, link.from) and is_spent(graph, is_used, link.to)
    }
  } by {
    travelled_edge_is_stuck(graph, is_used, routes, edge)
    flow.balanced_stuck_node_has_no_entry(graph, is_used, link.from)
  }
}

proof fn travelled_edge_is_stuck(graph: Graph, is_used: [Bool], routes: [Route], edge: Int) {
  require 0 <= edge < graph.links.size, total_times(routes, edge) > 0
  require every route in routes { has_no_detour(graph, is_used, route.moves) }
  claim is_stuck(graph, graph.kind, is_used, graph.links[edge].from)
  claim is_stuck(graph, graph.kind, is_used, graph.links[edge].to)

  if routes.last() is some(last) and times(last.moves, edge) == 0 {
    travelled_edge_is_stuck(graph, is_used, routes[..routes.size - 1], edge)
  }
}
