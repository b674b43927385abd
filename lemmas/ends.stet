// In any cover at all, a node's surplus is made up by the trails that start and end there.
import ../core/balance { outflow, reduced, surplus_of, trip }
import ../core/graph { Graph, Route }
import ../core/rules { head, is_cover, is_trail, leads, tail, times, total_times }

pub proof fn ends_explain_surplus(graph: Graph, routes: [Route], node: Int) {
  require is_cover(graph, routes)
  claim surplus_of(graph, node)
    == reduced(graph.kind, routes.sum(route => trip(route.start, route.end, node)))

  // Add up the flow once by routes, and once by edges.
  edges = range_list(0, graph.links.size)
  prove every route in routes {
    moves_outflow(graph, route.moves, node)
      == edges.sum(edge => times(route.moves, edge) * edge_outflow(graph, edge, node))
  } by {
    outflow_by_edges(graph, route.moves, node)
  }

  prove every edge in edges {
    edge_outflow(graph, edge, node)
      == routes.sum(route => times(route.moves, edge) * edge_outflow(graph, edge, node))
  } by {
    times_scale(routes, edge, edge_outflow(graph, edge, node))
  }

  sum_by_rows_or_columns(
    routes,
    edges,
    (route, edge) => times(route.moves, edge) * edge_outflow(graph, edge, node),
    route => moves_outflow(graph, route.moves, node),
    edge => edge_outflow(graph, edge, node),
  )
  prove every size in 0..=graph.links.size {
    range_list(0, size).sum(edge => edge_outflow(graph, edge, node))
      == graph.links[..size].sum(link => outflow(link, node))
  }

  trails_cancel_out(graph, routes, node)
}

spec fn edge_outflow(graph: Graph, edge: Int, node: Int) -> Int {
  if 0 <= edge < graph.links.size { outflow(graph.links[edge], node) } else { 0 }
}

spec fn moves_outflow(graph: Graph, moves: [Size], node: Int) -> Int {
  moves.sum(move => edge_outflow(graph, move / 2, node))
}

proof fn times_scale(routes: [Route], edge: Int, factor: Int) {
  claim routes.sum(route => times(route.moves, edge) * factor) == total_times(routes, edge) * factor
}

proof fn outflow_by_edges(graph: Graph, moves: [Size], node: Int) {
  spec edges = range_list(0, graph.links.size)
  claim moves_outflow(graph, moves, node)
    == edges.sum(edge => times(moves, edge) * edge_outflow(graph, edge, node))

  if moves.last() is some(last) {
    rest = moves[..moves.size - 1]
    outflow_by_edges(graph, rest, node)
    prove every edge in edges {
      times(moves, edge) == times(rest, edge) + Int(edge == last / 2)
    }

    if last / 2 < edges.size {
      sum_differs_at(
        edges,
        last / 2,
        edge => times(moves, edge) * edge_outflow(graph, edge, node),
        edge => times(rest, edge) * edge_outflow(graph, edge, node),
      )
    }
  }
}

// A trail leaves each node as often as it arrives, apart from its two ends.
proof fn path_cancels_out(graph: Graph, start: Int, moves: [Size], end: Int, node: Int) {
  require leads(graph, graph.kind, start, moves, end)
  claim reduced(graph.kind, moves_outflow(graph, moves, node))
    == reduced(graph.kind, trip(start, end, node))

  if moves.last() is some(last) {
    path_cancels_out(graph, start, moves[..moves.size - 1], tail(graph, last), node)
  }
}

proof fn trails_cancel_out(graph: Graph, routes: [Route], node: Int) {
  require every route in routes { is_trail(graph, route) }
  claim reduced(graph.kind, routes.sum(route => moves_outflow(graph, route.moves, node)))
    == reduced(graph.kind, routes.sum(route => trip(route.start, route.end, node)))

  if routes.last() is some(last) {
    trails_cancel_out(graph, routes[..routes.size - 1], node)
    path_cancels_out(graph, last.start, last.moves, last.end, node)
  }
}
