// Why no cover can have fewer trails. A trail has two ends, so every cover spends a trail on each
// two units of imbalance. It also needs one for each piece that has no imbalance, since a trail
// can't leave its piece.
import ../core/balance { surplus_of, trip }
import ../core/graph { Graph, Route }
import ../core/rules {
  is_balanced, is_cover, is_trail, is_unbalanced, no_cover_has_fewer, times, total_times,
}
import ./ends
import ./flow { is_rest_balanced }
import ./paths { is_sealed, is_spent, only_grew }

pub spec fn total_imbalance(graph: Graph) -> Int {
  range_list(0, graph.node_count).sum(node => surplus_of(graph, node).abs())
}

// Whether every cover has at least this many trails among the used edges.
pub spec fn needs_trails(graph: Graph, is_used: [Bool], count: Int) -> Bool {
  opaque

  every other: List<Route> {
    if is_cover(graph, other) { trails_inside(graph, is_used, other) >= count }
  }
}

spec fn trails_inside(graph: Graph, is_used: [Bool], routes: [Route]) -> Int {
  routes.sum(route => Int(is_spent(graph, is_used, route.start)))
}

pub proof fn imbalance_needs_trails(graph: Graph, is_used: [Bool], count: Int) {
  require is_sealed(graph, is_used),
    is_rest_balanced(graph, is_used),
    2 * count == total_imbalance(graph)
  claim needs_trails(graph, is_used, count)

  prove every other: List<Route> {
    if is_cover(graph, other) { trails_inside(graph, is_used, other) >= count }
  } by {
    ends_cover_imbalance(graph, is_used, other)
  }
}

pub proof fn new_piece_needs_a_trail(
  graph: Graph,
  was_used: [Bool],
  is_used: [Bool],
  edge: Int,
  count: Int,
) {
  require is_sealed(graph, was_used), is_sealed(graph, is_used), only_grew(was_used, is_used)
  require 0 <= edge < is_used.size,
    is_used[edge],
    not was_used[edge],
    needs_trails(graph, was_used, count)
  claim needs_trails(graph, is_used, count + 1)

  prove every other: List<Route> {
    if is_cover(graph, other) {
      trails_inside(graph, is_used, other) > trails_inside(graph, was_used, other)
    }
  } by {
    new_edge_adds_a_trail(graph, was_used, is_used, edge, other)
  }
}

pub proof fn needed_trails_are_fewest(graph: Graph, is_used: [Bool], count: Int) {
  require needs_trails(graph, is_used, count)
  claim no_cover_has_fewer(graph, count)
}

proof fn new_edge_adds_a_trail(
  graph: Graph,
  was_used: [Bool],
  is_used: [Bool],
  edge: Int,
  routes: [Route],
) {
  require is_sealed(graph, was_used), is_sealed(graph, is_used), only_grew(was_used, is_used)
  require 0 <= edge < is_used.size, is_used[edge], not was_used[edge]
  require every route in routes { is_trail(graph, route) }
  claim trails_inside(graph, is_used, routes)
    >= trails_inside(graph, was_used, routes) + Int(total_times(routes, edge) > 0)

  if routes.last() is some(last) {
    new_edge_adds_a_trail(graph, was_used, is_used, edge, routes[..routes.size - 1])
    paths.path_stays_on_one_side(graph, graph.kind, was_used, last.start, last.moves, last.end)
    paths.path_stays_on_one_side(graph, graph.kind, is_used, last.start, last.moves, last.end)
  }
}

// How many ends a route has at a node, if it's among the used edges.
spec fn ends_at(graph: Graph, is_used: [Bool], route: Route, node: Int) -> Int {
  if is_spent(graph, is_used, route.start) {
    Int(route.start == node) + Int(route.end == node)
  } else {
    0
  }
}

proof fn ends_cover_imbalance(graph: Graph, is_used: [Bool], routes: [Route]) {
  require is_sealed(graph, is_used), is_rest_balanced(graph, is_used), is_cover(graph, routes)
  claim total_imbalance(graph) <= 2 * trails_inside(graph, is_used, routes)

  nodes = range_list(0, graph.node_count)
  prove every node in nodes {
    surplus_of(graph, node).abs() <= routes.sum(route => ends_at(graph, is_used, route, node))
  } by {
    if is_spent(graph, is_used, node) {
      ends.ends_explain_surplus(graph, routes, node)
      trips_need_ends(graph, is_used, routes, node)
    } else {
      flow.untouched_node_keeps_surplus(graph, is_used, node)
    }
  }

  sum_le(
    nodes,
    node => surplus_of(graph, node).abs(),
    node => routes.sum(route => ends_at(graph, is_used, route, node)),
  )
  sum_by_rows_or_columns(
    routes,
    nodes,
    (route, node) => ends_at(graph, is_used, route, node),
    route => nodes.sum(node => ends_at(graph, is_used, route, node)),
    node => routes.sum(route => ends_at(graph, is_used, route, node)),
  )
  prove every route in routes {
    nodes.sum(node => ends_at(graph, is_used, route, node))
      <= 2 * Int(is_spent(graph, is_used, route.start))
  } by {
    route_has_two_ends(graph, is_used, route, graph.node_count)
  }
}

proof fn trips_need_ends(graph: Graph, is_used: [Bool], routes: [Route], node: Int) {
  require is_sealed(graph, is_used), is_spent(graph, is_used, node)
  require every route in routes { is_trail(graph, route) }
  claim routes.sum(route => trip(route.start, route.end, node)).abs()
    <= routes.sum(route => ends_at(graph, is_used, route, node))

  if routes.last() is some(last) {
    trips_need_ends(graph, is_used, routes[..routes.size - 1], node)
    paths.path_stays_on_one_side(graph, graph.kind, is_used, last.start, last.moves, last.end)
  }
}

proof fn route_has_two_ends(graph: Graph, is_used: [Bool], route: Route, node_count: Size) {
  claim range_list(0, node_count).sum(node => ends_at(graph, is_used, route, node))
    == if is_spent(graph, is_used, route.start) {
      Int(route.start < node_count) + Int(route.end < node_count)
    } else {
      0
    }
}

pub proof fn balanced_graph_has_no_imbalance(graph: Graph) {
  claim if is_balanced(graph) { total_imbalance(graph) == 0 }

  prove every node in 0..graph.node_count {
    is_unbalanced(graph, node) == (surplus_of(graph, node) != 0)
  } by {
    balance.surplus_shows_imbalance(graph, node)
  }
}
