// How the unused edges balance at each node. This is why a walk can only get stuck at a node that
// has too few edges out of it, or else back where it began.
import ../core/balance { outflow, reduced, surplus_of, trip }
import ../core/graph { Graph }
import ../core/rules { head, is_move, tail }
import ../core/unused { is_stuck }

// What an edge adds to a node's surplus while it's unused.
pub spec fn unused_outflow(graph: Graph, is_used: [Bool], edge: Int, node: Int) -> Int {
  if 0 <= edge < graph.links.size and is_used.get(edge) != true {
    outflow(graph.links[edge], node)
  } else {
    0
  }
}

// A node's surplus if only the unused edges count.
pub spec fn unused_surplus(graph: Graph, is_used: [Bool], node: Int) -> Int {
  opaque

  claim result == reduced(graph.kind, result)

  edges = range_list(0, graph.links.size)
  reduced(graph.kind, edges.sum(edge => unused_outflow(graph, is_used, edge, node)))
}

pub spec fn is_rest_balanced(graph: Graph, is_used: [Bool]) -> Bool {
  every node in 0..graph.node_count { unused_surplus(graph, is_used, node) == 0 }
}

pub proof fn untouched_node_keeps_surplus(graph: Graph, is_used: [Bool], node: Int) {
  require every edge, link in graph.links {
    is_used.get(edge) != true or (link.from != node and link.to != node)
  }

  claim unused_surplus(graph, is_used, node) == surplus_of(graph, node)
}

pub proof fn move_shifts_surplus(graph: Graph, is_used: [Bool], move: Int, node: Int) {
  require is_used.size == graph.links.size, is_move(graph, graph.kind, move), not is_used[move / 2]

  spec after = is_used.with_item_at(move / 2, true)
  spec shift = trip(tail(graph, move), head(graph, move), node)
  claim unused_surplus(graph, after, node)
    == reduced(graph.kind, unused_surplus(graph, is_used, node) - shift)

  sum_differs_at(
    range_list(0, graph.links.size),
    move / 2,
    edge => unused_outflow(graph, is_used, edge, node),
    edge => unused_outflow(graph, after, edge, node),
  )
}

pub proof fn stuck_node_has_no_surplus(graph: Graph, is_used: [Bool], node: Int) {
  require is_stuck(graph, graph.kind, is_used, node)
  claim unused_surplus(graph, is_used, node) <= 0
}

pub proof fn no_surplus_means_no_deficit(surplus: [Int]) {
  require surplus.sum() == 0, every each in surplus { each <= 0 }
  claim every each in surplus { each == 0 }
}

pub proof fn balanced_stuck_node_has_no_entry(graph: Graph, is_used: [Bool], node: Int) {
  require is_stuck(graph, graph.kind, is_used, node), unused_surplus(graph, is_used, node) == 0
  claim is_stuck(graph, :undirected, is_used, node)
}
