// Paths, and the sets of edges that no path can enter or leave.
import ../core/graph { Graph, Kind }
import ../core/rules { Path, head, is_connected, is_linked, is_move, leads, tail }
import ../core/unused { is_stuck }

// Whether every edge at a node is used, whichever way it points.
pub spec fn is_spent(graph: Graph, is_used: [Bool], node: Int) -> Bool {
  is_stuck(graph, :undirected, is_used, node)
}

// Whether no used edge meets an unused one, so that each piece is all used or all unused.
pub spec fn is_sealed(graph: Graph, is_used: [Bool]) -> Bool {
  is_used.size == graph.links.size and every edge, link in graph.links {
    if is_used[edge] {
      is_spent(graph, is_used, link.from) and is_spent(graph, is_used, link.to)
    }
  }
}

pub spec fn only_grew(was_used: [Bool], is_used: [Bool]) -> Bool {
  is_used.size == was_used.size and every edge, was in was_used { is_used[edge] or not was }
}

proof fn has_path(graph: Graph, from: Int, path: Path, to: Int) {
  require leads(graph, :undirected, from, path.moves, to)
  claim is_linked(graph, from, to)
}

pub proof fn node_is_linked_to_itself(graph: Graph, node: Int) {
  claim is_linked(graph, node, node)

  has_path(graph, node, Path { moves: [] }, node)
}

pub proof fn link_extends(graph: Graph, from: Int, move: Size) {
  require is_move(graph, :undirected, move), is_linked(graph, from, tail(graph, move))
  claim is_linked(graph, from, head(graph, move))

  prove every path: Path {
    if leads(graph, :undirected, from, path.moves, tail(graph, move)) {
      is_linked(graph, from, head(graph, move))
    }
  } by {
    has_path(graph, from, Path { moves: path.moves + [move] }, head(graph, move))
  }
}

pub proof fn path_stays_on_one_side(
  graph: Graph,
  kind: Kind,
  is_used: [Bool],
  start: Int,
  moves: [Size],
  end: Int,
) {
  require is_sealed(graph, is_used), leads(graph, kind, start, moves, end)

  spec side = is_spent(graph, is_used, start)
  claim is_spent(graph, is_used, end) == side
  claim every move in moves { is_used[move / 2] == side }

  prove every move in moves {
    is_spent(graph, is_used, tail(graph, move)) == is_used[move / 2]
      and is_spent(graph, is_used, head(graph, move)) == is_used[move / 2]
  }
}

pub proof fn linked_nodes_share_a_side(graph: Graph, is_used: [Bool], from: Int, to: Int) {
  require is_sealed(graph, is_used), is_linked(graph, from, to)
  claim is_spent(graph, is_used, from) == is_spent(graph, is_used, to)

  prove every path: Path {
    if leads(graph, :undirected, from, path.moves, to) {
      is_spent(graph, is_used, from) == is_spent(graph, is_used, to)
    }
  } by {
    path_stays_on_one_side(graph, :undirected, is_used, from, path.moves, to)
  }
}

pub proof fn seal_disconnects(graph: Graph, is_used: [Bool]) {
  require is_sealed(graph, is_used)
  claim if is_used.has(true) and is_used.has(false) { not is_connected(graph) }

  prove every hub in 0..graph.node_count {
    every edge, link in graph.links {
      if is_linked(graph, hub, link.from) { is_used[edge] == is_spent(graph, is_used, hub) }
    }
  } by {
    if is_linked(graph, hub, link.from) {
      linked_nodes_share_a_side(graph, is_used, hub, link.from)
    }
  }
}
