// The connected pieces of a graph's edges. Directions are ignored.
import ../lemmas/paths { is_sealed, is_spent, only_grew }
import ./graph { Graph }
import ./rules { is_connected, is_linked, is_lowest_of_piece, is_rising, names_each_piece }
import ./unused { Unused, unused_count }

// Returns the lowest node of each piece, in order. A node with no edges isn't in any piece.
pub fn lowest_nodes(graph: Graph) -> List<Size> {
  claim terminates
  claim never panics
  claim names_each_piece(graph, result)
  claim (result.size <= 1) == is_connected(graph)

  var unused = Unused.new(graph, :undirected), lowest = List<Size>()
  for node in 0..graph.node_count {
    // Each piece is used up whole, so an unused edge is in a new one.
    invariant is_sealed(graph, unused.is_used)
    invariant every passed in 0..node { is_spent(graph, unused.is_used, passed) }
    invariant is_rising(lowest)
      and every found in lowest { found < node and is_lowest_of_piece(graph, found) }
    invariant every edge, link in graph.links {
      if unused.is_used[edge] {
        any found in lowest { is_linked(graph, found, link.from) }
      }
    }

    invariant lowest.is_empty() or unused.is_used.has(true)
    invariant lowest.size <= 1 or not is_connected(graph)

    proof paths.seal_disconnects(graph, unused.is_used)
    prove every lower in 0..node {
      if is_linked(graph, lower, node) { is_spent(graph, unused.is_used, node) }
    } by {
      paths.linked_nodes_share_a_side(graph, unused.is_used, lower, node)
    }

    if use_up_piece(graph, edit unused, node) { lowest.push(node) }
  }

  prove every edge, link in graph.links {
    is_spent(graph, unused.is_used, link.from) and unused.is_used[edge]
  }

  lowest
}

// Uses up every edge that can be reached from start, and returns whether there were any.
fn use_up_piece(graph: Graph, edit unused: Unused, start: Size) -> Bool {
  proved require unused.graph == graph, unused.kind is :undirected, is_sealed(graph, unused.is_used)
  proved require start < graph.node_count
  claim terminates
  claim never panics
  claim is_sealed(graph, unused.is_used) and is_spent(graph, unused.is_used, start)
  claim result == not is_spent(graph, old unused.is_used, start)
  claim result or unused.is_used == old unused.is_used
  claim grew_from(graph, old unused.is_used, unused.is_used, start)

  first = unused.leave(start) else return false
  proof paths.node_is_linked_to_itself(graph, start)
  proof paths.link_extends(graph, start, first)
  var waiting: List<Size> = [start, graph.target(first)]
  while waiting.pop() is some(node) {
    decreases unused_count(unused.is_used) + waiting.size
    invariant every each in waiting { each < graph.node_count and is_linked(graph, start, each) }
    invariant is_frontier(graph, unused.is_used, start, waiting)

    spec work_left = unused_count(unused.is_used) + waiting.size
    while unused.leave(node) is some(move) {
      decreases unused_count(unused.is_used)
      invariant unused_count(unused.is_used) + waiting.size == work_left
      invariant grew_from(graph, old unused.is_used, unused.is_used, start)
      invariant is_frontier(graph, unused.is_used, start, waiting + [node])

      proof paths.link_extends(graph, start, move)
      waiting.push(graph.target(move))
    }
  }

  true
}

// The claims above are written in terms of these definitions, which are never compiled.

// Whether no edge became unused, and each newly used one can be reached from start.
spec fn grew_from(graph: Graph, was_used: [Bool], is_used: [Bool], start: Int) -> Bool {
  only_grew(was_used, is_used) and every edge, link in graph.links {
    if is_used.get(edge) != was_used.get(edge) { is_linked(graph, start, link.from) }
  }
}

// Whether every node that has been reached is either spent or waiting.
spec fn is_frontier(graph: Graph, is_used: [Bool], start: Size, waiting: [Size]) -> Bool {
  is_spent_or_waiting(graph, is_used, waiting, start) and every edge, link in graph.links {
    if is_used.get(edge) == true {
      is_spent_or_waiting(graph, is_used, waiting, link.from)
        and is_spent_or_waiting(graph, is_used, waiting, link.to)
    }
  }
}

spec fn is_spent_or_waiting(graph: Graph, is_used: [Bool], waiting: [Size], node: Size) -> Bool {
  is_spent(graph, is_used, node) or waiting.has(node)
}
