// Where trails are forced to start and end.
import ./graph { Graph }

// Returns each node's outgoing edges less its incoming ones. In an undirected graph only parity
// matters, so it's 1 for a node of odd degree, and otherwise 0.
pub fn surpluses(graph: Graph) -> List<Int> {
  var surplus = List<Int>.filled(graph.node_count, 0)
  for link in graph.links { subtract_trip(graph, edit surplus, link.to, link.from) }
  surplus
}

// Updates the surpluses for the loss of some edges that lead from start to end.
pub fn subtract_trip(graph: Graph, edit surplus: List<Int>, start: Size, end: Size) {
  match graph.kind {
    :directed => {
      surplus[start] -= 1
      surplus[end] += 1
    }
    :undirected => {
      surplus[start] = 1 - surplus[start]
      surplus[end] = 1 - surplus[end]
    }
  }
}

// Returns the nodes of odd degree, or with unequal incoming and outgoing edges if directed.
pub fn unbalanced_nodes(graph: Graph) -> List<Size> {
  var nodes = List<Size>()
  for node, surplus in surpluses(graph) {
    if surplus != 0 { nodes.push(node) }
  }

  nodes
}
