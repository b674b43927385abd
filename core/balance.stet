// Where trails are forced to start and end.
import ./graph { Graph, Kind, Link }
import ./rules { is_rising, is_unbalanced }

// Returns each node's outgoing edges less its incoming ones. In an undirected graph only parity
// matters, so it's 1 for a node of odd degree, and otherwise 0.
pub fn surpluses(graph: Graph) -> List<Int> {
  claim terminates
  claim never panics
  claim result.size == graph.node_count
  claim every node, surplus in result { surplus == surplus_of(graph, node) }
  claim graph.kind is :undirected or result.sum() == 0

  var surplus = List<Int>.filled(graph.node_count, 0)
  for edge, link in graph.links {
    invariant every node, so_far in surplus {
      so_far == reduced(graph.kind, graph.links[..edge].sum(each => outflow(each, node)))
    }

    subtract_trip(graph, edit surplus, link.to, link.from)
  }

  surplus
}

// Updates the surpluses for the loss of some edges that lead from start to end.
pub fn subtract_trip(graph: Graph, edit surplus: List<Int>, start: Size, end: Size) {
  claim surplus.size == old surplus.size
  claim every node, was in old surplus {
    if was == reduced(graph.kind, was) {
      surplus[node] == reduced(graph.kind, was - trip(start, end, node))
    }
  }

  claim graph.kind is :undirected or surplus.sum() == (old surplus).sum()

  match graph.kind {
    :directed => {
      surplus[start] -= 1
      surplus[end] += 1
    }
    :undirected => {
      surplus[start] = 1 - surplus[start]
      surplus[end] = 1 - surplus[end]
    }
  }
}

// Returns the nodes of odd degree, or with unequal incoming and outgoing edges if directed.
pub fn unbalanced_nodes(graph: Graph) -> List<Size> {
  claim terminates
  claim never panics
  claim is_rising(result) and every node in result { node < graph.node_count }
  claim every node in 0..graph.node_count { result.has(node) == is_unbalanced(graph, node) }

  var nodes = List<Size>()
  for node, surplus in surpluses(graph) {
    invariant is_rising(nodes) and every found in nodes { found < node }

    proof surplus_shows_imbalance(graph, node)
    if surplus != 0 { nodes.push(node) }
  }

  nodes
}

// What a trip from start to end adds to a node's outgoing edges, less its incoming ones.
pub spec fn trip(start: Int, end: Int, node: Int) -> Int { Int(start == node) - Int(end == node) }

pub spec fn outflow(link: Link, node: Int) -> Int { trip(link.from, link.to, node) }

// The part of a flow that's the same whichever way the edges are travelled.
pub spec fn reduced(kind: Kind, flow: Int) -> Int {
  if kind is :directed { flow } else { flow.floor_mod(2) }
}

pub spec fn surplus_of(graph: Graph, node: Int) -> Int {
  reduced(graph.kind, graph.links.sum(link => outflow(link, node)))
}

pub proof fn surplus_shows_imbalance(graph: Graph, node: Int) {
  claim is_unbalanced(graph, node) == (surplus_of(graph, node) != 0)

  outflows_add_up(graph.links, node)
}

proof fn outflows_add_up(links: [Link], node: Int) {
  claim links.sum(link => outflow(link, node))
    == links.count(link => link.from == node) - links.count(link => link.to == node)
}
