// What the words of SPEC.md mean. The claims are written in these terms, which are never compiled
// and call none of the code.
import ./graph { Graph, Kind }

// Whether a number is a move that this kind of graph allows. A directed one has no backward moves.
pub spec fn is_move(graph: Graph, kind: Kind, move: Int) -> Bool {
  0 <= move < 2 * graph.links.size and (kind is :undirected or move % 2 == 0)
}

// The node that a move leaves, or -1 if there's no such move.
pub spec fn tail(graph: Graph, move: Int) -> Int {
  if not 0 <= move < 2 * graph.links.size { return -1 }
  if move % 2 == 0 { graph.links[move / 2].from } else { graph.links[move / 2].to }
}

// The node that a move arrives at, or -1 if there's no such move.
pub spec fn head(graph: Graph, move: Int) -> Int {
  if not 0 <= move < 2 * graph.links.size { return -1 }
  if move % 2 == 0 { graph.links[move / 2].to } else { graph.links[move / 2].from }
}

// Whether a node has odd degree, or unequal incoming and outgoing edges if directed.
pub spec fn is_unbalanced(graph: Graph, node: Int) -> Bool {
  outgoing = graph.links.count(link => link.from == node)
  incoming = graph.links.count(link => link.to == node)
  if graph.kind is :directed { outgoing != incoming } else { (outgoing + incoming) % 2 == 1 }
}

pub spec fn is_rising(nodes: [Size]) -> Bool {
  every later in 0..nodes.size {
    every earlier in 0..later { nodes[earlier] < nodes[later] }
  }
}
