// The connected pieces of a graph's edges. Directions are ignored.
import ./graph { Graph }
import ./unused { Unused }

// Returns the lowest node of each piece, in order. A node with no edges isn't in any piece.
pub fn lowest_nodes(graph: Graph) -> List<Size> {
  var unused = Unused.new(graph, :undirected), lowest = List<Size>()
  for node in 0..graph.node_count {
    if use_up_piece(graph, edit unused, node) { lowest.push(node) }
  }

  lowest
}

// Uses up every edge that can be reached from start, and returns whether there were any.
fn use_up_piece(graph: Graph, edit unused: Unused, start: Size) -> Bool {
  first = unused.leave(start) else return false
  var waiting: List<Size> = [start, graph.target(first)]
  while waiting.pop() is some(node) {
    while unused.leave(node) is some(move) { waiting.push(graph.target(move)) }
  }

  true
}
