// The edges of a graph that haven't been travelled yet.
import ./graph { Graph, Kind, Move, edge_of }

// The moves that leave each node are chained in rising order, and a chain ends at the graph's
// move_count. A move is only ever passed once, so taking all the edges takes linear time.
pub type Unused {
  // For each node, the start of the part of its chain that hasn't been passed.
  first: List<Move>,
  // For each move, the next one in its chain.
  next: List<Move>,
  is_used: List<Bool>,
}

// Starts with all of a graph's edges, which are travelled as `kind` allows.
pub fn Unused.new(graph: Graph, kind: Kind) -> Unused {
  end = graph.move_count()
  var first = List<Move>.filled(graph.node_count, end), next = List<Move>.filled(end, end)
  for move in reverse 0..end {
    if kind.allows(move) {
      node = graph.origin(move)
      next[move] = first[node]
      first[node] = move
    }
  }

  Unused { first, next, is_used: List.filled(graph.links.size, false) }
}

// Uses up the earliest edge by which a node can be left, or returns none if there isn't one.
pub fn Unused.leave(edit self, node: Size) -> Move? {
  while @first[node] < @next.size {
    move = @first[node]
    @first[node] = @next[move]
    if not @is_used[edge_of(move)] {
      @is_used[edge_of(move)] = true
      return move
    }
  }

  none
}
