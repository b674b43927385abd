// The edges of a graph that haven't been travelled yet.
import ./graph { Graph, Kind, Move, edge_of }
import ./rules { is_move, tail }

// The moves that leave each node are chained in rising order, and a chain ends at the graph's
// move_count. A move is only ever passed once, so taking all the edges takes linear time.
pub type Unused {
  // For each node, the start of the part of its chain that hasn't been passed.
  first: List<Move>,
  // For each move, the next one in its chain.
  next: List<Move>,
  pub readonly is_used: List<Bool>,
  pub readonly graph: ProofOnly<Graph>,
  pub readonly kind: ProofOnly<Kind>,
}
  claim @first.size == @graph.node_count and @is_used.size == @graph.links.size
  claim is_chained(@graph, @kind, @first, @next, 0)
  // No unused move has been passed.
  claim every move in 0..@next.size {
    if is_move(@graph, @kind, move) and not @is_used[move / 2] {
      @first[tail(@graph, move)] <= move
    }
  }

// Starts with all of a graph's edges, which are travelled as `kind` allows.
pub fn Unused.new(graph: Graph, kind: Kind) -> Unused {
  claim terminates
  claim never panics
  claim result.graph == graph and result.kind == kind
  claim every is_used in result.is_used { not is_used }

  end = graph.move_count()
  var first = List<Move>.filled(graph.node_count, end), next = List<Move>.filled(end, end)
  for move in reverse 0..end {
    // The chains are built from their ends, so they're complete for the moves that are done.
    invariant first.size == graph.node_count and is_chained(graph, kind, first, next, move)
    invariant every later in move..end {
      if is_move(graph, kind, later) { first[tail(graph, later)] <= later }
    }

    if kind.allows(move) {
      node = graph.origin(move)
      next[move] = first[node]
      first[node] = move
    }
  }

  is_used = List.filled(graph.links.size, false)
  Unused { first, next, is_used, graph: proof_only(graph), kind: proof_only(kind) }
}

// Uses up the earliest edge by which a node can be left, or returns none if there isn't one.
internal fn Unused.leave(edit self, node: Size) -> Move? {
  proved require node < @graph.node_count
  claim terminates
  claim never panics
  claim if result is some(move) {
    is_move(@graph, @kind, move)
      and tail(@graph, move) == node
      and not (old @is_used)[move / 2]
      and @is_used == (old @is_used).with_item_at(move / 2, true)
  } else {
    @is_used == old @is_used and is_stuck(@graph, @kind, @is_used, node)
  }

  while @first[node] < @next.size {
    decreases @next.size - @first[node]

    move = @first[node]
    @first[node] = @next[move]
    if not @is_used[edge_of(move)] {
      @is_used[edge_of(move)] = true
      return move
    }
  }

  prove every edge, link in @graph.links {
    tail(@graph, 2 * edge) == link.from and tail(@graph, 2 * edge + 1) == link.to
  }

  none
}

pub spec fn unused_count(is_used: [Bool]) -> Int { is_used.count(used => not used) }

// Whether no unused edge leaves a node.
pub spec fn is_stuck(graph: Graph, kind: Kind, is_used: [Bool], node: Int) -> Bool {
  every edge, link in graph.links {
    is_used.get(edge) == true or (link.from != node and (kind is :directed or link.to != node))
  }
}

// Whether the moves from `lowest` on are chained, each to the very next one that leaves its node.
spec fn is_chained(graph: Graph, kind: Kind, first: [Move], next: [Move], lowest: Int) -> Bool {
  next.size == 2 * graph.links.size
    and lowest >= 0
    and (every node, move in first { lowest <= move and is_exit_or_end(graph, kind, node, move) })
    and every move in lowest..next.size {
      if is_move(graph, kind, move) {
        move < next[move]
          and is_exit_or_end(graph, kind, tail(graph, move), next[move])
          and every skipped in move + 1..next[move] {
            not is_move(graph, kind, skipped) or tail(graph, skipped) != tail(graph, move)
          }
      }
    }
}

spec fn is_exit_or_end(graph: Graph, kind: Kind, node: Int, move: Int) -> Bool {
  move == 2 * graph.links.size or (is_move(graph, kind, move) and tail(graph, move) == node)
}
