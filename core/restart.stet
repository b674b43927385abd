// Where a route may begin, and how it's drawn from there.
import ./graph { Graph, Move, Route, edge_of }
import ./rules { head, is_trail, may_begin, tail, times }

// A route as it's drawn from the node that it reaches after `offset` moves.
internal fn begun_at(graph: Graph, route: Route, offset: Size) -> Route {
  proved require is_trail(graph, route), is_offset(graph, route, offset)
  claim terminates
  claim never panics
  claim result.start == node_at(graph, route, offset)
  claim is_redrawing(graph, route, result)

  if offset == 0 { return route }
  if route.start == route.end { rotated(graph, route, offset) } else { reversed(graph, route) }
}

fn rotated(graph: Graph, route: Route, offset: Size) -> Route {
  proved require is_trail(graph, route), route.start == route.end, 0 < offset < route.moves.size
  claim never panics
  claim result.start == tail(graph, route.moves[offset])
  claim is_redrawing(graph, route, result)

  node = graph.origin(route.moves[offset])
  moves = route.moves[offset..] + route.moves[..offset]
  Route { start: node, end: node, moves }
}

fn reversed(graph: Graph, route: Route) -> Route {
  proved require is_trail(graph, route), route.start != route.end, graph.kind is :undirected
  claim never panics
  claim result.start == route.end
  claim is_redrawing(graph, route, result)

  var moves = List<Move>()
  for _at, move in reverse route.moves {
    invariant rules.leads(
      graph,
      graph.kind,
      route.end,
      moves,
      if _at == route.moves.size { route.end } else { tail(graph, route.moves[_at]) },
    )
    invariant every edge in 0..graph.links.size {
      times(moves, edge) == times(route.moves[_at..], edge)
    }

    moves.push(opposite(graph, move))
  }

  Route { start: route.end, end: route.start, moves }
}

// The move that travels the same edge the other way. A loop is always travelled forward.
fn opposite(graph: Graph, move: Move) -> Move {
  proved require move < 2 * graph.links.size
  claim never panics
  claim result / 2 == move / 2
  claim tail(graph, result) == head(graph, move) and head(graph, result) == tail(graph, move)

  link = graph.links[edge_of(move)]
  if link.from == link.to { move } else if move % 2 == 0 { move + 1 } else { move - 1 }
}

// The claims above are written in terms of these definitions, which are never compiled.

// Whether a route may begin at the node that it reaches after this many moves.
pub spec fn is_offset(graph: Graph, route: Route, offset: Int) -> Bool {
  if route.start == route.end { return 0 <= offset < route.moves.size }
  offset == 0 or (offset == route.moves.size and graph.kind is :undirected)
}

pub spec fn node_at(graph: Graph, route: Route, offset: Int) -> Int {
  if 0 <= offset < route.moves.size { tail(graph, route.moves[offset]) } else { route.end }
}

// Whether a route is a trail with another's edges, and could begin only where that one could.
pub spec fn is_redrawing(graph: Graph, plain: Route, drawn: Route) -> Bool {
  is_trail(graph, drawn)
    and (drawn.start == drawn.end) == (plain.start == plain.end)
    and (every edge in 0..graph.links.size { times(drawn.moves, edge) == times(plain.moves, edge) })
    and every node in 0..graph.node_count {
      if may_begin(graph, drawn, node) { may_begin(graph, plain, node) }
    }
}
