// Hierholzer's algorithm, extended to graphs that need more than one trail.
import ../lemmas/fewest { needs_trails, total_imbalance }
import ../lemmas/flow { is_rest_balanced, unused_surplus }
import ../lemmas/paths { is_sealed }
import ../lemmas/progress { covers_used, has_no_detour }
import ./balance { reduced, subtract_trip, surplus_of, surpluses, trip }
import ./graph { Graph, Move, Route }
import ./rules {
  head, is_balanced, is_connected, is_cover, is_trail, leads, no_cover_has_fewer, tail, times,
  total_times,
}
import ./unused { Unused, is_stuck, unused_count }

// Covers a graph with the fewest routes. The open ones come first, and then the closed ones.
pub fn fewest_routes(graph: Graph) -> List<Route> {
  claim terminates
  claim never panics
  claim is_cover(graph, result)
  claim no_cover_has_fewer(graph, result.size)
  claim if is_balanced(graph) and is_connected(graph) { result.size <= 1 }

  var unused = Unused.new(graph, graph.kind)

  // Every open route has to be laid down before any is extended, since a detour is only sure to
  // come back once all the nodes are balanced.
  var routes = open_routes(graph, edit unused)
  for _at, edit route in routes {
    invariant every done in routes[.._at] { has_no_detour(graph, unused.is_used, done.moves) }
    invariant covers_used(graph, unused.is_used, routes) and is_rest_balanced(graph, unused.is_used)

    add_detours(graph, edit unused, edit route)
  }

  // These routes cover every piece that has an unbalanced node, and no cover does that with fewer.
  proof progress.finished_routes_are_sealed(graph, unused.is_used, routes)
  proof fewest.balanced_graph_has_no_imbalance(graph)
  proof fewest.imbalance_needs_trails(graph, unused.is_used, routes.size)

  // Any edge that's left is in a piece with no unbalanced node, which one circuit covers.
  for node in 0..graph.node_count {
    invariant covers_used(graph, unused.is_used, routes) and is_rest_balanced(graph, unused.is_used)
    invariant every passed in 0..node { is_stuck(graph, graph.kind, unused.is_used, passed) }
    invariant every done in routes { has_no_detour(graph, unused.is_used, done.moves) }
    invariant needs_trails(graph, unused.is_used, routes.size)
    invariant if is_balanced(graph) and is_connected(graph) { routes.size <= 1 }
    invariant if is_balanced(graph) and routes.size > 0 { unused.is_used.has(true) }

    spec was_used = unused.is_used
    proof progress.finished_routes_are_sealed(graph, was_used, routes)
    var route = Route { start: node, end: node, moves: [] }
    add_detours(graph, edit unused, edit route)
    if route.moves.is_empty() {
      prove unused.is_used == was_used
      continue
    }

    // The circuit is in a new piece, so every other cover needs one more trail too.
    spec edge = route.moves[0] / 2
    prove times(route.moves, edge) > 0
    prove unused.is_used[edge] and not was_used[edge]
    proof paths.seal_disconnects(graph, was_used)
    routes.push(route)
    proof progress.finished_routes_are_sealed(graph, unused.is_used, routes)
    proof fewest.new_piece_needs_a_trail(graph, was_used, unused.is_used, edge, routes.size - 1)
  }

  proof fewest.needed_trails_are_fewest(graph, unused.is_used, routes.size)
  prove every edge, link in graph.links {
    is_stuck(graph, graph.kind, unused.is_used, link.from) and unused.is_used[edge]
  }

  routes
}

// Walks from each node that has a surplus, until the unused edges are balanced at every node.
fn open_routes(graph: Graph, edit unused: Unused) -> List<Route> {
  proved require is_for(unused, graph), every is_used in unused.is_used { not is_used }
  claim terminates
  claim never panics
  claim covers_used(graph, unused.is_used, result) and is_rest_balanced(graph, unused.is_used)
  claim 2 * result.size == total_imbalance(graph)

  var surplus = surpluses(graph), routes = List<Route>()
  prove every node, each in surplus { each == unused_surplus(graph, unused.is_used, node) } by {
    flow.untouched_node_keeps_surplus(graph, unused.is_used, node)
  }

  prove surplus == range_list(0, graph.node_count).map(node => surplus_of(graph, node))
  for start in 0..graph.node_count {
    invariant covers_used(graph, unused.is_used, routes)
    invariant is_tally(graph, unused.is_used, surplus, start)
    invariant 2 * routes.size + surplus.sum(each => each.abs()) == total_imbalance(graph)

    while surplus[start] > 0 {
      decreases surplus[start]
      invariant 2 * routes.size + surplus.sum(each => each.abs()) == total_imbalance(graph)
      invariant covers_used(graph, unused.is_used, routes)
      invariant is_tally(graph, unused.is_used, surplus, start)

      var moves = List<Move>()
      end = walk(graph, edit unused, start, edit moves)

      // The start has edges to spare, so the walk can't be stuck there.
      proof flow.stuck_node_has_no_surplus(graph, unused.is_used, end)
      prove start != end and leads(graph, graph.kind, start, moves, end)
      spec before = surplus
      subtract_trip(graph, edit surplus, start, end)
      prove before[start].abs() == surplus[start].abs() + 1
        and before[end].abs() == surplus[end].abs() + 1
      prove surplus == before.with_item_at(start, surplus[start]).with_item_at(end, surplus[end])
      routes.push(Route { start, end, moves })
    }
  }

  proof if graph.kind is :directed { flow.no_surplus_means_no_deficit(surplus) }
  routes
}

// Splices into a route all the unused edges that can be reached from it. It backs along the route,
// and at each node walks until it's stuck, which in a balanced graph is at that same node.
fn add_detours(graph: Graph, edit unused: Unused, edit route: Route) {
  proved require is_for(unused, graph), is_rest_balanced(graph, unused.is_used)
  proved require leads(graph, graph.kind, route.start, route.moves, route.end)
  proved require route.end < graph.node_count
  claim terminates
  claim never panics
  claim route.start == old route.start and route.end == old route.end
  claim leads(graph, graph.kind, route.start, route.moves, route.end)
  claim route.moves.size >= old route.moves.size
  claim gains_what_was_used(old route.moves, route.moves, old unused.is_used, unused.is_used)
  claim is_rest_balanced(graph, unused.is_used)
  claim is_stuck(graph, graph.kind, unused.is_used, route.start)
  claim has_no_detour(graph, unused.is_used, route.moves)

  var finished = List<Move>(), node = route.end
  loop {
    decreases unused_count(unused.is_used) + route.moves.size
    invariant leads(graph, graph.kind, route.start, route.moves, node)
    invariant leads(graph, graph.kind, node, finished.reversed(), route.end)
    invariant route.moves.size + finished.size >= old route.moves.size
    invariant gains_what_was_used(
      old route.moves,
      route.moves + finished,
      old unused.is_used,
      unused.is_used,
    )
    invariant is_rest_balanced(graph, unused.is_used)
    invariant every move in finished {
      is_stuck(graph, graph.kind, unused.is_used, head(graph, move))
    }

    _end = walk(graph, edit unused, node, edit route.moves)
    proof flow.stuck_node_has_no_surplus(graph, unused.is_used, _end)
    prove _end == node
    move = route.moves.pop() else break
    finished.push(move)
    node = graph.origin(move)
  }

  finished.reverse()
  prove every at, move in finished {
    tail(graph, move) == if at == 0 { node } else { head(graph, finished[at - 1]) }
  }

  route.moves = finished
}

// Follows unused edges from start, and adds them to moves. Returns the node where it gets stuck.
fn walk(graph: Graph, edit unused: Unused, start: Size, edit moves: List<Move>) -> Size {
  proved require is_for(unused, graph), start < graph.node_count
  claim terminates
  claim never panics
  claim result < graph.node_count
  claim unused_count(unused.is_used) + moves.size
    == unused_count(old unused.is_used) + old moves.size
  claim is_stuck(graph, graph.kind, unused.is_used, result)
  claim extends(graph, old moves, moves, start, result)
  claim gains_what_was_used(old moves, moves, old unused.is_used, unused.is_used)
  claim shifts_surplus(graph, old unused.is_used, unused.is_used, start, result)

  var node = start
  while unused.leave(node) is some(move) {
    decreases unused_count(unused.is_used)

    spec was_used = unused.is_used.with_item_at(move / 2, false)
    prove shifts_surplus(graph, was_used, unused.is_used, node, head(graph, move)) by {
      prove every each in 0..graph.node_count {
        unused_surplus(graph, unused.is_used, each) == reduced(
          graph.kind,
          unused_surplus(graph, was_used, each) - trip(node, head(graph, move), each),
        )
      } by {
        flow.move_shifts_surplus(graph, was_used, move, each)
      }
    }

    moves.push(move)
    node = graph.target(move)
  }

  node
}

// The claims above are written in terms of these definitions, which are never compiled.

spec fn is_for(unused: Unused, graph: Graph) -> Bool {
  unused.graph == graph and unused.kind == graph.kind
}

// Whether `surplus` is right for the unused edges, and no node before `done` has any to spare.
spec fn is_tally(graph: Graph, is_used: [Bool], surplus: [Int], done: Int) -> Bool {
  surplus.size == graph.node_count
    and (graph.kind is :undirected or surplus.sum() == 0)
    and every node, each in surplus {
      each == unused_surplus(graph, is_used, node) and (node >= done or each <= 0)
    }
}

// Whether `after` carries on to end, if `before` led from somewhere to start.
spec fn extends(graph: Graph, before: [Size], after: [Size], start: Int, end: Int) -> Bool {
  after.size >= before.size and every home in 0..graph.node_count {
    if leads(graph, graph.kind, home, before, start) { leads(graph, graph.kind, home, after, end) }
  }
}

// Whether a list of moves gained each newly used edge once, and no edge became unused.
spec fn gains_what_was_used(
  before: [Size],
  after: [Size],
  was_used: [Bool],
  is_used: [Bool],
) -> Bool {
  is_used.size == was_used.size and every edge, was in was_used {
    (is_used[edge] or not was)
      and times(after, edge) - times(before, edge) == Int(is_used[edge]) - Int(was)
  }
}

// Whether the surpluses changed as they do when a trip from start to end is used up.
spec fn shifts_surplus(
  graph: Graph,
  was_used: [Bool],
  is_used: [Bool],
  start: Int,
  end: Int,
) -> Bool {
  every node in 0..graph.node_count {
    unused_surplus(graph, is_used, node)
      == reduced(graph.kind, unused_surplus(graph, was_used, node) - trip(start, end, node))
  }
}
