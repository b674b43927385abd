// Hierholzer's algorithm, extended to graphs that need more than one trail.
import ./balance { subtract_trip, surpluses }
import ./graph { Graph, Move }
import ./unused { Unused }

// A trail through a numbered graph.
pub data Route { start: Size, end: Size, moves: List<Move> }

// Covers a graph with the fewest routes. The open ones come first, and then the closed ones.
pub fn fewest_routes(graph: Graph) -> List<Route> {
  var unused = Unused.new(graph, graph.kind)

  // Every open route has to be laid down before any is extended, since a detour is only sure to
  // come back once all the nodes are balanced.
  var routes = open_routes(graph, edit unused)
  for edit route in routes { add_detours(graph, edit unused, edit route) }

  // Any edge that's left is in a piece with no unbalanced node, which one circuit covers.
  for node in 0..graph.node_count {
    var route = Route { start: node, end: node, moves: [] }
    add_detours(graph, edit unused, edit route)
    if not route.moves.is_empty() { routes.push(route) }
  }

  routes
}

// Walks from each node that has a surplus, until the unused edges are balanced at every node.
fn open_routes(graph: Graph, edit unused: Unused) -> List<Route> {
  var surplus = surpluses(graph), routes = List<Route>()
  for start in 0..graph.node_count {
    while surplus[start] > 0 {
      var moves = List<Move>()
      end = walk(graph, edit unused, start, edit moves)
      subtract_trip(graph, edit surplus, start, end)
      routes.push(Route { start, end, moves })
    }
  }

  routes
}

// Splices into a route all the unused edges that can be reached from it. It backs along the route,
// and at each node walks until it's stuck, which in a balanced graph is at that same node.
fn add_detours(graph: Graph, edit unused: Unused, edit route: Route) {
  var finished = List<Move>(), node = route.end
  loop {
    _ = walk(graph, edit unused, node, edit route.moves)
    move = route.moves.pop() else break
    finished.push(move)
    node = graph.origin(move)
  }

  finished.reverse()
  route.moves = finished
}

// Follows unused edges from start, and adds them to moves. Returns the node where it gets stuck.
fn walk(graph: Graph, edit unused: Unused, start: Size, edit moves: List<Move>) -> Size {
  var node = start
  while unused.leave(node) is some(move) {
    moves.push(move)
    node = graph.target(move)
  }

  node
}
