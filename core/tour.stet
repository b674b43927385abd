// Puts a cover's routes in the order that a pen draws them, and begins each where it's nearest.
import ./entrances { Entrance, Hop, Tree }
import ./graph { Graph, Move, Route, edge_of }
import ./sheet { Point }

// The routes as they're drawn, and the length of the hop before each.
pub data Tour { routes: List<Route>, hops: List<F64> }

// `points` has the point of each node that has an edge.
pub fn nearest_first(graph: Graph, plain: [Route], points: [Point?], home: Point) -> Tour {
  var all = entrances_of(graph, plain, points)
  var tree = Tree.of(edit all), is_drawn = List.filled(plain.size, false), pen = home
  var routes = List<Route>(), hops = List<F64>()
  for _ in 0..plain.size {
    var best: Hop? = none
    tree.search(pen, is_drawn, edit best)
    hop = best else panic("every route has an entrance")
    is_drawn[hop.route] = true
    route = begun_at(graph, plain[hop.route], hop.offset)
    hops.push(F64(hop.squared_length).sqrt())
    pen = point_of(points, route.end)
    routes.push(route)
  }

  Tour { routes, hops }
}

fn point_of(points: [Point?], node: Size) -> Point {
  points[node] else panic("a node with an edge has a point")
}

fn entrances_of(graph: Graph, routes: [Route], points: [Point?]) -> List<Entrance> {
  var all = List<Entrance>()
  for index, route in routes {
    if route.start == route.end {
      for offset, move in route.moves {
        all.push(Entrance { point: point_of(points, graph.origin(move)), route: index, offset })
      }
    } else {
      all.push(Entrance { point: point_of(points, route.start), route: index, offset: 0 })
      if graph.kind is :undirected {
        offset = route.moves.size
        all.push(Entrance { point: point_of(points, route.end), route: index, offset })
      }
    }
  }

  all
}

// A route as it's drawn from one of its entrances.
fn begun_at(graph: Graph, route: Route, offset: Size) -> Route {
  if offset == 0 { return route }
  if route.start == route.end {
    node = graph.origin(route.moves[offset])
    return Route { start: node, end: node, moves: route.moves[offset..] + route.moves[..offset] }
  }

  moves = route.moves.reversed().map(move => opposite(graph, move))
  Route { start: route.end, end: route.start, moves }
}

// The move that travels the same edge the other way. A loop is always travelled forward.
fn opposite(graph: Graph, move: Move) -> Move {
  link = graph.links[edge_of(move)]
  if link.from == link.to { move } else if move % 2 == 0 { move + 1 } else { move - 1 }
}
