// Puts a cover's routes in the order that a pen draws them, and begins each where it's nearest.
import ./graph { Graph, Move, Route, edge_of }
import ./sheet { Point, squared_distance }

// The routes as they're drawn, and the length of the hop before each.
pub data Tour { routes: List<Route>, hops: List<F64> }

// A place where a route may begin, which the plain cover reaches after `offset` of its moves.
data Entrance { point: Point, route: Size, offset: Size }

// `points` has the point of each node that has an edge.
pub fn nearest_first(graph: Graph, plain: [Route], points: [Point?], home: Point) -> Tour {
  entrances = entrances_of(graph, plain, points)
  var is_drawn = List.filled(plain.size, false), pen = home
  var routes = List<Route>(), hops = List<F64>()
  for _ in 0..plain.size {
    entrance = entrances
        .filter(each => not is_drawn[each.route])
        .min_by(each => (squared_distance(pen, each.point), each.route, each.offset))
      else panic("every route has an entrance")
    is_drawn[entrance.route] = true
    route = begun_at(graph, plain[entrance.route], entrance.offset)
    hops.push(F64(squared_distance(pen, entrance.point)).sqrt())
    pen = point_of(points, route.end)
    routes.push(route)
  }

  Tour { routes, hops }
}

fn point_of(points: [Point?], node: Size) -> Point {
  points[node] else panic("a node with an edge has a point")
}

fn entrances_of(graph: Graph, routes: [Route], points: [Point?]) -> List<Entrance> {
  var entrances = List<Entrance>()
  for index, route in routes {
    if route.start == route.end {
      for offset, move in route.moves {
        entrances.push(Entrance {
          point: point_of(points, graph.origin(move)),
          route: index,
          offset,
        })
      }
    } else {
      entrances.push(Entrance { point: point_of(points, route.start), route: index, offset: 0 })
      if graph.kind is :undirected {
        offset = route.moves.size
        entrances.push(Entrance { point: point_of(points, route.end), route: index, offset })
      }
    }
  }

  entrances
}

// A route as it's drawn from one of its entrances.
fn begun_at(graph: Graph, route: Route, offset: Size) -> Route {
  if offset == 0 { return route }
  if route.start == route.end {
    node = graph.origin(route.moves[offset])
    return Route { start: node, end: node, moves: route.moves[offset..] + route.moves[..offset] }
  }

  moves = route.moves.reversed().map(move => opposite(graph, move))
  Route { start: route.end, end: route.start, moves }
}

// The move that travels the same edge the other way. A loop is always travelled forward.
fn opposite(graph: Graph, move: Move) -> Move {
  link = graph.links[edge_of(move)]
  if link.from == link.to { move } else if move % 2 == 0 { move + 1 } else { move - 1 }
}
