// Puts a cover's routes in the order that a pen draws them, and begins each where it's nearest.
import ../lemmas/turns { is_greedy_so_far, is_split }
import ./entrances { Entrance, Hop, is_floor }
import ./graph { Graph, Route }
import ./restart { begun_at, is_offset, node_at }
import ./rules {
  is_circuit, is_cover, is_nearest_first, is_placed, is_trail, may_begin, pen_at, place, reach,
}
import ./sheet { Point }
import ./solution { Solution, is_solution, solve }
import ./tree { Tree }

// A solution with its routes as they're drawn, and the square of the length of the hop before each.
pub data Tour { solution: Solution, squared_hops: List<Int> }

// `points` has the point of each node that has an edge. That's a plain `require`, since a `proved`
// one on a `pub` function makes each caller's release prove the package's claims again.
pub fn nearest_first(graph: Graph, points: [Point?], home: Point) -> Tour {
  require has_points(graph, points)
  claim terminates
  claim never panics except ["deep recursion"]

  // It's as good a cover as the plain one, and the pen never passes a nearer place.
  claim is_solution(graph, result.solution)
  claim is_nearest_first(graph, points, home, result.solution.routes)
  claim are_squared_hops(points, home, result.solution.routes, result.squared_hops)

  Solution { routes: plain, unbalanced, pieces } = solve(graph)
  var all = List<Entrance>()
  for index, route in plain {
    invariant are_entrances(graph, plain, points, all)

    add_entrances(graph, points, index, route, edit all)
  }

  spec listed = all
  var tree = Tree.of(edit all), is_drawn = List.filled(plain.size, false), pen = home
  var routes = List<Route>(), squared_hops = List<Int>()
  proof turns.nothing_is_drawn(graph, plain, is_drawn)
  for _turn in 0..plain.size {
    invariant routes.size == _turn and is_drawn.size == plain.size
    invariant is_drawn.count(drawn => not drawn) == plain.size - _turn
    invariant every entrance in tree.items() { listed.has(entrance) }
    invariant every entrance in listed { is_drawn[entrance.route] or tree.items().has(entrance) }
    invariant pen == pen_at(points, home, routes, _turn)
    invariant are_squared_hops(points, home, routes, squared_hops)
    invariant if plain.size == 1 and _turn == 1 { is_circuit(routes) == is_circuit(plain) }

    // No edge is lost.
    invariant is_split(graph, plain, is_drawn, routes)

    // Nothing that's left would have been a shorter hop at an earlier turn.
    invariant is_greedy_so_far(graph, points, home, plain, is_drawn, routes)

    var best: Hop? = none
    _ = tree.search(pen, is_drawn, edit best)
    proof least_hop_is_nearest(graph, plain, points, listed, is_drawn, pen, best)
    hop = best else panic("every route has an entrance")
    route = begun_at(graph, plain[hop.route], hop.offset)
    proof turns.drawing_keeps_the_split(graph, plain, is_drawn, routes, hop.route, route)
    proof turns.nearest_keeps_it_greedy(
      graph, points, home, plain, is_drawn, routes, hop.route, route,
    )
    is_drawn[hop.route] = true
    squared_hops.push(hop.squared_length)
    pen = point_of(points, route.end)
    routes.push(route)
  }

  proof turns.everything_is_drawn(graph, plain, is_drawn, routes)
  Tour { solution: Solution { routes, unbalanced, pieces }, squared_hops }
}

// Adds each place where the route with this index may begin.
fn add_entrances(
  graph: Graph,
  points: [Point?],
  index: Size,
  route: Route,
  edit all: List<Entrance>,
) {
  proved require is_trail(graph, route), is_placed(graph, points)
  claim never panics
  claim every entrance in old all { all.has(entrance) }
  claim every entrance in all {
    (old all).has(entrance)
      or (entrance.route == index and is_entrance(graph, points, route, entrance))
  }

  claim has_entrances(graph, points, all, index, route)

  if route.start == route.end {
    spec before = all
    for offset, move in route.moves {
      invariant every done in 0..offset {
        all[before.size + done].route == index
          and all[before.size + done].offset == done
          and all[before.size + done].point == place(points, rules.tail(graph, route.moves[done]))
      }

      all.push(Entrance { point: point_of(points, graph.origin(move)), route: index, offset })
    }
  } else {
    all.push(Entrance { point: point_of(points, route.start), route: index, offset: 0 })
    if graph.kind is :undirected {
      offset = route.moves.size
      all.push(Entrance { point: point_of(points, route.end), route: index, offset })
    }
  }
}

fn has_points(graph: Graph, points: [Point?]) -> Bool {
  claim result == is_placed(graph, points)

  points.size == graph.node_count
    and graph.links.all(link => points[link.from] is not none and points[link.to] is not none)
}

fn point_of(points: [Point?], node: Size) -> Point {
  points[node] else panic("a node with an edge has a point")
}

// The claims above are written in terms of these definitions, which are never compiled.

pub spec fn are_squared_hops(points: [Point?], home: Point, routes: [Route], hops: [Int]) -> Bool {
  hops.size == routes.size
    and every turn, route in routes { hops[turn] == reach(points, home, routes, turn, route.start) }
}

spec fn is_entrance(graph: Graph, points: [Point?], route: Route, entrance: Entrance) -> Bool {
  is_offset(graph, route, entrance.offset)
    and entrance.point == place(points, node_at(graph, route, entrance.offset))
}

spec fn are_entrances(graph: Graph, plain: [Route], points: [Point?], all: [Entrance]) -> Bool {
  every entrance in all {
    entrance.route < plain.size and is_entrance(graph, points, plain[entrance.route], entrance)
  }
}

// Whether there's an entrance at each node where the route with this index may begin.
spec fn has_entrances(
  graph: Graph,
  points: [Point?],
  all: [Entrance],
  index: Int,
  route: Route,
) -> Bool {
  every node in 0..graph.node_count {
    if may_begin(graph, route, node) {
      any entrance in all {
        entrance.route == index and entrance.point == place(points, node)
      }
    }
  }
}

// The least hop to an entrance is to the nearest node where a route that isn't drawn may begin.
proof fn least_hop_is_nearest(
  graph: Graph,
  plain: [Route],
  points: [Point?],
  all: [Entrance],
  is_drawn: [Bool],
  pen: Point,
  best: Hop?,
) {
  require is_cover(graph, plain), is_drawn.size == plain.size, is_drawn.has(false)
  require are_entrances(graph, plain, points, all)
  require every index, route in plain { has_entrances(graph, points, all, index, route) }
  require every entrance in all { is_drawn[entrance.route] or is_floor(best, entrance, pen) }
  claim best is not none
  claim if best is some(hop) {
    every index, route in plain {
      is_drawn[index] or turns.is_beyond(graph, points, pen, hop.squared_length, route)
    }
  }

  if is_drawn.find_where(drawn => not drawn) is some(index) {
    prove may_begin(graph, plain[index], plain[index].start)
  }
}
