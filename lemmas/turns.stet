// What stays true as the pen draws a cover's routes one at a time.
import ../core/graph { Graph, Route }
import ../core/restart { is_redrawing }
import ../core/rules {
  is_cover, is_nearest_first, is_no_nearer, is_trail, may_begin, pen_at, place, reach, times,
  total_times,
}
import ../core/sheet { Point, separation }

// Whether each edge is either in one of the trails that were drawn, or in one route that's left.
pub spec fn is_split(graph: Graph, plain: [Route], is_drawn: [Bool], routes: [Route]) -> Bool {
  (every route in routes { is_trail(graph, route) }) and every edge in 0..graph.links.size {
    total_times(routes, edge) + times_left(plain, is_drawn, edge) == 1
  }
}

spec fn times_left(plain: [Route], is_drawn: [Bool], edge: Int) -> Int {
  if plain.size == 0 or is_drawn.size != plain.size { return 0 }
  last = plain.size - 1
  times_left(plain[..last], is_drawn[..last], edge)
    + if is_drawn[last] { 0 } else { times(plain[last].moves, edge) }
}

pub proof fn nothing_is_drawn(graph: Graph, plain: [Route], is_drawn: [Bool]) {
  require is_cover(graph, plain), is_drawn.size == plain.size, every drawn in is_drawn { not drawn }
  claim is_split(graph, plain, is_drawn, [])

  prove every edge in 0..graph.links.size { times_left(plain, is_drawn, edge) == 1 } by {
    all_or_none_is_left(plain, is_drawn, edge)
  }
}

pub proof fn everything_is_drawn(graph: Graph, plain: [Route], is_drawn: [Bool], routes: [Route]) {
  require is_split(graph, plain, is_drawn, routes), is_drawn.size == plain.size
  require every drawn in is_drawn { drawn }
  claim is_cover(graph, routes)
}

proof fn all_or_none_is_left(plain: [Route], is_drawn: [Bool], edge: Int) {
  require is_drawn.size == plain.size
  claim if every drawn in is_drawn { drawn } { times_left(plain, is_drawn, edge) == 0 }
  claim if every drawn in is_drawn { not drawn } {
    times_left(plain, is_drawn, edge) == total_times(plain, edge)
  }

  if plain.size > 0 {
    all_or_none_is_left(plain[..plain.size - 1], is_drawn[..plain.size - 1], edge)
  }
}

pub proof fn drawing_keeps_the_split(
  graph: Graph,
  plain: [Route],
  is_drawn: [Bool],
  routes: [Route],
  index: Int,
  route: Route,
) {
  require is_drawn.size == plain.size, 0 <= index < plain.size, not is_drawn[index]
  require is_split(graph, plain, is_drawn, routes), is_redrawing(graph, plain[index], route)
  claim is_split(graph, plain, is_drawn.with_item_at(index, true), routes + [route])

  prove every edge in 0..graph.links.size {
    total_times(routes + [route], edge)
        + times_left(plain, is_drawn.with_item_at(index, true), edge)
      == 1
  } by {
    one_less_is_left(plain, is_drawn, index, edge)
  }
}

proof fn one_less_is_left(plain: [Route], is_drawn: [Bool], index: Int, edge: Int) {
  require is_drawn.size == plain.size, 0 <= index < plain.size, not is_drawn[index]
  claim times_left(plain, is_drawn.with_item_at(index, true), edge)
    == times_left(plain, is_drawn, edge) - times(plain[index].moves, edge)

  last = plain.size - 1
  if index < last {
    one_less_is_left(plain[..last], is_drawn[..last], index, edge)
  }
}

// Whether no hop so far could have been shorter, even to a route that's left.
pub spec fn is_greedy_so_far(
  graph: Graph,
  points: [Point?],
  home: Point,
  plain: [Route],
  is_drawn: [Bool],
  routes: [Route],
) -> Bool {
  is_drawn.size == plain.size
    and is_nearest_first(graph, points, home, routes)
    and every index, rival in plain {
      is_drawn[index]
        or every turn in 0..routes.size { is_no_nearer(graph, points, home, routes, turn, rival) }
    }
}

// Whether a route can only begin at least this far from the pen.
pub spec fn is_beyond(
  graph: Graph,
  points: [Point?],
  pen: Point,
  squared: Int,
  route: Route,
) -> Bool {
  every node in 0..graph.node_count {
    if may_begin(graph, route, node) { squared <= separation(pen, place(points, node)) }
  }
}

pub proof fn nearest_keeps_it_greedy(
  graph: Graph,
  points: [Point?],
  home: Point,
  plain: [Route],
  is_drawn: [Bool],
  routes: [Route],
  index: Int,
  route: Route,
) {
  spec pen = pen_at(points, home, routes, routes.size)
  spec after = routes + [route]

  require is_greedy_so_far(graph, points, home, plain, is_drawn, routes)
  require 0 <= index < plain.size, not is_drawn[index], is_redrawing(graph, plain[index], route)
  require every other, rival in plain {
    is_drawn[other]
      or is_beyond(graph, points, pen, separation(pen, place(points, route.start)), rival)
  }

  claim is_greedy_so_far(graph, points, home, plain, is_drawn.with_item_at(index, true), after)

  prove every other, rival in plain {
    is_drawn[other]
      or every turn in 0..after.size { is_no_nearer(graph, points, home, after, turn, rival) }
  }
}
