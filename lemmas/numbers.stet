// A graph whose numbers compare as the caller's nodes do has the same paths as the caller's edges.
import ../core/graph { Graph, Kind, Route }
import ../core/numbering { compares_alike, number_at }
import ../core/promises { Input, is_end, is_same, is_step, origin, target }
import ../core/rules { head, is_move, tail }
import ../euler { Step, Trail }

// Whether a graph is the input with a number in place of each end, and those compare as the ends
// do. That's enough to match up paths, but says nothing of how a result names a number.
pub spec fn is_numbered<Edge: Copy, Node: Copy>(
  input: Input<Edge, Node>,
  is_before: fn(Node, Node) -> Bool,
  graph: Graph,
) -> Bool {
  graph.kind == input.kind
    and graph.links.size == input.edges.size
    and compares_alike(input.ends, is_before, graph.links)
}

// The number of one of the caller's ends, or -1 for any other value.
pub spec fn number_of<Edge: Copy, Node: Copy>(
  input: Input<Edge, Node>,
  graph: Graph,
  node: Node,
) -> Int {
  opaque

  claim -1 <= result < graph.node_count

  number_at(graph.links, input.ends.find_where(end => identical(end, node)) else -1)
}

pub spec fn move_of<Edge: Copy>(step: Step<Edge>) -> Int {
  2 * step.index + Int(step.direction is :backward)
}

// Whether some moves travel the same edges as some steps, in the same directions.
pub spec fn are_moves_of<Edge: Copy>(moves: [Size], steps: [Step<Edge>]) -> Bool {
  moves.size == steps.size and every at, step in steps { moves[at] == move_of(step) }
}

pub proof fn end_has_its_number<Edge: Copy, Node: Copy>(
  input: Input<Edge, Node>,
  is_before: fn(Node, Node) -> Bool,
  graph: Graph,
  position: Int,
) {
  require is_numbered(input, is_before, graph), 0 <= position < input.ends.size
  claim number_of(input, graph, input.ends[position]) == tail(graph, position)
}

pub proof fn ends_compare_by_number<Edge: Copy, Node: Copy>(
  input: Input<Edge, Node>,
  is_before: fn(Node, Node) -> Bool,
  graph: Graph,
  a: Node,
  b: Node,
) {
  require is_numbered(input, is_before, graph), is_end(input, a), is_end(input, b)
  claim is_before(a, b) == (number_of(input, graph, a) < number_of(input, graph, b))
  claim is_same(a, b, is_before) == (number_of(input, graph, a) == number_of(input, graph, b))
}

pub proof fn step_matches_move<Edge: Copy, Node: Copy>(
  input: Input<Edge, Node>,
  is_before: fn(Node, Node) -> Bool,
  graph: Graph,
  step: Step<Edge>,
) {
  require is_numbered(input, is_before, graph), step.index < input.edges.size
  claim is_end(input, origin(input, step)) and is_end(input, target(input, step))
  claim number_of(input, graph, origin(input, step)) == tail(graph, move_of(step))
  claim number_of(input, graph, target(input, step)) == head(graph, move_of(step))
}

pub proof fn steps_lead_as_moves_do<Edge: Copy, Node: Copy>(
  input: Input<Edge, Node>,
  is_before: fn(Node, Node) -> Bool,
  graph: Graph,
  kind: Kind,
  start: Node,
  steps: [Step<Edge>],
  moves: [Size],
  end: Node,
) {
  require is_numbered(input, is_before, graph), is_end(input, start), is_end(input, end)
  require are_moves_of(moves, steps), every step in steps { is_step(input, :undirected, step) }
  claim promises.leads(input, is_before, kind, start, steps, end)
    == rules.leads(graph, kind, number_of(input, graph, start), moves, number_of(input, graph, end))

  if steps.size == 0 { return }

  prove every at, step in steps {
    is_step(input, kind, step) == is_move(graph, kind, moves[at])
  }

  prove every at in 1..steps.size {
    is_same(target(input, steps[at - 1]), origin(input, steps[at]), is_before)
      == (head(graph, moves[at - 1]) == tail(graph, moves[at]))
  }

  first = steps[0]
  last = steps[steps.size - 1]
  step_matches_move(input, is_before, graph, first)
  step_matches_move(input, is_before, graph, last)
  ends_compare_by_number(input, is_before, graph, start, origin(input, first))
  ends_compare_by_number(input, is_before, graph, target(input, last), end)
}

pub proof fn trails_count_as_routes_do<Edge: Copy, Node: Copy>(
  trails: [Trail<Edge, Node>],
  routes: [Route],
  index: Int,
) {
  require trails.size == routes.size,
    every at, trail in trails { are_moves_of(routes[at].moves, trail.steps) }
  claim promises.times(trails, index) == rules.total_times(routes, index)

  if trails.size > 0 {
    last = trails.size - 1
    trails_count_as_routes_do(trails[..last], routes[..last], index)
    steps_count_as_moves_do(trails[last].steps, routes[last].moves, index)
  }
}

proof fn steps_count_as_moves_do<Edge: Copy>(steps: [Step<Edge>], moves: [Size], index: Int) {
  require are_moves_of(moves, steps)
  claim steps.count(step => step.index == index) == rules.times(moves, index)

  if steps.size > 0 {
    steps_count_as_moves_do(steps[..steps.size - 1], moves[..steps.size - 1], index)
  }
}

// Any cover of the caller's edges has a match among the covers of the graph.
pub proof fn cover_in_numbers<Edge: Copy, Node: Copy>(
  input: Input<Edge, Node>,
  is_before: fn(Node, Node) -> Bool,
  graph: Graph,
  trails: List<Trail<Edge, Node>>,
) {
  require is_numbered(input, is_before, graph), promises.is_cover(input, is_before, trails)

  // The `any` only covers lists of this size. Without this line the lemma is still proved here, but
  // not in a caller's release, which spends many seconds finding that out. See test/claims.sh.
  require trails.size <= Size.max_items()
  claim any routes: List<Route> { rules.is_cover(graph, routes) and routes.size == trails.size }
  claim if trails.size == 1 and trails[0].is_closed { rules.has_circuit(graph) }

  routes = trails.map(trail => route_of(input, graph, trail))
  prove every at, trail in trails {
    rules.is_trail(graph, routes[at])
      and are_moves_of(routes[at].moves, trail.steps)
      and trail.is_closed == (routes[at].start == routes[at].end)
  } by {
    trail_in_numbers(input, is_before, graph, trail)
  }

  prove every index in 0..graph.links.size { rules.total_times(routes, index) == 1 } by {
    trails_count_as_routes_do(trails, routes, index)
  }
}

spec fn route_of<Edge: Copy, Node: Copy>(
  input: Input<Edge, Node>,
  graph: Graph,
  trail: Trail<Edge, Node>,
) -> Route {
  opaque

  Route {
    start: Size.of(number_of(input, graph, trail.start)) else 0,
    end: Size.of(number_of(input, graph, trail.end)) else 0,
    moves: trail.steps.map(step => Size.of(move_of(step)) else 0),
  }
}

proof fn trail_in_numbers<Edge: Copy, Node: Copy>(
  input: Input<Edge, Node>,
  is_before: fn(Node, Node) -> Bool,
  graph: Graph,
  trail: Trail<Edge, Node>,
) {
  require is_numbered(input, is_before, graph), promises.is_trail(input, is_before, trail)

  spec route = route_of(input, graph, trail)
  claim rules.is_trail(graph, route) and are_moves_of(route.moves, trail.steps)
  claim trail.is_closed == (route.start == route.end)

  steps_lead_as_moves_do(
    input, is_before, graph, input.kind, trail.start, trail.steps, route.moves, trail.end,
  )
}
