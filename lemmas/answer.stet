// What's true of a numbered graph's solution is true of it in the caller's own edges and nodes.
import ../core/graph { Graph, Route }
import ../core/lookup { misses_no_end }
import ../core/numbering { is_named_by }
import ../core/order
import ../core/promises { Input, is_end }
import ../core/rules { tail }
import ../core/solution { Solution, is_solution }
import ../euler { Cover, Trail }
import ./names
import ./numbers { is_numbered, number_of }
import ./report

// Whether the input is numbered, and `nodes` also names each number by the first end that has it.
pub spec fn is_numbered_and_named<Edge: Copy, Node: Copy>(
  input: Input<Edge, Node>,
  is_before: fn(Node, Node) -> Bool,
  nodes: [Node],
  graph: Graph,
) -> Bool {
  is_numbered(input, is_before, graph) and every position in 0..input.ends.size {
    is_named_by(input.ends, nodes, graph.links, position)
  }
}

// Whether a cover is a solution with each number replaced by the edge or node that it stands for.
pub spec fn shows_solution<Edge: Copy, Node: Copy>(
  edges: [Edge],
  nodes: [Node],
  solution: Solution,
  shown: Cover<Edge, Node>,
) -> Bool {
  shown.trails.size == solution.routes.size
    and (every at, route in solution.routes { shows_route(edges, nodes, route, shown.trails[at]) })
    and shows_nodes(nodes, solution.unbalanced, shown.unbalanced)
    and shows_nodes(nodes, solution.pieces, shown.pieces)
}

pub spec fn shows_route<Edge: Copy, Node: Copy>(
  edges: [Edge],
  nodes: [Node],
  route: Route,
  trail: Trail<Edge, Node>,
) -> Bool {
  has_item_at(nodes, route.start, trail.start)
    and has_item_at(nodes, route.end, trail.end)
    and trail.is_closed == (route.start == route.end)
    and trail.steps.size == route.moves.size
    and every at, step in trail.steps {
      route.moves[at] == 2 * step.index + Int(step.direction is :backward)
        and has_item_at(edges, step.index, step.edge)
    }
}

pub spec fn shows_nodes<Node: Copy>(nodes: [Node], numbers: [Size], shown: [Node]) -> Bool {
  shown.size == numbers.size
    and every at, number in numbers { has_item_at(nodes, number, shown[at]) }
}

spec fn has_item_at<Item: Exact>(items: [Item], index: Int, item: Item) -> Bool {
  0 <= index < items.size and identical(items[index], item)
}

// Any solution, whether plain, begun at a preferred start or planned, keeps a cover's promises.
pub proof fn keeps_promises<Edge: Copy, Node: Copy>(
  input: Input<Edge, Node>,
  is_before: fn(Node, Node) -> Bool,
  nodes: [Node],
  graph: Graph,
  solution: Solution,
  shown: Cover<Edge, Node>,
) {
  require is_numbered_and_named(input, is_before, nodes, graph), is_solution(graph, solution)
  require shows_solution(input.edges, nodes, solution, shown)
  claim promises.is_sound(input, is_before, shown)
  claim promises.is_best_and_explained(input, is_before, shown)

  is_a_cover(input, is_before, nodes, graph, solution, shown)
  has_the_fewest_trails(input, is_before, nodes, graph, solution, shown)
  report.names_unbalanced(input, is_before, nodes, graph, solution, shown)
  report.names_pieces(input, is_before, nodes, graph, solution, shown)
  names.are_first(input, is_before, nodes, graph, solution, shown)
}

// The same if the order is valid. If it isn't, only the check for jumps is left to make it sound.
pub proof fn keeps_promises_if_valid<Edge: Copy, Node: Copy>(
  input: Input<Edge, Node>,
  is_before: fn(Node, Node) -> Bool,
  nodes: [Node],
  graph: Graph,
  solution: Solution,
  shown: Cover<Edge, Node>,
) {
  spec is_valid = is_numbered_and_named(input, is_before, nodes, graph)

  require graph.kind == input.kind, graph.links.size == input.edges.size
  require is_solution(graph, solution), shows_solution(input.edges, nodes, solution, shown)
  require every node in nodes { is_end(input, node) }

  claim promises.has_each_edge_once(input, shown.trails)
  claim every trail in shown.trails { order.is_made_of(input, trail) }
  claim if is_valid { promises.is_sound(input, is_before, shown) }
  claim if is_valid { promises.is_best_and_explained(input, is_before, shown) }

  keeps_each_edge(input, nodes, graph, solution, shown)
  if is_valid {
    keeps_promises(input, is_before, nodes, graph, solution, shown)
  }
}

proof fn keeps_each_edge<Edge: Copy, Node: Copy>(
  input: Input<Edge, Node>,
  nodes: [Node],
  graph: Graph,
  solution: Solution,
  shown: Cover<Edge, Node>,
) {
  require graph.kind == input.kind,
    graph.links.size == input.edges.size,
    is_solution(graph, solution),
    shows_solution(input.edges, nodes, solution, shown)
  claim promises.has_each_edge_once(input, shown.trails)

  routes = solution.routes
  prove every index in 0..input.edges.size { promises.times(shown.trails, index) == 1 } by {
    numbers.trails_count_as_routes_do(shown.trails, routes, index)
  }
}

proof fn is_a_cover<Edge: Copy, Node: Copy>(
  input: Input<Edge, Node>,
  is_before: fn(Node, Node) -> Bool,
  nodes: [Node],
  graph: Graph,
  solution: Solution,
  shown: Cover<Edge, Node>,
) {
  require is_numbered_and_named(input, is_before, nodes, graph),
    is_solution(graph, solution),
    shows_solution(input.edges, nodes, solution, shown)
  claim promises.is_cover(input, is_before, shown.trails)

  routes = solution.routes
  prove every at, trail in shown.trails { promises.is_trail(input, is_before, trail) } by {
    shown_route_is_a_trail(input, is_before, nodes, graph, routes[at], trail)
  }

  keeps_each_edge(input, nodes, graph, solution, shown)
}

proof fn has_the_fewest_trails<Edge: Copy, Node: Copy>(
  input: Input<Edge, Node>,
  is_before: fn(Node, Node) -> Bool,
  nodes: [Node],
  graph: Graph,
  solution: Solution,
  shown: Cover<Edge, Node>,
) {
  require is_numbered_and_named(input, is_before, nodes, graph),
    is_solution(graph, solution),
    shows_solution(input.edges, nodes, solution, shown)
  claim promises.no_cover_has_fewer(input, is_before, shown.trails.size)
  claim shown.is_circuit() == promises.has_circuit(input, is_before)

  is_a_cover(input, is_before, nodes, graph, solution, shown)

  // Any rival is a cover of the numbered graph too, where it can't do better.
  prove every other: List<Trail<Edge, Node>> {
    if promises.is_cover(input, is_before, other) {
      other.size >= shown.trails.size
        and (shown.is_circuit() or other.size != 1 or not other[0].is_closed)
    }
  } by {
    numbers.cover_in_numbers(input, is_before, graph, other)
  }
}

// The node that's shown for an end's number is an end, and has that number.
pub proof fn shown_node_has_its_number<Edge: Copy, Node: Copy>(
  input: Input<Edge, Node>,
  is_before: fn(Node, Node) -> Bool,
  nodes: [Node],
  graph: Graph,
  position: Int,
) {
  require is_numbered_and_named(input, is_before, nodes, graph), 0 <= position < input.ends.size

  spec number = tail(graph, position)
  claim 0 <= number < nodes.size
    and is_end(input, nodes[number])
    and number_of(input, graph, nodes[number]) == number
}

// A trail's start and end are ends that the caller gave, and have the numbers of its route's.
proof fn tips_have_their_numbers<Edge: Copy, Node: Copy>(
  input: Input<Edge, Node>,
  is_before: fn(Node, Node) -> Bool,
  nodes: [Node],
  graph: Graph,
  route: Route,
  trail: Trail<Edge, Node>,
) {
  require is_numbered_and_named(input, is_before, nodes, graph), rules.is_trail(graph, route)
  require shows_route(input.edges, nodes, route, trail)
  claim is_end(input, trail.start) and number_of(input, graph, trail.start) == route.start
  claim is_end(input, trail.end) and number_of(input, graph, trail.end) == route.end

  // A move's number is the position of the end that it leaves, and it arrives at its edge's other.
  last = route.moves[route.moves.size - 1]
  arrival = if last % 2 == 0 { last + 1 } else { last - 1 }
  shown_node_has_its_number(input, is_before, nodes, graph, route.moves[0])
  shown_node_has_its_number(input, is_before, nodes, graph, arrival)
}

// If a trail may begin at a node, its route may begin at that node's number. The node needn't be
// one of the caller's ends, so long as each end that's the same as it has this number.
pub proof fn route_begins_alike<Edge: Copy, Node: Copy>(
  input: Input<Edge, Node>,
  is_before: fn(Node, Node) -> Bool,
  nodes: [Node],
  graph: Graph,
  route: Route,
  trail: Trail<Edge, Node>,
  node: Node,
  number: Size?,
) {
  require is_numbered_and_named(input, is_before, nodes, graph), rules.is_trail(graph, route)
  require shows_route(input.edges, nodes, route, trail)
  require misses_no_end(input.ends, is_before, graph.links, number, node)
  require promises.may_begin(input, is_before, trail, node)
  claim number is some(found) and rules.may_begin(graph, route, found)

  tips_have_their_numbers(input, is_before, nodes, graph, route, trail)
}

proof fn shown_route_is_a_trail<Edge: Copy, Node: Copy>(
  input: Input<Edge, Node>,
  is_before: fn(Node, Node) -> Bool,
  nodes: [Node],
  graph: Graph,
  route: Route,
  trail: Trail<Edge, Node>,
) {
  require is_numbered_and_named(input, is_before, nodes, graph),
    rules.is_trail(graph, route),
    shows_route(input.edges, nodes, route, trail)
  claim promises.is_trail(input, is_before, trail)

  tips_have_their_numbers(input, is_before, nodes, graph, route, trail)
  numbers.steps_lead_as_moves_do(
    input, is_before, graph, input.kind, trail.start, trail.steps, route.moves, trail.end,
  )
}
