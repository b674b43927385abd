// A tour of a numbered graph is a plan for the caller's own nodes and positions.
import ../core/graph { Graph }
import ../core/promises { Input, is_end, is_first_name, is_on_sheet }
import ../core/rules { place }
import ../core/sheet { Point }
import ../core/solution { is_solution }
import ../core/tour { Tour, are_squared_hops }
import ../euler { Cover, Position }
import ./answer { is_numbered_and_named, shows_solution }
import ./names
import ./numbers { number_of }
import ./report { is_in_use }

pub spec fn is_same_place(point: Point, position: Position) -> Bool {
  point.x == position.x and point.y == position.y
}

// Whether each number that has an edge is at the position of the node that it stands for.
pub spec fn shows_points<Node: Copy>(
  position: fn(Node) -> Position,
  nodes: [Node],
  graph: Graph,
  points: [Point?],
) -> Bool {
  every number, node in nodes {
    if is_in_use(graph, number) { is_same_place(place(points, number), position(node)) }
  }
}

// The nodes that are asked for their positions are just the first names.
pub proof fn fits_alike<Edge: Copy, Node: Copy>(
  input: Input<Edge, Node>,
  is_before: fn(Node, Node) -> Bool,
  position: fn(Node) -> Position,
  nodes: [Node],
  graph: Graph,
) {
  require is_numbered_and_named(input, is_before, nodes, graph)
  claim (every number, node in nodes {
    if is_in_use(graph, number) { is_on_sheet(position(node)) }
  })
    == every node in input.ends {
      if is_first_name(input, is_before, node) { is_on_sheet(position(node)) }
    }

  prove every number, node in nodes {
    if is_in_use(graph, number) {
      is_first_name(input, is_before, node) and is_end(input, node)
    }
  } by {
    names.name_is_first(input, is_before, nodes, graph, number)
  }
}

// Whether a number has an edge, and this is the very value that results show for it.
spec fn is_name_of<Node: Copy>(nodes: [Node], graph: Graph, number: Int, node: Node) -> Bool {
  0 <= number < nodes.size and is_in_use(graph, number) and identical(nodes[number], node)
}

proof fn first_name_is_shown<Edge: Copy, Node: Copy>(
  input: Input<Edge, Node>,
  is_before: fn(Node, Node) -> Bool,
  nodes: [Node],
  graph: Graph,
  node: Node,
) {
  require is_numbered_and_named(input, is_before, nodes, graph),
    is_first_name(input, is_before, node)
  claim is_name_of(nodes, graph, number_of(input, graph, node), node)
}

// The pen hops among the caller's positions just as it does among the tour's points.
pub proof fn are_alike<Edge: Copy, Node: Copy>(
  input: Input<Edge, Node>,
  is_before: fn(Node, Node) -> Bool,
  position: fn(Node) -> Position,
  home: Position,
  nodes: [Node],
  graph: Graph,
  points: [Point?],
  pen: Point,
  tour: Tour,
  shown: Cover<Edge, Node>,
) {
  spec routes = tour.solution.routes
  spec trails = shown.trails

  require is_numbered_and_named(input, is_before, nodes, graph), is_solution(graph, tour.solution)
  require shows_solution(input.edges, nodes, tour.solution, shown)
  require shows_points(position, nodes, graph, points), is_same_place(pen, home)
  require rules.is_nearest_first(graph, points, pen, routes)
  require are_squared_hops(points, pen, routes, tour.squared_hops)

  claim promises.is_nearest_first(input, is_before, position, home, trails)
  claim every turn, trail in trails {
    tour.squared_hops[turn] == promises.reach(position, home, trails, turn, trail.start)
  }

  prove every at, route in routes {
    is_name_of(nodes, graph, route.start, trails[at].start)
      and is_name_of(nodes, graph, route.end, trails[at].end)
  }

  prove every turn in 0..trails.size {
    every number, node in nodes {
      if is_in_use(graph, number) {
        promises.reach(position, home, trails, turn, node)
          == rules.reach(points, pen, routes, turn, number)
      }
    }
  }

  prove every later, rival in trails {
    every node in input.ends {
      if is_first_name(input, is_before, node)
          and promises.may_begin(input, is_before, rival, node) {
        every turn in 0..=later {
          promises.reach(position, home, trails, turn, trails[turn].start)
            <= promises.reach(position, home, trails, turn, node)
        }
      }
    }
  } by {
    first_name_is_shown(input, is_before, nodes, graph, node)
    number = Size.of(number_of(input, graph, node))
    answer.route_begins_alike(input, is_before, nodes, graph, routes[later], rival, node, number)
  }
}
