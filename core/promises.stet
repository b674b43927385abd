// What the words of SPEC.md mean for the caller's own edges and nodes. The claims in euler.stet
// are written in these terms, which are never compiled and call none of the code.
import ../euler { Cover, Kind, Plan, Position, Step, Trail }

// What all six calls promise, even if the order is faulty.
pub spec fn is_sound<Edge: Copy, Node: Copy>(
  input: Input<Edge, Node>,
  is_before: fn(Node, Node) -> Bool,
  found: Cover<Edge, Node>,
) -> Bool {
  // Every edge is travelled once, in a direction that it allows, and no trail jumps.
  is_cover(input, is_before, found.trails)
    // Nobody is left without both a circuit and a reason, or is given a reason that isn't one.
    and is_silent(found) == (found.is_circuit() or input.edges.size == 0)
}

// What all six calls also promise if the order is valid.
pub spec fn is_best_and_explained<Edge: Copy, Node: Copy>(
  input: Input<Edge, Node>,
  is_before: fn(Node, Node) -> Bool,
  found: Cover<Edge, Node>,
) -> Bool {
  // No cover has fewer trails, and if a single circuit exists, that's the result.
  no_cover_has_fewer(input, is_before, found.trails.size)
    and found.is_circuit() == has_circuit(input, is_before)
    // The report names just the unbalanced nodes, and the lowest of each of several pieces.
    and names_unbalanced(input, is_before, found.unbalanced)
    and names_pieces(input, is_before, found.pieces)
    // Of several values that are the same node, results have the one that the edges mention first.
    and uses_first_names(input, is_before, found)
}

// What a caller gave. The ends of edge e are at 2 * e and 2 * e + 1 in `ends`.
pub spec data Input<Edge: Copy, Node: Copy> { edges: List<Edge>, kind: Kind, ends: List<Node> }
  where ends.size == 2 * edges.size

pub spec fn input_of<Edge: Copy, Node: Copy>(
  edges: [Edge],
  kind: Kind,
  ends: fn(Edge) -> (Node, Node),
) -> Input<Edge, Node> {
  Input { edges, kind, ends: all_ends(edges, ends) }
}

// Both ends of each edge in turn.
pub spec fn all_ends<Edge: Exact, Node: Copy>(
  edges: [Edge],
  ends: fn(Edge) -> (Node, Node),
) -> [Node] {
  claim result.size == 2 * edges.size
  claim every index, edge in edges {
    identical(result[2 * index], ends(edge).0) and identical(result[2 * index + 1], ends(edge).1)
  }

  last = edges.last() else return []
  all_ends(edges[..edges.size - 1], ends) + [ends(last).0, ends(last).1]
}

// The order of numbered nodes.
pub spec fn is_less(a: Int, b: Int) -> Bool { a < b }

pub spec fn is_same<Node: Copy>(a: Node, b: Node, is_before: fn(Node, Node) -> Bool) -> Bool {
  not is_before(a, b) and not is_before(b, a)
}

// Whether a value is one of the ends that the caller gave.
pub spec fn is_end<Edge: Copy, Node: Copy>(input: Input<Edge, Node>, node: Node) -> Bool {
  any end in input.ends { identical(end, node) }
}

// Whether a step has the caller's edge at its index, in a direction that this kind of graph allows.
pub spec fn is_step<Edge: Copy, Node: Copy>(
  input: Input<Edge, Node>,
  kind: Kind,
  step: Step<Edge>,
) -> Bool {
  step.index < input.edges.size
    and identical(step.edge, input.edges[step.index])
    and (kind is :undirected or step.direction is :forward)
}

// The node that a step leaves.
pub spec fn origin<Edge: Copy, Node: Copy>(input: Input<Edge, Node>, step: Step<Edge>) -> Node {
  require step.index < input.edges.size

  input.ends[if step.direction is :forward { 2 * step.index } else { 2 * step.index + 1 }]
}

// The node that a step arrives at.
pub spec fn target<Edge: Copy, Node: Copy>(input: Input<Edge, Node>, step: Step<Edge>) -> Node {
  require step.index < input.edges.size

  input.ends[if step.direction is :forward { 2 * step.index + 1 } else { 2 * step.index }]
}

// Whether some steps lead from start to end, each beginning where the one before it ended.
pub spec fn leads<Edge: Copy, Node: Copy>(
  input: Input<Edge, Node>,
  is_before: fn(Node, Node) -> Bool,
  kind: Kind,
  start: Node,
  steps: [Step<Edge>],
  end: Node,
) -> Bool {
  if steps.size == 0 { return is_same(start, end, is_before) }
  (every step in steps { is_step(input, kind, step) })
    and is_same(start, origin(input, steps[0]), is_before)
    and is_same(target(input, steps[steps.size - 1]), end, is_before)
    and every at in 1..steps.size {
      is_same(target(input, steps[at - 1]), origin(input, steps[at]), is_before)
    }
}

pub spec fn is_trail<Edge: Copy, Node: Copy>(
  input: Input<Edge, Node>,
  is_before: fn(Node, Node) -> Bool,
  trail: Trail<Edge, Node>,
) -> Bool {
  trail.steps.size > 0
    and is_end(input, trail.start)
    and is_end(input, trail.end)
    and leads(input, is_before, input.kind, trail.start, trail.steps, trail.end)
    and trail.is_closed == is_same(trail.start, trail.end, is_before)
}

// How many times the edge at an index is travelled, in either direction.
pub spec fn times<Edge: Copy, Node: Copy>(trails: [Trail<Edge, Node>], index: Int) -> Int {
  trails.sum(trail => trail.steps.count(step => step.index == index))
}

// Whether some trails together travel every edge exactly once, in a direction that it allows.
pub spec fn has_each_edge_once<Edge: Copy, Node: Copy>(
  input: Input<Edge, Node>,
  trails: [Trail<Edge, Node>],
) -> Bool {
  (every trail in trails {
    every step in trail.steps { is_step(input, input.kind, step) }
  }) and every index in 0..input.edges.size { times(trails, index) == 1 }
}

// Whether some trails are all unbroken, and together travel every edge exactly once.
pub spec fn is_cover<Edge: Copy, Node: Copy>(
  input: Input<Edge, Node>,
  is_before: fn(Node, Node) -> Bool,
  trails: [Trail<Edge, Node>],
) -> Bool {
  (every trail in trails { is_trail(input, is_before, trail) })
    and every index in 0..input.edges.size { times(trails, index) == 1 }
}

pub spec fn no_cover_has_fewer<Edge: Copy, Node: Copy>(
  input: Input<Edge, Node>,
  is_before: fn(Node, Node) -> Bool,
  count: Int,
) -> Bool {
  every other: List<Trail<Edge, Node>> {
    if is_cover(input, is_before, other) { other.size >= count }
  }
}

pub spec fn has_circuit<Edge: Copy, Node: Copy>(
  input: Input<Edge, Node>,
  is_before: fn(Node, Node) -> Bool,
) -> Bool {
  any trails: List<Trail<Edge, Node>> {
    is_cover(input, is_before, trails) and trails.size == 1 and trails[0].is_closed
  }
}

pub spec fn is_rising<Node: Copy>(nodes: [Node], is_before: fn(Node, Node) -> Bool) -> Bool {
  every later in 0..nodes.size {
    every earlier in 0..later { is_before(nodes[earlier], nodes[later]) }
  }
}

// Whether a node has odd degree, or unequal incoming and outgoing edges if directed.
pub spec fn is_unbalanced<Edge: Copy, Node: Copy>(
  input: Input<Edge, Node>,
  is_before: fn(Node, Node) -> Bool,
  node: Node,
) -> Bool {
  indexes = range_list(0, input.edges.size)
  outgoing = indexes.count(index => is_same(input.ends[2 * index], node, is_before))
  incoming = indexes.count(index => is_same(input.ends[2 * index + 1], node, is_before))
  if input.kind is :directed { outgoing != incoming } else { (outgoing + incoming) % 2 == 1 }
}

// Whether a list has each unbalanced node once, in order, and nothing else.
pub spec fn names_unbalanced<Edge: Copy, Node: Copy>(
  input: Input<Edge, Node>,
  is_before: fn(Node, Node) -> Bool,
  nodes: [Node],
) -> Bool {
  is_rising(nodes, is_before)
    and (every node in nodes {
      is_end(input, node) and is_unbalanced(input, is_before, node)
    })
    and every end in input.ends {
      if is_unbalanced(input, is_before, end) {
        any node in nodes { is_same(node, end, is_before) }
      }
    }
}

pub spec data Path<Edge: Copy> { steps: List<Step<Edge>> }

// Whether edges lead from one node to another, if their directions are ignored.
pub spec fn is_linked<Edge: Copy, Node: Copy>(
  input: Input<Edge, Node>,
  is_before: fn(Node, Node) -> Bool,
  from: Node,
  to: Node,
) -> Bool {
  opaque

  any path: Path<Edge> { leads(input, is_before, :undirected, from, path.steps, to) }
}

// Whether every edge can be reached from one of these nodes, if directions are ignored.
pub spec fn reaches_every_edge<Edge: Copy, Node: Copy>(
  input: Input<Edge, Node>,
  is_before: fn(Node, Node) -> Bool,
  nodes: [Node],
) -> Bool {
  every index in 0..input.edges.size {
    any node in nodes { is_linked(input, is_before, node, input.ends[2 * index]) }
  }
}

pub spec fn is_connected<Edge: Copy, Node: Copy>(
  input: Input<Edge, Node>,
  is_before: fn(Node, Node) -> Bool,
) -> Bool {
  input.edges.size == 0 or any hub in input.ends { reaches_every_edge(input, is_before, [hub]) }
}

pub spec fn is_lowest_of_piece<Edge: Copy, Node: Copy>(
  input: Input<Edge, Node>,
  is_before: fn(Node, Node) -> Bool,
  node: Node,
) -> Bool {
  is_end(input, node) and every end in input.ends {
    if is_before(end, node) { not is_linked(input, is_before, end, node) }
  }
}

// Whether a list has the lowest node of each piece, in order, or is empty if the edges are
// connected.
pub spec fn names_pieces<Edge: Copy, Node: Copy>(
  input: Input<Edge, Node>,
  is_before: fn(Node, Node) -> Bool,
  nodes: [Node],
) -> Bool {
  if is_connected(input, is_before) { return nodes.size == 0 }
  is_rising(nodes, is_before)
    and (every node in nodes { is_lowest_of_piece(input, is_before, node) })
    and reaches_every_edge(input, is_before, nodes)
}

// Whether a cover gives no reason for a missing circuit.
pub spec fn is_silent<Edge: Copy, Node: Copy>(found: Cover<Edge, Node>) -> Bool {
  found.unbalanced.is_empty() and found.pieces.is_empty()
}

// Whether a value is the first of the caller's ends that are the same node as it.
pub spec fn is_first_name<Edge: Copy, Node: Copy>(
  input: Input<Edge, Node>,
  is_before: fn(Node, Node) -> Bool,
  node: Node,
) -> Bool {
  any position, end in input.ends {
    identical(end, node)
      and every earlier in 0..position { not is_same(input.ends[earlier], node, is_before) }
  }
}

pub spec fn uses_first_names<Edge: Copy, Node: Copy>(
  input: Input<Edge, Node>,
  is_before: fn(Node, Node) -> Bool,
  found: Cover<Edge, Node>,
) -> Bool {
  (every trail in found.trails {
    is_first_name(input, is_before, trail.start) and is_first_name(input, is_before, trail.end)
  })
    and (every node in found.unbalanced { is_first_name(input, is_before, node) })
    and every node in found.pieces { is_first_name(input, is_before, node) }
}

// Next are the words of plans. A node's position is that of its first name.

pub spec fn is_on_sheet(position: Position) -> Bool {
  position.x.abs() <= 1_000_000_000 and position.y.abs() <= 1_000_000_000
}

pub spec fn fits_sheet<Edge: Copy, Node: Copy>(
  input: Input<Edge, Node>,
  is_before: fn(Node, Node) -> Bool,
  position: fn(Node) -> Position,
  home: Position,
) -> Bool {
  is_on_sheet(home) and every node in input.ends {
    if is_first_name(input, is_before, node) { is_on_sheet(position(node)) }
  }
}

// A plan's trails and report, without its hops.
pub spec fn cover_in<Edge: Copy, Node: Copy>(plan: Plan<Edge, Node>) -> Cover<Edge, Node> {
  Cover { trails: plan.trails, unbalanced: plan.unbalanced, pieces: plan.pieces }
}

// Whether a pen may begin drawing a trail at this node.
pub spec fn may_begin<Edge: Copy, Node: Copy>(
  input: Input<Edge, Node>,
  is_before: fn(Node, Node) -> Bool,
  trail: Trail<Edge, Node>,
  node: Node,
) -> Bool {
  if trail.is_closed {
    return any step in trail.steps {
      step.index < input.edges.size and is_same(origin(input, step), node, is_before)
    }
  }

  is_same(trail.start, node, is_before)
    or (input.kind is :undirected and is_same(trail.end, node, is_before))
}

pub spec fn squared_length(from: Position, to: Position) -> Int {
  opaque

  (from.x - to.x) * (from.x - to.x) + (from.y - to.y) * (from.y - to.y)
}

// The square of the distance to a node from where the pen is, after drawing `turn` trails.
pub spec fn reach<Edge: Copy, Node: Copy>(
  position: fn(Node) -> Position,
  home: Position,
  trails: [Trail<Edge, Node>],
  turn: Int,
  node: Node,
) -> Int {
  pen = if 0 < turn <= trails.size { position(trails[turn - 1].end) } else { home }
  squared_length(pen, position(node))
}

// Whether the pen never hops to a trail when that or a later one could begin at a nearer node.
pub spec fn is_nearest_first<Edge: Copy, Node: Copy>(
  input: Input<Edge, Node>,
  is_before: fn(Node, Node) -> Bool,
  position: fn(Node) -> Position,
  home: Position,
  trails: [Trail<Edge, Node>],
) -> Bool {
  every later, rival in trails {
    every node in input.ends {
      if is_first_name(input, is_before, node) and may_begin(input, is_before, rival, node) {
        every turn in 0..=later {
          reach(position, home, trails, turn, trails[turn].start)
            <= reach(position, home, trails, turn, node)
        }
      }
    }
  }
}

// Whether each hop is the distance from the pen to its trail's start, as floats work that out.
pub spec fn measures_hops<Edge: Copy, Node: Copy>(
  position: fn(Node) -> Position,
  home: Position,
  plan: Plan<Edge, Node>,
) -> Bool {
  plan.hops.size == plan.trails.size and every turn, trail in plan.trails {
    identical(plan.hops[turn], F64(reach(position, home, plan.trails, turn, trail.start)).sqrt())
  }
}

// The rest are the words of a preferred start.

// Whether there's a first trail, and both its `start` and its first step are at this node.
pub spec fn begins_at<Edge: Copy, Node: Copy>(
  input: Input<Edge, Node>,
  is_before: fn(Node, Node) -> Bool,
  trails: [Trail<Edge, Node>],
  node: Node,
) -> Bool {
  trails.size > 0
    and is_same(trails[0].start, node, is_before)
    and trails[0].steps.size > 0
    and trails[0].steps[0].index < input.edges.size
    and is_same(origin(input, trails[0].steps[0]), node, is_before)
}

pub spec fn none_may_begin<Edge: Copy, Node: Copy>(
  input: Input<Edge, Node>,
  is_before: fn(Node, Node) -> Bool,
  trails: [Trail<Edge, Node>],
  node: Node,
) -> Bool {
  every trail in trails { not may_begin(input, is_before, trail, node) }
}
