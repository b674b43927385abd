// Gives numbers to nodes that can only be compared.
import ./graph { Link }

// `nodes` has each different node once, in order, and a node's number is its index there.
pub data Numbering<Node> { nodes: List<Node>, links: List<Link> }

// One end of an edge. The ends of edge e have the positions 2 * e and 2 * e + 1.
type End<Node> { node: Node, position: Size }

// Sorts the edges' ends, and gives one number to each run that `is_before` can't tell apart.
pub fn number_nodes<Edge, Node: Copy>(
  edges: [Edge],
  ends: fn(Edge) -> (Node, Node),
  is_before: fn(Node, Node) -> Bool,
) -> Numbering<Node> {
  spec given = all_ends(edges, ends)
  spec is_order = is_strict_weak_order(given, is_before)

  // No node has two numbers, and each end has the number of a node that's the same as it.
  claim result.links.size == edges.size
  claim if is_order { is_in_order(result.nodes, is_before) }
  claim if is_order {
    every index, link in result.links {
      stands_for(result.nodes, link.from, given[2 * index], is_before)
        and stands_for(result.nodes, link.to, given[2 * index + 1], is_before)
    }
  }

  var sorted = List<End<Node>>()
  for index, edge in edges {
    invariant every at, end in sorted { end.position == at and identical(end.node, given[at]) }

    (from, to) = ends(edge)

    // With <= or ==, edges that meet would silently be taken to have different nodes.
    if is_before(from, from) { panic("is_before has to be a strict order, such as <") }
    sorted.push(End { node: from, position: 2 * index })
    sorted.push(End { node: to, position: 2 * index + 1 })
  }

  // The sort is stable, so of several equal nodes, the one that was mentioned first is kept.
  sorted.sort_with((a, b) => is_before(a.node, b.node))

  var nodes = List<Node>(), numbers = List<Size>.filled(sorted.size, 0)
  for _at, end in sorted {
    invariant every node in nodes {
      any done in sorted[.._at] { identical(done.node, node) }
    }

    invariant if is_order {
      every done in sorted[.._at] {
        stands_for(nodes, numbers[done.position], done.node, is_before)
      }
    }

    if nodes.is_empty() or is_before(nodes[nodes.size - 1], end.node) { nodes.push(end.node) }
    numbers[end.position] = nodes.size - 1
  }

  links = List.filled_by(edges.size, edge => {
    Link { from: numbers[2 * edge], to: numbers[2 * edge + 1] }
  })

  Numbering { nodes, links }
}

// The claims above are written in terms of these definitions, which are never compiled.

// The node at each position.
spec fn all_ends<Edge: Exact, Node: Exact>(
  edges: [Edge],
  ends: fn(Edge) -> (Node, Node),
) -> [Node] {
  claim result.size == 2 * edges.size
  claim every index, edge in edges {
    identical(result[2 * index], ends(edge).0) and identical(result[2 * index + 1], ends(edge).1)
  }

  last = edges.last() else return []
  all_ends(edges[..edges.size - 1], ends) + [ends(last).0, ends(last).1]
}

spec fn is_in_order<Node: Exact>(nodes: [Node], is_before: fn(Node, Node) -> Bool) -> Bool {
  every later in 0..nodes.size {
    every earlier in 0..later { is_before(nodes[earlier], nodes[later]) }
  }
}

spec fn stands_for<Node: Exact>(
  nodes: [Node],
  number: Size,
  node: Node,
  is_before: fn(Node, Node) -> Bool,
) -> Bool {
  number < nodes.size and not is_before(nodes[number], node) and not is_before(node, nodes[number])
}
