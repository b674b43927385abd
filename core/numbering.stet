// Gives numbers to nodes that can only be compared.
import ./graph { Link }

// `nodes` has each different node once, in order, and a node's number is its index there.
pub data Numbering<Node> { nodes: List<Node>, links: List<Link> }

// One end of an edge. The ends of edge e have the positions 2 * e and 2 * e + 1.
type End<Node> { node: Node, position: Size }

// Sorts the edges' ends, and gives one number to each run that `is_before` can't tell apart.
pub fn number_nodes<Edge, Node: Copy>(
  edges: [Edge],
  ends: fn(Edge) -> (Node, Node),
  is_before: fn(Node, Node) -> Bool,
) -> Numbering<Node> {
  var sorted = List<End<Node>>()
  for index, edge in edges {
    (from, to) = ends(edge)

    // With <= or ==, edges that meet would silently be taken to have different nodes.
    if is_before(from, from) { panic("is_before has to be a strict order, such as <") }
    sorted.push(End { node: from, position: 2 * index })
    sorted.push(End { node: to, position: 2 * index + 1 })
  }

  // The sort is stable, so of several equal nodes, the one that was mentioned first is kept.
  sorted.sort_with((a, b) => is_before(a.node, b.node))
  var nodes = List<Node>(), numbers = List<Size>.filled(sorted.size, 0)
  for end in take sorted {
    if nodes.is_empty() or is_before(nodes[nodes.size - 1], end.node) { nodes.push(end.node) }
    numbers[end.position] = nodes.size - 1
  }

  links = List.filled_by(edges.size, edge => {
    Link { from: numbers[2 * edge], to: numbers[2 * edge + 1] }
  })

  Numbering { nodes, links }
}
