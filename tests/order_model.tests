// Slow, plain answers to whether an order is faulty. They use the package's numbering, but none of
// its checks.
import ../core/numbering { Numbering, number_nodes }

// Whether `is_before` is a strict weak order on these nodes, by trying every three of them.
pub fn is_valid<Node>(nodes: [Node], is_before: fn(Node, Node) -> Bool) -> Bool {
  nodes.all(a => nodes.all(b => {
    not is_before(a, b)
      or (not is_before(b, a)
        and nodes.all(between => is_before(a, between) or is_before(between, b)))
  }))
}

pub fn is_same<Node>(a: Node, b: Node, is_before: fn(Node, Node) -> Bool) -> Bool {
  not is_before(a, b) and not is_before(b, a)
}

// Whether the order compares an end with its own node or a neighbor otherwise than their numbers
// do.
pub fn misplaces_an_end<Node: Copy>(
  edges: [(Node, Node)],
  is_before: fn(Node, Node) -> Bool,
) -> Bool {
  Numbering { nodes, links, .. } = number_nodes(edges, edge => edge, is_before)
  for index, edge in edges {
    for (end, own) in [(edge.0, links[index].from), (edge.1, links[index].to)] {
      for number in max(own - 1, 0)..min(own + 2, nodes.size) {
        said = (is_before(end, nodes[number]), is_before(nodes[number], end))
        if said != (own < number, number < own) { return true }
      }
    }
  }

  false
}
