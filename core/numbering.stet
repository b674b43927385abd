// Gives numbers to nodes that can only be compared.
import ./graph { Link }
import ./order
import ./promises { all_ends }

// `nodes` has each different node once, in order, and a node's number is its index there.
// `mentions` has both ends of each edge in turn, as they were given.
pub data Numbering<Node> { nodes: List<Node>, links: List<Link>, mentions: List<Node> }

// One end of an edge. The ends of edge e have the positions 2 * e and 2 * e + 1.
type End<Node> { node: Node, position: Size }

// Sorts the edges' ends, and gives one number to each run that `is_before` can't tell apart.
pub fn number_nodes<Edge, Node: Copy>(
  edges: [Edge],
  ends: fn(Edge) -> (Node, Node),
  is_before: fn(Node, Node) -> Bool,
) -> Numbering<Node> {
  spec given = all_ends(edges, ends)
  spec is_order = is_strict_weak_order(given, is_before)

  // Whatever the order, the ends are kept as they were given, and each node is one of them.
  claim identical(result.mentions, given)
  claim every node in result.nodes {
    any end in given { identical(end, node) }
  }

  // No node has two numbers, and each end has the number of a node that's the same as it.
  claim result.links.size == edges.size
  claim if is_order {
    is_sorted_numbering(given, is_before, result.nodes, result.links)
  }

  // The numbers compare as the ends do, and each stands for the first end that has it.
  claim if is_order { is_numbering(given, is_before, result.nodes, result.links) }

  var sorted = List<End<Node>>()
  for index, edge in edges {
    invariant sorted.size == 2 * index and every at, end in sorted { end.position == at }
    invariant every at, end in sorted { identical(end.node, given[at]) }

    (from, to) = ends(edge)
    order.refuse_unless_strict(from, is_before)
    sorted.push(End { node: from, position: 2 * index })
    sorted.push(End { node: to, position: 2 * index + 1 })
  }

  spec unsorted = sorted
  mentions = sorted.map(end => end.node)

  // The sort is stable, so of several equal nodes, the one that was mentioned first is kept.
  sorted.sort_with((a, b) => is_before(a.node, b.node))

  // So the ends are in the order of their nodes, and then of their positions.
  prove every end in sorted {
    end.position < given.size and identical(end.node, given[end.position])
  }

  prove if is_order {
    every later, b in sorted {
      every earlier, a in sorted {
        if earlier < later {
          is_before(a.node, b.node) or (not is_before(b.node, a.node) and a.position < b.position)
        }
      }
    }
  }

  // No two ends have the same position, so a number that's been given is never overwritten.
  proof permutation_distinct(sorted, unsorted, end => end.position)

  // For each number, the index in `sorted` of the end that it stands for.
  spec var firsts: [Int] = []
  var nodes = List<Node>(), numbers = List<Size>.filled(sorted.size, 0)
  for _at, end in sorted {
    invariant every node in nodes {
      any done in sorted[.._at] { identical(done.node, node) }
    }

    invariant firsts.size == nodes.size and every number, first in firsts {
      0 <= first < _at
        and identical(nodes[number], sorted[first].node)
        and numbers[sorted[first].position] == number
    }

    invariant every at in 0.._at {
      numbers[sorted[at].position] < firsts.size and firsts[numbers[sorted[at].position]] <= at
    }

    invariant if is_order { is_in_order(nodes, is_before) }
    invariant if is_order {
      every done in sorted[.._at] {
        is_same_as_node(nodes, numbers[done.position], done.node, is_before)
      }
    }

    if nodes.is_empty() or is_before(nodes[nodes.size - 1], end.node) {
      nodes.push(end.node)
      spec firsts = firsts + [_at]
    }

    numbers[end.position] = nodes.size - 1
  }

  links = List.filled_by(edges.size, edge => {
    Link { from: numbers[2 * edge], to: numbers[2 * edge + 1] }
  })

  // Every end has the number of a node that's the same as it, and those nodes are in order.
  prove every position in 0..given.size { number_at(links, position) == numbers[position] }
  prove every position in 0..given.size {
    any end in sorted { end.position == position }
  }

  prove if is_order {
    every position, node in given { is_same_as_node(nodes, numbers[position], node, is_before) }
  }

  proof if is_order { ordered_nodes_compare_alike(given, is_before, nodes, links) }

  // Each number stands for the first end of its run, which has the lowest position.
  prove if is_order {
    every end in sorted {
      sorted[firsts[numbers[end.position]]].position <= end.position
    }
  }

  prove if is_order {
    every end in sorted { is_named_by(given, nodes, links, end.position) }
  }

  Numbering { nodes, links, mentions }
}

// The claims above are written in terms of these definitions, which are never compiled.

// The number that an end has been given, or -1 if there's no such position.
pub spec fn number_at(links: [Link], position: Int) -> Int {
  if not 0 <= position < 2 * links.size { return -1 }
  if position % 2 == 0 { links[position / 2].from } else { links[position / 2].to }
}

pub spec fn is_numbering<Node: Exact>(
  given: [Node],
  is_before: fn(Node, Node) -> Bool,
  nodes: [Node],
  links: [Link],
) -> Bool {
  given.size == 2 * links.size
    and compares_alike(given, is_before, links)
    and every position in 0..given.size { is_named_by(given, nodes, links, position) }
}

pub spec fn compares_alike<Node: Exact>(
  given: [Node],
  is_before: fn(Node, Node) -> Bool,
  links: [Link],
) -> Bool {
  every one, a in given {
    every other, b in given {
      is_before(a, b) == (number_at(links, one) < number_at(links, other))
    }
  }
}

// Whether the node that an end's number stands for is that end, or an earlier one with its number.
pub spec fn is_named_by<Node: Exact>(
  given: [Node],
  nodes: [Node],
  links: [Link],
  position: Int,
) -> Bool {
  number = number_at(links, position)
  0 <= number < nodes.size and any earlier, node in given {
    earlier <= position and number_at(links, earlier) == number and identical(node, nodes[number])
  }
}

// Whether the nodes are ends, in order, and each end has the number of one that's the same as it.
pub spec fn is_sorted_numbering<Node: Exact>(
  given: [Node],
  is_before: fn(Node, Node) -> Bool,
  nodes: [Node],
  links: [Link],
) -> Bool {
  is_in_order(nodes, is_before)
    and (every node in nodes {
      any end in given { identical(end, node) }
    })
    and every position, end in given {
      Size.of(number_at(links, position)) is some(number)
        and is_same_as_node(nodes, number, end, is_before)
    }
}

spec fn is_in_order<Node: Exact>(nodes: [Node], is_before: fn(Node, Node) -> Bool) -> Bool {
  every later in 0..nodes.size {
    every earlier in 0..later { is_before(nodes[earlier], nodes[later]) }
  }
}

// Whether the order can't tell a value from the node that has this number.
pub spec fn is_same_as_node<Node: Exact>(
  nodes: [Node],
  number: Size,
  node: Node,
  is_before: fn(Node, Node) -> Bool,
) -> Bool {
  number < nodes.size and not is_before(nodes[number], node) and not is_before(node, nodes[number])
}

proof fn ordered_nodes_compare_alike<Node: Exact>(
  given: [Node],
  is_before: fn(Node, Node) -> Bool,
  nodes: [Node],
  links: [Link],
) {
  require is_strict_weak_order(given, is_before)
  require is_sorted_numbering(given, is_before, nodes, links)
  claim compares_alike(given, is_before, links)

  prove every one, a in given {
    every other, b in given {
      is_before(a, b) == (number_at(links, one) < number_at(links, other))
    }
  } by {
    x = nodes[number_at(links, one)]
    y = nodes[number_at(links, other)]

    // Each end is the same as the node that its number stands for, so it compares as that does.
    prove is_before(a, b) == is_before(x, y)

    // The nodes are in the order of their numbers.
    prove is_before(x, y) == (number_at(links, one) < number_at(links, other))
  }
}
