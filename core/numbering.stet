// Gives numbers to nodes that can only be compared.
import ./graph { Link }
import ./joints { is_same, refuse_order }
import ./promises { all_ends }

// `nodes` has each different node once, in order, and a node's number is its index there.
// `mentions` has both ends of each edge in turn, as they were given.
pub data Numbering<Node> { nodes: List<Node>, links: List<Link>, mentions: List<Node> }

// One end of an edge. The ends of edge e have the positions 2 * e and 2 * e + 1.
type End<Node> { node: Node, position: Size }

// Numbers the nodes, and panics if the order misplaces an end among them.
pub fn checked_numbering<Edge, Node: Copy>(
  edges: [Edge],
  ends: fn(Edge) -> (Node, Node),
  is_before: fn(Node, Node) -> Bool,
) -> Numbering<Node> {
  spec given = all_ends(edges, ends)
  spec is_order = is_strict_weak_order(given, is_before)
  claim identical(result, number_nodes(edges, ends, is_before))
  claim places_every_end(given, is_before, result.nodes, result.links)

  numbering = number_nodes(edges, ends, is_before)
  prove if is_order {
    places_every_end(given, is_before, numbering.nodes, numbering.links)
  }

  is_sound = numbering.has_ends_in_place(is_before)

  // A valid order is never refused.
  prove if is_order { is_sound }
  if not is_sound { refuse_order() }
  numbering
}

// Sorts the edges' ends, and gives one number to each run that `is_before` can't tell apart.
pub fn number_nodes<Edge, Node: Copy>(
  edges: [Edge],
  ends: fn(Edge) -> (Node, Node),
  is_before: fn(Node, Node) -> Bool,
) -> Numbering<Node> {
  spec given = all_ends(edges, ends)
  spec is_order = is_strict_weak_order(given, is_before)

  // Whatever the order, the ends are kept as they were given, and each node is one of them.
  claim identical(result.mentions, given)
  claim every node in result.nodes {
    any end in given { identical(end, node) }
  }

  // No node has two numbers, and each end has the number of a node that's the same as it.
  claim result.links.size == edges.size
  claim if is_order { is_in_order(result.nodes, is_before) }
  claim if is_order {
    every index, link in result.links {
      stands_for(result.nodes, link.from, given[2 * index], is_before)
        and stands_for(result.nodes, link.to, given[2 * index + 1], is_before)
    }
  }

  // The numbers compare as the ends do, and each stands for the first end that has it.
  claim if is_order { is_numbering(given, is_before, result.nodes, result.links) }

  var sorted = List<End<Node>>()
  for index, edge in edges {
    invariant sorted.size == 2 * index and every at, end in sorted { end.position == at }
    invariant every at, end in sorted { identical(end.node, given[at]) }

    (from, to) = ends(edge)

    // With <= or ==, edges that meet would silently be taken to have different nodes.
    if is_before(from, from) { panic("is_before has to be a strict order, such as <") }
    sorted.push(End { node: from, position: 2 * index })
    sorted.push(End { node: to, position: 2 * index + 1 })
  }

  spec unsorted = sorted
  mentions = sorted.map(end => end.node)

  // The sort is stable, so of several equal nodes, the one that was mentioned first is kept.
  sorted.sort_with((a, b) => is_before(a.node, b.node))

  // So the ends are in the order of their nodes, and then of their positions.
  prove every end in sorted {
    end.position < given.size and identical(end.node, given[end.position])
  }

  prove if is_order {
    every later, b in sorted {
      every earlier, a in sorted {
        if earlier < later {
          is_before(a.node, b.node) or (not is_before(b.node, a.node) and a.position < b.position)
        }
      }
    }
  }

  // No two ends have the same position, so a number that's been given is never overwritten.
  proof permutation_distinct(sorted, unsorted, end => end.position)

  // For each number, the index in `sorted` of the end that it stands for.
  spec var firsts: [Int] = []
  var nodes = List<Node>(), numbers = List<Size>.filled(sorted.size, 0)
  for _at, end in sorted {
    invariant every node in nodes {
      any done in sorted[.._at] { identical(done.node, node) }
    }

    invariant firsts.size == nodes.size and every number, first in firsts {
      0 <= first < _at
        and identical(nodes[number], sorted[first].node)
        and numbers[sorted[first].position] == number
    }

    invariant every at in 0.._at {
      numbers[sorted[at].position] < firsts.size and firsts[numbers[sorted[at].position]] <= at
    }

    invariant if is_order { is_in_order(nodes, is_before) }
    invariant if is_order {
      every done in sorted[.._at] {
        stands_for(nodes, numbers[done.position], done.node, is_before)
      }
    }

    if nodes.is_empty() or is_before(nodes[nodes.size - 1], end.node) {
      nodes.push(end.node)
      spec firsts = firsts + [_at]
    }

    numbers[end.position] = nodes.size - 1
  }

  links = List.filled_by(edges.size, edge => {
    Link { from: numbers[2 * edge], to: numbers[2 * edge + 1] }
  })

  // Every end has the number of a node that's the same as it, and those nodes are in order.
  prove every position in 0..given.size { number_at(links, position) == numbers[position] }
  prove every position in 0..given.size {
    any end in sorted { end.position == position }
  }

  prove if is_order {
    every position, node in given { stands_for(nodes, numbers[position], node, is_before) }
  }

  proof if is_order { ordered_nodes_compare_alike(given, is_before, nodes, links) }

  // Each number stands for the first end of its run, which has the lowest position.
  prove if is_order {
    every end in sorted {
      sorted[firsts[numbers[end.position]]].position <= end.position
    }
  }

  prove if is_order {
    every end in sorted { is_named_by(given, nodes, links, end.position) }
  }

  Numbering { nodes, links, mentions }
}

// A sort takes its order on trust, so a faulty one can merge two nodes or split one. Noticing every
// fault would take quadratic time, so this just compares each end with the three nodes around it.
fn Numbering.has_ends_in_place<Node: Copy>(self, is_before: fn(Node, Node) -> Bool) -> Bool {
  claim if @mentions.size == 2 * @links.size {
    result == places_every_end(@mentions, is_before, @nodes, @links)
  }

  for index, link in @links {
    invariant every position in 0..2 * index {
      position < @mentions.size
        and has_place(@nodes, number_at(@links, position), @mentions[position], is_before)
    }

    if not is_in_place(@nodes, link.from, @mentions[2 * index], is_before) { return false }
    if not is_in_place(@nodes, link.to, @mentions[2 * index + 1], is_before) { return false }
  }

  true
}

fn is_in_place<Node: Copy>(
  nodes: [Node],
  own: Size,
  end: Node,
  is_before: fn(Node, Node) -> Bool,
) -> Bool {
  claim result == has_place(nodes, own, end, is_before)

  is_same(end, nodes[own], is_before)
    and (own == 0 or is_only_before(nodes[own - 1], end, is_before))
    and (own + 1 == nodes.size or is_only_before(end, nodes[own + 1], is_before))
}

fn is_only_before<Node>(a: Node, b: Node, is_before: fn(Node, Node) -> Bool) -> Bool {
  is_before(a, b) and not is_before(b, a)
}

// The number of the one node that's the same as `wanted`. It's none if a faulty order matches
// several nodes, as < does a NaN, or only some of one node's mentions.
pub fn Numbering.number_for<Node: Copy>(
  self,
  wanted: Node,
  is_before: fn(Node, Node) -> Bool,
) -> Size? {
  require @mentions.size == 2 * @links.size

  // Whatever the order, nothing that has this number can be told from `wanted`.
  claim if result is some(found) {
    only_stands_for(@mentions, is_before, @nodes, @links, found, wanted)
  }

  // A valid order finds the number if there is one.
  claim if is_strict_weak_order(@mentions + [wanted], is_before)
      and is_sorted_numbering(@mentions, is_before, @nodes, @links) {
    misses_no_end(@mentions, is_before, @links, result, wanted)
  }

  number = @nodes.partition_point(node => is_before(node, wanted))
  if @nodes.partition_point(node => not is_before(wanted, node)) != number + 1 { return none }

  // A trail could set out along any of the node's edges.
  for index, link in @links {
    invariant every position in 0..2 * index {
      number_at(@links, position) != number
        or promises.is_same(@mentions[position], wanted, is_before)
    }

    if link.from == number and not is_same(@mentions[2 * index], wanted, is_before) { return none }
    if link.to == number and not is_same(@mentions[2 * index + 1], wanted, is_before) {
      return none
    }
  }

  number
}

// The claims above are written in terms of these definitions, which are never compiled.

// The number that an end has been given, or -1 if there's no such position.
pub spec fn number_at(links: [Link], position: Int) -> Int {
  if not 0 <= position < 2 * links.size { return -1 }
  if position % 2 == 0 { links[position / 2].from } else { links[position / 2].to }
}

pub spec fn is_numbering<Node: Exact>(
  given: [Node],
  is_before: fn(Node, Node) -> Bool,
  nodes: [Node],
  links: [Link],
) -> Bool {
  given.size == 2 * links.size
    and compares_alike(given, is_before, links)
    and every position in 0..given.size { is_named_by(given, nodes, links, position) }
}

pub spec fn compares_alike<Node: Exact>(
  given: [Node],
  is_before: fn(Node, Node) -> Bool,
  links: [Link],
) -> Bool {
  every one, a in given {
    every other, b in given {
      is_before(a, b) == (number_at(links, one) < number_at(links, other))
    }
  }
}

// Whether the node that an end's number stands for is that end, or an earlier one with its number.
pub spec fn is_named_by<Node: Exact>(
  given: [Node],
  nodes: [Node],
  links: [Link],
  position: Int,
) -> Bool {
  number = number_at(links, position)
  0 <= number < nodes.size and any earlier, node in given {
    earlier <= position and number_at(links, earlier) == number and identical(node, nodes[number])
  }
}

// Whether each end is the same as its own node, after the node just below and before the node just
// above, and isn't the other way round with either.
pub spec fn places_every_end<Node: Exact>(
  given: [Node],
  is_before: fn(Node, Node) -> Bool,
  nodes: [Node],
  links: [Link],
) -> Bool {
  every position, end in given { has_place(nodes, number_at(links, position), end, is_before) }
}

spec fn has_place<Node: Exact>(
  nodes: [Node],
  own: Int,
  end: Node,
  is_before: fn(Node, Node) -> Bool,
) -> Bool {
  0 <= own < nodes.size and every number, node in nodes {
    if own - 1 <= number <= own + 1 {
      is_before(end, node) == (own < number) and is_before(node, end) == (number < own)
    }
  }
}

// Whether a number's node, and each end that has that number, is the same as `wanted`.
pub spec fn only_stands_for<Node: Copy>(
  given: [Node],
  is_before: fn(Node, Node) -> Bool,
  nodes: [Node],
  links: [Link],
  number: Size,
  wanted: Node,
) -> Bool {
  stands_for(nodes, number, wanted, is_before) and every position, end in given {
    if number_at(links, position) == number { promises.is_same(end, wanted, is_before) }
  }
}

// Whether each end that's the same as `wanted` has this number, so that with none, no end is.
pub spec fn misses_no_end<Node: Copy>(
  given: [Node],
  is_before: fn(Node, Node) -> Bool,
  links: [Link],
  number: Size?,
  wanted: Node,
) -> Bool {
  every position, end in given {
    if promises.is_same(end, wanted, is_before) {
      number is some(found) and found == number_at(links, position)
    }
  }
}

// Whether the nodes are ends, in order, and each end has the number of one that's the same as it.
spec fn is_sorted_numbering<Node: Exact>(
  given: [Node],
  is_before: fn(Node, Node) -> Bool,
  nodes: [Node],
  links: [Link],
) -> Bool {
  is_in_order(nodes, is_before)
    and (every node in nodes {
      any end in given { identical(end, node) }
    })
    and every position, end in given {
      Size.of(number_at(links, position)) is some(number)
        and stands_for(nodes, number, end, is_before)
    }
}

spec fn is_in_order<Node: Exact>(nodes: [Node], is_before: fn(Node, Node) -> Bool) -> Bool {
  every later in 0..nodes.size {
    every earlier in 0..later { is_before(nodes[earlier], nodes[later]) }
  }
}

spec fn stands_for<Node: Exact>(
  nodes: [Node],
  number: Size,
  node: Node,
  is_before: fn(Node, Node) -> Bool,
) -> Bool {
  number < nodes.size and not is_before(nodes[number], node) and not is_before(node, nodes[number])
}

proof fn ordered_nodes_compare_alike<Node: Exact>(
  given: [Node],
  is_before: fn(Node, Node) -> Bool,
  nodes: [Node],
  links: [Link],
) {
  require is_strict_weak_order(given, is_before), is_in_order(nodes, is_before)
  require every node in nodes {
    any each in given { identical(each, node) }
  }

  require every position, node in given {
    Size.of(number_at(links, position)) is some(number)
      and stands_for(nodes, number, node, is_before)
  }

  claim compares_alike(given, is_before, links)

  prove every one, a in given {
    every other, b in given {
      is_before(a, b) == (number_at(links, one) < number_at(links, other))
    }
  } by {
    // Each end is the same as the node that its number stands for, so it compares as that does.
    x = nodes[number_at(links, one)]
    y = nodes[number_at(links, other)]
    prove is_before(a, b) == is_before(x, y)

    // The nodes are in the order of their numbers.
    prove is_before(x, y) == (number_at(links, one) < number_at(links, other))
  }
}
