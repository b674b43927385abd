// Finds the number of a node that the caller names, such as a preferred start.
import ./graph { Link }
import ./numbering { is_sorted_numbering, number_at, is_same_as_node }
import ./order { is_same }
import ./promises

// The number of the one node that's the same as `wanted`. It's none if a faulty order matches
// several nodes, as < does a NaN, or only some of one node's mentions.
pub fn number_for<Node: Copy>(
  nodes: [Node],
  links: [Link],
  mentions: [Node],
  wanted: Node,
  is_before: fn(Node, Node) -> Bool,
) -> Size? {
  require mentions.size == 2 * links.size

  // Whatever the order, nothing that has this number can be told from `wanted`.
  claim if result is some(found) {
    matches_each_mention(mentions, is_before, nodes, links, found, wanted)
  }

  // A valid order finds the number if there is one.
  claim if is_strict_weak_order(mentions + [wanted], is_before)
      and is_sorted_numbering(mentions, is_before, nodes, links) {
    misses_no_end(mentions, is_before, links, result, wanted)
  }

  number = nodes.partition_point(node => is_before(node, wanted))
  if nodes.partition_point(node => not is_before(wanted, node)) != number + 1 { return none }

  // A trail could set out along any of the node's edges.
  for index, link in links {
    invariant every position in 0..2 * index {
      number_at(links, position) != number
        or promises.is_same(mentions[position], wanted, is_before)
    }

    if link.from == number and not is_same(mentions[2 * index], wanted, is_before) { return none }
    if link.to == number and not is_same(mentions[2 * index + 1], wanted, is_before) { return none }
  }

  number
}

// The claims above are written in terms of these definitions, which are never compiled.

// Whether a number's node, and each end that has that number, is the same as `wanted`.
pub spec fn matches_each_mention<Node: Copy>(
  given: [Node],
  is_before: fn(Node, Node) -> Bool,
  nodes: [Node],
  links: [Link],
  number: Size,
  wanted: Node,
) -> Bool {
  is_same_as_node(nodes, number, wanted, is_before) and every position, end in given {
    if number_at(links, position) == number { promises.is_same(end, wanted, is_before) }
  }
}

// Whether each end that's the same as `wanted` has this number, so that with none, no end is.
pub spec fn misses_no_end<Node: Copy>(
  given: [Node],
  is_before: fn(Node, Node) -> Bool,
  links: [Link],
  number: Size?,
  wanted: Node,
) -> Bool {
  every position, end in given {
    if promises.is_same(end, wanted, is_before) {
      number is some(found) and found == number_at(links, position)
    }
  }
}
