// Checks a caller's order. A sort takes its order on trust, so a faulty one, such as < on floats
// that include a NaN, can merge two nodes or split one. Noticing every fault would take quadratic
// time, so `cover`, `cover_from` and `plan` make these three checks, which take linear time:
//
// 1. As each edge is read, `refuse_unless_strict` compares its first end with itself.
// 2. After the sort, `checked_numbering` compares each end with its own node and both neighbors.
// 3. When the trails are finished, `refuse_jumps` compares the ends that meet along each.
import ../euler { Step, Trail }
import ./graph { Link }
import ./numbering { Numbering, number_at, number_nodes }
import ./promises { Input, all_ends, is_end, is_step }

// The claims in euler.stet say that a valid order never comes to this.
pub fn refuse_order() -> never {
  panic("is_before isn't a valid order on these nodes, as when a float is NaN")
}

pub fn is_same<Node>(a: Node, b: Node, is_before: fn(Node, Node) -> Bool) -> Bool {
  not is_before(a, b) and not is_before(b, a)
}

// The first check. With <= or ==, edges that meet would silently be taken to have different nodes.
pub fn refuse_unless_strict<Node>(end: Node, is_before: fn(Node, Node) -> Bool) {
  if is_before(end, end) { panic("is_before has to be a strict order, such as <") }
}

// The second check. Numbers the nodes, and panics if the order misplaces an end among them.
pub fn checked_numbering<Edge, Node: Copy>(
  edges: [Edge],
  ends: fn(Edge) -> (Node, Node),
  is_before: fn(Node, Node) -> Bool,
) -> Numbering<Node> {
  spec given = all_ends(edges, ends)
  spec is_order = is_strict_weak_order(given, is_before)
  claim identical(result, number_nodes(edges, ends, is_before))
  claim places_every_end(given, is_before, result.nodes, result.links)

  numbering = number_nodes(edges, ends, is_before)
  prove if is_order {
    places_every_end(given, is_before, numbering.nodes, numbering.links)
  }

  are_in_place = has_ends_in_place(numbering.nodes, numbering.links, numbering.mentions, is_before)

  // A valid order is never refused.
  prove if is_order { are_in_place }
  if not are_in_place { refuse_order() }
  numbering
}

fn has_ends_in_place<Node: Copy>(
  nodes: [Node],
  links: [Link],
  mentions: [Node],
  is_before: fn(Node, Node) -> Bool,
) -> Bool {
  claim if mentions.size == 2 * links.size {
    result == places_every_end(mentions, is_before, nodes, links)
  }

  for index, link in links {
    invariant every position in 0..2 * index {
      position < mentions.size
        and has_place(nodes, number_at(links, position), mentions[position], is_before)
    }

    if not is_in_place(nodes, link.from, mentions[2 * index], is_before) { return false }
    if not is_in_place(nodes, link.to, mentions[2 * index + 1], is_before) { return false }
  }

  true
}

fn is_in_place<Node: Copy>(
  nodes: [Node],
  own: Size,
  end: Node,
  is_before: fn(Node, Node) -> Bool,
) -> Bool {
  claim result == has_place(nodes, own, end, is_before)

  is_same(end, nodes[own], is_before)
    and (own == 0 or is_only_before(nodes[own - 1], end, is_before))
    and (own + 1 == nodes.size or is_only_before(end, nodes[own + 1], is_before))
}

fn is_only_before<Node>(a: Node, b: Node, is_before: fn(Node, Node) -> Bool) -> Bool {
  is_before(a, b) and not is_before(b, a)
}

// The third check. The ends of edge e are at 2 * e and 2 * e + 1 in `ends`.
pub fn refuse_jumps<Edge: Copy, Node: Copy>(
  trails: [Trail<Edge, Node>],
  ends: [Node],
  is_before: fn(Node, Node) -> Bool,
) {
  claim every input: Input<Edge, Node> {
    if identical(input.ends, ends) and every trail in trails { is_made_of(input, trail) } {
      every trail in trails { promises.is_trail(input, is_before, trail) }
    }
  }

  if not trails.all(trail => is_unbroken(trail, ends, is_before)) { refuse_order() }
}

// Whether each step starts where the one before it ended, and the trail's start, end and is_closed
// are right.
fn is_unbroken<Edge: Copy, Node: Copy>(
  trail: Trail<Edge, Node>,
  ends: [Node],
  is_before: fn(Node, Node) -> Bool,
) -> Bool {
  claim every input: Input<Edge, Node> {
    if identical(input.ends, ends) and is_made_of(input, trail) {
      result == promises.is_trail(input, is_before, trail)
    }
  }

  steps = trail.steps
  for at in 1..steps.size {
    if not is_same(ends[arrival(steps[at - 1])], ends[departure(steps[at])], is_before) {
      return false
    }
  }

  is_same(trail.start, ends[departure(steps[0])], is_before)
    and is_same(ends[arrival(steps[steps.size - 1])], trail.end, is_before)
    and trail.is_closed == is_same(trail.start, trail.end, is_before)
}

// The position of the end that a step leaves.
fn departure<Edge>(step: Step<Edge>) -> Size { 2 * step.index + Int(step.direction is :backward) }

// The position of the end that a step arrives at.
fn arrival<Edge>(step: Step<Edge>) -> Size { 2 * step.index + Int(step.direction is :forward) }

// The claims above are written in terms of these definitions, which are never compiled.

// Whether each end is the same as its own node, after the node just below and before the node just
// above, and isn't the other way round with either.
pub spec fn places_every_end<Node: Exact>(
  given: [Node],
  is_before: fn(Node, Node) -> Bool,
  nodes: [Node],
  links: [Link],
) -> Bool {
  every position, end in given { has_place(nodes, number_at(links, position), end, is_before) }
}

spec fn has_place<Node: Exact>(
  nodes: [Node],
  own: Int,
  end: Node,
  is_before: fn(Node, Node) -> Bool,
) -> Bool {
  0 <= own < nodes.size and every number, node in nodes {
    if own - 1 <= number <= own + 1 {
      is_before(end, node) == (own < number) and is_before(node, end) == (number < own)
    }
  }
}

// Whether a trail has some steps, and only the caller's edges and ends. That's so under any order.
pub spec fn is_made_of<Edge: Copy, Node: Copy>(
  input: Input<Edge, Node>,
  trail: Trail<Edge, Node>,
) -> Bool {
  trail.steps.size > 0
    and is_end(input, trail.start)
    and is_end(input, trail.end)
    and every step in trail.steps { is_step(input, input.kind, step) }
}
