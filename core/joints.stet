// Checks a finished trail against the caller's own ends and order. A faulty order, such as < on
// floats that include a NaN, can give one number to ends that it tells apart. Noticing every such
// fault would take quadratic time, but noticing every jump only takes two comparisons for each
// step.
import ../euler { Step, Trail }
import ./promises { Input, is_end, is_step }

// Panics unless every trail is unbroken. The ends of edge e are at 2 * e and 2 * e + 1 in `ends`.
pub fn refuse_jumps<Edge: Copy, Node: Copy>(
  trails: [Trail<Edge, Node>],
  ends: [Node],
  is_before: fn(Node, Node) -> Bool,
) {
  claim every input: Input<Edge, Node> {
    if identical(input.ends, ends) and every trail in trails { is_made_of(input, trail) } {
      every trail in trails { promises.is_trail(input, is_before, trail) }
    }
  }

  if not trails.all(trail => is_unbroken(trail, ends, is_before)) { refuse_order() }
}

// Whether each step starts where the one before it ended, and the trail's start, end and is_closed
// are right. The ends of edge e are at 2 * e and 2 * e + 1 in `ends`.
fn is_unbroken<Edge: Copy, Node: Copy>(
  trail: Trail<Edge, Node>,
  ends: [Node],
  is_before: fn(Node, Node) -> Bool,
) -> Bool {
  claim every input: Input<Edge, Node> {
    if identical(input.ends, ends) and is_made_of(input, trail) {
      result == promises.is_trail(input, is_before, trail)
    }
  }

  steps = trail.steps
  for at in 1..steps.size {
    if not is_same(ends[arrival(steps[at - 1])], ends[departure(steps[at])], is_before) {
      return false
    }
  }

  is_same(trail.start, ends[departure(steps[0])], is_before)
    and is_same(ends[arrival(steps[steps.size - 1])], trail.end, is_before)
    and trail.is_closed == is_same(trail.start, trail.end, is_before)
}

pub fn refuse_order() -> never {
  panic("is_before isn't a valid order on these nodes, as when a float is NaN")
}

pub fn is_same<Node>(a: Node, b: Node, is_before: fn(Node, Node) -> Bool) -> Bool {
  not is_before(a, b) and not is_before(b, a)
}

// The position of the end that a step leaves.
fn departure<Edge>(step: Step<Edge>) -> Size { 2 * step.index + Int(step.direction is :backward) }

// The position of the end that a step arrives at.
fn arrival<Edge>(step: Step<Edge>) -> Size { 2 * step.index + Int(step.direction is :forward) }

// Whether a trail has some steps, and only the caller's edges and ends. That's so under any order.
pub spec fn is_made_of<Edge: Copy, Node: Copy>(
  input: Input<Edge, Node>,
  trail: Trail<Edge, Node>,
) -> Bool {
  trail.steps.size > 0
    and is_end(input, trail.start)
    and is_end(input, trail.end)
    and every step in trail.steps { is_step(input, input.kind, step) }
}
