// Checks trails by walking along them, for the tests and benchmarks. It takes linear time, and
// calls none of the package's functions.
import euler { Kind, Trail }

// An edge between numbered nodes.
pub type Pair = (Int, Int)

pub type Fault =
  | no_steps
  | repeated_edge
  | missed_edge
  | wrong_way
  | jump
  | wrong_end
  | wrong_is_closed

// This is none if each edge is travelled once, in a direction that it allows, and no trail jumps.
pub fn first_fault<Node: Copy>(
  edges: [(Node, Node)],
  kind: Kind,
  trails: [Trail<(Node, Node), Node>],
  is_same: fn(Node, Node) -> Bool,
) -> Fault? {
  var is_seen = List.filled(edges.size, false)
  for trail in trails {
    if trail.steps.is_empty() { return :no_steps }
    var at = trail.start
    for step in trail.steps {
      if is_seen[step.index] { return :repeated_edge }
      is_seen[step.index] = true
      if kind is :directed and step.direction is :backward { return :wrong_way }
      (first, second) = edges[step.index]
      (from, to) = if step.direction is :forward { (first, second) } else { (second, first) }
      if not is_same(at, from) { return :jump }
      at = to
    }

    if not is_same(at, trail.end) { return :wrong_end }
    if trail.is_closed != is_same(trail.start, trail.end) { return :wrong_is_closed }
  }

  if is_seen.has(false) { :missed_edge } else { none }
}
