// Slow, plain answers from the words of SPEC.md and README.md. Nothing here calls the package's
// functions.
import euler { Kind, Step, Trail }
import ../helpers/walk { Pair }

// Checks that the trails cover the edges, that each step has its edge, and that loops are forward.
pub fn expect_valid(edges: [Pair], kind: Kind, trails: [Trail<Pair, Int>]) {
  expect walk.first_fault(edges, kind, trails, (a, b) => a == b) == none
  for trail in trails {
    for step in trail.steps {
      expect step.edge == edges[step.index]
      if step.edge.0 == step.edge.1 { expect step.direction == :forward }
    }
  }
}

// The fewest trails in any cover. It searches every order and direction of the edges, and knows
// nothing about degrees.
pub fn fewest_trails(edges: [Pair], kind: Kind) -> Int {
  if edges.is_empty() { return 0 }

  // For each set of edges, the fewest trails that draw it and leave the pen at each node.
  var best = List.filled(1 << edges.size, Map<Int, Int>())
  for (first, second) in edges {
    best[0][first] = 1
    best[0][second] = 1
  }

  for drawn in 0..best.size {
    for pen, trails in copy best[drawn] {
      for (after, from, to) in next_strokes(edges, kind, drawn) {
        needed = if from == pen { trails } else { trails + 1 }
        best[after][to] = min(needed, best[after].get(to) else needed)
      }
    }
  }

  best[best.size - 1].values().min() else panic("every set of edges can be drawn")
}

// Whether one trail can have every edge and end where it began, by the same kind of search.
pub fn has_circuit(edges: [Pair], kind: Kind) -> Bool {
  (home, _) = edges.first() else return false
  var reached = List.filled(1 << edges.size, Set<Int>())
  reached[0].add(home)
  for drawn in 0..reached.size {
    for (after, from, to) in next_strokes(edges, kind, drawn) {
      if reached[drawn].has(from) { reached[after].add(to) }
    }
  }

  reached[reached.size - 1].has(home)
}

// Each way to draw one more edge, as the set of edges afterward and the stroke's two ends.
fn next_strokes(edges: [Pair], kind: Kind, drawn: Int) -> List<(Int, Int, Int)> {
  var strokes = List<(Int, Int, Int)>()
  for index, (first, second) in edges {
    after = drawn | (1 << index)
    if after == drawn { continue }
    strokes.push((after, first, second))
    if kind is :undirected { strokes.push((after, second, first)) }
  }

  strokes
}

pub fn unbalanced(edges: [Pair], kind: Kind) -> List<Int> {
  nodes(edges).filter(node => {
    outgoing = edges.count(edge => edge.0 == node)
    incoming = edges.count(edge => edge.1 == node)
    if kind is :directed { outgoing != incoming } else { (outgoing + incoming) % 2 == 1 }
  })
}

// The lowest node of each piece, if there are several.
pub fn pieces(edges: [Pair]) -> List<Int> {
  lowest = nodes(edges).filter(node => connected_to(edges, node).all(other => node <= other))
  if lowest.size > 1 { lowest } else { [] }
}

fn connected_to(edges: [Pair], node: Int) -> Set<Int> {
  var reached = Set.of([node])
  for _ in 0..edges.size {
    for (first, second) in edges {
      if reached.has(first) or reached.has(second) { reached.extend([first, second]) }
    }
  }

  reached
}

fn nodes(edges: [Pair]) -> List<Int> {
  Set.of(edges.map(edge => edge.0) + edges.map(edge => edge.1)).keys().sorted()
}

// The trail as it's drawn from each place where it may begin, in the order that it reaches them.
pub fn ways_to_draw(trail: Trail<Pair, Int>, kind: Kind) -> List<Trail<Pair, Int>> {
  if trail.is_closed {
    return List.filled_by(trail.steps.size, at => {
      step = trail.steps[at]
      node = if step.direction is :forward { step.edge.0 } else { step.edge.1 }
      Trail {
        start: node,
        end: node,
        is_closed: true,
        steps: trail.steps[at..] + trail.steps[..at],
      }
    })
  }

  if kind is :directed { return [trail] }
  steps = trail.steps.reversed().map(step => {
    is_forward = step.edge.0 == step.edge.1 or step.direction is :backward
    Step<Pair> { ..step, direction: if is_forward { :forward } else { :backward } }
  })

  [trail, Trail { start: trail.end, end: trail.start, is_closed: false, steps }]
}
