// Many tests rely on the walk, so this checks that it notices each fault.
import euler { Step }

const edges: List<Pair> = [(0, 1), (1, 2)]

const first = Step<Pair> { edge: (0, 1), index: 0, direction: :forward }
const second = Step<Pair> { edge: (1, 2), index: 1, direction: :forward }
const whole = Trail<Pair, Int> { start: 0, end: 2, is_closed: false, steps: [first, second] }

fn fault_in(trails: [Trail<Pair, Int>], kind: Kind = :directed) -> Fault? {
  first_fault(edges, kind, trails, (a, b) => a == b)
}

test "each fault is noticed" {
  expect fault_in([whole]) == none
  expect fault_in([whole, Trail { ..whole, steps: [] }]) == :no_steps
  expect fault_in([whole, whole]) == :repeated_edge
  expect fault_in([Trail { ..whole, end: 1, steps: [first] }]) == :missed_edge
  expect fault_in([Trail { ..whole, start: 1, end: 1, steps: [second, first] }]) == :jump
  expect fault_in([Trail { ..whole, start: 1 }]) == :jump
  expect fault_in([Trail { ..whole, end: 1 }]) == :wrong_end
  expect fault_in([Trail { ..whole, is_closed: true }]) == :wrong_is_closed
}

test "only an undirected edge may be travelled backward" {
  steps = [second, first].map(step => Step<Pair> { ..step, direction: :backward })
  trail = Trail<Pair, Int> { start: 2, end: 0, is_closed: false, steps }
  expect fault_in([trail], :undirected) == none and fault_in([trail], :directed) == :wrong_way
}
