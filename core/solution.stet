// The whole answer for a numbered graph, with the claims that it follows SPEC.md.
import ../lemmas/circuit
import ./balance { unbalanced_nodes }
import ./graph { Graph, Route }
import ./hierholzer { fewest_routes }
import ./pieces { lowest_nodes }
import ./rules

pub data Solution { routes: List<Route>, unbalanced: List<Size>, pieces: List<Size> }

pub fn solve(graph: Graph) -> Solution {
  // It always returns.
  claim terminates
  claim never panics

  // Every edge is travelled once, in a direction that it allows, and no trail jumps.
  claim rules.is_cover(graph, result.routes)

  // No cover has fewer trails, and if a single circuit exists, that's the result.
  claim rules.no_cover_has_fewer(graph, result.routes.size)
  claim rules.is_circuit(result.routes) == rules.has_circuit(graph)

  // The report names just the unbalanced nodes, and the lowest of each piece if there are several.
  claim rules.is_rising(result.unbalanced)
    and every node in result.unbalanced { node < graph.node_count }
  claim every node in 0..graph.node_count {
    result.unbalanced.has(node) == rules.is_unbalanced(graph, node)
  }

  claim if rules.is_connected(graph) {
    result.pieces.is_empty()
  } else {
    rules.names_each_piece(graph, result.pieces)
  }

  // Nobody is left without both a circuit and a reason, or is given a reason that isn't one.
  claim (result.unbalanced.is_empty() and result.pieces.is_empty())
    == (rules.has_circuit(graph) or graph.links.is_empty())

  routes = fewest_routes(graph)
  proof circuit.fewest_is_a_circuit_if_any_is(graph, routes)
  proof if routes.size == 1 { circuit.one_trail(graph, routes) }

  // One trail can only cover one piece, and the search is over a third of the work.
  lowest: List<Size> = if routes.size > 1 { lowest_nodes(graph) } else { [] }
  pieces: List<Size> = if lowest.size > 1 { lowest } else { [] }
  unbalanced = unbalanced_nodes(graph)

  Solution { routes, unbalanced, pieces }
}

// What `solve` claims of its routes and its report, which is true of a plan's solution too.
pub spec fn is_solution(graph: Graph, solution: Solution) -> Bool {
  rules.is_cover(graph, solution.routes)
    and rules.no_cover_has_fewer(graph, solution.routes.size)
    and rules.is_circuit(solution.routes) == rules.has_circuit(graph)
    and rules.is_rising(solution.unbalanced)
    and (every node in solution.unbalanced { node < graph.node_count })
    and (every node in 0..graph.node_count {
      solution.unbalanced.has(node) == rules.is_unbalanced(graph, node)
    })
    and if rules.is_connected(graph) {
      solution.pieces.is_empty()
    } else {
      rules.names_each_piece(graph, solution.pieces)
    }
    and (solution.unbalanced.is_empty() and solution.pieces.is_empty())
      == (rules.has_circuit(graph) or graph.links.is_empty())
}
