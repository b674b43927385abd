// Results only show nodes that have edges, and so each by the end that mentions it first.
import ../core/graph { Graph }
import ../core/numbering { is_named_by }
import ../core/promises { Input, is_first_name, is_same }
import ../core/rules { tail }
import ../core/solution { Solution, is_solution }
import ../euler { Cover }
import ./answer { is_numbered_and_named, shows_solution }
import ./report { is_in_use }

pub proof fn are_first<Edge: Copy, Node: Copy>(
  input: Input<Edge, Node>,
  is_before: fn(Node, Node) -> Bool,
  nodes: [Node],
  graph: Graph,
  solution: Solution,
  shown: Cover<Edge, Node>,
) {
  require is_numbered_and_named(input, is_before, nodes, graph),
    is_solution(graph, solution),
    shows_solution(input.edges, nodes, solution, shown)
  claim promises.uses_first_names(input, is_before, shown)

  prove every at, trail in shown.trails {
    is_first_name(input, is_before, trail.start) and is_first_name(input, is_before, trail.end)
  } by {
    name_is_first(input, is_before, nodes, graph, solution.routes[at].start)
    name_is_first(input, is_before, nodes, graph, solution.routes[at].end)
  }

  prove every at, node in shown.unbalanced { is_first_name(input, is_before, node) } by {
    report.unbalanced_node_is_in_use(graph, solution.unbalanced[at])

    // An unbalanced node has an edge, so some end names it.
    name_is_first(input, is_before, nodes, graph, solution.unbalanced[at])
  }

  prove every at, node in shown.pieces { is_first_name(input, is_before, node) } by {
    name_is_first(input, is_before, nodes, graph, solution.pieces[at])
  }
}

pub proof fn name_is_first<Edge: Copy, Node: Copy>(
  input: Input<Edge, Node>,
  is_before: fn(Node, Node) -> Bool,
  nodes: [Node],
  graph: Graph,
  number: Int,
) {
  require is_numbered_and_named(input, is_before, nodes, graph), is_in_use(graph, number)
  claim 0 <= number < nodes.size and is_first_name(input, is_before, nodes[number])

  prove every index, link in graph.links {
    tail(graph, 2 * index) == link.from and tail(graph, 2 * index + 1) == link.to
  }

  if range_list(0, input.ends.size).find_where(move => tail(graph, move) == number) is some(first) {
    prove every earlier in 0..first { tail(graph, earlier) != number }
    prove is_named_by(input.ends, nodes, graph.links, first)
    prove identical(input.ends[first], nodes[number])
    prove every earlier in 0..first {
      not is_same(input.ends[earlier], input.ends[first], is_before)
    }
  }
}
