// The report on a numbered graph is right for the caller's own nodes too.
import ../core/graph { Graph }
import ../core/promises { Input, is_end, is_same }
import ../core/rules
import ../core/solution { Solution, is_solution }
import ../euler { Cover }
import ./answer { is_numbered_and_named, shows_nodes, shows_solution }
import ./links
import ./numbers { is_numbered, number_of }

pub proof fn names_unbalanced<Edge: Copy, Node: Copy>(
  input: Input<Edge, Node>,
  is_before: fn(Node, Node) -> Bool,
  nodes: [Node],
  graph: Graph,
  solution: Solution,
  shown: Cover<Edge, Node>,
) {
  require is_numbered_and_named(input, is_before, nodes, graph),
    is_solution(graph, solution),
    shows_solution(input.edges, nodes, solution, shown)
  claim promises.names_unbalanced(input, is_before, shown.unbalanced)

  numbered = solution.unbalanced
  prove every number in numbered { is_in_use(graph, number) } by {
    unbalanced_node_is_in_use(graph, number)
  }

  list_is_shown(input, is_before, nodes, graph, numbered, shown.unbalanced)
  prove every at, node in shown.unbalanced { promises.is_unbalanced(input, is_before, node) } by {
    prove numbered.has(numbered[at])

    // The node has the same edges as its number, which is unbalanced.
    balance_is_alike(input, is_before, graph, node)
  }

  prove every end in input.ends {
    if promises.is_unbalanced(input, is_before, end) {
      any node in shown.unbalanced { is_same(node, end, is_before) }
    }
  } by {
    balance_is_alike(input, is_before, graph, end)
  }
}

pub proof fn names_pieces<Edge: Copy, Node: Copy>(
  input: Input<Edge, Node>,
  is_before: fn(Node, Node) -> Bool,
  nodes: [Node],
  graph: Graph,
  solution: Solution,
  shown: Cover<Edge, Node>,
) {
  require is_numbered_and_named(input, is_before, nodes, graph),
    is_solution(graph, solution),
    shows_solution(input.edges, nodes, solution, shown)
  claim promises.names_pieces(input, is_before, shown.pieces)

  links.connected_alike(input, is_before, graph)
  if rules.is_connected(graph) { return }

  numbered = solution.pieces
  list_is_shown(input, is_before, nodes, graph, numbered, shown.pieces)
  prove every at, node in shown.pieces { promises.is_lowest_of_piece(input, is_before, node) } by {
    prove rules.is_lowest_of_piece(graph, numbered[at])
    lowest_is_alike(input, is_before, graph, node)
  }

  prove every index in 0..input.edges.size {
    any node in shown.pieces {
      promises.is_linked(input, is_before, node, input.ends[2 * index])
    }
  } by {
    numbers.end_has_its_number(input, is_before, graph, 2 * index)
    if numbered.find_where(number => rules.is_linked(graph, number, graph.links[index].from))
        is some(at) {
      links.linked_alike(input, is_before, graph, shown.pieces[at], input.ends[2 * index])
    }
  }
}

// Whether some edge has an end at this node.
pub spec fn is_in_use(graph: Graph, node: Int) -> Bool {
  any link in graph.links { link.from == node or link.to == node }
}

pub proof fn unbalanced_node_is_in_use(graph: Graph, node: Int) {
  claim if rules.is_unbalanced(graph, node) { is_in_use(graph, node) }
}

// A rising list of nodes that have edges is shown as a rising list of the caller's ends.
proof fn list_is_shown<Edge: Copy, Node: Copy>(
  input: Input<Edge, Node>,
  is_before: fn(Node, Node) -> Bool,
  nodes: [Node],
  graph: Graph,
  numbered: [Size],
  shown: [Node],
) {
  require is_numbered_and_named(input, is_before, nodes, graph), shows_nodes(nodes, numbered, shown)
  require rules.is_rising(numbered), every number in numbered { is_in_use(graph, number) }
  claim every at, node in shown {
    is_end(input, node) and number_of(input, graph, node) == numbered[at]
  } by {
    if graph.links.find_where(link => link.from == numbered[at] or link.to == numbered[at])
        is some(index) {
      answer.shown_node_has_its_number(input, is_before, nodes, graph, 2 * index)
      answer.shown_node_has_its_number(input, is_before, nodes, graph, 2 * index + 1)
    }
  }

  claim every later in 0..shown.size {
    every earlier in 0..later { is_before(shown[earlier], shown[later]) }
  }
}

proof fn balance_is_alike<Edge: Copy, Node: Copy>(
  input: Input<Edge, Node>,
  is_before: fn(Node, Node) -> Bool,
  graph: Graph,
  node: Node,
) {
  require is_numbered(input, is_before, graph), is_end(input, node)

  spec number = number_of(input, graph, node)
  claim promises.is_unbalanced(input, is_before, node) == rules.is_unbalanced(graph, number)

  degrees_are_alike(input, is_before, graph, node, input.edges.size)
}

// The first `size` edges leave a node, and arrive at it, as often as they do its number.
proof fn degrees_are_alike<Edge: Copy, Node: Copy>(
  input: Input<Edge, Node>,
  is_before: fn(Node, Node) -> Bool,
  graph: Graph,
  node: Node,
  size: Int,
) {
  require is_numbered(input, is_before, graph), is_end(input, node), 0 <= size <= input.edges.size

  spec number = number_of(input, graph, node)
  claim range_list(0, size).count(index => is_same(input.ends[2 * index], node, is_before))
    == graph.links[..size].count(link => link.from == number)
  claim range_list(0, size).count(index => is_same(input.ends[2 * index + 1], node, is_before))
    == graph.links[..size].count(link => link.to == number)

  if size > 0 {
    last = size - 1
    degrees_are_alike(input, is_before, graph, node, last)
    numbers.end_has_its_number(input, is_before, graph, 2 * last)
    numbers.end_has_its_number(input, is_before, graph, 2 * last + 1)

    // Each end of the last edge is the node just when it has the node's number.
    numbers.ends_compare_by_number(input, is_before, graph, input.ends[2 * last], node)
    numbers.ends_compare_by_number(input, is_before, graph, input.ends[2 * last + 1], node)
  }
}

proof fn lowest_is_alike<Edge: Copy, Node: Copy>(
  input: Input<Edge, Node>,
  is_before: fn(Node, Node) -> Bool,
  graph: Graph,
  node: Node,
) {
  require is_numbered(input, is_before, graph),
    is_end(input, node),
    rules.is_lowest_of_piece(graph, number_of(input, graph, node))
  claim promises.is_lowest_of_piece(input, is_before, node)

  prove every end in input.ends {
    if is_before(end, node) { not promises.is_linked(input, is_before, end, node) }
  } by {
    links.linked_alike(input, is_before, graph, end, node)
  }
}
