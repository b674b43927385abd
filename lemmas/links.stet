// Two of the caller's nodes are linked just when their numbers are.
import ../core/graph { Graph }
import ../core/promises { Input, is_end, is_step }
import ../core/rules { tail }
import ../euler { Step }
import ./numbers { are_moves_of, is_numbered, move_of, number_of }

pub proof fn linked_alike<Edge: Copy, Node: Copy>(
  input: Input<Edge, Node>,
  is_before: fn(Node, Node) -> Bool,
  graph: Graph,
  from: Node,
  to: Node,
) {
  require is_numbered(input, is_before, graph), is_end(input, from), is_end(input, to)

  spec start = number_of(input, graph, from)
  spec end = number_of(input, graph, to)
  claim promises.is_linked(input, is_before, from, to) == rules.is_linked(graph, start, end)

  prove every path: promises.Path<Edge> {
    if promises.leads(input, is_before, :undirected, from, path.steps, to) {
      rules.is_linked(graph, start, end)
    }
  } by {
    steps_link_numbers(input, is_before, graph, from, path.steps, to)
  }

  prove every path: rules.Path {
    if rules.leads(graph, :undirected, start, path.moves, end) {
      promises.is_linked(input, is_before, from, to)
    }
  } by {
    moves_link_nodes(input, is_before, graph, from, path.moves, to)
  }
}

pub proof fn connected_alike<Edge: Copy, Node: Copy>(
  input: Input<Edge, Node>,
  is_before: fn(Node, Node) -> Bool,
  graph: Graph,
) {
  require is_numbered(input, is_before, graph)
  claim promises.is_connected(input, is_before) == rules.is_connected(graph)

  if graph.links.size == 0 { return }
  prove every hub in input.ends {
    if promises.reaches_every_edge(input, is_before, [hub]) { rules.is_connected(graph) }
  } by {
    hub_is_alike(input, is_before, graph, hub)
  }

  prove every hub in 0..graph.node_count {
    if every link in graph.links { rules.is_linked(graph, hub, link.from) } {
      promises.is_connected(input, is_before)
    }
  } by {
    linked_node_has_an_edge(graph, hub)
    if range_list(0, input.ends.size).first_where(move => tail(graph, move) == hub)
        is some(position) {
      hub_is_alike(input, is_before, graph, input.ends[position])
    }
  }
}

proof fn hub_is_alike<Edge: Copy, Node: Copy>(
  input: Input<Edge, Node>,
  is_before: fn(Node, Node) -> Bool,
  graph: Graph,
  hub: Node,
) {
  require is_numbered(input, is_before, graph), is_end(input, hub)

  spec number = number_of(input, graph, hub)
  claim promises.reaches_every_edge(input, is_before, [hub])
    == every link in graph.links { rules.is_linked(graph, number, link.from) }

  prove every index, link in graph.links {
    promises.is_linked(input, is_before, hub, input.ends[2 * index])
      == rules.is_linked(graph, number, link.from)
  } by {
    linked_alike(input, is_before, graph, hub, input.ends[2 * index])
  }
}

proof fn linked_node_has_an_edge(graph: Graph, node: Int) {
  require graph.links.size > 0, rules.is_linked(graph, node, graph.links[0].from)
  claim any move in 0..2 * graph.links.size { tail(graph, move) == node }
}

proof fn steps_link_numbers<Edge: Copy, Node: Copy>(
  input: Input<Edge, Node>,
  is_before: fn(Node, Node) -> Bool,
  graph: Graph,
  from: Node,
  steps: [Step<Edge>],
  to: Node,
) {
  require is_numbered(input, is_before, graph), is_end(input, from), is_end(input, to)
  require promises.leads(input, is_before, :undirected, from, steps, to)

  spec start = number_of(input, graph, from)
  spec end = number_of(input, graph, to)
  claim rules.is_linked(graph, start, end)

  path = rules.Path { moves: steps.map(step => Size.of(move_of(step)) else 0) }
  numbers.steps_lead_as_moves_do(input, is_before, graph, :undirected, from, steps, path.moves, to)
}

proof fn moves_link_nodes<Edge: Copy, Node: Copy>(
  input: Input<Edge, Node>,
  is_before: fn(Node, Node) -> Bool,
  graph: Graph,
  from: Node,
  moves: [Size],
  to: Node,
) {
  require is_numbered(input, is_before, graph), is_end(input, from), is_end(input, to)
  require rules.leads(
    graph,
    :undirected,
    number_of(input, graph, from),
    moves,
    number_of(input, graph, to),
  )
  claim promises.is_linked(input, is_before, from, to)

  steps = moves.map(move => Step {
    edge: input.edges[move / 2],
    index: move / 2,
    direction: if move % 2 == 0 { :forward } else { :backward },
  })

  numbers.steps_lead_as_moves_do(input, is_before, graph, :undirected, from, steps, moves, to)
}
