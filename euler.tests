import random

// `cover` would nearly always refuse such an order, so this takes the steps before its check.
test "an order that contradicts itself doesn't lose or repeat an edge" (
  seed: u64,
  size: u8,
  kind: Kind,
) {
  var rng = random.new(seed)
  edges = List<(Int, Int)>.filled_by(size, _ => (rng.below(20), rng.below(20)))
  numbering = number_nodes(edges, edge => edge, (a, b) => a != b and rng.below(2) == 0)
  numbered = Graph { kind, node_count: numbering.nodes.size, links: numbering.links }
  found = cover_graph(edges, numbering.nodes, numbered)
  steps = found.trails.flat_map(trail => trail.steps)
  expect steps.map(step => step.index).sorted() == List<Size>.filled_by(size, index => index)
  expect steps.all(step => step.edge == edges[step.index])
  expect kind is :undirected or steps.all(step => step.direction is :forward)
}
