// A multigraph whose nodes and edges are numbered from 0.

// Whether an edge may only be travelled from its first end to its second, or either way.
pub type Kind = directed | undirected

// The two ends of an edge.
pub data Link { from: Size, to: Size }

pub data Graph { kind: Kind, node_count: Size, links: List<Link> }
  where links.all(link => link.from < node_count and link.to < node_count)

// An edge and a direction in one number: 2 * e travels edge e forward, and 2 * e + 1 backward.
pub type Move = Size

pub fn edge_of(move: Move) -> Size { move / 2 }

pub fn is_forward(move: Move) -> Bool { move % 2 == 0 }

pub fn Kind.allows(self, move: Move) -> Bool { self is :undirected or is_forward(move) }

pub fn Graph.move_count(self) -> Size { 2 * @links.size }

// The node that a move leaves.
pub fn Graph.origin(self, move: Move) -> Size {
  link = @links[edge_of(move)]
  if is_forward(move) { link.from } else { link.to }
}

// The node that a move arrives at.
pub fn Graph.target(self, move: Move) -> Size {
  link = @links[edge_of(move)]
  if is_forward(move) { link.to } else { link.from }
}

// A trail through a numbered graph.
pub data Route { start: Size, end: Size, moves: List<Move> }
