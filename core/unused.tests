import ./graph { Link }

// Two parallel edges that point opposite ways, and a loop.
fn sample(kind: Kind) -> Unused {
  links: List<Link> = [Link { from: 0, to: 1 }, Link { from: 1, to: 0 }, Link { from: 0, to: 0 }]
  Unused.new(Graph { kind, node_count: 3, links }, kind)
}

fn leave_all(edit unused: Unused, node: Size) -> List<Move> {
  var moves = List<Move>()
  while unused.leave(node) is some(move) { moves.push(move) }
  moves
}

test "a directed edge only leaves its first end" {
  var unused = sample(:directed)
  expect leave_all(edit unused, 0) == [0, 4]
  expect leave_all(edit unused, 1) == [2]
}

test "an undirected edge leaves either end, but only once" {
  var unused = sample(:undirected)
  expect unused.leave(1) == 1
  expect leave_all(edit unused, 0) == [3, 4]
  expect unused.leave(1) is none
}

test "a node with no edges can't be left" {
  var unused = sample(each(Kind.all))
  expect unused.leave(2) is none
}
