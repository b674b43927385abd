// Covers one numbered graph once, for test/growth.sh to count the instructions. With `none` for the
// kind it only makes the graph, and with no arguments it lists the shapes. With `from` after the
// kind, it prefers to start at the highest node.
import euler { Kind }
import ./shapes { Shape }

data Usage {}

Usage is Shown {
  fn text(self) -> LogLine {
    "give a shape, a number of edges, then directed, undirected or none, and perhaps from"
  }
}

fn run(shape_name: Str, size_text: Str, kind_name: Str, has_start: Bool) {
  shape = Shape.from_name(shape_name) else fail Usage {}
  size = size_text.to_int() else fail Usage {}
  if not 4 <= size <= Size.max_items() { fail Usage {} }
  sample = shape.sample(size)
  if kind_name == "none" {
    Console.print("{sample.edges.size} edges")
    return
  }

  kind = Kind.from_name(kind_name) else fail Usage {}
  found = if has_start {
    highest = sample.node_count - 1
    euler.cover_numbered_from(sample.edges, kind, sample.node_count, edge => edge, highest).cover
  } else {
    euler.cover_numbered(sample.edges, kind, sample.node_count, edge => edge)
  }

  Console.print("{found.trails.size} trails")
}

fn main() {
  match Env.args().map(arg => arg.utf8_lossy()) {
    [] => for shape in Shape.all { Console.print(shape.name) }
    [shape, size, kind] => run(shape, size, kind, false)
    [shape, size, kind, "from"] => run(shape, size, kind, true)
    else => fail Usage {}
  }
}
