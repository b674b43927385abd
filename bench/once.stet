// Covers one numbered graph once, for test/growth.sh to count the instructions. With `none` for the
// kind it only makes the graph, and with no arguments it lists the shapes.
import euler { Kind }
import ./shapes { Shape }

data Usage {}

Usage is Shown {
  fn text(self) -> LogLine {
    "give a shape, a number of edges, and directed, undirected or none"
  }
}

fn run(shape_name: Str, size_text: Str, kind_name: Str) {
  shape = Shape.from_name(shape_name) else fail Usage {}
  size = size_text.to_int() else fail Usage {}
  if not 4 <= size <= Size.max_items() { fail Usage {} }
  sample = shape.sample(size)
  if kind_name == "none" {
    Console.print("{sample.edges.size} edges")
    return
  }

  kind = Kind.from_name(kind_name) else fail Usage {}
  found = euler.cover_numbered(sample.edges, kind, sample.node_count, edge => edge)
  Console.print("{found.trails.size} trails")
}

fn main() {
  match Env.args() {
    [] => for shape in Shape.all { Console.print(shape.name) }
    [shape, size, kind] => run(shape.utf8_lossy(), size.utf8_lossy(), kind.utf8_lossy())
    else => fail Usage {}
  }
}
