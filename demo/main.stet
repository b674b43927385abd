// Plans a drawing for a pen plotter, so that the pen is lifted as seldom as possible, and then goes
// to the nearest stroke.
import euler { Position }

data Point { x: Int, y: Int }
Point is Ordered

Point is Shown {
  fn text(self) -> Text { "({@x}, {@y})" }
}

data Line { from: Point, to: Point }

fn line(x1: Int, y1: Int, x2: Int, y2: Int) -> Line {
  Line { from: Point { x: x1, y: y1 }, to: Point { x: x2, y: y2 } }
}

const home = Position { x: 7, y: 0 }

fn position(point: Point) -> Position { Position { x: point.x, y: point.y } }

fn plot(title: Str, lines: [Line]) {
  plan =
    euler.plan(lines, :undirected, each => (each.from, each.to), (a, b) => a < b, position, home)
  strokes = plan.trails.size.with_noun("stroke", "strokes")
  Console.print("{title}: {strokes}, and {plan.total.to_fixed(1)} with the pen up")
  for index, trail in plan.trails {
    var stroke = "  hop {plan.hops[index].to_fixed(1)}, pen down at {trail.start}, to"
    for step in trail.steps {
      point = if step.direction is :forward { step.edge.to } else { step.edge.from }
      stroke.add(" {point}")
    }

    Console.print(stroke)
  }

  for point in plan.unbalanced { Console.print("  an odd number of lines meet at {point}") }
  for point in plan.pieces { Console.print("  a separate piece has {point}") }
}

fn main() {
  walls: List<Line> = [line(0, 0, 2, 0), line(0, 0, 0, 2), line(2, 0, 2, 2), line(0, 2, 2, 2)]
  roof: List<Line> = [line(0, 2, 1, 3), line(2, 2, 1, 3)]
  cross: List<Line> = [line(0, 0, 2, 2), line(0, 2, 2, 0)]
  tree: List<Line> = [line(4, 0, 6, 0), line(4, 0, 5, 3), line(6, 0, 5, 3)]

  plot("A box", walls)
  plot("A house", walls + roof + cross)
  plot("A house and a tree", walls + roof + cross + tree)
}
