// Points and lines as the tests and benchmarks write them. A point is both a node and its position.
import euler { Position }

pub type Point = (Int, Int)
pub type Line = (Point, Point)

pub fn at(point: Point) -> Position { Position { x: point.0, y: point.1 } }

pub fn squared_hop(from: Point, to: Point) -> Int {
  (to.0 - from.0).pow(2) + (to.1 - from.1).pow(2)
}
