// Points on the sheet that a pen draws on.

// Within this range, the square of any distance fits in an Int, so nearness is compared exactly.
pub type Coordinate = Int where -1_000_000_000 <= it <= 1_000_000_000

pub data Point { x: Coordinate, y: Coordinate }

pub fn squared_distance(a: Point, b: Point) -> Int {
  (a.x - b.x) * (a.x - b.x) + (a.y - b.y) * (a.y - b.y)
}

// A rectangle, with its edges.
pub data Area { low: Point, high: Point }

pub fn Area.is_wide(self) -> Bool { @high.x - @low.x >= @high.y - @low.y }

// The smallest area that has both.
pub fn Area.joined(self, other: Area) -> Area {
  Area {
    low: Point { x: min(@low.x, other.low.x), y: min(@low.y, other.low.y) },
    high: Point { x: max(@high.x, other.high.x), y: max(@high.y, other.high.y) },
  }
}

pub fn Area.nearest_to(self, point: Point) -> Point {
  Point { x: max(@low.x, min(point.x, @high.x)), y: max(@low.y, min(point.y, @high.y)) }
}

// The least that the squared distance to a point of the area changes by, when the pen moves. The
// change is linear in that point, so it's least at the corner that the pen moves toward.
pub fn Area.least_change(self, from: Point, to: Point) -> Int {
  corner = Point {
    x: if to.x > from.x { @high.x } else { @low.x },
    y: if to.y > from.y { @high.y } else { @low.y },
  }

  squared_distance(to, corner) - squared_distance(from, corner)
}
