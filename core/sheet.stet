// Points on the sheet that a pen draws on.

// Within this range, the square of any distance fits in an Int, so nearness is compared exactly.
pub type Coordinate = Int where -1_000_000_000 <= it <= 1_000_000_000

pub data Point { x: Coordinate, y: Coordinate }

pub fn squared_distance(a: Point, b: Point) -> Int {
  claim result == separation(a, b) and 0 <= result <= 8_000_000_000_000_000_000

  (a.x - b.x) * (a.x - b.x) + (a.y - b.y) * (a.y - b.y)
}

// A rectangle, with its edges.
pub data Area { low: Point, high: Point }

pub fn Area.is_wide(self) -> Bool { @high.x - @low.x >= @high.y - @low.y }

// The smallest area that has both.
pub fn Area.joined(self, other: Area) -> Area {
  Area {
    low: Point { x: min(@low.x, other.low.x), y: min(@low.y, other.low.y) },
    high: Point { x: max(@high.x, other.high.x), y: max(@high.y, other.high.y) },
  }
}

pub fn Area.nearest_to(self, point: Point) -> Point {
  claim every other: Point {
    if is_inside(other, self) { separation(point, result) <= separation(point, other) }
  }

  Point { x: max(@low.x, min(point.x, @high.x)), y: max(@low.y, min(point.y, @high.y)) }
}

// The least that the squared distance to a point of the area changes by, when the pen moves. The
// change is linear in that point, so it's least at the corner that the pen moves toward.
pub fn Area.least_change(self, from: Point, to: Point) -> Int {
  claim result.abs() <= 8_000_000_000_000_000_000
  claim every point: Point {
    if is_inside(point, self) { result <= separation(to, point) - separation(from, point) }
  }

  corner = Point {
    x: if to.x > from.x { @high.x } else { @low.x },
    y: if to.y > from.y { @high.y } else { @low.y },
  }

  squared_distance(to, corner) - squared_distance(from, corner)
}

// The claims are written in terms of these definitions, which are never compiled.

// The square of the distance between two points.
pub spec fn separation(a: Point, b: Point) -> Int {
  opaque

  claim 0 <= result <= 8_000_000_000_000_000_000

  (a.x - b.x) * (a.x - b.x) + (a.y - b.y) * (a.y - b.y)
}

pub spec fn is_inside(point: Point, area: Area) -> Bool {
  area.low.x <= point.x <= area.high.x and area.low.y <= point.y <= area.high.y
}
