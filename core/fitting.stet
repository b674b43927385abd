// Guesses what line or circle some points lie along. A bad guess only makes a search slower.
import ./band { Band, level, normal_through }
import ./sheet { Coordinate, Point, squared_distance }

// The normal of a narrow band that the points lie in, and the center of a narrow ring, if any.
pub data Fit { normal: Point? = none, center: Point? = none }

// Fits a sample of some points, given the fit of a larger set that they're part of.
pub fn Fit.refined(self, sample: [Point]) -> Fit {
  some_point = sample.first() else return Fit {}
  first = farthest(sample, some_point, some_point)
  last = farthest(sample, first, first)
  length = F64(squared_distance(first, last)).sqrt()
  (normal, band) = narrower(@normal, normal_through(first, last), each => band_width(sample, each))
  own_center = center_of(first, farthest(sample, first, last), last)
  (center, ring) = narrower(@center, own_center, each => ring_width(sample, each))

  // A short arc is as good as straight, but it's still worth knowing the center of its circle.
  is_round = 16.0 * ring < length and (center == @center or 4.0 * ring < band)

  // A few crowded points needn't look like a line. But they keep the larger set's normal, or its
  // band couldn't shrink as they're drawn.
  Fit {
    normal: if 4.0 * band < length { normal } else { @normal },
    center: if is_round { center } else { none },
  }
}

// Chooses between two guesses, and gives the width of the one that's chosen. The larger set's is
// kept unless it's clearly worse. It's less affected by rounding, and neighbors that share a guess
// can join their bounds exactly.
fn narrower(inherited: Point?, own: Point?, width_of: fn(Point) -> F64) -> (Point?, F64) {
  inherited_width = inherited.map(width_of) else F64.infinity()
  own_width = own.map(width_of) else F64.infinity()
  if 2.0 * (own_width + 1.0) < inherited_width {
    (own, own_width)
  } else {
    (inherited, inherited_width)
  }
}

// The point that's farthest from the nearer of two others.
fn farthest(sample: [Point], a: Point, b: Point) -> Point {
  sample.max_by(point => min(squared_distance(a, point), squared_distance(b, point))) else a
}

// The center of the circle through three points, if that's on the sheet.
fn center_of(a: Point, b: Point, c: Point) -> Point? {
  (bx, by, cx, cy) = (F64(b.x - a.x), F64(b.y - a.y), F64(c.x - a.x), F64(c.y - a.y))
  (to_b, to_c) = (F64(squared_distance(a, b)), F64(squared_distance(a, c)))
  divisor = 2.0 * (bx * cy - by * cx)
  Point {
    x: try coordinate_near(F64(a.x) + (cy * to_b - by * to_c) / divisor),
    y: try coordinate_near(F64(a.y) + (bx * to_c - cx * to_b) / divisor),
  }
}

fn coordinate_near(value: F64) -> Coordinate? { Coordinate.of(try value.round().to_int()) }

fn ring_width(sample: [Point], center: Point) -> F64 {
  var inner = Int.max_value(), outer = 0
  for point in sample {
    inner = min(inner, squared_distance(center, point))
    outer = max(outer, squared_distance(center, point))
  }

  F64(outer).sqrt() - F64(inner).sqrt()
}

fn band_width(sample: [Point], normal: Point) -> F64 {
  var band = Band.empty(normal)
  for point in sample { band.add(point) }
  F64(band.high - band.low) / F64(level(normal, normal)).sqrt()
}
