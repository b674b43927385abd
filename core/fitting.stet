// Guesses what line or circle some points lie along. A bad guess only makes a search slower.
import ./band { Band, level, normal_through }
import ./sheet { Coordinate, Point, squared_distance }

// The normal of a narrow band that the points lie in, and the center of a narrow ring, if any.
pub data Fit { normal: Point? = none, center: Point? = none }

// These four are rules of thumb. They only affect a plan's time, and the drawings in bench/ took
// about as long when they were changed by a factor of two or four.

// A band has to be this many times as long as it's wide, or it says little that an area doesn't.
const min_band_ratio = 4.0

// A ring has to be slimmer, since its center is chosen to suit the sample, and some wide ring fits
// nearly any points.
const min_ring_ratio = 16.0

// Rounding bends a straight line a little, so a new center is only believed if its ring is this
// many times narrower than the band.
const min_gain_over_band = 4.0

// A part's own guess replaces the larger set's only if it's this many times narrower. The larger
// set's is less affected by rounding, and neighbors that share a guess can join their limits
// exactly.
const min_gain_over_inherited = 2.0

// Fits a sample of some points, given the fit of a larger set that they're part of.
pub fn Fit.refined(self, sample: [Point]) -> Fit {
  some_point = sample.first() else return Fit {}
  first = farthest(sample, some_point, some_point)
  last = farthest(sample, first, first)
  length = F64(squared_distance(first, last)).sqrt()
  (normal, band) = narrower(@normal, normal_through(first, last), each => band_width(sample, each))
  own_center = center_of(first, farthest(sample, first, last), last)
  (center, ring) = narrower(@center, own_center, each => ring_width(sample, each))

  // A short arc is as good as straight, but it's still worth knowing the center of its circle.
  is_round =
    min_ring_ratio * ring < length and (center == @center or min_gain_over_band * ring < band)

  // A few crowded points needn't look like a line. But they keep the larger set's normal, or its
  // band couldn't shrink as they're drawn.
  Fit {
    normal: if min_band_ratio * band < length { normal } else { @normal },
    center: if is_round { center } else { none },
  }
}

// Chooses between two guesses, and gives the width of the one that's chosen. Rounding can hide a
// width of 1, so that's added to the part's own.
fn narrower(inherited: Point?, own: Point?, width_of: fn(Point) -> F64) -> (Point?, F64) {
  inherited_width = inherited.map(width_of) else F64.infinity()
  own_width = own.map(width_of) else F64.infinity()
  if min_gain_over_inherited * (own_width + 1.0) < inherited_width {
    (own, own_width)
  } else {
    (inherited, inherited_width)
  }
}

// The point that's farthest from the nearer of two others.
fn farthest(sample: [Point], a: Point, b: Point) -> Point {
  sample.max_by(point => min(squared_distance(a, point), squared_distance(b, point))) else a
}

// The center of the circle through three points, if that's on the sheet.
fn center_of(a: Point, b: Point, c: Point) -> Point? {
  (bx, by, cx, cy) = (F64(b.x - a.x), F64(b.y - a.y), F64(c.x - a.x), F64(c.y - a.y))
  (to_b, to_c) = (F64(squared_distance(a, b)), F64(squared_distance(a, c)))
  divisor = 2.0 * (bx * cy - by * cx)
  Point {
    x: try coordinate_near(F64(a.x) + (cy * to_b - by * to_c) / divisor),
    y: try coordinate_near(F64(a.y) + (bx * to_c - cx * to_b) / divisor),
  }
}

fn coordinate_near(value: F64) -> Coordinate? { Coordinate.of(try value.round().to_int()) }

fn ring_width(sample: [Point], center: Point) -> F64 {
  var inner = Int.max_value(), outer = 0
  for point in sample {
    inner = min(inner, squared_distance(center, point))
    outer = max(outer, squared_distance(center, point))
  }

  F64(outer).sqrt() - F64(inner).sqrt()
}

fn band_width(sample: [Point], normal: Point) -> F64 {
  var band = Band.empty(normal)
  for point in sample { band.add(point) }
  F64(band.high - band.low) / F64(level(normal, normal)).sqrt()
}
