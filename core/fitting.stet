// Guesses what line some points lie along. A bad guess makes a search slower, but never wrong.
import ./band { Band, level, normal_through }
import ./sheet { Point, squared_distance }

// The normal of a narrow band around the points, if there is one.
pub data Fit { normal: Point? = none }

// Fits a sample of some points, given the fit of a larger set that they're part of.
pub fn Fit.refined(self, sample: [Point]) -> Fit {
  some_point = sample.first() else return Fit {}
  first = farthest(sample, some_point)
  last = farthest(sample, first)
  length = F64(squared_distance(first, last)).sqrt()
  (normal, width) = narrower(@normal, normal_through(first, last), each => band_width(sample, each))
  Fit { normal: if 4.0 * width < length { normal } else { none } }
}

// Chooses between two guesses, and gives the width of the one that's chosen. The larger set's is
// kept unless it's clearly worse. It's less affected by rounding, and neighbors that share a guess
// can join their bounds exactly.
fn narrower(inherited: Point?, own: Point?, width_of: fn(Point) -> F64) -> (Point?, F64) {
  inherited_width = inherited.map(width_of) else F64.infinity()
  own_width = own.map(width_of) else F64.infinity()
  if 2.0 * (own_width + 1.0) < inherited_width {
    (own, own_width)
  } else {
    (inherited, inherited_width)
  }
}

fn farthest(sample: [Point], from: Point) -> Point {
  sample.max_by(point => squared_distance(from, point)) else from
}

fn band_width(sample: [Point], normal: Point) -> F64 {
  var band = Band.empty(normal)
  for point in sample { band.add(point) }
  F64(band.high - band.low) / F64(level(normal, normal)).sqrt()
}
