// The part of the sheet between two parallel lines. Around points that lie along a slanted line,
// a band is far tighter than an upright rectangle.
import ./sheet { Area, Point, is_inside, separation }

// The points whose level is from `low` to `high`. The normal points across the band.
pub data Band { normal: Point, low: Level, high: Level }

const max_level = 2_000_000_000_000_000_000

type Level = Int where -max_level <= it <= max_level

// Any normal gives true bounds, but they're only tight if its larger coordinate is `unit`. That's
// the largest power of two that's a Coordinate, so slopes are precise and a shift can divide by it.
const unit_bits = 29
const unit = 1 << unit_bits

// The normal of a band that runs through both points, unless that's upright or flat, like an area.
pub fn normal_through(a: Point, b: Point) -> Point? {
  (run, rise) = (b.x - a.x, b.y - a.y)
  if run == 0 or rise == 0 { return none }
  if run.abs() >= rise.abs() { return Point { x: -rise * unit / run, y: unit } }
  Point { x: unit, y: -run * unit / rise }
}

// How far along a normal a point lies, times the normal's length.
pub fn level(normal: Point, point: Point) -> Level { normal.x * point.x + normal.y * point.y }

pub fn Band.empty(normal: Point) -> Band { Band { normal, low: max_level, high: -max_level } }

// Widens the band until it has this point.
pub fn Band.add(edit self, point: Point) {
  @low = min(@low, level(@normal, point))
  @high = max(@high, level(@normal, point))
}

// The narrowest band that has both, if they have the same normal.
pub fn Band.joined(self, other: Band) -> Band? {
  if @normal != other.normal { return none }
  Band { normal: @normal, low: min(@low, other.low), high: max(@high, other.high) }
}

// Whether the band's low edge runs between two points.
pub fn Band.divides(self, a: Point, b: Point) -> Bool {
  (level(@normal, a) < @low) != (level(@normal, b) < @low)
}

// Roughly the nearest point to the pen that's in both the band and the area.
pub fn Band.foot(self, area: Area, pen: Point) -> Point {
  own = level(@normal, pen)
  share = F64(max(@low, min(own, @high)) - own) / F64(level(@normal, @normal))
  Point {
    x: (F64(pen.x) + share * F64(@normal.x)).to_int_clamped(area.low.x, area.high.x),
    y: (F64(pen.y) + share * F64(@normal.y)).to_int_clamped(area.low.y, area.high.y),
  }
}

// The least that the squared distance to a point in both the band and the area changes by, when the
// pen moves. The change is linear in that point. So the move is split into a multiple of the
// normal, which the band limits, and a remainder along one axis, which the area limits.
pub fn Band.least_change(self, area: Area, from: Point, to: Point) -> i128 {
  claim every point: Point {
    if is_inside(point, area) and is_within(point, self) {
      result <= separation(to, point) - separation(from, point)
    }
  }

  (back_x, back_y) = (from.x - to.x, from.y - to.y)
  across = if @normal.y == unit { back_y } else { back_x }
  least = least_product(across, @low, @high)
    + least_product(unit * back_x - across * @normal.x, area.low.x, area.high.x)
    + least_product(unit * back_y - across * @normal.y, area.low.y, area.high.y)

  // The part of the change that depends on the point is twice its dot product with the move back,
  // and `least` is a limit on `unit` times that product. So the shift divides by `unit` and doubles
  // in one step. It rounds down, so the result is still a limit.
  (least >> (unit_bits - 1)) + (level(to, to) - level(from, from))
}

// The least product of a factor and a number from `low` to `high`.
fn least_product(factor: Int, low: Int, high: Int) -> i128 {
  i128(factor) * if factor < 0 { high } else { low }
}

// The claims are written in terms of this definition, which is never compiled.

pub spec fn is_within(point: Point, band: Band) -> Bool {
  band.low <= band.normal.x * point.x + band.normal.y * point.y <= band.high
}
