// Limits on how near some entrances are to the pen, for where an upright rectangle says too little.
// limits.stet says what the band, the opposite clearing and the hub are each for.
import ./band { Band, is_within }
import ./clearing { Clearing, clearing_of, is_outside, no_clearing }
import ./entrances { Entrance }
import ./fitting { Fit }
import ./sheet { Area, Point, is_inside, separation, squared_distance }

// What's known of entrances that lie along a slant or a curve, whose area is mostly empty.
pub type Strip { band: Band, opposite: Clearing, hub: Clearing? }

pub fn Strip.of(entrances: [Entrance], fit: Fit) -> Strip? {
  claim never panics
  claim if result is some(strip) { is_along(entrances, strip) }

  band = band_of(entrances, try fit.normal)
  hub = fit.center.map(center => clearing_of(entrances, center))
  Strip { band, opposite: no_clearing, hub }
}

// No entrance is nearer to the pen than the square root of this. `last` is the tree's clearing.
pub fn Strip.least_squared_length(self, area: Area, last: Clearing, pen: Point) -> i128 {
  claim every point: Point {
    if is_inside(point, area) and is_in(point, self) and is_outside(point, last) {
      result <= separation(pen, point)
    }
  }

  // The foot of the band serves as a clearing with no radius.
  by_band = @band.least_change(area, @band.foot(area, pen), pen)
  same_side = if @band.divides(last.center, pen) { @opposite } else { last }
  least = max(by_band, @least_outside(same_side, area, pen))
  if @hub is some(hub) { max(least, @least_outside(hub, area, pen)) } else { least }
}

fn Strip.least_outside(self, clearing: Clearing, area: Area, pen: Point) -> i128 {
  @band.least_change(area, clearing.center, pen) + clearing.squared_radius
}

// Whether there's a hub that's fewer than eight such moves from the pen.
pub fn Strip.has_hub_near(self, pen: Point, squared_move: Int) -> Bool {
  @hub is some(hub) and squared_distance(pen, hub.center) / 64 < squared_move
}

// Keeps a clearing that the tree is about to replace, if the pen has left that side of the band.
pub fn Strip.keep_if_opposite(edit self, last: Clearing, pen: Point) {
  claim every point: Point {
    if is_in(point, old self) and is_outside(point, last) { is_in(point, self) }
  }

  if @band.divides(last.center, pen) { @opposite = last }
}

pub fn Strip.shrink_to(edit self, entrances: [Entrance]) {
  claim if is_along(entrances, old self) { is_along(entrances, self) }

  @band = band_of(entrances, @band.normal)
  if @hub is some(hub) { @hub = clearing_of(entrances, hub.center) }
}

// Shrinks to the strips of a tree's two halves, as far as they were fitted the same way.
pub fn Strip.shrink_to_halves(edit self, one: Strip, other: Strip) {
  claim every point: Point {
    if is_in(point, old self) and (is_in(point, one) or is_in(point, other)) { is_in(point, self) }
  }

  if one.band.joined(other.band) is some(band) { @band = band }
  if one.hub is some(a) and other.hub is some(b) and a.center == b.center {
    @hub = Clearing { center: a.center, squared_radius: min(a.squared_radius, b.squared_radius) }
  }
}

fn band_of(entrances: [Entrance], normal: Point) -> Band {
  claim every entrance in entrances { is_within(entrance.point, result) }

  var band = Band.empty(normal)
  for entrance in entrances { band.add(entrance.point) }
  band
}

// The claims are written in terms of these definitions, which are never compiled.

pub spec fn is_along(entrances: [Entrance], strip: Strip) -> Bool {
  every entrance in entrances { is_in(entrance.point, strip) }
}

pub spec fn is_in(point: Point, strip: Strip) -> Bool {
  is_within(point, strip.band)
    and is_outside(point, strip.opposite)
    and if strip.hub is some(hub) { is_outside(point, hub) }
}
