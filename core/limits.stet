// What a search knows of a part of the tree without looking inside.
//
// Each of five limits gives a distance from the pen that no entrance in the part is nearer than. A
// search takes the greatest, and skips the part if that can't beat its best hop. So the limits only
// affect how long a plan takes. The drawings that are named here are in bench/drawings.stet.
//
// Every part has these two:
//
// 1. The area is an upright rectangle around the entrances. It's enough while the pen stays among
//    them, as in `rows` or `scattered_dashes`.
// 2. The clearing is the empty circle that the last search of the part found around the pen. From
//    far away, an area's corners stick out toward the pen, and many parts look nearer than they
//    are. The clearing rules those out if the pen comes back to about the same place, as in
//    `wheel`, `between_clusters` or `gear`.
//
// A part whose entrances lie along a slant or a curve also has a strip, which holds three more:
//
// 3. The band is two parallel lines around the entrances. It's far tighter than the area, wherever
//    the pen comes from, as `feather`, `seesaw` and `crowded_slant` need.
// 4. The opposite clearing is the last one on the other side of the band. It serves a pen that
//    returns to each side in turn, as in an `any_slant` whose lines end at a few spots.
// 5. The hub is a clearing around the center of a circle that the entrances lie along. From near
//    there they're all about as far, and a clearing around where the pen last was is too lopsided
//    to tell them apart, as in `iris`.
//
// The area, band and hub are worked out when the tree is built, from the line and circle that
// fitting.stet guesses, and they shrink as entrances are dropped. The two clearings begin with no
// radius, and are left by searches.
import ./clearing { Clearing, is_outside, no_clearing }
import ./entrances { Entrance, Hop, is_better, is_floor }
import ./fitting { Fit }
import ./sheet { Area, Point, is_inside, separation, squared_distance }
import ./strip { Strip, is_in }

// The bounds are none once the part is empty.
pub type Limits { bounds: Bounds?, clearing: Clearing, strip: Strip? }
  claim @clearing.squared_radius >= 0

// This has the earliest route and offset, or a search would have to look at every entrance of many
// that share a point.
data Bounds { area: Area, earliest: (Size, Size) }

pub fn Limits.of(entrances: [Entrance], fit: Fit) -> Limits {
  claim result.hold_for(entrances)

  Limits { bounds: bounds_of(entrances), clearing: no_clearing, strip: Strip.of(entrances, fit) }
}

pub fn Limits.area(self) -> Area? { @bounds?.area }

// No hop to one of the entrances is less than this. It's only a rough limit if that already rules
// out beating `best`.
internal inline fn Limits.least_possible(
  self,
  entrances: ProofOnly<List<Entrance>>,
  pen: Point,
  best: Hop?,
) -> Hop? {
  proved require @hold_for(entrances)
  claim never panics
  claim every entrance in entrances { is_floor(result, entrance, pen) }
  claim if result is some(hop) { hop.squared_length >= 0 }

  Bounds { area, earliest: (route, offset) } = try @bounds

  // No limit can overflow, since none is more than the hop to this entrance.
  spec witness = entrances[0].point
  prove is_inside(witness, area) and is_outside(witness, @clearing)
  by_area = squared_distance(pen, area.nearest_to(pen))

  // Every entrance was outside the clearing, and the pen's move can only have gained so much.
  by_clearing = @clearing.squared_radius + area.least_change(@clearing.center, pen)
  rough = Hop { squared_length: max(by_area, by_clearing), route, offset }
  if is_better(rough, best) and @needs_strip(pen) and @strip is some(strip) {
    prove is_in(witness, strip)
    by_strip = strip.least_squared_length(area, @clearing, pen)
    if by_strip > rough.squared_length { return Hop { ..rough, squared_length: Int(by_strip) } }
  }

  rough
}

// Whether the strip is worth the time that it takes to ask it and to keep it tight. That's only
// when both the area and the clearing are poor limits for a pen at this point.
pub fn Limits.needs_strip(self, pen: Point) -> Bool {
  Bounds { area, .. } = @bounds else return false
  squared_diagonal = squared_distance(area.low, area.high)
  squared_move = squared_distance(@clearing.center, pen)

  // The area is good enough for a pen that's within one diagonal of it.
  if squared_distance(pen, area.nearest_to(pen)) <= squared_diagonal { return false }

  // The clearing is good enough if the pen has moved no more than a diagonal since it was made, as
  // in `ellipse`. But near a hub, as in `iris`, even a short move changes which entrance is
  // nearest.
  squared_move > squared_diagonal
    or (@strip is some(strip) and strip.has_hub_near(pen, squared_move))
}

// Shrinks to the entrances that a leaf has left.
pub fn Limits.shrink_to(edit self, entrances: [Entrance]) {
  claim if every entrance in entrances { (old self).admit(entrance) } { @hold_for(entrances) }

  @bounds = bounds_of(entrances)
  if edit @strip is some(strip) { strip.shrink_to(entrances) }
}

// Shrinks to the limits of a fork's two halves.
pub fn Limits.shrink_to_halves(edit self, low: Limits, high: Limits, needs_strip: Bool) {
  claim @are_empty() == (low.are_empty() and high.are_empty())
  claim every entrance: Entrance {
    if (old self).admit(entrance) and (low.admit(entrance) or high.admit(entrance)) {
      @admit(entrance)
    }
  }

  @bounds = joined(low.bounds, high.bounds)
  if needs_strip
      and edit @strip is some(strip)
      and low.strip is some(one)
      and high.strip is some(other) {
    strip.shrink_to_halves(one, other)
  }
}

// Records that a search found no entrance within this distance of the pen.
internal fn Limits.clear_around(edit self, pen: Point, squared_radius: Int, needs_strip: Bool) {
  proved require squared_radius >= 0
  claim @are_empty() == (old self).are_empty()
  claim every entrance: Entrance {
    if (old self).admit(entrance) and separation(pen, entrance.point) >= squared_radius {
      @admit(entrance)
    }
  }

  if needs_strip and edit @strip is some(strip) { strip.keep_if_opposite(@clearing, pen) }
  @clearing = Clearing { center: pen, squared_radius }
}

fn bounds_of(entrances: [Entrance]) -> Bounds? {
  claim is_bounded(entrances, result)

  var bounds: Bounds? = none
  for each in entrances {
    area = Area { low: each.point, high: each.point }
    bounds = joined(bounds, Bounds { area, earliest: (each.route, each.offset) })
  }

  bounds
}

fn joined(one: Bounds?, other: Bounds?) -> Bounds? {
  a = one else return other
  b = other else return one
  Bounds { area: a.area.joined(b.area), earliest: min(a.earliest, b.earliest) }
}

// The claims above are written in terms of these definitions, which are never compiled.

// Whether every limit is true of these entrances.
pub spec fn Limits.hold_for(self, entrances: [Entrance]) -> Bool {
  @are_empty() == (entrances.size == 0) and every entrance in entrances { @admit(entrance) }
}

pub spec fn Limits.are_empty(self) -> Bool { @bounds is none }

pub spec fn Limits.admit(self, entrance: Entrance) -> Bool {
  opaque

  @bounds is some(all)
    and is_inside(entrance.point, all.area)
    and all.earliest <= (entrance.route, entrance.offset)
    and is_outside(entrance.point, @clearing)
    and if @strip is some(strip) { is_in(entrance.point, strip) }
}

spec fn is_bounded(entrances: [Entrance], bounds: Bounds?) -> Bool {
  all = bounds else return entrances.size == 0
  entrances.size > 0 and every each in entrances {
    is_inside(each.point, all.area) and all.earliest <= (each.route, each.offset)
  }
}
