// What a search knows of a part of the tree without looking inside.
import ./clearing { Clearing, is_outside, no_clearing }
import ./entrances { Entrance, Hop, is_better, is_floor }
import ./fitting { Fit }
import ./sheet { Area, Point, is_inside, separation, squared_distance }
import ./strip { Strip, is_in }

// The bounds are none once the part is empty.
pub type Limits { bounds: Bounds?, clearing: Clearing, strip: Strip? }
  claim @clearing.squared_radius >= 0

// This has the earliest route and offset, or a search would have to look at every entrance of many
// that share a point.
data Bounds { area: Area, earliest: (Size, Size) }

pub fn Limits.of(entrances: [Entrance], fit: Fit) -> Limits {
  claim result.hold_for(entrances)

  Limits { bounds: bounds_of(entrances), clearing: no_clearing, strip: Strip.of(entrances, fit) }
}

pub fn Limits.area(self) -> Area? { @bounds?.area }

// No hop to one of the entrances is less than this. It's only a rough limit if that already rules
// out beating `best`.
internal inline fn Limits.least_possible(
  self,
  entrances: ProofOnly<List<Entrance>>,
  pen: Point,
  best: Hop?,
) -> Hop? {
  proved require @hold_for(entrances)
  claim never panics
  claim every entrance in entrances { is_floor(result, entrance, pen) }
  claim if result is some(hop) { hop.squared_length >= 0 }

  Bounds { area, earliest: (route, offset) } = try @bounds

  // No limit can overflow, since none is more than the hop to this entrance.
  spec witness = entrances[0].point
  prove is_inside(witness, area) and is_outside(witness, @clearing)
  by_area = squared_distance(pen, area.nearest_to(pen))

  // Every entrance was outside the clearing, and the pen's move can only have gained so much.
  by_clearing = @clearing.squared_radius + area.least_change(@clearing.center, pen)
  rough = Hop { squared_length: max(by_area, by_clearing), route, offset }
  if is_better(rough, best) and @needs_strip(pen) and @strip is some(strip) {
    prove is_in(witness, strip)
    by_strip = strip.least_squared_length(area, @clearing, pen)
    if by_strip > rough.squared_length { return Hop { ..rough, squared_length: Int(by_strip) } }
  }

  rough
}

// A strip takes time to use and to keep tight. It adds little if the pen is near the area for its
// size. The same goes if the pen has moved less than that size, unless it's near the hub.
pub fn Limits.needs_strip(self, pen: Point) -> Bool {
  Bounds { area, .. } = @bounds else return false
  squared_size = squared_distance(area.low, area.high)
  squared_move = squared_distance(@clearing.center, pen)
  if squared_distance(pen, area.nearest_to(pen)) <= squared_size { return false }
  squared_move > squared_size or (@strip is some(strip) and strip.has_hub_near(pen, squared_move))
}

// Shrinks to the entrances that a leaf has left.
pub fn Limits.shrink_to(edit self, entrances: [Entrance]) {
  claim if every entrance in entrances { (old self).admit(entrance) } { @hold_for(entrances) }

  @bounds = bounds_of(entrances)
  if edit @strip is some(strip) { strip.shrink_to(entrances) }
}

// Shrinks to the limits of a fork's two halves.
pub fn Limits.shrink_to_halves(edit self, low: Limits, high: Limits, needs_strip: Bool) {
  claim @are_empty() == (low.are_empty() and high.are_empty())
  claim every entrance: Entrance {
    if (old self).admit(entrance) and (low.admit(entrance) or high.admit(entrance)) {
      @admit(entrance)
    }
  }

  @bounds = joined(low.bounds, high.bounds)
  if needs_strip
      and edit @strip is some(strip)
      and low.strip is some(one)
      and high.strip is some(other) {
    strip.shrink_to_halves(one, other)
  }
}

// Records that a search found no entrance within this distance of the pen.
internal fn Limits.clear_around(edit self, pen: Point, squared_radius: Int, needs_strip: Bool) {
  proved require squared_radius >= 0
  claim @are_empty() == (old self).are_empty()
  claim every entrance: Entrance {
    if (old self).admit(entrance) and separation(pen, entrance.point) >= squared_radius {
      @admit(entrance)
    }
  }

  if needs_strip and edit @strip is some(strip) { strip.keep_if_opposite(@clearing, pen) }
  @clearing = Clearing { center: pen, squared_radius }
}

fn bounds_of(entrances: [Entrance]) -> Bounds? {
  claim is_bounded(entrances, result)

  var bounds: Bounds? = none
  for each in entrances {
    area = Area { low: each.point, high: each.point }
    bounds = joined(bounds, Bounds { area, earliest: (each.route, each.offset) })
  }

  bounds
}

fn joined(one: Bounds?, other: Bounds?) -> Bounds? {
  a = one else return other
  b = other else return one
  Bounds { area: a.area.joined(b.area), earliest: min(a.earliest, b.earliest) }
}

// The claims above are written in terms of these definitions, which are never compiled.

// Whether every limit is true of these entrances.
pub spec fn Limits.hold_for(self, entrances: [Entrance]) -> Bool {
  @are_empty() == (entrances.size == 0) and every entrance in entrances { @admit(entrance) }
}

pub spec fn Limits.are_empty(self) -> Bool { @bounds is none }

pub spec fn Limits.admit(self, entrance: Entrance) -> Bool {
  opaque

  @bounds is some(all)
    and is_inside(entrance.point, all.area)
    and all.earliest <= (entrance.route, entrance.offset)
    and is_outside(entrance.point, @clearing)
    and if @strip is some(strip) { is_in(entrance.point, strip) }
}

spec fn is_bounded(entrances: [Entrance], bounds: Bounds?) -> Bool {
  all = bounds else return entrances.size == 0
  entrances.size > 0 and every each in entrances {
    is_inside(each.point, all.area) and all.earliest <= (each.route, each.offset)
  }
}
