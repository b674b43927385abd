// A circle with no entrance inside it. limits.stet says how a search uses one.
import ./entrances { Entrance }
import ./sheet { Point, separation, squared_distance }

pub data Clearing { center: Point, squared_radius: Int }

pub const no_clearing = Clearing { center: Point { x: 0, y: 0 }, squared_radius: 0 }

// The largest clearing around this center.
pub fn clearing_of(entrances: [Entrance], center: Point) -> Clearing {
  claim is_clear(entrances, result)

  var squared_radius = Int.max_value()
  for entrance in entrances {
    squared_radius = min(squared_radius, squared_distance(center, entrance.point))
  }

  Clearing { center, squared_radius }
}

// The claims are written in terms of these definitions, which are never compiled.

pub spec fn is_clear(entrances: [Entrance], clearing: Clearing) -> Bool {
  every entrance in entrances { is_outside(entrance.point, clearing) }
}

pub spec fn is_outside(point: Point, clearing: Clearing) -> Bool {
  separation(clearing.center, point) >= clearing.squared_radius
}
