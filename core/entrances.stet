// The places where routes may begin, and the pen's hops to them.
import ./sheet { Point, separation, squared_distance }

// The plain cover reaches this point after `offset` moves of the route with this index.
pub data Entrance { point: Point, route: Size, offset: Size }

// A hop to an entrance. The least is the one to take, so a tie goes to the earlier route, and then
// to the earlier offset.
pub data Hop { squared_length: Int, route: Size, offset: Size }
Hop is Ordered

pub fn least_hop(entrances: [Entrance], pen: Point) -> Hop? {
  claim every entrance in entrances { is_floor(result, entrance, pen) }
  claim if result is some(hop) {
    any entrance in entrances { is_hop_to(hop, entrance, pen) }
  }

  var least: Hop? = none
  for entrance in entrances { least = lesser(least, hop_to(entrance, pen)) }
  least
}

fn hop_to(entrance: Entrance, pen: Point) -> Hop {
  squared_length = squared_distance(pen, entrance.point)
  Hop { squared_length, route: entrance.route, offset: entrance.offset }
}

// Any hop is better than none.
pub fn is_better(hop: Hop?, other: Hop?) -> Bool {
  hop is some(a) and (other is not some(b) or a < b)
}

pub fn lesser(one: Hop?, other: Hop?) -> Hop? {
  if is_better(other, one) { other } else { one }
}

// The claims above are written in terms of these definitions, which are never compiled.

pub spec fn is_hop_to(hop: Hop, entrance: Entrance, pen: Point) -> Bool {
  hop.squared_length == separation(pen, entrance.point)
    and hop.route == entrance.route
    and hop.offset == entrance.offset
}

// Whether there's a hop, and the hop to this entrance isn't less.
pub spec fn is_floor(floor: Hop?, entrance: Entrance, pen: Point) -> Bool {
  floor is some(hop)
    and (hop.squared_length, hop.route, hop.offset)
      <= (separation(pen, entrance.point), entrance.route, entrance.offset)
}
