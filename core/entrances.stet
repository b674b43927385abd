// The places where routes may begin, in a k-d tree that finds the nearest one to the pen.
import sorted
import ./fitting { Fit }
import ./sheet { Area, Point, is_inside, separation, squared_distance }
import ./strip { Clearing, Strip, is_along, is_clear, is_in, is_outside, no_clearing }

// The plain cover reaches this point after `offset` moves of the route with this index.
pub data Entrance { point: Point, route: Size, offset: Size }

// A hop to an entrance. The least is the one to take, so a tie goes to the earlier route, and then
// to the earlier offset.
pub data Hop { squared_length: Int, route: Size, offset: Size }
Hop is Ordered

// A drawn route's entrances stay until a search comes across them. Bounds are none once it's empty.
pub type Tree { bounds: Bounds?, clearing: Clearing, strip: Strip?, content: Content }
  claim is_bounded(items_in(@content), @bounds)
  claim is_clear(items_in(@content), @clearing)
  claim @clearing.squared_radius >= 0
  claim if @strip is some(strip) { is_along(items_in(@content), strip) }

type Content = leaf(List<Entrance>) | fork(Tree, Tree)

// What a search knows of a tree without looking inside. It has the earliest route and offset, or a
// search would have to look at every entrance of many that share a point.
data Bounds { area: Area, earliest: (Size, Size) }

// Reading a leaf from end to end is cheaper than fetching the nodes of a deeper tree.
const leaf_size = 64

const sample_size = 16

// Reorders the entrances as it goes. It halves them at each level, so the recursion is shallow.
// `outer` is the fit of the tree that this one is half of.
pub fn Tree.of(edit entrances: [Entrance], outer: Fit = Fit {}) -> Tree {
  decreases entrances.size
  claim terminates
  claim never panics except ["deep recursion"]
  claim every entrance: Entrance {
    result.items().has(entrance) == (old entrances).has(entrance)
  }

  bounds = bounds_of(entrances)
  fit = outer.refined(sample_of(entrances))
  strip = Strip.of(entrances, fit)
  if entrances.size <= leaf_size or bounds is not some(all) {
    return Tree { bounds, clearing: no_clearing, strip, content: :leaf(entrances.list()) }
  }

  half = entrances.size / 2
  spec given = entrances
  is_wide = all.area.is_wide()
  sorted.select_nth(edit entrances, half, (a, b) => {
    if is_wide { a.point.x < b.point.x } else { a.point.y < b.point.y }
  })

  low = Tree.of(edit entrances[..half], fit)
  high = Tree.of(edit entrances[half..], fit)
  content = Content.fork(low, high)
  prove every entrance in items_in(content) { given.has(entrance) }
  Tree { bounds, clearing: no_clearing, strip, content }
}

// Lowers `best` to the least hop from the pen to an entrance of a route that isn't drawn. No hop to
// an entrance that's left in the tree is less than the result.
internal fn Tree.search(edit self, pen: Point, is_drawn: [Bool], edit best: Hop?) -> Hop? {
  proved require every entrance in @items() { entrance.route < is_drawn.size }
  claim terminates
  claim never panics except ["deep recursion"]

  // Only the entrances of drawn routes are dropped.
  claim every entrance in @items() { (old self).items().has(entrance) }
  claim every entrance in (old self).items() { is_drawn[entrance.route] or @items().has(entrance) }

  // The best hop is a real one, and no other is less.
  claim best == old best or any entrance in (old self).items() {
    not is_drawn[entrance.route] and best is some(hop) and is_hop_to(hop, entrance, pen)
  }

  claim not is_better(old best, best)
  claim every entrance in (old self).items() {
    is_drawn[entrance.route] or is_floor(best, entrance, pen)
  }

  claim every entrance in @items() { is_floor(result, entrance, pen) }
  claim if result is some(hop) { hop.squared_length >= 0 }

  needs_strip = @needs_strip(pen)
  var least: Hop? = none
  match edit @content {
    :leaf(entrances) => {
      prove every entrance in entrances { entrance.route < is_drawn.size }
      size = entrances.size
      entrances.retain(entrance => not is_drawn[entrance.route])
      least = least_hop(entrances, pen)
      best = lesser(best, least)
      if entrances.size < size {
        @bounds = bounds_of(entrances)
        if edit @strip is some(strip) { strip.shrink_to(entrances) }
      }
    }
    :fork(low, high) => {
      var to_low = low.least_possible(pen, best), to_high = high.least_possible(pen, best)
      if is_better(to_high, to_low) {
        if is_better(to_high, best) { to_high = high.search(pen, is_drawn, edit best) }
        if is_better(to_low, best) { to_low = low.search(pen, is_drawn, edit best) }
      } else {
        if is_better(to_low, best) { to_low = low.search(pen, is_drawn, edit best) }
        if is_better(to_high, best) { to_high = high.search(pen, is_drawn, edit best) }
      }

      least = lesser(to_low, to_high)
      @bounds = joined(low.bounds, high.bounds)
      if needs_strip
          and edit @strip is some(strip)
          and low.strip is some(one)
          and high.strip is some(other) {
        strip.shrink_to_halves(one, other)
      }
    }
  }

  hop = try least
  if needs_strip and edit @strip is some(strip) { strip.keep_if_opposite(@clearing, pen) }
  @clearing = Clearing { center: pen, squared_radius: hop.squared_length }
  least
}

// No hop into the tree is less than this. It's only a rough limit if that already rules out beating
// `best`.
inline fn Tree.least_possible(self, pen: Point, best: Hop?) -> Hop? {
  claim never panics
  claim every entrance in @items() { is_floor(result, entrance, pen) }
  claim if result is some(hop) { hop.squared_length >= 0 }

  Bounds { area, earliest: (route, offset) } = try @bounds

  // No limit can overflow, since none is more than the hop to this entrance.
  spec witness = @items()[0].point
  prove is_inside(witness, area) and is_outside(witness, @clearing)
  by_area = squared_distance(pen, area.nearest_to(pen))

  // Every entrance was outside the clearing, and the pen's move can only have gained so much.
  by_clearing = @clearing.squared_radius + area.least_change(@clearing.center, pen)
  rough = Hop { squared_length: max(by_area, by_clearing), route, offset }
  if is_better(rough, best) and @needs_strip(pen) and @strip is some(strip) {
    prove is_in(witness, strip)
    by_strip = strip.least_squared_length(area, @clearing, pen)
    if by_strip > rough.squared_length { return Hop { ..rough, squared_length: Int(by_strip) } }
  }

  rough
}

// A strip takes time to use and to keep tight. It adds little if the pen is near the area for its
// size. The same goes if the pen has moved less than that size, unless it's near the hub.
fn Tree.needs_strip(self, pen: Point) -> Bool {
  Bounds { area, .. } = @bounds else return false
  squared_size = squared_distance(area.low, area.high)
  squared_move = squared_distance(@clearing.center, pen)
  if squared_distance(pen, area.nearest_to(pen)) <= squared_size { return false }
  squared_move > squared_size or (@strip is some(strip) and strip.has_hub_near(pen, squared_move))
}

fn sample_of(entrances: [Entrance]) -> List<Point> {
  count = min(entrances.size, sample_size)
  List.filled_by(count, at => entrances[at * entrances.size / count].point)
}

fn least_hop(entrances: [Entrance], pen: Point) -> Hop? {
  claim every entrance in entrances { is_floor(result, entrance, pen) }
  claim if result is some(hop) {
    any entrance in entrances { is_hop_to(hop, entrance, pen) }
  }

  var least: Hop? = none
  for entrance in entrances { least = lesser(least, hop_to(entrance, pen)) }
  least
}

fn hop_to(entrance: Entrance, pen: Point) -> Hop {
  squared_length = squared_distance(pen, entrance.point)
  Hop { squared_length, route: entrance.route, offset: entrance.offset }
}

// Any hop is better than none.
fn is_better(hop: Hop?, other: Hop?) -> Bool { hop is some(a) and (other is not some(b) or a < b) }

fn lesser(one: Hop?, other: Hop?) -> Hop? {
  if is_better(other, one) { other } else { one }
}

fn bounds_of(entrances: [Entrance]) -> Bounds? {
  claim is_bounded(entrances, result)

  var bounds: Bounds? = none
  for each in entrances {
    area = Area { low: each.point, high: each.point }
    bounds = joined(bounds, Bounds { area, earliest: (each.route, each.offset) })
  }

  bounds
}

fn joined(one: Bounds?, other: Bounds?) -> Bounds? {
  a = one else return other
  b = other else return one
  Bounds { area: a.area.joined(b.area), earliest: min(a.earliest, b.earliest) }
}

// The claims above are written in terms of these definitions, which are never compiled.

pub spec fn Tree.items(self) -> [Entrance] { items_in(@content) }

spec fn items_in(content: Content) -> [Entrance] {
  match content {
    :leaf(entrances) => entrances
    :fork(low, high) => items_in(low.content) + items_in(high.content)
  }
}

spec fn is_bounded(entrances: [Entrance], bounds: Bounds?) -> Bool {
  all = bounds else return entrances.size == 0
  entrances.size > 0 and every each in entrances {
    is_inside(each.point, all.area) and all.earliest <= (each.route, each.offset)
  }
}

pub spec fn is_hop_to(hop: Hop, entrance: Entrance, pen: Point) -> Bool {
  hop.squared_length == separation(pen, entrance.point)
    and hop.route == entrance.route
    and hop.offset == entrance.offset
}

// Whether there's a hop, and the hop to this entrance isn't less.
pub spec fn is_floor(floor: Hop?, entrance: Entrance, pen: Point) -> Bool {
  floor is some(hop)
    and (hop.squared_length, hop.route, hop.offset)
      <= (separation(pen, entrance.point), entrance.route, entrance.offset)
}
