// The places where routes may begin, in a k-d tree that finds the nearest one to the pen.
import sorted
import ./sheet { Area, Point, squared_distance }

// The plain cover reaches this point after `offset` moves of the route with this index.
pub data Entrance { point: Point, route: Size, offset: Size }

// A hop to an entrance. The least is the one to take, so a tie goes to the earlier route, and then
// to the earlier offset.
pub data Hop { squared_length: Int, route: Size, offset: Size }
Hop is Ordered

// A drawn route's entrances stay until a search comes across them. Bounds are none once it's empty.
pub type Tree { bounds: Bounds?, clearing: Clearing, content: Content }

type Content = leaf(List<Entrance>) | fork(Tree, Tree)

// What a search knows of a tree without looking inside. It has the earliest route and offset, or a
// search would have to look at every entrance of many that share a point.
data Bounds { area: Area, earliest: (Size, Size) }

// A circle with no entrance inside it, around the pen as it was at the last search. An area's
// corners stick out toward the pen, so by areas alone, a pen that keeps coming back to about the
// same place would look again at all that's nearly the nearest.
data Clearing { center: Point, squared_radius: Int }

const no_clearing = Clearing { center: Point { x: 0, y: 0 }, squared_radius: 0 }

const leaf_size = 16

// Reorders the entrances as it goes. It halves them at each level, so the recursion is shallow.
pub fn Tree.of(edit entrances: [Entrance]) -> Tree {
  bounds = bounds_of(entrances)
  if entrances.size <= leaf_size or bounds is not some(all) {
    return Tree { bounds, clearing: no_clearing, content: :leaf(entrances.list()) }
  }

  half = entrances.size / 2
  if all.area.is_wide() {
    sorted.select_nth(edit entrances, half, (a, b) => a.point.x < b.point.x)
  } else {
    sorted.select_nth(edit entrances, half, (a, b) => a.point.y < b.point.y)
  }

  content = Content.fork(Tree.of(edit entrances[..half]), Tree.of(edit entrances[half..]))
  Tree { bounds, clearing: no_clearing, content }
}

// Lowers `best` to the least hop from the pen to an entrance of a route that isn't drawn.
pub fn Tree.search(edit self, pen: Point, is_drawn: [Bool], edit best: Hop?) {
  if not is_better(@least_possible(pen), best) { return }
  var least: Hop? = none
  match edit @content {
    :leaf(entrances) => {
      entrances.retain(entrance => not is_drawn[entrance.route])
      for entrance in entrances { least = lesser(least, hop_to(entrance, pen)) }
      best = lesser(best, least)
      @bounds = bounds_of(entrances)
    }
    :fork(low, high) => {
      if is_better(high.least_possible(pen), low.least_possible(pen)) {
        high.search(pen, is_drawn, edit best)
        low.search(pen, is_drawn, edit best)
      } else {
        low.search(pen, is_drawn, edit best)
        high.search(pen, is_drawn, edit best)
      }

      least = lesser(low.least_possible(pen), high.least_possible(pen))
      @bounds = joined(low.bounds, high.bounds)
    }
  }

  if least is some(hop) {
    @clearing = Clearing { center: pen, squared_radius: hop.squared_length }
  }
}

// No hop into the tree is less than this.
fn Tree.least_possible(self, pen: Point) -> Hop? {
  bounds = try @bounds
  by_area = squared_distance(pen, bounds.area.nearest_to(pen))
  by_clearing = @clearing.squared_radius + bounds.area.least_change(@clearing.center, pen)
  (route, offset) = bounds.earliest
  Hop { squared_length: max(by_area, by_clearing), route, offset }
}

fn hop_to(entrance: Entrance, pen: Point) -> Hop {
  squared_length = squared_distance(pen, entrance.point)
  Hop { squared_length, route: entrance.route, offset: entrance.offset }
}

// Any hop is better than none.
fn is_better(hop: Hop?, other: Hop?) -> Bool { hop is some(a) and (other is not some(b) or a < b) }

fn lesser(one: Hop?, other: Hop?) -> Hop? {
  if is_better(other, one) { other } else { one }
}

fn bounds_of(entrances: [Entrance]) -> Bounds? {
  var bounds: Bounds? = none
  for each in entrances {
    area = Area { low: each.point, high: each.point }
    bounds = joined(bounds, Bounds { area, earliest: (each.route, each.offset) })
  }

  bounds
}

fn joined(one: Bounds?, other: Bounds?) -> Bounds? {
  a = one else return other
  b = other else return one
  Bounds { area: a.area.joined(b.area), earliest: min(a.earliest, b.earliest) }
}
