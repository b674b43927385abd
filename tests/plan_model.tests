// A slow, plain plan, by the rule that the pen always hops to the nearest place where a trail not
// yet drawn may begin. It's given the plain cover, and calls none of the package's functions.
import euler { Cover, Kind, Plan, Trail }
import ../helpers/points { Point, squared_hop }
import ../helpers/walk { Pair }
import ./model { ways_to_draw }

type Stroke = Trail<Pair, Int>

// Checks a plan against the one that's found by trying every way to draw every trail that's left.
pub fn expect_nearest_first(
  plain: Cover<Pair, Int>,
  kind: Kind,
  positions: [Point],
  home: Point,
  found: Plan<Pair, Int>,
) {
  var left = copy plain.trails, pen = home, trails = List<Stroke>(), hops = List<F64>()
  while not left.is_empty() {
    var chosen = 0, drawn = copy left[0]
    for index, trail in left {
      for way in ways_to_draw(trail, kind) {
        if squared_hop(pen, positions[way.start]) < squared_hop(pen, positions[drawn.start]) {
          chosen = index
          drawn = way
        }
      }
    }

    _ = left.remove(chosen)
    hops.push(F64(squared_hop(pen, positions[drawn.start])).sqrt())
    pen = positions[drawn.end]
    trails.push(drawn)
  }

  expect found.trails == trails
  expect found.hops == hops and found.total == hops.sum()
  expect found.unbalanced == plain.unbalanced and found.pieces == plain.pieces
  expect found.is_circuit() == (plain.trails.size == 1 and plain.trails[0].is_closed)
}
