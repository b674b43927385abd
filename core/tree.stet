// A k-d tree of entrances, which finds the nearest one to the pen. limits.stet explains how a
// search knows which parts of the tree it can skip.
import sorted
import ./entrances { Entrance, Hop, is_better, is_floor, is_hop_to, least_hop, lesser }
import ./fitting { Fit }
import ./limits { Limits }
import ./sheet { Point }

// A drawn route's entrances stay until a search comes across them.
pub type Tree { limits: Limits, content: Content }
  claim @limits.hold_for(items_in(@content))

type Content = leaf(List<Entrance>) | fork(Tree, Tree)

// Reading a leaf from end to end is cheaper than fetching the nodes of a deeper tree.
const leaf_size = 64

// Every part of the tree is fitted, so it's done from a few of its entrances. Three of them fix a
// line or a circle, and the rest are enough to show how wide it is.
const sample_size = 16

// Reorders the entrances as it goes. It halves them at each level, so the recursion is shallow.
// `outer` is the fit of the tree that this one is half of.
pub fn Tree.of(edit entrances: [Entrance], outer: Fit = Fit {}) -> Tree {
  decreases entrances.size
  claim terminates
  claim never panics except ["deep recursion"]
  claim every entrance: Entrance {
    result.items().has(entrance) == (old entrances).has(entrance)
  }

  fit = outer.refined(sample_of(entrances))
  limits = Limits.of(entrances, fit)
  if entrances.size <= leaf_size or limits.area() is not some(area) {
    return Tree { limits, content: :leaf(entrances.list()) }
  }

  half = entrances.size / 2
  is_wide = area.is_wide()
  sorted.select_nth(edit entrances, half, (a, b) => {
    if is_wide { a.point.x < b.point.x } else { a.point.y < b.point.y }
  })

  low = Tree.of(edit entrances[..half], fit)
  high = Tree.of(edit entrances[half..], fit)
  Tree { limits, content: :fork(low, high) }
}

fn sample_of(entrances: [Entrance]) -> List<Point> {
  count = min(entrances.size, sample_size)
  List.filled_by(count, at => entrances[at * entrances.size / count].point)
}

// Lowers `best` to the least hop from the pen to an entrance of a route that isn't drawn. No hop to
// an entrance that's left in the tree is less than the result.
internal fn Tree.search(edit self, pen: Point, is_drawn: [Bool], edit best: Hop?) -> Hop? {
  proved require every entrance in @items() { entrance.route < is_drawn.size }
  claim terminates
  claim never panics except ["deep recursion"]

  // Only the entrances of drawn routes are dropped.
  claim every entrance in @items() { (old self).items().has(entrance) }
  claim every entrance in (old self).items() { is_drawn[entrance.route] or @items().has(entrance) }

  // The best hop is a real one, and no other is less.
  claim best == old best or any entrance in (old self).items() {
    not is_drawn[entrance.route] and best is some(hop) and is_hop_to(hop, entrance, pen)
  }

  claim not is_better(old best, best)
  claim every entrance in (old self).items() {
    is_drawn[entrance.route] or is_floor(best, entrance, pen)
  }

  claim every entrance in @items() { is_floor(result, entrance, pen) }
  claim if result is some(hop) { hop.squared_length >= 0 }

  needs_strip = @limits.needs_strip(pen)
  var least: Hop? = none
  match edit @content {
    :leaf(entrances) => {
      if drop_drawn(edit entrances, is_drawn) { @limits.shrink_to(entrances) }
      least = least_hop(entrances, pen)
      best = lesser(best, least)
    }
    :fork(low, high) => {
      // The likelier half goes first, since what's found there may rule out the other.
      var to_low = low.least_possible(pen, best), to_high = high.least_possible(pen, best)
      if is_better(to_high, to_low) {
        if is_better(to_high, best) { to_high = high.search(pen, is_drawn, edit best) }
        if is_better(to_low, best) { to_low = low.search(pen, is_drawn, edit best) }
      } else {
        if is_better(to_low, best) { to_low = low.search(pen, is_drawn, edit best) }
        if is_better(to_high, best) { to_high = high.search(pen, is_drawn, edit best) }
      }

      least = lesser(to_low, to_high)
      @limits.shrink_to_halves(low.limits, high.limits, needs_strip)
    }
  }

  hop = try least
  @limits.clear_around(pen, hop.squared_length, needs_strip)
  least
}

// Returns whether any entrances were dropped.
inline fn drop_drawn(edit entrances: List<Entrance>, is_drawn: [Bool]) -> Bool {
  size = entrances.size
  entrances.retain(entrance => not is_drawn[entrance.route])
  entrances.size < size
}

inline fn Tree.least_possible(self, pen: Point, best: Hop?) -> Hop? {
  claim never panics
  claim every entrance in @items() { is_floor(result, entrance, pen) }
  claim if result is some(hop) { hop.squared_length >= 0 }

  @limits.least_possible(proof_only(@items()), pen, best)
}

// The claims above are written in terms of these definitions, which are never compiled.

pub spec fn Tree.items(self) -> [Entrance] { items_in(@content) }

spec fn items_in(content: Content) -> [Entrance] {
  match content {
    :leaf(entrances) => entrances
    :fork(low, high) => items_in(low.content) + items_in(high.content)
  }
}
