// Drawings of any size, in shapes that punish a search for the nearest trail.
import math { tau }
import random { Rng }
import ../helpers/points { Line, Point }

const limit = 1_000_000_000

pub type Drawing =
  // Rows of dashes, where most hops tie with another.
  | rows
  | scattered_dashes
  | scattered_boxes
  // A grid of cells would have nearly everything in a few of them.
  | clusters
  // A tree that took turns between the axes would waste half its levels on the first.
  | upright_line
  | slanted_line
  // Every line begins at one point, so only the order of the trails tells them apart.
  | burst
  // Every line ends at one point, so if they're directed, the pen searches from there each time.
  | funnel
  // The same from a circle, where every start is about as near as any other.
  | wheel
  // If these are directed, each search is from far away, and many starts are nearly the nearest.
  | between_clusters
  | hatching
  // The same from a new place each time.
  | circle_to_anywhere
  | slant_to_anywhere
  // Lines leave a slanted line at right angles, on alternate sides.
  | feather
  | long_feather
  | shallow_feather
  // Lines from a diagonal end at two far points in turn, one on each side.
  | seesaw
  // The starts are so close along a slant that many share each point, and the pen comes and goes.
  | crowded_slant
  // Lines from a circle end near its center, some of them very near.
  | iris
  // The same from an ellipse, where the last search says enough, and anything more only adds time.
  | ellipse
  // The same from a circle with fine teeth, which fit neither a line nor a circle closely.
  | gear
  // The seed chooses the line or circle that these start along, and where they end.
  | any_slant
  | any_crowd
  | any_circle
  // One closed trail, with an entrance for each edge.
  | ring

// Makes a drawing of about this many lines.
pub fn Drawing.lines(self, size: Size, seed: u64 = 1) -> List<Line> {
  var rng = random.new(seed)
  if self is :any_slant { return from_a_slant(size, Ends.all[Int(seed % 5)], edit rng) }
  if self is :any_crowd { return from_a_crowd(size, edit rng) }
  if self is :any_circle { return from_a_circle(size, edit rng) }
  side = size.isqrt()
  if self is :scattered_boxes {
    return List.filled_by(size / 4, _ => around((0, 0), limit - 9, edit rng)).flat_map(box_at)
  }

  centers = List.filled_by(100, _ => around((0, 0), limit - 9_000, edit rng))
  List<Line>.filled_by(size, at => match self {
    :rows => dash_at((2 * (at % side), 3 * (at / side)))
    :scattered_dashes => dash_at(around((0, 0), limit - 9, edit rng))
    :clusters => dash_at(around(centers[at % centers.size], 300, edit rng))
    :upright_line => ((0, rng.below(limit)), (0, rng.below(limit)))
    :slanted_line => ((3 * at, 3 * at), (3 * at + 1, 3 * at + 1))
    :burst => ((0, 0), around((0, 0), limit, edit rng))
    :funnel => (around((0, 0), limit, edit rng), (0, 0))
    :wheel => (on_circle(at, size), (0, 0))
    :between_clusters => (around(centers[0], 9_000, edit rng), around(centers[1], 9_000, edit rng))
    :hatching => ((at, at), (at + 10 * size, at - 10 * size))
    :circle_to_anywhere => (on_circle(at, size), around((0, 0), limit / 2, edit rng))
    :slant_to_anywhere => ((at, at), around((0, 0), size, edit rng))
    :feather => barb((at, at), (-1_000_000, 1_000_000), at)
    :long_feather => barb((at, at), (-10_000_000, 10_000_000), at)
    :shallow_feather => barb((3 * at, at), (-1_000_000, 3_000_000), at)
    :seesaw => ((at, at), barb((500_000, 500_000), (-300_500_000, 300_500_000), at).1)
    :crowded_slant => {
      reach = F64(limit / 2) * rng.float()
      start = toward((0, 0), F64(at - size / 2) / 50.0, 0.55)
      (start, toward((0, 0), if at % 2 == 0 { reach } else { -reach }, 0.55 + tau / 4.0))
    }
    :iris => (on_circle(at, size), near((0, 0), 20.0, edit rng))
    :ellipse => (flattened(on_circle(at, size)), near((0, 0), 20.0, edit rng))
    :gear => (on_gear(at, size), near((0, 0), 29.0, edit rng))
    :ring => (on_circle(at, size), on_circle((at + 1) % size, size))
    :scattered_boxes | :any_slant | :any_crowd | :any_circle => panic("these were made above")
  })
}

// Where lines from a slanted line end. All but the last go off at right angles, to either side.
type Ends = beside_the_start | at_a_few_spots | beside_any_start | at_any_distance | anywhere

// The starts are rounded, so they aren't quite in line, and that decides which is nearest.
fn from_a_slant(size: Size, ends: Ends, edit rng: Rng) -> List<Line> {
  middle = around((0, 0), limit / 10, edit rng)
  (angle, gap) = (tau * rng.float(), 2.0.pow(8.0 * rng.float() - 2.0))
  reach = F64(limit) / 2.0.pow(1.0 + 8.0 * rng.float())
  starts = List.filled_by(size, at => toward(middle, gap * F64(at - size / 2), angle))
  List<Line>.filled_by(size, at => {
    across = angle + tau * if at % 2 == 0 { 0.25 } else { 0.75 }
    end = match ends {
      :beside_the_start => toward(starts[at], reach, across)
      :at_a_few_spots => toward(starts[size * rng.below(3) / 3], reach, across)
      :beside_any_start => toward(starts[rng.below(size)], reach, across)
      :at_any_distance => toward(middle, reach.pow(rng.float()), across)
      :anywhere => around((0, 0), limit, edit rng)
    }

    (starts[at], end)
  })
}

// Lines from a slanted line, with 4 to 512 starts for each unit of its length, which may bunch up
// toward one end. They end at any distance, on either side.
fn from_a_crowd(size: Size, edit rng: Rng) -> List<Line> {
  (first, angle) = (around((0, 0), limit / 10, edit rng), tau * rng.float())
  (length, bunching) = (F64(size) / 2.0.pow(2.0 + 7.0 * rng.float()), 1.0 + 3.0 * rng.float())
  List<Line>.filled_by(size, _ => {
    start = toward(first, length * rng.float().pow(bunching), angle)
    (start, toward(start, F64(limit) * (rng.float() - 0.5), angle + tau / 4.0))
  })
}

// Lines from an arc of any length to near its center.
fn from_a_circle(size: Size, edit rng: Rng) -> List<Line> {
  center = around((0, 0), limit / 2, edit rng)
  (radius, bits) = (F64(limit) / 2.0.pow(1.0 + 10.0 * rng.float()), 18.0 * rng.float())
  (first, sweep) = (tau * rng.float(), tau * rng.float())
  List<Line>.filled_by(size, _ => {
    (toward(center, radius, first + sweep * rng.float()), near(center, bits, edit rng))
  })
}

fn around(center: Point, reach: Int, edit rng: Rng) -> Point {
  (center.0 - reach + rng.below(2 * reach + 1), center.1 - reach + rng.below(2 * reach + 1))
}

// A point in any direction from the center, whose distance has any number of bits up to `bits`.
fn near(center: Point, bits: F64, edit rng: Rng) -> Point {
  toward(center, 2.0.pow(bits * rng.float()), tau * rng.float())
}

fn on_circle(at: Int, count: Int) -> Point {
  toward((0, 0), F64(limit), tau * F64(at) / F64(count))
}

fn flattened(point: Point) -> Point { (point.0, point.1 / 2) }

// There's a tooth for every 20 points.
fn on_gear(at: Int, count: Int) -> Point {
  radius = F64(limit) * (0.9 + 0.0005 * (tau * F64(at) / 20.0).sin())
  toward((0, 0), radius, tau * F64(at) / F64(count))
}

fn toward(from: Point, distance: F64, angle: F64) -> Point {
  (from.0 + rounded(distance * angle.cos()), from.1 + rounded(distance * angle.sin()))
}

fn rounded(value: F64) -> Int { value.round().to_int() else panic("a sine is finite") }

// A line that goes this far from its start if `turn` is even, and the opposite way if it's odd.
fn barb(start: Point, reach: Point, turn: Int) -> Line {
  sign = if turn % 2 == 0 { 1 } else { -1 }
  (start, (start.0 + sign * reach.0, start.1 + sign * reach.1))
}

fn dash_at(start: Point) -> Line { (start, (start.0 + 1, start.1)) }

fn box_at(corner: Point) -> List<Line> {
  (x, y) = corner
  corners = [(x, y), (x + 9, y), (x + 9, y + 9), (x, y + 9)]
  List<Line>.filled_by(4, at => (corners[at], corners[(at + 1) % 4]))
}
