// Drawings of any size, in shapes that punish a search for the nearest trail.
import math { tau }
import random { Rng }
import ../helpers/points { Line, Point }

const limit = 1_000_000_000

// How plans.stet times a drawing: a million lines of each kind, or 200,000 directed lines for each
// of ten seeds.
pub type Trial = a_million | ten_seeds

// A million edges have to be planned in seconds, even if they start along a line or a circle. Each
// limit is for one plan, and is a small part of what quadratic work would need.
pub table Drawing    | trial: Trial | cpu_limit: Duration {
  // Rows of dashes, where most hops tie with another.
  rows               | :a_million   | 10s
  scattered_dashes   | :a_million   | 25s
  scattered_boxes    | :a_million   | 25s
  // A grid of cells would have nearly everything in a few of them.
  clusters           | :a_million   | 25s
  // A tree that took turns between the axes would waste half its levels on the first.
  upright_line       | :a_million   | 25s
  slanted_line       | :a_million   | 25s
  // Every line begins at one point, so only the order of the trails tells them apart.
  burst              | :a_million   | 25s
  // Every line ends at one point, so if they're directed, the pen searches from there each time.
  funnel             | :a_million   | 25s
  // The same from a circle, where every start is about as near as any other.
  wheel              | :a_million   | 25s
  // If these are directed, each search is from far away, and many starts are nearly the nearest.
  between_clusters   | :a_million   | 25s
  hatching           | :a_million   | 25s
  // The same from a new place each time.
  circle_to_anywhere | :a_million   | 25s
  slant_to_anywhere  | :a_million   | 25s
  // Lines leave a slanted line at right angles, on alternate sides.
  feather            | :a_million   | 10s
  long_feather       | :a_million   | 10s
  shallow_feather    | :a_million   | 10s
  // Lines from a diagonal end at two far points in turn, one on each side.
  seesaw             | :a_million   | 10s
  // The starts are so close along a slant that many share each point, and the pen comes and goes.
  crowded_slant      | :a_million   | 25s
  // Lines from a circle end near its center, some of them very near.
  iris               | :a_million   | 25s
  // The same from an ellipse, where the last search says enough, and anything more only adds time.
  ellipse            | :a_million   | 25s
  // The same from a circle with fine teeth, which fit neither a line nor a circle closely.
  // This is the slow curve that README.md warns of.
  gear               | :a_million   | 300s
  // The seed chooses the line or circle that these start along, and where they end.
  any_slant          | :ten_seeds   | 5s
  any_crowd          | :ten_seeds   | 8s
  any_circle         | :ten_seeds   | 5s
  // One closed trail, with an entrance for each edge.
  ring               | :a_million   | 25s
}

// Makes a drawing of about this many lines.
pub fn Drawing.lines(self, size: Size, seed: u64 = 1) -> List<Line> {
  var rng = random.new(seed)
  side = size.isqrt()
  centers = List.filled_by(100, _ => around((0, 0), limit - 9_000, edit rng))
  match self {
    :rows => draw(size, at => dash_at((2 * (at % side), 3 * (at / side))))
    :scattered_dashes => draw(size, _ => dash_at(around((0, 0), limit - 9, edit rng)))
    :scattered_boxes => scattered_boxes(size, seed)
    :clusters => draw(size, at => dash_at(around(centers[at % centers.size], 300, edit rng)))
    :upright_line => draw(size, _ => ((0, rng.below(limit)), (0, rng.below(limit))))
    :slanted_line => draw(size, at => ((3 * at, 3 * at), (3 * at + 1, 3 * at + 1)))
    :burst => draw(size, _ => ((0, 0), around((0, 0), limit, edit rng)))
    :funnel => draw(size, _ => (around((0, 0), limit, edit rng), (0, 0)))
    :wheel => draw(size, at => (on_circle(at, size), (0, 0)))
    :between_clusters => draw(size, _ => {
      (around(centers[0], 9_000, edit rng), around(centers[1], 9_000, edit rng))
    })
    :hatching => draw(size, at => ((at, at), (at + 10 * size, at - 10 * size)))
    :circle_to_anywhere =>
      draw(size, at => { (on_circle(at, size), around((0, 0), limit / 2, edit rng)) })
    :slant_to_anywhere => draw(size, at => ((at, at), around((0, 0), size, edit rng)))
    :feather => draw(size, at => barb((at, at), (-1_000_000, 1_000_000), at))
    :long_feather => draw(size, at => barb((at, at), (-10_000_000, 10_000_000), at))
    :shallow_feather => draw(size, at => barb((3 * at, at), (-1_000_000, 3_000_000), at))
    :seesaw => draw(size, at => {
      ((at, at), barb((500_000, 500_000), (-300_500_000, 300_500_000), at).1)
    })
    :crowded_slant => draw(size, at => {
      reach = F64(limit / 2) * rng.float()
      start = toward((0, 0), F64(at - size / 2) / 50.0, 0.55)
      (start, toward((0, 0), if at % 2 == 0 { reach } else { -reach }, 0.55 + tau / 4.0))
    })
    :iris => draw(size, at => (on_circle(at, size), near((0, 0), 20.0, edit rng)))
    :ellipse => draw(size, at => (flattened(on_circle(at, size)), near((0, 0), 20.0, edit rng)))
    :gear => draw(size, at => (on_gear(at, size), near((0, 0), 29.0, edit rng)))
    :any_slant => from_a_slant(size, seed)
    :any_crowd => from_a_crowd(size, seed)
    :any_circle => from_a_circle(size, seed)
    :ring => draw(size, at => (on_circle(at, size), on_circle((at + 1) % size, size)))
  }
}

fn draw(size: Size, line_at: fn(Int) -> Line) -> List<Line> {
  List<Line>.filled_by(size, at => line_at(at))
}

fn scattered_boxes(size: Size, seed: u64) -> List<Line> {
  var rng = random.new(seed)
  List.filled_by(size / 4, _ => around((0, 0), limit - 9, edit rng)).flat_map(box_at)
}

// Where lines from a slanted line end. All but the last go off at right angles, to either side.
type Ends = beside_the_start | at_a_few_spots | beside_any_start | at_any_distance | anywhere

// The starts are rounded, so they aren't quite in line, and that decides which is nearest.
fn from_a_slant(size: Size, seed: u64) -> List<Line> {
  var rng = random.new(seed)
  ends = Ends.all[Int(seed % 5)]
  middle = around((0, 0), limit / 10, edit rng)
  (angle, gap) = (tau * rng.float(), 2.0.pow(8.0 * rng.float() - 2.0))
  reach = F64(limit) / 2.0.pow(1.0 + 8.0 * rng.float())
  starts = List.filled_by(size, at => toward(middle, gap * F64(at - size / 2), angle))
  draw(size, at => {
    across = angle + tau * if at % 2 == 0 { 0.25 } else { 0.75 }
    end = match ends {
      :beside_the_start => toward(starts[at], reach, across)
      :at_a_few_spots => toward(starts[size * rng.below(3) / 3], reach, across)
      :beside_any_start => toward(starts[rng.below(size)], reach, across)
      :at_any_distance => toward(middle, reach.pow(rng.float()), across)
      :anywhere => around((0, 0), limit, edit rng)
    }

    (starts[at], end)
  })
}

// Lines from a slanted line, with 4 to 512 starts for each unit of its length, which may bunch up
// toward one end. They end at any distance, on either side.
fn from_a_crowd(size: Size, seed: u64) -> List<Line> {
  var rng = random.new(seed)
  (first, angle) = (around((0, 0), limit / 10, edit rng), tau * rng.float())
  (length, bunching) = (F64(size) / 2.0.pow(2.0 + 7.0 * rng.float()), 1.0 + 3.0 * rng.float())
  draw(size, _ => {
    start = toward(first, length * rng.float().pow(bunching), angle)
    (start, toward(start, F64(limit) * (rng.float() - 0.5), angle + tau / 4.0))
  })
}

// Lines from an arc of any length to near its center.
fn from_a_circle(size: Size, seed: u64) -> List<Line> {
  var rng = random.new(seed)
  center = around((0, 0), limit / 2, edit rng)
  (radius, bits) = (F64(limit) / 2.0.pow(1.0 + 10.0 * rng.float()), 18.0 * rng.float())
  (first, sweep) = (tau * rng.float(), tau * rng.float())
  draw(size, _ => {
    (toward(center, radius, first + sweep * rng.float()), near(center, bits, edit rng))
  })
}

fn around(center: Point, reach: Int, edit rng: Rng) -> Point {
  (center.0 - reach + rng.below(2 * reach + 1), center.1 - reach + rng.below(2 * reach + 1))
}

// A point in any direction from the center, whose distance has any number of bits up to `bits`.
fn near(center: Point, bits: F64, edit rng: Rng) -> Point {
  toward(center, 2.0.pow(bits * rng.float()), tau * rng.float())
}

fn on_circle(at: Int, count: Int) -> Point {
  toward((0, 0), F64(limit), tau * F64(at) / F64(count))
}

fn flattened(point: Point) -> Point { (point.0, point.1 / 2) }

// There's a tooth for every 20 points.
fn on_gear(at: Int, count: Int) -> Point {
  radius = F64(limit) * (0.9 + 0.0005 * (tau * F64(at) / 20.0).sin())
  toward((0, 0), radius, tau * F64(at) / F64(count))
}

fn toward(from: Point, distance: F64, angle: F64) -> Point {
  (from.0 + rounded(distance * angle.cos()), from.1 + rounded(distance * angle.sin()))
}

fn rounded(value: F64) -> Int { value.round().to_int() else panic("a sine is finite") }

// A line that goes this far from its start if `turn` is even, and the opposite way if it's odd.
fn barb(start: Point, reach: Point, turn: Int) -> Line {
  sign = if turn % 2 == 0 { 1 } else { -1 }
  (start, (start.0 + sign * reach.0, start.1 + sign * reach.1))
}

fn dash_at(start: Point) -> Line { (start, (start.0 + 1, start.1)) }

fn box_at(corner: Point) -> List<Line> {
  (x, y) = corner
  corners = [(x, y), (x + 9, y), (x + 9, y + 9), (x, y + 9)]
  List<Line>.filled_by(4, at => (corners[at], corners[(at + 1) % 4]))
}
