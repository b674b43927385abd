// Orders that aren't valid on the ends that they're given, because of the data or of a slip.
import euler
import sim
import tasks

type Point = (F64, F64)
type Stroke = (Point, Point)

const nan = 0.0 / 0.0

fn expect_refused(strokes: [Stroke], is_before: fn(Point, Point) -> Bool) {
  kind = each(euler.Kind.all)
  sim.allow_panics(1)
  expect tasks.isolated(() => euler.cover(strokes, kind, stroke => stroke, is_before)) fails
}

test "a NaN doesn't make a circuit of strokes that don't meet" {
  expect_refused([((3.0, 0.0), (nan, 0.0)), ((1.0, 0.0), (2.0, 0.0))], (a, b) => a < b)
}

test "a NaN doesn't join two strokes that have none" {
  strokes: List<Stroke> = [
    ((nan, nan), (0.0, 0.0)),
    ((1.0, 1.0), (2.0, 2.0)),
    ((5.0, 5.0), (6.0, 6.0)),
  ]

  expect_refused(strokes, (a, b) => a < b)
}

test "an order that compares both coordinates at once doesn't join points that it can tell apart" {
  strokes: List<Stroke> = [((0.0, 9.0), (1.0, 1.0)), ((2.0, 2.0), (9.0, 0.0))]
  expect_refused(strokes, (a, b) => a.0 < b.0 and a.1 < b.1)
}
