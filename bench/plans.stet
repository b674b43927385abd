// Plans large drawings within a limit on CPU time, checks each plan, and prints the times. The
// arguments name the drawings, and with none it plans them all.
import euler { Kind, Plan, Trail }
import tasks
import ../helpers/points { Line, Point, at, squared_hop }
import ../helpers/walk
import ./drawings { Drawing }

type Problem = wrong_plan(Drawing) | stopped(Drawing, tasks.StopReport) | usage

Problem is Shown {
  fn text(self) -> LogLine {
    match self {
      :wrong_plan(drawing) => "the plan of {drawing.name} is wrong"
      :stopped(drawing, report) => "the plan of {drawing.name} didn't finish: {report}"
      :usage => "give the names of drawings in drawings.stet"
    }
  }
}

const home: Point = (0, 0)

fn may_begin_within(trail: Trail<Line, Point>, kind: Kind, pen: Point, squared: Int) -> Bool {
  if trail.is_closed {
    return trail.steps.any(
      step => min(squared_hop(pen, step.edge.0), squared_hop(pen, step.edge.1)) < squared
    )
  }

  squared_hop(pen, trail.start) < squared
    or (kind is :undirected and squared_hop(pen, trail.end) < squared)
}

// Checks every step and the length of every hop, and that a sample of the hops are the shortest.
fn is_right(lines: [Line], kind: Kind, found: Plan<Line, Point>) -> Bool {
  if walk.first_fault(lines, kind, found.trails, (a, b) => a == b) is not none { return false }
  var pen = home
  for index, trail in found.trails {
    squared = squared_hop(pen, trail.start)
    if found.hops[index] != F64(squared).sqrt() { return false }
    if index % 50_000 == 0
        and found.trails[index..].any(later => may_begin_within(later, kind, pen, squared)) {
      return false
    }

    pen = trail.end
  }

  true
}

// Whether the pen goes right along the first of a thousand rows, left along the next, and so on.
fn goes_to_and_fro(found: Plan<Line, Point>) -> Bool {
  for index, trail in found.trails {
    (row, done) = (index / 1000, index % 1000)
    if trail.start != (if row % 2 == 0 { 2 * done } else { 1999 - 2 * done }, 3 * row) {
      return false
    }
  }

  found.trails.size == 1_000_000 and found.total == 1_001_997.0
}

// Whether the pen draws a feather's lines in turn, and each hop but the first has this square.
fn goes_up_the_feather(found: Plan<Line, Point>, squared: Int) -> Bool {
  for turn, trail in found.trails {
    hop = if turn == 0 { 0.0 } else { F64(squared).sqrt() }
    if trail.steps[0].index != turn or found.hops[turn] != hop { return false }
  }

  found.trails.size == 1_000_000
}

// Whether the pen draws the first line, and then works outward from the middle one.
fn goes_outward(found: Plan<Line, Point>) -> Bool {
  for turn, trail in found.trails {
    index = if turn == 0 {
      0
    } else if turn % 2 == 1 {
      500_000 + turn / 2
    } else {
      500_000 - turn / 2
    }

    if trail.steps[0].index != index { return false }
  }

  found.trails.size == 1_000_000
}

// Whether a plan is exactly the nearest-first one, for the drawings where that's known in advance.
fn is_as_expected(drawing: Drawing, kind: Kind, found: Plan<Line, Point>) -> Bool {
  match (drawing, kind) {
    (:rows, :undirected) => goes_to_and_fro(found)
    (:feather, :directed) => goes_up_the_feather(found, 2 * 1_000_000.pow(2) + 2)
    (:long_feather, :directed) => goes_up_the_feather(found, 2 * 10_000_000.pow(2) + 2)
    (:shallow_feather, :directed) => goes_up_the_feather(found, 10 * 1_000_000.pow(2) + 10)
    (:seesaw, :directed) => goes_outward(found)
    else => true
  }
}

fn run(drawing: Drawing, lines: [Line], kind: Kind) {
  ms = tasks.isolated(limits: tasks.Limits { cpu: :total(drawing.cpu_limit) }, () => {
    start = Clock.monotonic()
    found = euler.plan(lines, kind, line => line, (a, b) => a < b, at, at(home))
    elapsed = Clock.monotonic() - start
    if not is_right(lines, kind, found) or not is_as_expected(drawing, kind, found) {
      fail Problem.wrong_plan(drawing)
    }

    elapsed.ms()
  }) catch tasks.StopReport(report) {
    fail Problem.stopped(drawing, report)
  }

  Console.print("{drawing.name}, {kind.name}: {ms} ms")
}

fn main() {
  named = Env.args().map(arg => Drawing.from_name(arg.utf8_lossy()) else fail Problem.usage)
  for drawing in Drawing.all {
    if not named.is_empty() and not named.has(drawing) { continue }
    match drawing.trial {
      :a_million => {
        lines = drawing.lines(1_000_000)
        for kind in Kind.all { run(drawing, lines, kind) }
      }
      :ten_seeds => for seed in 0..10 { run(drawing, drawing.lines(200_000, u64(seed)), :directed) }
    }
  }
}
