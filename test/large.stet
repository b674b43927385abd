// Covers large graphs within a limit on CPU time, checks each cover, and prints the times. Each
// graph has a million edges, unless an argument gives another number.
import euler { Cover, CoverFrom, Kind }
import tasks
import ../bench/shapes { Sample, Shape }
import ../helpers/walk { Pair }

// How many trails, unbalanced nodes and pieces a cover has.
type Counts = (Int, Int, Int)

type Problem = wrong_cover(Shape) | stopped(Shape, tasks.StopReport) | wrong_ring | usage

Problem is Shown {
  fn text(self) -> LogLine {
    match self {
      :wrong_cover(shape) => "the cover of {shape.name} is wrong"
      :stopped(shape, report) => "the cover of {shape.name} didn't finish: {report}"
      :wrong_ring => "the ring isn't one circuit from its middle"
      :usage => "give a number of edges, of at least 4"
    }
  }
}

// This is over ten times what the slowest shape needs in a development build, and a small part of
// what a million edges need if the work is quadratic.
fn cpu_limit(edge_count: Size) -> Duration { 1s + 20us * edge_count }

// The counts for a graph in one piece, by Euler's theorem.
fn counts_by_degrees(sample: Sample, kind: Kind) -> Counts {
  var surplus = List<Int>.filled(sample.node_count, 0)
  for (first, second) in sample.edges {
    surplus[first] += 1
    surplus[second] -= 1
  }

  loose_ends = surplus.map(each => if kind is :directed { each.abs() } else { each.abs() % 2 })
  (max(1, loose_ends.sum() / 2), loose_ends.count(ends => ends > 0), 0)
}

fn is_right(sample: Sample, kind: Kind, expected: Counts, found: Cover<Pair, Int>) -> Bool {
  counts: Counts = (found.trails.size, found.unbalanced.size, found.pieces.size)
  walk.first_fault(sample.edges, kind, found.trails, (a, b) => a == b) is none
    and counts == expected
}

type Call = numbered | compared | numbered_from | compared_from

// The highest node is the preferred start, since its trail tends to be the last that's looked at.
fn cover(sample: Sample, kind: Kind, call: Call) -> Cover<Pair, Int> {
  match call {
    :numbered => euler.cover_numbered(sample.edges, kind, sample.node_count, edge => edge)
    :compared => euler.cover(sample.edges, kind, edge => edge, (a, b) => a < b)
    :numbered_from => numbered_from(sample, kind, sample.node_count - 1).cover
    :compared_from => compared_from(sample, kind, sample.node_count - 1).cover
  }
}

fn numbered_from(sample: Sample, kind: Kind, start: Int) -> CoverFrom<Pair, Int> {
  euler.cover_numbered_from(sample.edges, kind, sample.node_count, edge => edge, start)
}

fn compared_from(sample: Sample, kind: Kind, start: Int) -> CoverFrom<Pair, Int> {
  euler.cover_from(sample.edges, kind, edge => edge, (a, b) => a < b, start)
}

// Checks one call, and returns how many milliseconds it took.
fn time(shape: Shape, sample: Sample, kind: Kind, expected: Counts, call: Call) -> Int {
  limits = tasks.Limits { cpu: :total(cpu_limit(sample.edges.size)) }
  tasks.isolated(limits: limits, () => {
    start = Clock.monotonic()
    found = cover(sample, kind, call)
    elapsed = Clock.monotonic() - start
    if not is_right(sample, kind, expected, found) { fail Problem.wrong_cover(shape) }
    elapsed.ms()
  }) catch tasks.StopReport(report) {
    fail Problem.stopped(shape, report)
  }
}

fn run(shape: Shape, size: Size) {
  sample = shape.sample(size)
  for kind in Kind.all {
    expected = shape.counts(size, kind) else counts_by_degrees(sample, kind)
    times = Call.all.map(call => "{time(shape, sample, kind, expected, call)} ms {call.name}")
    Console.print("{shape.name}, {kind.name}: {times.join(", ")}")
  }
}

// A directed ring is begun halfway round, within 10 s for a million edges.
fn run_ring(size: Size) {
  ring = Sample { node_count: size, edges: List<Pair>.filled_by(size, at => (at, (at + 1) % size)) }
  middle = size / 2
  limits = tasks.Limits { cpu: :total(max(1s, 10us * size)) }
  found = tasks.isolated(limits: limits, () => numbered_from(ring, :directed, middle))
  if not is_right(ring, :directed, (1, 0, 0), found.cover) { fail Problem.wrong_ring }
  trail = found.cover.trails[0]
  is_from_middle = trail.start == middle
    and trail.end == middle
    and trail.steps[0].index == middle
    and trail.steps[size - 1].index == middle - 1
  if not (found.is_start_used and trail.is_closed and is_from_middle) { fail Problem.wrong_ring }
}

fn parse_size(text: Str) -> Size? {
  size = try Size.of(try text.to_int())
  if size >= 4 { size } else { none }
}

fn main() {
  size: Size = match Env.args() {
    [] => 1_000_000
    [arg] => parse_size(arg.utf8_lossy()) else fail Problem.usage
    else => fail Problem.usage
  }

  run_ring(size)
  for shape in Shape.all { run(shape, size) }
}
