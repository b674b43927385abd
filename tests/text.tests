// Drawn graphs whose nodes are text, or whose order takes different values to be the same node.
import euler { Cover, Kind, Step, Trail }
import random
import ../helpers/walk { Pair }
import ./model

// A road between two towns, whose names are spelled in any case.
type Road = (Text, Text)

// These are in order once case is ignored, but not as they're spelled. Some start others.
const spellings: List<Text> = ["", "a", "A", "ab", "AB", "aB", "b", "B", "Z", "é"]

type Spelling = Int where 0 <= it < 10

fn road(first: Int, second: Int) -> Road { (spellings[first], spellings[second]) }

// Each town once, in order, as it's first spelled.
fn towns_of(roads: [Road]) -> List<Text> {
  var towns = Map<Text, Text>()
  for (first, second) in roads {
    for name in [first, second] { _ = towns.get_or_insert(name.lower_ascii(), name) }
  }

  towns.keys().sorted().map(key => towns[key])
}

// A town's number, from any spelling of its name.
fn town_number(towns: [Text], name: Str) -> Int {
  towns.find_where(town => town.equals_no_case_ascii(name)) else panic("every town is listed")
}

// The same, for a name in a result, which has to be the first spelling.
fn result_number(towns: [Text], name: Text) -> Int {
  towns.find(name) else panic("a result has a name that isn't a first spelling")
}

// Covers the roads by name, and then numbers the towns so that the plain models can check it.
fn expect_same_as_models(roads: [Road], kind: Kind) {
  found = euler.cover(roads, kind, each => each, (a, b) => a.lower_ascii() < b.lower_ascii())
  towns = towns_of(roads)
  pairs: List<Pair> = roads.map(each => (town_number(towns, each.0), town_number(towns, each.1)))
  trails = found.trails.map(trail => Trail<Pair, Int> {
    start: result_number(towns, trail.start),
    end: result_number(towns, trail.end),
    is_closed: trail.is_closed,
    steps: trail.steps.map(step => {
      Step { edge: pairs[step.index], index: step.index, direction: step.direction }
    }),
  })

  expect found.trails.all(trail => trail.steps.all(step => step.edge == roads[step.index]))
  model.expect_valid(pairs, kind, trails)
  expect trails.map(trail => (trail.is_closed, trail.start)).is_sorted()
  expect found.unbalanced == model.unbalanced(pairs, kind).map(number => towns[number])
  expect found.pieces == model.pieces(pairs).map(number => towns[number])

  // The search takes exponential time, so a larger graph is compared with its numbered cover.
  if roads.size <= 8 {
    expect trails.size == model.fewest_trails(pairs, kind)
    expect found.is_circuit() == model.has_circuit(pairs, kind)
  }

  expect trails == euler.cover_numbered(pairs, kind, towns.size, pair => pair).trails
}

test "nodes may be any text" (roads: List<Road>, kind: Kind) { expect_same_as_models(roads, kind) }

test "spellings that the order can't tell apart are one node" (
  drawn: List<(Spelling, Spelling)>,
  kind: Kind,
) {
  expect_same_as_models(drawn.map(((first, second)) => road(first, second)), kind)
}

// A sort may treat a short list differently, and keep its ties in order only there.
test "the first spelling is kept among hundreds" (seed: u64, kind: Kind) {
  var rng = random.new(seed)
  roads = List.filled_by(200, _ => road(rng.below(spellings.size), rng.below(spellings.size)))
  expect_same_as_models(roads, kind)
}

// The same goes for small plain values, which are sorted another way than text.
test "numbers that tie are one node, named as it was first" (seed: u64, size: u8, kind: Kind) {
  var rng = random.new(seed)
  edges = List<Pair>.filled_by(size, _ => (rng.below(400), rng.below(400)))
  mentions = edges.flat_map(edge => [edge.0, edge.1])
  found = euler.cover(edges, kind, edge => edge, (a, b) => a / 10 < b / 10)
  expect found == euler.cover_numbered(edges, kind, 400, edge => {
    (first_in_decade(mentions, edge.0), first_in_decade(mentions, edge.1))
  })
}

fn first_in_decade(mentions: [Int], number: Int) -> Int {
  mentions.first_where(each => each / 10 == number / 10) else panic("the number is mentioned")
}

type Base = Int where 0 <= it < 4

// Each run of three letters.
fn fragments_of(sequence: Str) -> List<Text> {
  List<Text>.filled_by(sequence.size - 2, at => sequence[at..at + 3])
}

// A sequence with repeats can be put together in several ways, but all have the same fragments.
test "shuffled fragments are chained into one sequence" (bases: List<Base>, seed: u64) {
  var sequence = "GAT", rng = random.new(seed)
  for base in bases { sequence.add("ACGT"[base..base + 1]) }
  var fragments = fragments_of(sequence)
  rng.shuffle(edit fragments)

  found = euler.cover(fragments, :directed, text => (text[..2], text[1..]), (a, b) => a < b)
  expect found.trails.size == 1 and found.pieces.is_empty()
  var chained = "{found.trails[0].start}"
  for step in found.trails[0].steps { chained.add(step.edge[2..]) }
  expect fragments_of(chained).sorted() == fragments.sorted()

  tips: List<Str> = [sequence[..2], sequence.last_bytes(2)]
  expect found.is_circuit() == (tips[0] == tips[1])
  expect found.unbalanced == if found.is_circuit() { [] } else { tips.sorted() }
}
