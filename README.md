# euler

Covers every edge of a directed or undirected multigraph exactly once, with the fewest possible trails, by Hierholzer's algorithm. If a single circuit exists, that's the result. If not, it names the nodes that prevent one. Loops and parallel edges are fine. A cover can begin at a [preferred start](#a-preferred-start), such as a depot. For a plotter, it can also [plan](#plans) the pen's way from trail to trail.

Add it to a Stet program with `stet add DIR local/euler`, where DIR is this folder. This program chains overlapping fragments, each of which is an edge from its first two letters to its last two:

```stet
import local/euler

fn main() {
  fragments: List<Text> = ["TAC", "GAT", "TTA", "ACA", "ATT"]
  found = euler.cover(fragments, :directed, text => (text[..2], text[1..]), (a, b) => a < b)
  for trail in found.trails {
    var sequence = "{trail.start}"
    for step in trail.steps { sequence.add(step.edge[2..]) }
    Console.print(sequence)  // GATTACA
  }

  // The sequence isn't a ring, because of its two ends.
  Console.print(found.unbalanced.join(" "))  // CA GA
}
```

demo/main.stet plans a pen plotter's strokes on an undirected graph. Run it with `stet run demo/main.stet`.

## Calls

| Call | Its nodes | Its time |
|-|-|-|
| `cover(edges, kind, ends, is_before)` | Any type that can be copied, or a borrow of the edge | One sort of the edges' ends, and then linear |
| `cover_numbered(edges, kind, node_count, ends)` | Ints in `0..node_count`. Any other fails with `UnknownNode` | Linear in the edges and `node_count` |

`kind` is `:directed` or `:undirected`, and `ends(edge)` returns an edge's first and second ends.

`is_before(a, b)` is a strict order, as for a sort, and two nodes are the same if neither is before the other. It's a panic if the order misplaces an end among the nodes, as `<=`, `==` or a NaN can, or would make a trail jump. But [not every fault is noticed](#whats-checked-at-run-time). So keep NaN out of float coordinates, and round nearby points to a grid in `ends` instead of comparing with a tolerance.

Both calls return a `Cover`:

| Member | What it is |
|-|-|
| `trails` | Each has a `start` and an `end` node, `is_closed`, and one or more `steps` |
| A step | A copy of your `edge`, its `index` in your list, and its `direction`: `:forward` from the first end, or `:backward` |
| `is_circuit()` | Whether there's just one trail, and it's closed |
| `unbalanced` | The nodes of odd degree, or with unequal incoming and outgoing edges if directed, in order |
| `pieces` | The lowest node of each piece if the edges are disconnected, in order, and otherwise empty. Directions are ignored |

With no edges, all three lists are empty and `is_circuit()` is false.

The same input always gives the same cover. Open trails come first and then closed ones, each in the order of their starting nodes.

A plain cover doesn't recurse. On a small server, a million edges took from under 0.1 s for one long path to about 0.7 s for a sparse random graph. Ten million took 10 to 20 times as long.

## A preferred start

A plain circuit begins at its lowest node. To set out from another, name it. This program walks every street on a round from the depot:

```stet
import local/euler

fn main() {
  streets: List<(Text, Text)> = [
    ("bakery", "church"),
    ("church", "depot"),
    ("depot", "school"),
    ("school", "bakery"),
  ]

  found = euler.cover_from(streets, :undirected, street => street, (a, b) => a < b, "depot")
  if not found.is_start_used { Console.print("no trail can begin at the depot") }
  for trail in found.cover.trails {
    var walk = "{trail.start}"
    for step in trail.steps {
      (first, second) = step.edge
      walk.add(" to {if step.direction is :forward { second } else { first }}")
    }

    Console.print(walk)
  }
}
```

```text
depot to school to bakery to church to depot
```

The calls are `cover_from(edges, kind, ends, is_before, start)` and `cover_numbered_from(edges, kind, node_count, ends, start)`, and they take about as long as the plain ones. Both return a `CoverFrom`:

| Member | What it is |
|-|-|
| `is_start_used` | Whether the first trail begins at `start`. If not, `cover` is the plain cover |
| `cover` | A `Cover`, whose `is_circuit()`, `unbalanced` and `pieces` are as in the plain cover |

The earliest trail of the plain cover that may begin at `start` comes first, and the others follow in their usual order. A closed trail goes round the same way, from its first visit to the node. An undirected trail that ended there is reversed, as in a [plan](#plans), so a loop is still forward. `start` is matched by your order, and the trail names it as the edges first mention it.

**Check `is_start_used`,** since a start that can't be used isn't a failure. That happens if:

- The node has no edges, or its number is out of range. An edge with an unknown node still fails with `UnknownNode`.
- Open trails only pass through the node, or are directed and end there. Beginning there would take an extra trail.
- Your order is faulty, and matches it with several nodes, as `<` does a NaN, or with only some of one node's mentions.

## Plans

A cover's trails come in the order of their nodes, so a lifted pen crosses the sheet again and again. A plan has the same trails in drawing order. The pen begins at home, and each time hops to the nearest place where a trail not yet drawn may begin. This program draws three rows to and fro:

```stet
import local/euler { Position }

fn main() {
  rows = [((0, 0), (10, 0)), ((0, 1), (10, 1)), ((0, 2), (10, 2))]
  home = Position { x: 0, y: 0 }
  plan = euler.plan(rows, :undirected, row => row, (a, b) => a < b, ((x, y)) => Position { x, y }, home)
  for index, trail in plan.trails {
    Console.print("hop {plan.hops[index]}, draw {trail.start} to {trail.end}")
  }

  Console.print("{plan.total} in all")
}
```

```text
hop 0, draw (0, 0) to (10, 0)
hop 1, draw (10, 1) to (0, 1)
hop 1, draw (0, 2) to (10, 2)
2 in all
```

The calls are `plan(edges, kind, ends, is_before, position, home)` and `plan_numbered(edges, kind, node_count, ends, position, home)`. `position(node)` is called once for each node that has an edge. Different nodes may share a position, and their trails stay separate. Both calls return a `Plan`:

| Member | What it is |
|-|-|
| `trails` | In drawing order. Each one's `start`, `end` and `steps` are as it's drawn |
| `hops` | The length of the straight hop before each trail, as an F64 |
| `total` | The sum of the hops. The pen doesn't return home |
| `is_circuit()`, `unbalanced`, `pieces` | As in the plain cover |

| A trail that's | May begin at |
|-|-|
| Open and directed | Its start |
| Open and undirected | Either end. From the far end its steps are reversed and flipped, but a loop is still forward |
| Closed | Any of its nodes. It goes round the same way, and ends where it began |

Nearness is compared exactly. A tie goes to the trail that's earlier in the plain cover, and then to the place that the plain cover reaches first.

**Nearest-first isn't always the shortest way.** The pen doesn't look ahead, so it can pass a trail by and have to come back. From home at 0, dots at 1, -2 and 4 on a line take 1 + 3 + 6 = 10, where going to -2 first takes 8.

Coordinates run from -1,000,000,000 to 1,000,000,000. Any other fails with `OutOfRange`, which is `:home` if that's out of range, and otherwise `:node(node)` for the lowest such node. `UnknownNode` comes before either. A failure can't hold a borrow, so if your nodes borrow from the edges, tell `plan` how to copy one, as in `name: node => "{node}"`.

### Its time

On a small server, a million edges took 1 to 5 s as rows of dashes, scattered dashes or boxes, tight clusters far apart, all on one line, or all at one position. Directed lines that all end at one point took up to 8 s.

The hardest drawings have directed trails whose starts crowd along a line or a curve, and whose ends are scattered away from it. The pen then searches from a new place each time, and thousands of starts are nearly the nearest.

| A million directed lines that start along | And end | Took |
|-|-|-|
| A slanted line | On alternate sides, like a feather's barbs, or at two far points in turn | 2 to 6 s |
| A straight line, at eight slopes and spacings | At random, near or far, on either side | 3 to 12 s |
| A slanted line, with up to hundreds at each point | At any distance, on either side | 8 to 11 s |
| A circle | At its center, near it, or anywhere inside | 6 to 16 s |
| An ellipse, twice as wide as it's high | Near its center | 3 s |
| A gear with 50,000 fine teeth | Near its center | 107 s |

**So starts along a curve that isn't a circle can take minutes,** if much of it is about equally far from where the trails end. The gear is the worst curve that was measured, and its time grows almost as the square of its size: 8 s for 250,000 lines and 34 s for 500,000. Undirected, it takes about 5 s.

**So can starts that fill a patch,** if the trails end far off on both sides, at varied distances. A million directed lines from a square 1,000 wide took 32 s. The worst drawing of all was a slanted ribbon, 10,000 long and about 280 wide, which took 24 s for 250,000 lines, 50 s for 500,000 and 222 s for a million.

## Releasing your program

`stet release` doesn't prove the package's claims again, whichever calls you make and whatever your nodes are. Each example here was released in under 2 s and 300 MB, and so was a plan whose nodes are of a recursive type. The exception is if a `must` line of yours, such as `must not panic`, needs one of those claims.

## What's proved

These rules are proved for every graph, in terms of your own edges and nodes, if your order is valid. The proofs are for sample types of edge and node: see [where the proofs stop](#where-the-proofs-stop).

**Every cover and plan,** with or without a preferred start:

- Every edge is travelled exactly once, and never backward if it's directed.
- Each step starts where the one before it ended, and a trail's `start`, `end` and `is_closed` are right.
- No cover has fewer trails, and `is_circuit()` is true just when a single circuit exists.
- The report has exactly the unbalanced nodes, and if the edges are disconnected, the lowest node of each piece, both in order. So it's empty just when there's a circuit or there are no edges.
- If your order can't tell several values apart, that node is named as the edges first mention it.

**A preferred start:**

- If `is_start_used` is true, the first trail's `start` is that node, and its first step leaves from there.
- If it's false, you get just what the plain call returns, and none of those trails [may begin](#plans) there.

**A plan:**

- The pen never hops to a place when a trail not yet drawn could begin at a nearer one.
- Each of `hops` is the distance from the pen to its trail's start, as the F64 square root of the exact square.

**Failures:**

- `cover_numbered` and `cover_numbered_from` fail just when an edge has an end out of range, whatever the start. `UnknownNode` names the first such end.
- A plan fails just when a numbered end is unknown, or the home or a node with an edge is out of range. Which failure you get is only tested.

**Finishing,** once the nodes are numbered:

- Finding the trails always ends and never panics, with or without a preferred start. No trail is too long for the stack.
- Ordering a plan's trails always ends, and could only panic by running out of stack. It recurses about 15 levels deep for a million places, but that depth isn't proved, and nor is the time that it takes.

The claims are on the six calls in euler.stet, in terms that core/promises.stet defines, and lemmas/ has the reasoning. Those about finishing are on `solve`, `solve_from` and `nearest_first` in core/.

### Where the proofs stop

- **Types.** Generic code is only proved for particular types, and proved.stet has these. Other types, including your own records, run the same code with no proof of their own.

  | Call | With edges of one sample record type, its nodes are | With Text edges, its nodes are |
  |-|-|-|
  | `cover` | Ints, Text, or a sample record of floats | A borrowed Str |
  | `cover_from` | Text, or that record of floats | A borrowed Str |
  | `plan` | Positions | A borrowed Str |
  | The three numbered calls | Ints | |

- **Your functions.** For those types, the proofs cover any `ends`, `is_before` and `position` that have no effects.
- **Your order.** It has to be a valid strict order on the ends that you give, and on a preferred start together with them. If it isn't, you may get extra trails, a wrong report or `is_circuit()`, a start that's passed over, or a plan that misses a nearer place or a position that's out of range. It's still proved that each edge is travelled once, in a direction that it allows. No end is misplaced, trails still don't jump, and a used start is still where the first one begins, but only as far as that order can tell, and because those are [checked on every call](#whats-checked-at-run-time).
- **Calls that return.** That a whole call ends and never panics is proved only for plain covers of edges that are pairs of Ints, ordered by `<`. Running out of memory isn't covered.

## What's checked at run time

On every call, `cover`, `cover_from` and `plan` check your order in three ways, and panic if it fails any. A valid order passes them all.

- It mustn't put any edge's first end before itself, as `<=` and `==` do.
- Take the different nodes that were found, from lowest to highest. Each end of each edge has to be the same as its own node, after the node just below and before the node just above, and not also the other way round with either.
- By your order, each step has to start where the one before it ended, and a trail's `start`, `end` and `is_closed` have to be right.

So a trail never jumps, as far as your order can tell nodes apart. `<` on floats is refused for the edges 1-2 and NaN-3, and `a.0 < b.0 or a.1 < b.1` for the outline of a square.

**Faults that pass these checks aren't looked for,** and can give extra trails or a wrong report. An order can't always show its own fault. Each of these is valid on the ends that it's given, so its answer stands:

| Order | Directed edges | Answer |
|-|-|-|
| `<` on floats | NaN-5 | One closed trail |
| `<` on points of floats | (0, 0)-(1, 1) and (1, NaN)-(2, 0) | One trail from (0, 0) to (2, 0) |
| `a.0 < b.0 and a.1 < b.1` | (0, 1)-(1, 0) | One closed trail |

`cover_from` also checks, on every call, that your start is the same as every mention of its node, and doesn't use it otherwise. A start that's NaN is only noticed if it matches several nodes.

## What's only tested

- **Linear time.** bench/shapes.stet has ten shapes that would take quadratic time if work were repeated, or overflow a recursion. test/growth.sh fails if `cover_numbered` runs over 10% more instructions for each edge at 128,000 edges than at 2,000. test/growth_from.sh does the same for `cover_numbered_from`. They need valgrind, and are skipped without it. test/large.stet checks covers of a million edges, with and without a preferred start, and fails if one takes over 21 s of CPU time, or a ring over 10 s.
- **Calls of your functions.** `ends` is called once for each edge, and `is_before` about as often as one sort needs, plus up to six times for each end to check its place (tests/calls.tests).
- **Ties.** That covers the order of the trails, and that a loop is travelled forward.
- **The rest of a preferred start.** When it's used, that the trails are the plain cover's, which one comes first, where a closed one begins, and the order of the others are compared with a slow model in tests/preferred.tests. Small graphs there also show that a start is only passed over when it would take an extra trail.
- **The rest of a plan.** That its trails are the plain cover's, how its ties go, which way a closed trail goes round, and its `total` are compared with a slow model in tests/pen.tests. Which failure you get, and that `position` is called once for each node with an edge, have tests of their own.
- **A plan's time.** test/plans.sh plans a million edges in ten shapes. It fails if rows of dashes, a feather or lines to two far points take over 10 s of CPU time, or another shape over 25 s. slow/plans.sh does that for every shape in bench/drawings.stet, and allows the gear 300 s. test/slants.sh allows 5 s for 200,000 lines from each of ten random lines and ten random arcs. test/crowds.sh allows 25 s for a million lines whose starts crowd along a slant, and 8 s for 200,000 from each of ten random ones.
- **Your release.** test/release.sh releases programs that make all six calls, and fails if one takes over 30 s or has to prove a claim.

tests/ also compares `cover` and `cover_numbered` with plain models, and small graphs with a search of every order of their edges. Those graphs have numbers and text as nodes, and orders under which different values are the same node. tests/faulty.tests tries NaNs and faulty orders, and compares what's refused with a plain model of a misplaced end.
