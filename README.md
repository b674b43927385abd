# euler

This Stet package finds the fewest trails that together travel every edge of a graph exactly once. A pen plotter can use it to lift the pen as seldom as possible, and a sequence assembler to chain overlapping fragments. If a single circuit exists, that's the result, and if not, it names the nodes that prevent one. Edges may be directed or undirected, and loops and parallel edges are fine.

Those trails are called a *cover*. A cover can begin at a [preferred start](#a-preferred-start), such as a depot, and a [plan](#plans) puts its trails in order for a pen. The main rules are [proved](#whats-proved), within [some limits](#where-the-proofs-stop).

## Getting started

Make a program, and add the package to it. DIR is the folder that this README is in.

```sh
stet new fragments tool empty
cd fragments
stet add DIR local/euler
```

Put this in src/main.stet. It chains overlapping fragments, each of which is an edge from its first two letters to its last two:

```stet
import local/euler

fn main() {
  fragments: List<Text> = ["TAC", "GAT", "TTA", "ACA", "ATT"]
  found = euler.cover(fragments, :directed, text => (text[..2], text[1..]), (a, b) => a < b)
  for trail in found.trails {
    var sequence = "{trail.start}"
    for step in trail.steps { sequence.add(step.edge[2..]) }
    Console.print(sequence)
  }

  // The sequence isn't a ring, because of its two ends.
  Console.print(found.unbalanced.join(" "))
}
```

Then `stet run src/main.stet` prints:

```text
GATTACA
CA GA
```

For a larger example, run `stet run demo/main.stet` in the package's own folder. It plans a pen plotter's strokes.

## Covers

There are two calls for a plain cover, depending on whether your nodes are numbered.

| Call | Its nodes | Its time |
|-|-|-|
| `cover(edges, kind, ends, is_before)` | Any type that can be copied, or a borrow of the edge | One sort of the edges' ends, and then linear |
| `cover_numbered(edges, kind, node_count, ends)` | Ints in `0..node_count`. Any other fails with `UnknownNode` | Linear in the edges and `node_count` |

`kind` is `:directed` or `:undirected`, and `ends(edge)` returns an edge's first and second ends.

`is_before(a, b)` is a strict order, as for a sort, and two nodes are the same if neither is before the other. A faulty order causes a panic if it's noticed, but [some go unnoticed](#faulty-orders). So keep NaN out of float coordinates, and round nearby points to a grid in `ends` instead of comparing with a tolerance.

Both calls return a `Cover`:

| Member | What it is |
|-|-|
| `trails` | Each has a `start` and an `end` node, `is_closed`, and one or more `steps` |
| A step | A copy of your `edge`, its `index` in your list, and its `direction`: `:forward` from the first end, or `:backward`. A loop is always forward |
| `is_circuit()` | Whether there's just one trail, and it's closed |
| `unbalanced` | The nodes of odd degree, or with unequal incoming and outgoing edges if directed, in order |
| `pieces` | The lowest node of each piece if the edges are disconnected, in order, and otherwise empty. Directions are ignored |

With no edges, all three lists are empty and `is_circuit()` is false.

The same input always gives the same cover. Open trails come first and then closed ones, each in the order of their starting nodes.

## A preferred start

A plain circuit begins at its lowest node. To set out from another, name it. This program walks every street on a round from the depot:

```stet
import local/euler

fn main() {
  streets: List<(Text, Text)> = [
    ("bakery", "church"),
    ("church", "depot"),
    ("depot", "school"),
    ("school", "bakery"),
  ]

  found = euler.cover_from(streets, :undirected, street => street, (a, b) => a < b, "depot")
  if not found.is_start_used { Console.print("no trail can begin at the depot") }
  for trail in found.cover.trails {
    var walk = "{trail.start}"
    for step in trail.steps {
      (first, second) = step.edge
      walk.add(" to {if step.direction is :forward { second } else { first }}")
    }

    Console.print(walk)
  }
}
```

```text
depot to school to bakery to church to depot
```

The calls are `cover_from(edges, kind, ends, is_before, start)` and `cover_numbered_from(edges, kind, node_count, ends, start)`, and they take about as long as the plain ones. Both return a `CoverFrom`:

| Member | What it is |
|-|-|
| `is_start_used` | Whether the first trail begins at `start`. If not, `cover` is the plain cover |
| `cover` | A `Cover`, whose `is_circuit()`, `unbalanced` and `pieces` are as in the plain cover |

The earliest trail of the plain cover that may begin at `start` comes first, and the others follow in their usual order. A closed trail goes round the same way, from its first visit to the node. An undirected trail that ended there is reversed, as in a [plan](#plans), so a loop is still forward. `start` is matched by your order, and the trail names it as the edges first mention it.

**Check `is_start_used`,** since a start that can't be used isn't a failure. That happens if:

- The node has no edges, or its number is out of range. An edge with an unknown node still fails with `UnknownNode`.
- Open trails only pass through the node, or are directed and end there. Beginning there would take an extra trail.
- Your order is faulty, and matches it with several nodes, as `<` does a NaN, or with only some of one node's mentions.

## Plans

A cover's trails come in the order of their nodes, so a lifted pen crosses the sheet again and again. A plan has the same trails in drawing order. The pen begins at home, and each time hops to the nearest place where a trail not yet drawn may begin. This program draws three rows to and fro:

```stet
import local/euler { Position }

fn main() {
  rows = [((0, 0), (10, 0)), ((0, 1), (10, 1)), ((0, 2), (10, 2))]
  home = Position { x: 0, y: 0 }
  plan = euler.plan(rows, :undirected, row => row, (a, b) => a < b, ((x, y)) => Position { x, y }, home)
  for index, trail in plan.trails {
    Console.print("hop {plan.hops[index]}, draw {trail.start} to {trail.end}")
  }

  Console.print("{plan.total} in all")
}
```

```text
hop 0, draw (0, 0) to (10, 0)
hop 1, draw (10, 1) to (0, 1)
hop 1, draw (0, 2) to (10, 2)
2 in all
```

The calls are `plan(edges, kind, ends, is_before, position, home)` and `plan_numbered(edges, kind, node_count, ends, position, home)`. `position(node)` is called once for each node that has an edge, and never for any other. Different nodes may share a position, and their trails stay separate. Both calls return a `Plan`:

| Member | What it is |
|-|-|
| `trails` | In drawing order. Each one's `start`, `end` and `steps` are as it's drawn |
| `hops` | The length of the straight hop before each trail, as an F64 |
| `total` | The sum of the hops. The pen doesn't return home |
| `is_circuit()`, `unbalanced`, `pieces` | As in the plain cover |

| A trail that's | May begin at |
|-|-|
| Open and directed | Its start |
| Open and undirected | Either end. From the far end its steps are reversed and flipped, but a loop is still forward |
| Closed | Any of its nodes. It goes round the same way, and ends where it began |

Nearness is compared exactly. A tie goes to the trail that's earlier in the plain cover, and then to the place that the plain cover reaches first.

**Nearest-first isn't always the shortest way.** The pen doesn't look ahead, so it can pass a trail by and have to come back. From home at 0, dots at 1, -2 and 4 on a line take 1 + 3 + 6 = 10, where going to -2 first takes 8.

Coordinates run from -1,000,000,000 to 1,000,000,000. Any other fails with `OutOfRange`, which is `:home` if that's out of range, and otherwise `:node(node)` for the lowest such node. `UnknownNode` comes before either. A failure can't hold a borrow, so if your nodes borrow from the edges, tell `plan` how to copy one, as in `name: node => "{node}"`.

## Limits

### Slow drawings

On a small server, a million edges are covered in about a second, and most drawings of that size are planned in 1 to 16 s. That includes trails that start along a straight line or a circle, wherever they end.

Two kinds of drawing can take minutes to plan. Both have directed trails that end far from where they start, so that the pen searches from a new place each time, and thousands of starts are nearly the nearest.

- **The starts lie along a curve that isn't a circle,** and much of it is about equally far from where the trails end. The worst curve that was measured is a gear with fine teeth. It took 8 s for 250,000 lines, 34 s for 500,000 and 107 s for a million, or about 5 s if they were undirected.
- **The starts fill a patch,** and the trails end far off on both sides, at varied distances. A million lines from a square 1,000 wide took 32 s. The worst drawing of all was a slanted ribbon, 10,000 long and about 280 wide, which took 24 s for 250,000 lines, 50 s for 500,000 and 222 s for a million.

### Faulty orders

On every call, `cover`, `cover_from` and `plan` check your order in three ways, and panic if it fails any. A valid order passes them all, and it only has to be valid on the ends that it's given.

- It mustn't put any edge's first end before itself, as `<=` and `==` do.
- Take the different nodes that were found, from lowest to highest. Each end of each edge has to be the same as its own node, after the node just below and before the node just above, and not also the other way round with either.
- By your order, each step has to start where the one before it ended, and a trail's `start`, `end` and `is_closed` have to be right.

So a trail never jumps, as far as your order can tell nodes apart. `<` on floats is refused for the edges 1-2 and NaN-3, and `a.0 < b.0 or a.1 < b.1` for the outline of a square.

**Faults that pass these checks aren't looked for,** and can give extra trails or a wrong report. An order can't always show its own fault. Each of these is valid on the ends that it's given, so its answer stands:

| Order | Directed edges | Answer |
|-|-|-|
| `<` on floats | NaN-5 | One closed trail |
| `<` on points of floats | (0, 0)-(1, 1) and (1, NaN)-(2, 0) | One trail from (0, 0) to (2, 0) |
| `a.0 < b.0 and a.1 < b.1` | (0, 1)-(1, 0) | One closed trail |

`cover_from` also checks, on every call, that your start is the same as every mention of its node, and doesn't use it otherwise. A start that's NaN is only noticed if it matches several nodes.

### Releasing your program

`stet release` doesn't prove the package's claims again, whichever calls you make and whatever your nodes are, so it takes seconds. The exception is if a claim or a `must` line of yours, such as `must not panic`, needs one of those claims. With no cache, that takes about half a minute on a small server.

## What's proved

These rules are proved for every graph, in terms of your own edges and nodes, if your order is valid. The proofs are for sample types of edge and node: see [where the proofs stop](#where-the-proofs-stop).

Every cover and plan keeps these rules, with or without a preferred start:

- Every edge is travelled exactly once, and never backward if it's directed.
- Each step starts where the one before it ended, and a trail's `start`, `end` and `is_closed` are right.
- No cover has fewer trails, and `is_circuit()` is true just when a single circuit exists.
- The report has exactly the unbalanced nodes, and if the edges are disconnected, the lowest node of each piece, both in order. So it's empty just when there's a circuit or there are no edges.
- If your order can't tell several values apart, that node is named as the edges first mention it.

A preferred start adds two:

- If `is_start_used` is true, the first trail's `start` is that node, and its first step leaves from there.
- If it's false, you get just what the plain call returns, and none of those trails [may begin](#plans) there.

A plan adds two of its own:

- The pen never hops to a place when a trail not yet drawn could begin at a nearer one.
- Each of `hops` is the distance from the pen to its trail's start, as the F64 square root of the exact square.

These say when a call fails:

- `cover_numbered` and `cover_numbered_from` fail just when an edge has an end out of range, whatever the start. `UnknownNode` names the first such end.
- A plan fails just when a numbered end is unknown, or the home or a node with an edge is out of range. Which failure you get is only tested.

Once the nodes are numbered, these say that the work finishes:

- Finding the trails always ends and never panics, with or without a preferred start. No trail is too long for the stack.
- Ordering a plan's trails always ends, and could only panic by running out of stack. It recurses about 15 levels deep for a million places, but that depth isn't proved, and nor is the time that it takes.

### Where the proofs stop

- **Types.** Generic code is only proved for particular types, and proved.stet has these. Other types, including your own records, run the same code with no proof of their own.

  | Call | With edges of one sample record type, its nodes are | With Text edges, its nodes are |
  |-|-|-|
  | `cover` | Ints, Text, or a sample record of floats | A borrowed Str |
  | `cover_from` | Text, or that record of floats | A borrowed Str |
  | `plan` | Positions | A borrowed Str |
  | The three numbered calls | Ints | |

- **Your functions.** For those types, the proofs cover any `ends`, `is_before` and `position` that have no effects.
- **Your order.** It has to be a valid strict order on the ends that you give, and on a preferred start together with them. If it isn't, you may get extra trails, a wrong report or `is_circuit()`, a start that's passed over, or a plan that misses a nearer place or a position that's out of range. It's still proved that each edge is travelled once, in a direction that it allows. No end is misplaced, trails still don't jump, and a used start is still where the first one begins, but only as far as that order can tell, and because those are [checked on every call](#faulty-orders).
- **Calls that return.** That a whole call ends and never panics is proved only for plain covers of edges that are pairs of Ints, ordered by `<`. Running out of memory isn't covered.

## What's only tested

- **Time.** Tests count instructions to check that a numbered cover's work is linear, and put limits on the time of covers and plans of a million edges, and of your release.
- **Calls of your functions.** `ends` is called once for each edge, and `position` once for each node with an edge. `is_before` is called about as often as one sort needs, plus up to six times for each end to check its place.
- **Ties.** The order of a cover's trails is only tested, and so is that a loop is travelled forward.
- **The rest of a preferred start.** A slow model checks that the trails are the plain cover's, which one comes first, where a closed one begins, and the order of the others. Small graphs also show that a start is only passed over when it would take an extra trail.
- **The rest of a plan.** A slow model checks that its trails are the plain cover's, how its ties go, which way a closed trail goes round, and its `total`. Which failure you get has tests of its own.

To run the proofs and the tests, use `stet prove --thorough` and then `stet test --thorough --scripts`. [AGENTS.md](AGENTS.md) says where everything is.
