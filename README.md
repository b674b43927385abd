# euler

Covers every edge of a directed or undirected multigraph exactly once, with the fewest possible trails, by Hierholzer's algorithm. If a single circuit exists, that's the result. If not, it names the nodes that prevent one. Loops and parallel edges are fine.

Add it to a Stet program with `stet add DIR local/euler`, where DIR is this folder. This program chains overlapping fragments, each of which is an edge from its first two letters to its last two:

```stet
import local/euler

fn main() {
  fragments: List<Text> = ["TAC", "GAT", "TTA", "ACA", "ATT"]
  found = euler.cover(fragments, :directed, text => (text[..2], text[1..]), (a, b) => a < b)
  for trail in found.trails {
    var sequence = "{trail.start}"
    for step in trail.steps { sequence.add(step.edge[2..]) }
    Console.print(sequence)  // GATTACA
  }

  // The sequence isn't a ring, because of its two ends.
  Console.print(found.unbalanced.join(" "))  // CA GA
}
```

demo/main.stet plans a pen plotter's strokes on an undirected graph. Run it with `stet run demo/main.stet`.

## Calls

| Call | Its nodes | Its time |
|-|-|-|
| `cover(edges, kind, ends, is_before)` | Any type that can be copied, or a borrow of the edge | One sort of the edges' ends, and then linear |
| `cover_numbered(edges, kind, node_count, ends)` | Ints in `0..node_count`. Any other fails with `UnknownNode` | Linear in the edges and `node_count` |

`kind` is `:directed` or `:undirected`, and `ends(edge)` returns an edge's first and second ends.

`is_before(a, b)` is a strict order, as for a sort, and two nodes are the same if neither is before the other. Passing `<=` or `==` is a panic. Other faults in an order aren't noticed, and can join or split nodes. So keep NaN out of float coordinates, and round nearby points to a grid in `ends` instead of comparing with a tolerance.

Both calls return a `Cover`:

| Member | What it is |
|-|-|
| `trails` | Each has a `start` and an `end` node, `is_closed`, and one or more `steps` |
| A step | A copy of your `edge`, its `index` in your list, and its `direction`: `:forward` from the first end, or `:backward` |
| `is_circuit()` | Whether there's just one trail, and it's closed |
| `unbalanced` | The nodes of odd degree, or with unequal incoming and outgoing edges if directed, in order |
| `pieces` | The lowest node of each piece if the edges are disconnected, in order, and otherwise empty. Directions are ignored |

With no edges, all three lists are empty and `is_circuit()` is false.

The same input always gives the same cover. Open trails come first and then closed ones, each in the order of their starting nodes.

Nothing recurses. On a small server, a million edges took from under 0.1 s for one long path to about 0.6 s for a shuffled random graph. Ten million took 10 to 20 times as long.

## What's proved

These hold for every graph once its nodes are numbered. The claims are on `solve` in core/solution.stet, in terms that core/rules.stet defines, and lemmas/ has the reasoning.

- Every edge is travelled exactly once, and never backward if it's directed.
- Each step starts where the one before it ended.
- No cover has fewer trails, and the result is a single circuit whenever one exists.
- The report has exactly the unbalanced nodes, and if the edges are disconnected, the lowest node of each piece. It's empty just when there's a circuit or there are no edges.
- The search always ends, and never panics.

The code on either side of that is generic, so it's proved only for the types and functions that this project's programs use, which are Ints and the demo's points:

- Given a valid order, `cover` gives two ends the same number just when they're the same node.
- `cover_numbered` refuses edges just when an end is out of range.
- The answer has your own edges and nodes in place of the numbers.

## What's only tested

- The few lines of `cover` and `cover_numbered` that join those parts, `is_circuit()`, other types of node, and how ties are broken. tests/ compares both calls with plain models, and small graphs with a search of every order of their edges.
- Linear time, and very long trails. test/large.stet checks covers of a million edges, in shapes that would overflow a recursion or take quadratic time if work were repeated. It prints the times, and sets no limit on them.
