# Reviews

## 2027-01-06, at 620a98b

One bug, in a plan's time. No wrong answer was found under a valid order.

### Bug: a plan takes minutes for directed lines that leave a diagonal on alternate sides

**Input.** A million directed lines, like the barbs of a feather. Line `i` runs from `(i, i)` to `(i - r, i + r)` if `i` is even, and to `(i + r, i - r)` if it's odd. Build it with `stet build`, and call:

```stet
euler.plan(lines, :directed, line => line, (a, b) => a < b, ((x, y)) => Position { x, y }, Position { x: 0, y: 0 })
```

**The right answer** is a plan in seconds, since NOTES.md says "A million edges are planned in seconds, even with hundreds of thousands of trails." README.md does warn of directed trails that start along a slanted line, but gives 14 to 23 s for them, and 65 s as the worst of any drawing.

**What it did:**

| A million lines | Time |
|-|-|
| `r` = 1,000,000 | 95 s |
| `r` = 10,000,000 | 293 s |
| Ending at just two points in turn, (-300,000,000, 301,000,000) and (301,000,000, -300,000,000) | 738 s, while other jobs ran |
| For comparison, `r` = 10,000,000 but undirected, or all on one side, or from an upright line | 1.8 to 2.5 s |

For a quicker check, 100,000 lines with `r` = 1,000,000 take 6 s, and 0.2 s undirected.

### For the owner to decide

README.md admits the first two. Each gives a wrong answer without warning.

- **Should an end that's NaN always be refused?** With `<` on floats, `cover_from` of directed edges 1-2 and NaN-3, preferring 1, gives one trail from 1 to 3, so a pen would draw across the gap. It calls the lone edge NaN-5 a circuit. Edges 1-2 and NaN-1 panic instead. Rule 2 in NOTES.md promises a panic instead of a jump, with no exception. A NaN start is also said to be used when the only edge is a loop at 1.
- **Should an order that's only partial be refused?** With `a.0 < b.0 and a.1 < b.1` on points, `cover` calls the line from (0, 1) to (1, 0) a closed trail, which ends at (0, 1).
- **Is a slow first release acceptable?** The first `stet release` of a few lines that call `cover_from` took 1 to 4 minutes in four of five tries, with other jobs running, and proved some of the library's claims again. README.md's plan took 33 s, and its plain cover 4 s. A repeat took a second. README.md doesn't mention this.

### What was tried

All of it was through programs that add the package, as a user would.

- All six calls on 60,000 random graphs of up to 400 nodes, against a separate model. They had loops, parallel edges, several pieces, a falling order with four spellings of each node, starts that were absent or out of range, shared positions and the sheet's corners. The trails, their number and order, the report, the names, the preferred start, and a plan's ties and hops all agreed. A start was only passed over if it had no edges, or would have taken an extra trail.
- The least and greatest Ints as starts and coordinates, an unknown end, no edges, -0 and infinity, empty text and text with a NUL, NaNs, and faulty orders.
- A ring of a million letters, rebuilt exactly from shuffled fragments and a known start in 2 s. Five shapes of five million edges, each from four starts, took at most 1.5 s.
- Plans of 26 drawings, with 100,000 or a million lines. Only those like the feather were slower than README.md leads one to expect.
- `stet release` of ten callers, with their own types, and with orders that ignore case, count their calls or look in a Map. All passed.

## 2027-01-06, at 54e5d79

A second look, where the first didn't. No new bug, and no wrong answer under a valid order. The slow plan above is still open.

### Another input for the slow plan

A million directed lines start evenly round a circle of radius 1,000,000,000, and end near its center, at a random angle and a radius of `2^(20 * u)`, where `u` is random from 0 to 1. They took 83 s on an idle machine, and 4 s undirected. README.md warns of such circles, but gives 37 to 65 s. Try it beside the feather, since a cure for straight lines may miss it.

### For the owner to decide

- **Should a common slip in an order be refused?** With `p.0 < q.0 or p.1 < q.1` on points, `cover` gives 8 trails for the outline of a 5 by 5 square in 20 unit lines, which is one circuit. It also reports 16 unbalanced nodes, some of them twice, and 8 pieces, without warning. Squares of side 2 and 3 come out right, so a caller's small tests would pass, and one of side 10 panics. README.md admits that faults in an order can go unnoticed.
- **A caller's release can run out of memory while it proves `plan` again.** The program below builds and runs. But `stet release` passed 8 GB in 47 s, where I stopped it. With calls of `cover` and `cover_from` as well, it was killed at 23 GB after 228 s, and Stet reported a bug of its own. With `cover` or `cover_from` in place of `plan`, it's released in 2 to 4 s. I don't count it as a bug, since the input is contrived: with `x: key(v)` it's released in 153 s, and three likelier callers with a recursive `position` took 34 to 176 s.

  ```stet
  import local/euler { Position }

  type N = zero | more(N)
  data Road { from: N, to: N }

  fn key(n: N) -> Int { match n { :zero => 0; :more(t) => 1 + key(t) } }
  fn make(i: Int) -> N { if i == 0 { N.zero } else { N.more(make(i - 1)) } }
  fn less(a: N, b: N) -> Bool { key(a) < key(b) }

  fn main() {
    roads = List<Road>.filled_by(4, i => Road { from: make((i + 1) % 4), to: make((i + 2) % 4) })
    plan = euler.plan(roads, :undirected, r => (r.from, r.to), less,
      v => Position { x: Int(less(v, make(3))), y: 0 }, Position { x: 0, y: 0 }) catch _ { panic("range") }
    Console.print("{plan.trails.size}")
  }
  ```

- **The slow release isn't only the first.** Changing one caller's `position` from `y: depth(node)` to `y: 2 * depth(node)` made its next release take 67 s. Two edits outside the call took about a second each.

### What was tried

- `cover`, `cover_from` and `plan` on a small ring, with 21 types of node. They included optionals, arrays, bytes, Sets, Decimals, JSON, recursive variants, and records that hold a Map or a function. All gave the same, right answers.
- `stet release` of 23 callers. They included an `ends` that numbers names as it goes, functions that use ports, borrowed names in Unicode, a generic wrapper, and `must not panic`. Only the two above failed. The library's own release passed too.
- 600 random graphs through `stet run --js`, with positions that nearly tie at the sheet's corners. A checksum of the plans and preferred starts matched the native one.
- Development builds, which keep their guards, with 20,000 and 200,000 edges in four shapes. Time grew about in step. Six plans run as tasks at once matched the same plans run in turn.
- Plans of 27 more drawings of 100,000 lines, both directed and undirected, such as spirals, string art, grids and repeated lines. None took over 2.3 s. Of 17 directed ones with a million lines, only those that start on a circle took over 7 s.
- A `node_count` far above the nodes in use. One edge among 100 million nodes takes 1 s and 1.5 GB, and 10^14 nodes stop the program as out of memory. README.md says that the time is linear in `node_count`.
