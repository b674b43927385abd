# Reviews

## 2027-01-06, at 620a98b

One bug, in a plan's time. No wrong answer was found under a valid order.

### Bug: a plan takes minutes for directed lines that leave a diagonal on alternate sides

**Input.** A million directed lines, like the barbs of a feather. Line `i` runs from `(i, i)` to `(i - r, i + r)` if `i` is even, and to `(i + r, i - r)` if it's odd. Build it with `stet build`, and call:

```stet
euler.plan(lines, :directed, line => line, (a, b) => a < b, ((x, y)) => Position { x, y }, Position { x: 0, y: 0 })
```

**The right answer** is a plan in seconds, since NOTES.md says "A million edges are planned in seconds, even with hundreds of thousands of trails." README.md does warn of directed trails that start along a slanted line, but gives 14 to 23 s for them, and 65 s as the worst of any drawing.

**What it did:**

| A million lines | Time |
|-|-|
| `r` = 1,000,000 | 95 s |
| `r` = 10,000,000 | 293 s |
| Ending at just two points in turn, (-300,000,000, 301,000,000) and (301,000,000, -300,000,000) | 738 s, while other jobs ran |
| For comparison, `r` = 10,000,000 but undirected, or all on one side, or from an upright line | 1.8 to 2.5 s |

For a quicker check, 100,000 lines with `r` = 1,000,000 take 6 s, and 0.2 s undirected.

### For the owner to decide

README.md admits the first two. Each gives a wrong answer without warning.

- **Should an end that's NaN always be refused?** With `<` on floats, `cover_from` of directed edges 1-2 and NaN-3, preferring 1, gives one trail from 1 to 3, so a pen would draw across the gap. It calls the lone edge NaN-5 a circuit. Edges 1-2 and NaN-1 panic instead. Rule 2 in NOTES.md promises a panic instead of a jump, with no exception. A NaN start is also said to be used when the only edge is a loop at 1.
- **Should an order that's only partial be refused?** With `a.0 < b.0 and a.1 < b.1` on points, `cover` calls the line from (0, 1) to (1, 0) a closed trail, which ends at (0, 1).
- **Is a slow first release acceptable?** The first `stet release` of a few lines that call `cover_from` took 1 to 4 minutes in four of five tries, with other jobs running, and proved some of the library's claims again. README.md's plan took 33 s, and its plain cover 4 s. A repeat took a second. README.md doesn't mention this.

### What was tried

All of it was through programs that add the package, as a user would.

- All six calls on 60,000 random graphs of up to 400 nodes, against a separate model. They had loops, parallel edges, several pieces, a falling order with four spellings of each node, starts that were absent or out of range, shared positions and the sheet's corners. The trails, their number and order, the report, the names, the preferred start, and a plan's ties and hops all agreed. A start was only passed over if it had no edges, or would have taken an extra trail.
- The least and greatest Ints as starts and coordinates, an unknown end, no edges, -0 and infinity, empty text and text with a NUL, NaNs, and faulty orders.
- A ring of a million letters, rebuilt exactly from shuffled fragments and a known start in 2 s. Five shapes of five million edges, each from four starts, took at most 1.5 s.
- Plans of 26 drawings, with 100,000 or a million lines. Only those like the feather were slower than README.md leads one to expect.
- `stet release` of ten callers, with their own types, and with orders that ignore case, count their calls or look in a Map. All passed.
