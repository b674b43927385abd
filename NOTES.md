# Notes

## Open question
- May a program be released if its own claims rely on a cover having the fewest trails, or on a circuit being found? The ticket on quick releases says that which programs are refused doesn't change. But these were refused only because one of the package's lemmas failed in a caller, and that failure is what made releases slow. So they're released.

## Rules that must always hold
These hold for every cover and plan, with or without a preferred start.

1. Every edge that I give is travelled exactly once, and never backward if it's directed.
2. A trail never jumps, as far as my order can tell nodes apart: each step starts where the one before it ended.
3. No cover has fewer trails, and if a single circuit exists, that's what I get.
4. If I don't get a circuit, I'm told exactly which nodes are unbalanced, and one node of each piece if there are several.
5. If my order would make a trail jump, or misplaces an end against its own node or the node just below or above, I get a panic and no answer. A valid order is never refused.
6. When the answer says that my preferred start was used, the first trail begins at that node.
7. The pen never hops to a place when a trail not yet drawn could begin at a nearer one.
8. Once nodes are numbered, a cover's time is linear, though a plan's isn't. No trail is too long for the stack.

## Other rules
- A loop adds two to its node's degree.
- A node with no edges isn't a piece, and doesn't prevent a circuit.
- Giving an edge's ends can't fail.
- `UnknownNode` names the first edge that has an end out of range, and its first end if both are.
- A plan refuses a home that's out of range even if there are no edges, and a node even if no trail could begin there. But a misplaced end is a panic, even if one of those is out of range too.
- A plan asks for a node's position by the name that the edges mention first.
- A million edges are planned in seconds, even with hundreds of thousands of trails, and even if those start along a straight line or a circle, wherever they end. Directed trails whose starts lie along other curves, or fill a patch far from their ends, are the exceptions, and README.md gives their times.
- A program that makes any of the calls is released in about the time and memory that a plain cover takes, unless a claim or a `must` line of its own needs the package's claims. Even then, its release or refusal takes no longer than it did with commit c6aa09b.
- The check of linear growth may be skipped where it can't run.
