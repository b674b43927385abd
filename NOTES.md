# Notes

## Open questions
- Is a graph with no edges a circuit? SPEC.md doesn't say. Here it has no trails, nothing in its report, and isn't a circuit, so a caller who is told of a circuit can always read its trail.
- Does "comparing nodes" mean equality or order? Here it's an order, since equality alone takes quadratic time to number the nodes.
- Should `cover` fail, instead of panicking, when a NaN or a faulty order would make a trail jump? Here it panics, as it does for `<=`. A failure could be caught by a caller who doesn't check their data, but `cover` could then fail for every caller.
- Should `cover` look harder for faults in an order? One that makes no trail jump isn't noticed, and can give extra trails or a wrong report. With `!=`, a grid that needs 39 trails got 796, and a lone edge from NaN to 1 is called a circuit. A few more comparisons for each edge would catch `!=`, but no use of the order alone can catch every NaN.

## Rules that must always hold
1. Every edge that I give is travelled exactly once.
2. A trail never jumps: each step starts where the one before it ended. If my order is faulty, I get a panic instead of a jump.
3. A directed edge is never travelled backward.
4. No cover has fewer trails, and if a single circuit exists, that's what I get.
5. If I don't get a circuit, I'm told exactly which nodes are unbalanced, and one node of each piece if there are several.
6. Once nodes are numbered, time is linear, and no trail is too long for the stack.

## Other rules
- A loop is always travelled forward, and adds two to its node's degree.
- A node with no edges isn't a piece, and doesn't prevent a circuit.
- If the order can't tell several nodes apart, results name the one that the edges mention first.
- `UnknownNode` names the first edge that has an end out of range, and its first end if both are.
