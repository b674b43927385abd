# Notes

## Open questions
- Should directed trails whose starts fill a patch be planned in seconds too? Only lines and circles were asked for, so a patch is taken to be an exception, like other curves.

## Rules that must always hold
1. Every edge that I give is travelled exactly once.
2. A trail never jumps, as far as my order can tell nodes apart: each step starts where the one before it ended. If my order is faulty, I get a panic instead of such a jump.
3. A directed edge is never travelled backward.
4. No cover has fewer trails, and if a single circuit exists, that's what I get.
5. If I don't get a circuit, I'm told exactly which nodes are unbalanced, and one node of each piece if there are several.
6. Once nodes are numbered, a cover's time is linear, with or without a preferred start. No trail is too long for the stack.
7. A plan keeps a cover's promises: every edge exactly once, no jump within a trail, no directed edge backward, and the fewest trails.
8. The pen never hops to a place when a trail not yet drawn could begin at a nearer one.
9. When the answer says that my preferred start was used, the first trail begins at that node.
10. If my order misplaces an end against its own node, or against the node just below or above, I get a panic and no answer.
11. A valid order is never refused.

## Other rules
- A graph with no edges isn't a circuit.
- Comparing nodes means a strict order, and not just equality.
- An order only has to be valid on the ends that it's given. Faults that pass rules 2 and 10 needn't be looked for.
- A misplaced end is a panic even if a plan's home or a position is out of range too.
- Giving an edge's ends can't fail.
- A program that makes any of the calls is released in about the time and memory that a plain cover takes, unless a `must` line of its own needs the package's claims.
- The check of linear growth may be skipped where it can't run.
- A loop is always travelled forward, and adds two to its node's degree.
- A node with no edges isn't a piece, and doesn't prevent a circuit.
- If the order can't tell several nodes apart, results name the one that the edges mention first.
- `UnknownNode` names the first edge that has an end out of range, and its first end if both are.

## Other rules of a preferred start
- The earliest trail of the plain cover that may begin there, as in a plan, comes first. A closed one begins at its first visit to the node. The rest keep their order, and the report is the plain cover's.
- If no trail may begin there, the answer is the plain cover and says so. A trail is never cut or turned against its edges to begin there, since rules 3 and 4 come first.
- It's matched by the caller's order, and named as the edges first mention it. A number that's out of range isn't a failure.
- It isn't used if a faulty order matches it with several nodes, as `<` does a NaN, or with only some of one node's mentions.

## Other rules of plans
- A plan has the plain cover's trails, report and names. The pen begins at home, each time hops to the nearest place where a trail not yet drawn may begin, and doesn't return home.
- An open trail may begin at its start, or at its far end if it's undirected. Its steps are then reversed and flipped, apart from loops. A closed trail may begin at any of its nodes, and goes round the same way.
- Nearness is compared exactly. A tie goes to the earlier trail of the plain cover, and then to the place that the plain cover reaches first.
- Different nodes may share a position, and their trails stay separate.
- A coordinate outside -1,000,000,000 to 1,000,000,000 is a failure. An unknown numbered node is reported first, then the home, even if there are no edges, and then the lowest node, even if no trail could begin there.
- A node without edges is never asked for its position. Any other is asked at most once, by the name that the edges mention first.
- A million edges are planned in seconds, even with hundreds of thousands of trails, and even if those start along a straight line or a circle, wherever they end. Directed trails whose starts lie along other curves, or fill a patch far from their ends, are the exceptions, and README.md gives their times.
