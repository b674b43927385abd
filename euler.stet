// Covers every edge of a multigraph exactly once with the fewest possible trails, and names the
// nodes that prevent a single circuit.

pub module
