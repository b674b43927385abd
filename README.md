# euler

Covers every edge of a multigraph exactly once with the fewest possible trails.
