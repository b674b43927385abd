// Generic code is only proved for the types that it's given. These calls have the claims of covers
// and plans proved for the kinds of node that callers use, with any `ends`, order and `position`.
// This file has no `pub module` line, so callers can't import it.
import ./core/order { refuse_order }
import ./core/promises
import ./euler { Cover, CoverFrom, Kind, OutOfRange, Plan, Position, UnknownNode }

pub data Edge { label: Text, weight: F64 }
pub data Point { x: F64, y: F64 }

pub fn cover_ints(
  edges: [Edge],
  kind: Kind,
  ends: fn(Edge) -> (Int, Int),
  is_before: fn(Int, Int) -> Bool,
) -> Cover<Edge, Int> {
  euler.cover(edges, kind, ends, is_before)
}

pub fn cover_texts(
  edges: [Edge],
  kind: Kind,
  ends: fn(Edge) -> (Text, Text),
  is_before: fn(Text, Text) -> Bool,
) -> Cover<Edge, Text> {
  euler.cover(edges, kind, ends, is_before)
}

pub fn cover_points(
  edges: [Edge],
  kind: Kind,
  ends: fn(Edge) -> (Point, Point),
  is_before: fn(Point, Point) -> Bool,
) -> Cover<Edge, Point> {
  euler.cover(edges, kind, ends, is_before)
}

// The nodes borrow from the edges, as in README.md.
pub fn cover_fragments(
  edges: [Text],
  kind: Kind,
  ends: fn(Text) -> (Str, Str),
  is_before: fn(Str, Str) -> Bool,
) -> Cover<Text, Str> {
  euler.cover(edges, kind, ends, is_before)
}

pub fn cover_numbers(
  edges: [Edge],
  kind: Kind,
  node_count: Size,
  ends: fn(Edge) -> (Int, Int),
) -> Cover<Edge, Int> fails UnknownNode {
  euler.cover_numbered(edges, kind, node_count, ends)
}

pub fn cover_texts_from(
  edges: [Edge],
  kind: Kind,
  ends: fn(Edge) -> (Text, Text),
  is_before: fn(Text, Text) -> Bool,
  start: Text,
) -> CoverFrom<Edge, Text> {
  euler.cover_from(edges, kind, ends, is_before, start)
}

pub fn cover_points_from(
  edges: [Edge],
  kind: Kind,
  ends: fn(Edge) -> (Point, Point),
  is_before: fn(Point, Point) -> Bool,
  start: Point,
) -> CoverFrom<Edge, Point> {
  euler.cover_from(edges, kind, ends, is_before, start)
}

pub fn cover_fragments_from(
  edges: [Text],
  kind: Kind,
  ends: fn(Text) -> (Str, Str),
  is_before: fn(Str, Str) -> Bool,
  start: Str,
) -> CoverFrom<Text, Str> {
  euler.cover_from(edges, kind, ends, is_before, start)
}

pub fn cover_numbers_from(
  edges: [Edge],
  kind: Kind,
  node_count: Size,
  ends: fn(Edge) -> (Int, Int),
  start: Int,
) -> CoverFrom<Edge, Int> fails UnknownNode {
  euler.cover_numbered_from(edges, kind, node_count, ends, start)
}

pub fn plan_points(
  edges: [Edge],
  kind: Kind,
  ends: fn(Edge) -> (Position, Position),
  is_before: fn(Position, Position) -> Bool,
  position: fn(Position) -> Position,
  home: Position,
) -> Plan<Edge, Position> fails OutOfRange<Position> {
  euler.plan(edges, kind, ends, is_before, position, home)
}

pub fn plan_fragments(
  edges: [Text],
  kind: Kind,
  ends: fn(Text) -> (Str, Str),
  is_before: fn(Str, Str) -> Bool,
  position: fn(Str) -> Position,
  home: Position,
) -> Plan<Text, Str> fails OutOfRange<Text> {
  euler.plan(edges, kind, ends, is_before, position, home, name: node => "{node}")
}

pub fn plan_numbers(
  edges: [Edge],
  kind: Kind,
  node_count: Size,
  ends: fn(Edge) -> (Int, Int),
  position: fn(Int) -> Position,
  home: Position,
) -> Plan<Edge, Int> fails UnknownNode | OutOfRange<Int> {
  euler.plan_numbered(edges, kind, node_count, ends, position, home)
}

// A caller's own functions may panic or never return, so these two pass ones that can't.

pub fn numbered_pairs_return(
  edges: [(Int, Int)],
  kind: Kind,
  node_count: Size,
) -> Cover<(Int, Int), Int> fails UnknownNode {
  claim terminates
  claim never panics

  euler.cover_numbered(edges, kind, node_count, edge => edge)
}

pub fn compared_pairs_return(edges: [(Int, Int)], kind: Kind) -> Cover<(Int, Int), Int> {
  claim terminates

  // Together these say that it never panics. The second follows from what `cover` claims.
  claim never panics except [refuse_order]
  claim refuse_order never called

  // This order is valid, so `cover` doesn't refuse it.
  prove is_strict_weak_order(promises.input_of(edges, kind, edge => edge).ends, (a, b) => a < b)
  euler.cover(edges, kind, edge => edge, (a, b) => a < b)
}

// So what's promised of a cover's `is_circuit` is true of a plan's too.
pub proof fn plan_is_a_circuit_if_its_cover_is<Item: Copy, Node: Copy>(plan: Plan<Item, Node>) {
  claim plan.is_circuit() == promises.cover_in(plan).is_circuit()
}
