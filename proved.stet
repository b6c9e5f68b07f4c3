// The laws of the algebra. This file is only here for its proofs, and users can't import it.
import ./sumgraph { Graph, Schedule }

// The laws below are stated with `is_same`, which is what a caller's `==` answers.
pub fn are_equal(a: Graph<Int>, b: Graph<Int>) -> Bool {
  claim result == is_same(a, b)

  a == b
}

spec fn is_same(a: Graph<Int>, b: Graph<Int>) -> Bool {
  (every x: Int { a.is_vertex(x) == b.is_vertex(x) }) and every x: Int {
    every y: Int { a.is_edge(x, y) == b.is_edge(x, y) }
  }
}

pub proof fn connect_distributes_over_overlay(a: Graph<Int>, b: Graph<Int>, c: Graph<Int>) {
  claim is_same(a.connect(b.overlay(c)), a.connect(b).overlay(a.connect(c)))
  claim is_same(a.overlay(b).connect(c), a.connect(c).overlay(b.connect(c)))
}

// The same law, as a caller would test it.
pub fn distributes_by_equality(a: Graph<Int>, b: Graph<Int>, c: Graph<Int>) -> Bool {
  claim result

  a.connect(b.overlay(c)) == a.connect(b).overlay(a.connect(c))
    and a.overlay(b).connect(c) == a.connect(c).overlay(b.connect(c))
}

pub proof fn both_are_associative(a: Graph<Int>, b: Graph<Int>, c: Graph<Int>) {
  claim is_same(a.overlay(b).overlay(c), a.overlay(b.overlay(c)))
  claim is_same(a.connect(b).connect(c), a.connect(b.connect(c)))
}

pub proof fn overlay_ignores_order_and_repeats(a: Graph<Int>, b: Graph<Int>) {
  claim is_same(a.overlay(b), b.overlay(a))
  claim is_same(a.overlay(a), a)
}

pub proof fn empty_changes_nothing(a: Graph<Int>) {
  claim is_same(a.overlay(Graph<Int>.empty()), a)
  claim is_same(a.connect(Graph<Int>.empty()), a)
  claim is_same(Graph<Int>.empty().connect(a), a)
}

pub proof fn a_product_is_its_pairs(a: Graph<Int>, b: Graph<Int>, c: Graph<Int>) {
  claim is_same(a.connect(b).connect(c), a.connect(b).overlay(a.connect(c)).overlay(b.connect(c)))
}

// Nobody who follows an edge arrives at a vertex that the graph doesn't have.
pub proof fn no_edge_dangles(a: Graph<Int>, from: Int, to: Int) {
  claim if a.has_edge(from, to) { a.has_vertex(from) and a.has_vertex(to) }
}

// A function that takes a closure is proved for the closures that it's given. These look their
// answers up in a table, so between them they stand for any closure on a graph's vertices.
pub fn substitute_by_table(graph: Graph<Int>, parts: Map<Int, Graph<Int>>) -> Graph<Int> {
  graph.substitute(vertex => if parts.get(vertex) is some(part) {
    copy part
  } else {
    Graph<Int>.empty()
  })
}

pub fn map_by_table(graph: Graph<Int>, names: Map<Int, Int>) -> Graph<Int> {
  graph.map(vertex => names.get(vertex) else vertex)
}

pub fn filter_by_table(graph: Graph<Int>, kept: Set<Int>) -> Graph<Int> {
  graph.filter_vertices(vertex => kept.has(vertex))
}

pub fn merge_by_table(graph: Graph<Int>, merged: Set<Int>, into: Int) -> Graph<Int> {
  graph.merge_vertices(vertex => merged.has(vertex), into)
}

pub fn filter_edges_by_table(graph: Graph<Int>, kept: Set<(Int, Int)>) -> Graph<Int> {
  graph.filter_edges((from, to) => kept.has((from, to)))
}

pub fn schedule_by_table(graph: Graph<Int>, durations: Map<Int, Int>) -> Schedule<Int> {
  graph.schedule(task => durations.get(task) else 0)
}

pub fn schedule_with_bookings_by_table(
  graph: Graph<Int>,
  durations: Map<Int, Int>,
  bookings: Map<Int, Int>,
) -> Schedule<Int> {
  graph.schedule_with_bookings(task => durations.get(task) else 0, bookings)
}
