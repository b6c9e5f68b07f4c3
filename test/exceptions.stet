// Makes a thousand exceptions to graphs of a million edges or more, and checks that they stay
// compact.
import sumgraph { Graph }
import ./support/building { edited_within, numbers, thousand_before_thousand }
import ./support/checking { check, one_minute }

// Removes an edge from each source, and returns none unless one filter gives an equal graph within
// the same limit.
fn removed_both_ways(limit: Int, stride: Int) -> Graph<Int>? {
  dense = thousand_before_thousand()
  edges = List.filled_by(1000, i => (i, 1000 + (stride * i) % 1000))
  removed =
    try edited_within(limit, dense, 1000, (graph, i) => graph.remove_edge(edges[i].0, edges[i].1))
  rejected = Set.of(edges)
  filtered = dense.filter_edges((from, to) => not rejected.has((from, to)))
  if filtered.size() <= limit and filtered == removed { removed } else { none }
}

fn a_thousand_exceptions() {
  dense = thousand_before_thousand()
  check(one_minute, "removing one task's edges in", () => {
    fewer =
      edited_within(25_000, dense, 1000, (graph, i) => graph.remove_edge(i, 1000)) else return false
    fewer.vertices().size == 2000
      and fewer.edge_count() == 999_000
      and fewer.predecessors(1000).is_empty()
  })

  check(one_minute, "removing one task's edges out", () => {
    fewer = edited_within(25_000, dense, 1000, (graph, i) => graph.remove_edge(0, 1000 + i))
      else return false
    fewer.vertices().size == 2000
      and fewer.edge_count() == 999_000
      and fewer.successors(0).is_empty()
  })

  check(one_minute, "removing the diagonal", () => {
    fewer = removed_both_ways(100_000, stride: 1) else return false
    fewer.edge_count() == 999_000 and fewer.has_edge(5, 1006) and not fewer.has_edge(5, 1005)
  })

  check(one_minute, "removing scattered edges", () => {
    fewer = removed_both_ways(200_000, stride: 37) else return false
    fewer.edge_count() == 999_000 and fewer.has_edge(30, 1030) and not fewer.has_edge(30, 1110)
  })

  check(one_minute, "reversing the diagonal", () => {
    turned = edited_within(100_000, dense, 1000, (graph, i) => graph.reverse_edge(i, 1000 + i))
      else return false
    turned.edge_count() == 1_000_000
      and turned.successors(1005).keys() == [5]
      and not turned.has_edge(5, 1005)
  })
}

fn filters_on_cliques() {
  // Each edge is made thousands of times, and removing each of those in turn would take far longer.
  check(one_minute, "filtering products that overlap", () => {
    merged = Graph.clique(List.filled_by(50_000, i => i * i % 10_007 % 300))
    merged.filter_edges((from, to) => (from % 300) * (to % 300) % 307 < 250).size() <= 2 * 50_000
  })

  check(one_minute, "cutting a clique in two", () => {
    halves = Graph.clique(numbers(0, 2000)).filter_edges((from, to) => (from < 1000) == (to < 1000))
    halves.size() <= 20_000
      and halves.edge_count() == 999_000
      and halves == Graph.clique(numbers(0, 1000)).overlay(Graph.clique(numbers(1000, 1000)))
  })
}

// A vertex that others are merged into is mentioned all through the expression.
fn exceptions_at_a_merged_vertex() {
  clique = Graph.clique(numbers(0, 2000))
  check(one_minute, "contracting many edges into one vertex", () => {
    var graph = copy clique
    for i in 1..=500 { graph = graph.contract_edge(0, 737 * i % 2000) }
    graph.vertices().size == 1500 and graph.size() <= 25_000
  })

  check(one_minute, "removing a merged vertex's edges", () => {
    var graph = clique.merge_vertices(v => v % 10 == 0, into: 0)
    for i in 0..2000 { graph = graph.remove_edge(0, 737 * i % 2000) }
    graph.successors(0).is_empty() and graph.size() <= 25_000
  })
}

fn main() {
  a_thousand_exceptions()
  filters_on_cliques()
  exceptions_at_a_merged_vertex()
}
