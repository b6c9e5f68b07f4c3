// Runs each call on graphs that are far too dense to list, or far too deep to recurse over.
import sumgraph { Graph }
import tasks
import ./support/building { numbers, thousand_before_thousand }
import ./support/checking { check }

// These are at least ten times what a check needs, and far less than ten billion edges would.
const limits = tasks.Limits { cpu: :total(30s), memory: 4 << 30 }

fn ten_billion_edges() {
  n = 100_000
  graph = Graph.biclique(numbers(0, n), numbers(n, n))
  for v in 0..n by 200 {
    check(limits, "has_edge", () => graph.has_edge(v, n + v) and not graph.has_edge(n + v, v))
  }

  check(limits, "edge_count", () => graph.edge_count() == n * n)
  check(
    limits,
    "neighbors",
    () => graph.successors(0).size == n and graph.predecessors(n).size == n,
  )

  check(limits, "equal when split", () => split(graph, n) == graph)
  check(limits, "simplified", () => split(graph, n).simplified().size() == 2 * n)

  // An edit splits the sources, and writes out the edges that two thirds of them have to one
  // target.
  removed_size = 3 * n + 2 * n / 3
  check(limits, "remove_edge", () => {
    fewer = graph.remove_edge(n / 2, n + 7)
    fewer.size() == removed_size and fewer.edge_count() == n * n - 1
  })

  check(limits, "one edge apart", () => {
    fewer = graph.remove_edge(n / 2, n + 7)
    fewer != graph and fewer.is_subgraph_of(graph)
  })

  check(limits, "reverse_edge", () => {
    turned = graph.reverse_edge(5, n + 7)
    turned.size() == removed_size + 2
      and turned.edge_count() == n * n
      and turned.has_edge(n + 7, 5)
      and not turned.has_edge(5, n + 7)
  })

  check(limits, "replace_edge", () => {
    longer = graph.replace_edge(5, n + 7, Graph.biclique(numbers(2 * n, n), numbers(3 * n, n)))
    longer.size() == removed_size + 4 * n + 2 and longer.edge_count() == 2 * n * n - 1 + 4 * n
  })

  check(limits, "contract_edge", () => {
    merged = graph.contract_edge(5, n + 7)
    merged.size() == removed_size
      and merged.edge_count() == n * n - 1
      and merged.predecessors(5).size == n - 1
  })

  check(limits, "replace_vertex", () => {
    wider = graph.replace_vertex(5, Graph.of_vertices(numbers(2 * n, n)))
    wider.size() == 3 * n - 1 and wider.edge_count() == (2 * n - 1) * n
  })

  check(limits, "merge_vertices", () => graph.merge_vertices(v => v < n, into: 0).edge_count() == n)
  check(limits, "reversed", () => graph.reversed() == Graph.biclique(numbers(n, n), numbers(0, n)))
}

// The same biclique, as one product for its even sources and one for its odd ones.
fn split(graph: Graph<Int>, n: Int) -> Graph<Int> {
  graph
    .filter_vertices(v => v >= n or v % 2 == 0)
    .overlay(graph.filter_vertices(v => v >= n or v % 2 == 1))
}

fn cliques_grouped_both_ways() {
  n = 200_000
  var from_the_right = Graph<Int>.empty()
  for v in reverse 0..n { from_the_right = Graph.vertex(v).connect(from_the_right) }
  check(limits, "equal cliques", () => from_the_right == Graph.clique(numbers(0, n)))
  check(limits, "a clique's edges", () => from_the_right.edge_count() == n * (n - 1) / 2)
  check(
    limits,
    "a path in a clique",
    () => Graph.path(numbers(0, n)).is_subgraph_of(from_the_right),
  )
}

// Sums and products alternate, so no regrouping could make this shallow.
fn deep_nesting() {
  n = 100_000
  var graph = Graph<Int>.empty()
  for i in 0..n {
    graph = graph.overlay(Graph.vertex(2 * i)).connect(Graph.vertex(2 * i + 1))
  }

  check(limits, "deep has_edge", () => graph.has_edge(0, 2 * n - 1) and not graph.has_edge(0, 2))
  check(limits, "deep edge_count", () => graph.edge_count() == n * n)
  check(limits, "deep reversed", () => graph.reversed().predecessors(0).size == n)
  check(limits, "deep map", () => graph.map(v => v / 2).has_edge(0, n - 1))
  check(limits, "deep contract_edge", () => graph.contract_edge(0, 1).vertices().size == 2 * n - 1)
  check(limits, "deep text", () => "{graph}".ends_with(") * {2 * n - 1}"))
  check(
    limits,
    "deep simplified",
    () => graph.overlay(graph.remove_vertex(0)).simplified().size() == 2 * n,
  )

  // An edit splits off the innermost third, and writes out one vertex's edges.
  removed_size = 3 * n + 2 * n / 3
  check(limits, "deep reverse_edge", () => {
    turned = graph.reverse_edge(0, 1)
    turned.size() == removed_size + 2 and turned.reverse_edge(1, 0) == graph
  })

  check(limits, "deep replace_edge", () => {
    longer = graph.replace_edge(0, 1, Graph.vertex(-1))
    longer.size() == removed_size + 4 and longer.edge_count() == n * n + 1
  })

  check(limits, "deep replace_vertex", () => {
    graph.replace_vertex(0, Graph.edge(-1, -2)).edge_count() == n * n + n + 1
  })
}

// Each task precedes all that's nested inside it, which includes a pair of tasks to one side.
fn a_pair_at_every_level() {
  n = 100_000
  var graph = Graph<Int>.empty()
  for i in 0..n {
    graph = Graph.vertex(3 * i).connect(graph.overlay(Graph.edge(3 * i + 1, 3 * i + 2)))
  }

  check(limits, "edge_count with pairs", () => graph.edge_count() == 3 * n * (n + 1) / 2)
  check(limits, "equal with pairs", () => graph == graph.overlay(Graph.vertex(0)))
}

// A chain of tasks precedes one stage, and every other task in it also precedes a second.
fn two_overlapping_stages() {
  n = 100_000
  graph = Graph.path(numbers(0, n))
    .connect(Graph.of_vertices(numbers(n, n)))
    .overlay(Graph.biclique(List.filled_by(n / 2, i => 2 * i), numbers(2 * n, n)))

  check(limits, "edge_count of two stages", () => graph.edge_count() == n - 1 + n * n + n / 2 * n)
  check(limits, "equal stages", () => graph == graph.overlay(Graph.vertex(0)))
}

// At each level, one task comes before all that's inside it and another comes after.
fn wrapped(core: Int, depth: Int) -> Graph<Int> {
  var graph = Graph.vertex(core)
  for i in 0..depth {
    inside = graph.overlay(Graph.vertex(3 * i))
    graph = Graph.vertex(3 * i + 1).connect(inside).connect(Graph.vertex(3 * i + 2))
  }

  graph
}

fn factoring_at_every_level() {
  n = 30_000
  both = wrapped(-1, n).overlay(wrapped(-2, n))
  check(limits, "two versions simplified", () => both.simplified().size() == 3 * n + 2)

  // This is `a * end + b * (c * end + d * (… * end))`.
  var branching = Graph.vertex(-1)
  for i in 0..n {
    branching = Graph.edge(2 * i, -1).overlay(Graph.vertex(2 * i + 1).connect(branching))
  }

  check(limits, "one end simplified", () => branching.simplified().size() == 2 * n + 1)
}

// A path is as deep as it's long, and has few enough edges for the calls that visit them all.
fn a_long_path() {
  n = 200_000
  path = Graph.path(numbers(0, n))
  check(limits, "deep edges", () => path.edges().size == n - 1)
  check(
    limits,
    "deep filter_edges",
    () => path.filter_edges((from, _) => from % 2 == 0).edge_count() == n / 2,
  )
}

fn a_million_edges_listed() {
  graph = thousand_before_thousand()
  listed = Graph.of_edges(graph.edges())
  check(limits, "listed", () => listed.size() == 2_000_000 and listed == graph)
  check(limits, "listed and simplified", () => listed.simplified().size() == 2000)
  check(
    limits,
    "filter_edges",
    () => graph.filter_edges((from, to) => from % 2 == to % 2).edge_count() == 500_000,
  )
}

fn main() {
  ten_billion_edges()
  cliques_grouped_both_ways()
  deep_nesting()
  a_pair_at_every_level()
  two_overlapping_stages()
  factoring_at_every_level()
  a_long_path()
  a_million_edges_listed()
}
