// Runs each call on graphs that are far too dense to list, or far too deep to recurse over.
import sumgraph { Graph }

fn numbers(from: Int, count: Size) -> List<Int> { List.filled_by(count, i => from + i) }

fn check(what: Str, holds: Bool) {
  if not holds { panic("wrong: {what}") }
}

fn ten_billion_edges() {
  n = 100_000
  graph = Graph.biclique(numbers(0, n), numbers(n, n))
  for v in 0..n by 200 {
    check("has_edge", graph.has_edge(v, n + v) and not graph.has_edge(n + v, v))
  }

  check("edge_count", graph.edge_count() == n * n)
  check("neighbors", graph.successors(0).size == n and graph.predecessors(n).size == n)

  halves = graph
    .filter_vertices(v => v >= n or v % 2 == 0)
    .overlay(graph.filter_vertices(v => v >= n or v % 2 == 1))
  check("equal when split", halves == graph)
  check("simplified", halves.simplified().size() == 2 * n)

  fewer = graph.remove_edge(n / 2, n + 7)
  check("remove_edge", fewer.size() < 3 * n and fewer.edge_count() == n * n - 1)
  check("one edge apart", fewer != graph and fewer.is_subgraph_of(graph))
}

fn cliques_grouped_both_ways() {
  n = 200_000
  var from_the_right = Graph<Int>.empty()
  for v in reverse 0..n { from_the_right = Graph.vertex(v).connect(from_the_right) }
  check("equal cliques", from_the_right == Graph.clique(numbers(0, n)))
  check("a clique's edges", from_the_right.edge_count() == n * (n - 1) / 2)
  check("a path in a clique", Graph.path(numbers(0, n)).is_subgraph_of(from_the_right))
}

// Sums and products alternate, so no regrouping could make this shallow.
fn deep_nesting() {
  n = 100_000
  var graph = Graph<Int>.empty()
  for i in 0..n {
    graph = graph.overlay(Graph.vertex(2 * i)).connect(Graph.vertex(2 * i + 1))
  }

  check("deep has_edge", graph.has_edge(0, 2 * n - 1) and not graph.has_edge(0, 2))
  check("deep edge_count", graph.edge_count() == n * n)
  check("deep reversed", graph.reversed().predecessors(0).size == n)
  check("deep map", graph.map(v => v / 2).has_edge(0, n - 1))
  check("deep contract_edge", graph.contract_edge(0, 1).vertices().size == 2 * n - 1)
  check("deep text", "{graph}".ends_with(") * {2 * n - 1}"))
  check("deep simplified", graph.overlay(graph.remove_vertex(0)).simplified().size() == 2 * n)
}

fn a_million_edges_listed() {
  graph = Graph.biclique(numbers(0, 1000), numbers(1000, 1000))
  listed = Graph.of_edges(graph.edges())
  check("listed", listed.size() == 2_000_000 and listed == graph)
  check("listed and simplified", listed.simplified().size() == 2000)
  check(
    "filter_edges",
    graph.filter_edges((from, to) => from % 2 == to % 2).edge_count() == 500_000,
  )
}

fn main() {
  ten_billion_edges()
  cliques_grouped_both_ways()
  deep_nesting()
  a_million_edges_listed()
}
