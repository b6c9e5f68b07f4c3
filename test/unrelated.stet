// Simplifies a long path beside dense graphs that share no vertex with it.
import sumgraph { Graph }
import tasks
import ./support/building { numbers, thousand_before_thousand }
import ./support/checking { check }

data Alone { graph: Graph<Int>, simplified_size: Int, took: Duration }

fn simplify_alone(take graph: Graph<Int>) -> Alone {
  start = Clock.monotonic()
  simplified_size = graph.simplified().size()
  Alone { graph, simplified_size, took: Clock.monotonic() - start }
}

// The limit is on CPU time, so a busy machine can only make it looser.
fn check_together(what: Str, a: Alone, b: Alone, edge_count: Int) {
  both = a.graph.overlay(b.graph)
  check(tasks.Limits { cpu: :total((a.took + b.took) * 3) }, what, () => {
    simpler = both.simplified()
    100 * simpler.size() <= 101 * (a.simplified_size + b.simplified_size)
      and simpler.edge_count() == edge_count
      and simpler == both
  })
}

fn main() {
  path = simplify_alone(Graph.path(numbers(10_000, 500_000)))
  clique = Graph.clique(numbers(0, 1000)).filter_edges((a, b) => a * b % 101 != 7)
  check_together("a filtered clique", simplify_alone(clique), path, edge_count: 994_598)

  biclique = thousand_before_thousand().filter_edges((a, b) => b != 1000 + (37 * a) % 1000)
  check_together("a filtered biclique", simplify_alone(biclique), path, edge_count: 1_498_999)
}
