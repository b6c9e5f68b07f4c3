// Builds a plan of two million edges a phase at a time, and makes exceptions after each phase.
import sumgraph { Graph }
import ./support/checking { check, numbers }

fn main() {
  check("removing between phases", () => {
    var graph = Graph<Int>.empty()
    for i in 0..100 {
      graph = graph.connect(Graph.of_vertices(numbers(20 * i, 20)))
      if graph.size() > 250_000 { return false }
      if i == 0 { continue }
      for j in 0..10 {
        graph = graph.remove_edge(20 * (i - 1) + j, 20 * i + j)
        if graph.size() > 250_000 { return false }
      }
    }

    graph.vertices().size == 2000 and graph.edge_count() == 1_979_010
  })
}
