// Makes exceptions to plans between the calls that build them, and checks that they stay compact.
import sumgraph { Graph }
import ./support/checking { check }

// Connects one task at a time, and edits the edge to it from the task before. Returns none as soon
// as the size is over the limit.
fn grown_within(limit: Int, count: Int, change: fn(Graph<Int>, Int) -> Graph<Int>) -> Graph<Int>? {
  var graph = Graph<Int>.empty()
  for i in 0..count {
    graph = graph.connect(Graph.vertex(i))
    if graph.size() > limit { return none }
    if i > 0 { graph = change(graph, i) }
    if graph.size() > limit { return none }
  }

  graph
}

fn main() {
  check("removing", () => {
    plan = grown_within(100_000, 1000, (graph, i) => graph.remove_edge(i - 1, i)) else return false
    plan.edge_count() == 498_501 and plan.has_edge(5, 7) and not plan.has_edge(5, 6)
  })

  check("filtering", () => {
    plan =
      grown_within(45_000, 500, (graph, i) => graph.filter_edges((a, b) => a != i - 1 or b != i))
    plan?.edge_count() == 124_251
  })

  check("reversing", () => {
    grown_within(45_000, 500, (graph, i) => graph.reverse_edge(i - 1, i))?.edge_count() == 124_750
  })

  check("replacing", () => {
    plan = grown_within(
      70_000,
      500,
      (graph, i) => graph.replace_edge(i - 1, i, Graph.vertex(10_000 + i)),
    )
    plan?.vertices().size == 999 and plan?.edge_count() == 249_500
  })
}
