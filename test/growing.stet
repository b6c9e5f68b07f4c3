// Connects one task at a time, edits the edge to it from the task before, and checks that the plan
// stays compact.
import sumgraph { Graph }
import ./support/building { grown_within }
import ./support/checking { check, one_minute }

fn main() {
  check(one_minute, "removing edges while building", () => {
    plan = grown_within(100_000, 1000, (graph, from, to) => graph.remove_edge(from, to))
      else return false

    plan.edge_count() == 498_501 and plan.has_edge(5, 7) and not plan.has_edge(5, 6)
  })

  check(one_minute, "filtering edges while building", () => {
    plan = grown_within(45_000, 500, (graph, from, to) => {
      graph.filter_edges((a, b) => a != from or b != to)
    })

    plan?.edge_count() == 124_251
  })

  check(one_minute, "reversing edges while building", () => {
    plan = grown_within(45_000, 500, (graph, from, to) => graph.reverse_edge(from, to))
    plan?.edge_count() == 124_750
  })

  check(one_minute, "replacing edges while building", () => {
    plan = grown_within(70_000, 500, (graph, from, to) => {
      graph.replace_edge(from, to, Graph.vertex(10_000 + to))
    })

    plan?.vertices().size == 999 and plan?.edge_count() == 249_500
  })
}
