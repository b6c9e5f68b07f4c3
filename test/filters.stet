// Filters graphs of a million edges or more by simple patterns, and checks that they stay compact.
import sumgraph { Graph }
import tasks
import ./support/building { edited_within, numbers, thousand_before_thousand }
import ./support/checking { check, one_minute }

// A list of the largest graph's edges wouldn't fit in this memory, even for a moment.
fn check_teams(graph: Graph<Int>, teams: Int, edge_count: Int, limit: Int) {
  limits = tasks.Limits { cpu: :total(60s), memory: 200 << 20 }
  check(limits, "{teams} teams in {graph.size()} entries", () => {
    apart = graph.filter_edges((from, to) => from % teams != to % teams)
    apart.edge_count() == edge_count and apart.size() <= limit
  })
}

fn dropping_edges_within_teams() {
  paths = Graph.path(numbers(0, 1000)).connect(Graph.path(numbers(1000, 1000)))
  check_teams(paths, teams: 10, edge_count: 901_998, limit: 50_000)
  check_teams(Graph.clique(numbers(0, 2000)), teams: 10, edge_count: 1_800_000, limit: 200_000)
  check_teams(Graph.clique(numbers(0, 2000)), teams: 7, edge_count: 1_714_285, limit: 200_000)
  check_teams(Graph.clique(numbers(0, 4000)), teams: 10, edge_count: 7_200_000, limit: 450_000)
}

fn runs_of_filters() {
  dense = thousand_before_thousand()
  check(one_minute, "a filter for each source", () => {
    fewer = edited_within(50_000, dense, 500, (graph, i) => {
      graph.filter_edges((from, to) => from != i or to % 2 == 0)
    }) else return false

    fewer.edge_count() == 750_000
      and fewer.has_edge(499, 1000)
      and fewer.has_edge(500, 1001)
      and not fewer.has_edge(499, 1001)
  })

  check(one_minute, "a filter for each target", () => {
    fewer = edited_within(50_000, dense, 500, (graph, i) => {
      graph.filter_edges((from, to) => to != 1000 + i or from % 2 == 0)
    })

    fewer?.edge_count() == 750_000
  })
}

fn main() {
  runs_of_filters()
  dropping_edges_within_teams()
}
