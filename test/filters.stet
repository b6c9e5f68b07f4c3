// Filters graphs of a million edges or more by simple patterns, and checks that they stay compact.
import sumgraph { Graph }
import tasks
import ./support/checking { check_within, numbers }

// A list of the largest graph's edges wouldn't fit in this memory, even for a moment.
fn check_teams(graph: Graph<Int>, teams: Int, edge_count: Int, limit: Int) {
  limits = tasks.Limits { cpu: :total(60s), memory: 200 << 20 }
  check_within(limits, "{teams} teams in {graph.size()} entries", () => {
    apart = graph.filter_edges((from, to) => from % teams != to % teams)
    apart.edge_count() == edge_count and apart.size() <= limit
  })
}

fn dropping_edges_within_teams() {
  paths = Graph.path(numbers(0, 1000)).connect(Graph.path(numbers(1000, 1000)))
  check_teams(paths, teams: 10, edge_count: 901_998, limit: 50_000)
  check_teams(Graph.clique(numbers(0, 2000)), teams: 10, edge_count: 1_800_000, limit: 200_000)
  check_teams(Graph.clique(numbers(0, 2000)), teams: 7, edge_count: 1_714_285, limit: 200_000)
  check_teams(Graph.clique(numbers(0, 4000)), teams: 10, edge_count: 7_200_000, limit: 450_000)
}

fn main() { dropping_edges_within_teams() }
