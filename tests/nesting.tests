// Puts one plan inside another, level after level.
import sumgraph { Graph }

type Way = for_vertex | for_edge

// Wraps the plan in a setup task and a cleanup task 23 times, and checks the size at each level.
fn wrapped(take plan: Graph<Int>, way: Way, offset: Int, limit: Int) -> Graph<Int> {
  for i in 1..=23 {
    (setup, cleanup) = (offset + 2 * i - 1, offset + 2 * i)
    plan = match way {
      :for_vertex => Graph<Int>.path([setup, -1, cleanup]).replace_vertex(-1, plan)
      :for_edge => Graph<Int>.edge(setup, cleanup).replace_edge(setup, cleanup, plan)
    }

    expect plan.size() <= limit
  }

  plan
}

test "a task that's wrapped 23 times stays small" {
  plan = wrapped(Graph.vertex(0), :for_vertex, offset: 0, limit: 2000)
  expect plan.vertices().size == 47 and plan.edge_count() == 1058 and plan.stages().size == 47
  expect plan.has_edge(45, 0) and plan.has_edge(45, 44) and not plan.has_edge(45, 46)
  expect wrapped(Graph.vertex(0), :for_edge, offset: 0, limit: 2000) == plan
}

test "so does a biclique" {
  biclique = Graph.biclique(List.filled_by(1000, i => i), List.filled_by(1000, i => 1000 + i))
  plan = wrapped(biclique, each(Way.all), offset: 10_000, limit: 150_000)
  expect plan.vertices().size == 2046 and plan.edge_count() == 1_093_012
}

test "so does a task with two setup tasks at each level" {
  var plan = Graph<Int>.vertex(0)
  for i in 1..=10 {
    outer = Graph<Int>.of_edges([(3 * i - 2, -1), (3 * i - 1, -1), (-1, 3 * i)])
    plan = outer.replace_vertex(-1, plan)
    expect plan.size() <= 500
  }

  expect plan.vertices().size == 31 and plan.edge_count() == 435
}
