// Puts one plan inside another, level after level.
import sumgraph { Graph }
import ./model { Recipe }

type Way = for_vertex | for_edge

fn Way.wrap(self, plan: Graph<Int>, setup: Int, cleanup: Int) -> Graph<Int> {
  match self {
    :for_vertex => Graph<Int>.path([setup, -1, cleanup]).replace_vertex(-1, plan)
    :for_edge => Graph<Int>.edge(setup, cleanup).replace_edge(setup, cleanup, plan)
  }
}

// Wraps the plan in a setup task and a cleanup task 23 times, and checks the size at each level.
fn wrapped(take plan: Graph<Int>, way: Way, offset: Int, limit: Int) -> Graph<Int> {
  for i in 1..=23 {
    plan = way.wrap(plan, offset + 2 * i - 1, offset + 2 * i)
    expect plan.size() <= limit
  }

  plan
}

test "a task that's wrapped 23 times stays small" {
  plan = wrapped(Graph.vertex(0), :for_vertex, offset: 0, limit: 2000)
  expect plan.vertices().size == 47 and plan.edge_count() == 1058 and plan.stages().size == 47
  expect plan.has_edge(45, 0) and plan.has_edge(45, 44) and not plan.has_edge(45, 46)
  expect wrapped(Graph.vertex(0), :for_edge, offset: 0, limit: 2000) == plan
}

test "a biclique that's wrapped 23 times stays small" {
  biclique = Graph.biclique(List.filled_by(1000, i => i), List.filled_by(1000, i => 1000 + i))
  plan = wrapped(biclique, each(Way.all), offset: 10_000, limit: 150_000)
  expect plan.vertices().size == 2046 and plan.edge_count() == 1_093_012
}

test "a task that's wrapped with two setup tasks at each level stays small" {
  var plan = Graph<Int>.vertex(0)
  for i in 1..=10 {
    outer = Graph<Int>.of_edges([(3 * i - 2, -1), (3 * i - 1, -1), (-1, 3 * i)])
    plan = outer.replace_vertex(-1, plan)
    expect plan.size() <= 500
  }

  expect plan.vertices().size == 31 and plan.edge_count() == 435
}

// A level's own tasks cost at most four times their size, and the plan inside it at most three
// entries for each task. So the size can't grow faster than the square of the levels.
test "no outer plan multiplies the size at each level" (recipe: Recipe, way: Way) {
  var plan = Graph<Int>.vertex(0), limit = 1
  for level in 1..=20 {
    outer = recipe.graph().overlay(Graph<Int>.edge(0, 1)).map(task => 6 * level + task)
    limit += 4 * outer.size() + 2 + 3 * plan.vertices().size
    plan = match way {
      :for_vertex => outer.replace_vertex(6 * level, plan)
      :for_edge => outer.replace_edge(6 * level, 6 * level + 1, plan)
    }

    expect plan.size() <= limit
  }
}

// A list of the inner tasks at each level would come to 90,000 entries, for 180,000 edges.
test "hundreds of levels don't list the cleanup tasks' edges" {
  var plan = Graph<Int>.vertex(0)
  way = each(Way.all)
  for i in 1..=300 {
    plan = way.wrap(plan, 2 * i - 1, 2 * i)
    expect plan.size() <= 25_000
  }
}
