import sumgraph { Graph }
import ./model { Model, Recipe, observe }

test "a graph has the vertices and edges of its model" (recipe: Recipe) {
  expect observe(recipe.graph()) == recipe.model()
  expect recipe.graph().is_empty() == recipe.model().vertices.is_empty()
}

data Task { name: Text, day: Int }

test "a vertex can be a record, and an edge has a direction" {
  wash = Task { name: "wash", day: 1 }
  dry = Task { name: "dry", day: 1 }
  chores = Graph.vertex(wash).connect(Graph.vertex(dry))
  expect chores.has_edge(wash, dry) and not chores.has_edge(dry, wash)
  expect not chores.has_vertex(Task { name: "wash", day: 2 })
}

test "an empty operand adds nothing to the expression" {
  expect Graph<Int>.empty().connect(Graph.vertex(1)).overlay(Graph.empty()).size() == 1
}

test "each shape has its edges" {
  expect observe(Graph.edge(1, 1)).edges == Set.of([(1, 1)])
  expect observe(Graph.of_edges([(1, 2), (3, 1)])).edges == Set.of([(1, 2), (3, 1)])
  expect observe(Graph.biclique([0, 1], [1, 2])).edges == Set.of([(0, 1), (0, 2), (1, 1), (1, 2)])
  expect observe(Graph.clique([3, 1, 2])).edges == Set.of([(3, 1), (3, 2), (1, 2)])
  expect observe(Graph.path([3, 1, 2])).edges == Set.of([(3, 1), (1, 2)])
}

test "a shape with no edges keeps its vertices" {
  lone =
    each(Graph.of_vertices([4, 4]), Graph.path([4]), Graph.clique([4]), Graph.biclique([], [4]))
  expect observe(lone) == Model { vertices: Set.of([4]) }
}

test "a thousand tasks before another thousand take two thousand entries" {
  plan = Graph.biclique(List.filled_by(1000, i => i), List.filled_by(1000, i => 1000 + i))
  expect plan.size() == 2000
  expect plan.has_edge(999, 1000) and not plan.has_edge(1000, 999) and not plan.has_edge(0, 1)
}
