import sumgraph { Graph }
import ./model { Recipe, observe }

test "a graph has the vertices and edges of its model" (recipe: Recipe) {
  expect observe(recipe.graph()) == recipe.model()
  expect recipe.graph().is_empty() == recipe.model().vertices.is_empty()
}

data Task { name: Text, day: Int }

test "a vertex can be a record, and an edge has a direction" {
  wash = Task { name: "wash", day: 1 }
  dry = Task { name: "dry", day: 1 }
  chores = Graph.vertex(wash).connect(Graph.vertex(dry))
  expect chores.has_edge(wash, dry) and not chores.has_edge(dry, wash)
  expect not chores.has_vertex(Task { name: "wash", day: 2 })
}

test "an empty operand adds nothing to the expression" {
  expect Graph<Int>.empty().connect(Graph.vertex(1)).overlay(Graph.empty()).size() == 1
}
