import sumgraph { Graph }
import ./model { Recipe, Vertex }

test "vertices and neighbors agree with the model" (recipe: Recipe, vertex: Vertex) {
  graph = recipe.graph()
  model = recipe.model()
  expect graph.vertices() == model.vertices
  expect graph.successors(vertex) == model.vertices.filter(to => model.edges.has((vertex, to)))
  expect graph.predecessors(vertex)
    == model.vertices.filter(from => model.edges.has((from, vertex)))
}

test "vertices come in the order of their first mention" {
  expect Graph.vertex(9).overlay(Graph.path([3, 9, 1])).vertices().keys() == [9, 3, 1]
}
