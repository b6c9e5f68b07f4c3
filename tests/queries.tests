import sumgraph { Graph }
import tasks
import ./model { Recipe, Vertex }

test "vertices and neighbors agree with the model" (recipe: Recipe, vertex: Vertex) {
  graph = recipe.graph()
  model = recipe.model()
  expect graph.vertices() == model.vertices
  expect graph.successors(vertex) == model.vertices.filter(to => model.edges.has((vertex, to)))
  expect graph.predecessors(vertex)
    == model.vertices.filter(from => model.edges.has((from, vertex)))
}

test "vertices come in the order of their first mention" {
  expect Graph.vertex(9).overlay(Graph.path([3, 9, 1])).vertices().keys() == [9, 3, 1]
}

test "each edge is listed and counted once" (recipe: Recipe) {
  expect recipe.graph().edges().sorted() == recipe.model().edges.keys().sorted()
  expect recipe.graph().edge_count() == recipe.model().edges.size
}

test "each edge is visited once" (recipe: Recipe) {
  var visited = List<(Int, Int)>()
  recipe.graph().each_edge((from, to) => visited.push((from, to)))
  expect visited.sorted() == recipe.model().edges.keys().sorted()
}

data Found { from: Int, to: Int }

test "each_edge stops at its closure's first failure" {
  var calls = 0
  expect Graph.biclique([1], [2, 3]).each_edge((from, to) => {
    calls += 1
    fail Found { from, to }
  }) fails Found { from: 1, .. }

  expect calls == 1
}

// The limits turn a call that expands the graph into a failure, where it would otherwise only be
// slow. Listing these edges takes 6 GB, and visiting them takes 400 million steps a call.
test "an edge test stays within memory and time that follow the size" {
  n = 20_000
  sources = List.filled_by(n, i => i)
  targets = List.filled_by(n, i => n + i)
  graph = each(Graph.biclique(sources, targets), Graph.clique(sources + targets))
  limits = tasks.Limits { cpu: :total(2s), memory: 64 << 20 }
  expect tasks.isolated(limits: limits, () => graph.has_edge(n - 1, 2 * n - 1))
  expect not tasks.isolated(limits: limits, () => graph.has_edge(2 * n - 1, n - 1))
}
