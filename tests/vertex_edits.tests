import random
import sumgraph { Cycle, Graph }
import ./model { Model, Recipe, Vertex, observe, random_graph }

fn substituted(model: Model, model_for: fn(Int) -> Model) -> Model {
  var whole = Model {}
  for vertex in model.vertices { whole = whole.overlay(model_for(vertex)) }
  for (from, to) in model.edges {
    whole = whole.overlay(model_for(from).connect(model_for(to)))
  }

  whole
}

test "substituting agrees with the model" (recipe: Recipe, parts: [Recipe; 6]) {
  expect observe(recipe.graph().substitute(vertex => parts[vertex].graph()))
    == substituted(recipe.model(), vertex => parts[vertex].model())
}

test "replacing one vertex agrees with the model" (recipe: Recipe, vertex: Vertex, part: Recipe) {
  expect observe(recipe.graph().replace_vertex(vertex, part.graph()))
    == substituted(recipe.model(), v => if v == vertex {
      part.model()
    } else {
      Model { vertices: Set.of([v]) }
    })
}

test "renaming agrees with the model" (recipe: Recipe, names: [Vertex; 6]) {
  renamed = recipe.graph().map(vertex => Int(names[vertex]))
  expect observe(renamed) == recipe.model().map(vertex => names[vertex])
  expect renamed.size() == recipe.graph().size()
}

test "merging agrees with the model" (recipe: Recipe, is_merged: [Bool; 6], into: Vertex) {
  expect observe(recipe.graph().merge_vertices(vertex => is_merged[vertex], into))
    == recipe.model().map(vertex => if is_merged[vertex] { Int(into) } else { vertex })
}

test "filtering agrees with the model" (recipe: Recipe, is_kept: [Bool; 6]) {
  model = recipe.model()
  filtered = recipe.graph().filter_vertices(vertex => is_kept[vertex])
  expect observe(filtered).vertices == model.vertices.filter(vertex => is_kept[vertex])
  expect observe(filtered).edges
    == model.edges.filter(((from, to)) => is_kept[from] and is_kept[to])
  expect filtered.size() <= recipe.graph().size()
}

test "an edit is made inside the expression" {
  graph = Graph.biclique([1, 2], [3, 4])
  expect "{graph.remove_vertex(2)}" == "1 * (3 + 4)"
  expect "{graph.filter_vertices(vertex => vertex > 2)}" == "3 + 4"
  expect "{graph.replace_vertex(3, Graph.edge(5, 6))}" == "(1 + 2) * (5 * 6 + 4)"
  expect "{graph.map(vertex => "v{vertex}")}" == "(v1 + v2) * (v3 + v4)"
}

test "replacing a vertex with the empty graph doesn't link its neighbors" {
  expect observe(Graph.path([1, 2, 3]).replace_vertex(2, Graph.empty()))
    == Model { vertices: Set.of([1, 3]) }
}

test "replacing a vertex that isn't there changes nothing" {
  expect "{Graph.path([1, 2, 3]).replace_vertex(9, Graph.edge(7, 8))}" == "1 * 2 + 2 * 3"
}

test "replacing a vertex with a graph that has its successor makes a loop" {
  graph = Graph.path([1, 2, 3]).replace_vertex(2, Graph.edge(2, 3))
  expect graph.edges().sorted() == [(1, 2), (1, 3), (2, 3), (3, 3)]
  expect graph.stages() fails Cycle { vertices: [3] }
}

test "replacing the center of a listed star gives one product" {
  set_time_limit(120s)
  targets = List.filled_by(3000, i => 1 + i)
  subtasks = List.filled_by(3000, i => 10_000 + i)
  graph = Graph.of_edges(targets.map(to => (0, to))).replace_vertex(0, Graph.of_vertices(subtasks))
  expect graph.size() <= 20_000
  expect graph == Graph.biclique(subtasks, targets)
  expect graph.vertices().size == 6000 and graph.edge_count() == 9_000_000
}

test "replacing a vertex that has a loop is no larger than a copy for each mention" {
  graph = Graph.of_edges([(1, 2), (2, 2), (2, 3), (4, 2)]).replace_vertex(2, Graph.edge(8, 9))
  expect graph == Graph.biclique([1, 4, 8, 9], [8, 9]).overlay(Graph.biclique([8, 9], [3]))
  expect graph.edge_count() == 10 and graph.size() <= 13
}

test "replacing a vertex with many mentions agrees with the model" (seed: u32, part: Recipe) {
  var rng = random.new(seed)
  (graph, model) = random_graph(edit rng, 10 + rng.below(40), 6)
  expect observe(graph.replace_vertex(0, part.graph()))
    == substituted(model, v => if v == 0 { part.model() } else { Model { vertices: Set.of([v]) } })
}

test "a replacement is copied for each mention if that's smaller than writing out the neighbors" {
  var graph = Graph<Int>.empty()
  for stage in 1..=5 {
    graph = graph.overlay(Graph.biclique([0, stage], List.filled_by(10, i => 10 * stage + i)))
  }

  expect graph.replace_vertex(0, Graph.edge(-1, -2)).size() == 60 + 5

  subtasks = Graph.of_vertices(List.filled_by(100, i => 100 + i))
  expect graph.replace_vertex(0, subtasks).size() == 60 - 5 + 100 + 50
}
