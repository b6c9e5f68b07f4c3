import random
import sumgraph { Graph }
import ./model { Model, Recipe, Vertex, observe, random_graph }

fn without(model: Model, edge: (Int, Int)) -> Model {
  Model { ..model, edges: model.edges.filter(other => other != edge) }
}

test "reversing agrees with the model" (recipe: Recipe) {
  model = recipe.model()
  reversed = recipe.graph().reversed()
  expect observe(reversed)
    == Model { ..model, edges: Set.of(model.edges.map(((from, to)) => (to, from))) }
  expect reversed.size() == recipe.graph().size()
}

test "each edit to one edge agrees with the model" (recipe: Recipe, between: Recipe) {
  graph = recipe.graph()
  model = recipe.model()
  for (from, to) in model.edges {
    rest = without(model, (from, to))
    start = Model { vertices: Set.of([from]) }
    end = Model { vertices: Set.of([to]) }
    expect observe(graph.remove_edge(from, to)) == rest
    expect observe(graph.reverse_edge(from, to)) == rest.overlay(end.connect(start))
    expect observe(graph.contract_edge(from, to))
      == rest.map(vertex => if vertex == to { from } else { vertex })
    expect observe(graph.replace_edge(from, to, between.graph()))
      == rest.overlay(start.connect(between.model())).overlay(between.model().connect(end))

    limit = graph.size() + 1 + rest.edges.count(edge => edge.0 == from or edge.1 == from)
    expect graph.remove_edge(from, to).size() <= limit
    expect graph.contract_edge(from, to).size() <= limit
    expect graph.reverse_edge(from, to).size() <= limit + 2
    expect graph.replace_edge(from, to, between.graph()).size()
      <= limit + 2 + 2 * between.graph().size()
  }
}

// A recipe has too few vertices for an edit to split a product.
test "removing all of a dense graph's edges in turn agrees with the model" (seed: u32) {
  var rng = random.new(seed)
  (left, left_model) = random_graph(edit rng, 10 + rng.below(10), 40)
  (right, right_model) = random_graph(edit rng, 10 + rng.below(10), 40)
  var graph = left.connect(right), model = left_model.connect(right_model)
  var edges = model.edges.keys()
  rng.shuffle(edit edges)
  for (from, to) in edges {
    graph = graph.remove_edge(from, to)
    model.edges.swap_remove((from, to))
    expect Model { vertices: graph.vertices(), edges: Set.of(graph.edges()) } == model
  }
}

test "editing an edge that isn't there changes nothing" (recipe: Recipe, from: Vertex, to: Vertex) {
  graph = recipe.graph()
  if recipe.model().edges.has((from, to)) { return }
  expect "{graph.remove_edge(from, to)}" == "{graph}"
  expect "{graph.reverse_edge(from, to)}" == "{graph}"
  expect "{graph.contract_edge(from, to)}" == "{graph}"
  expect "{graph.replace_edge(from, to, Graph.vertex(9))}" == "{graph}"
}

test "replacing an edge with the empty graph only removes it" {
  expect observe(Graph.path([1, 2, 3]).replace_edge(1, 2, Graph.empty()))
    == Model { vertices: Set.of([1, 2, 3]), edges: Set.of([(2, 3)]) }
}

test "removing many edges from one vertex doesn't pile up its neighbors" {
  var graph = hundred_before_hundred()
  for to in 100..200 {
    graph = graph.remove_edge(0, to)
    expect graph.size() <= 3 * 200
  }
}

fn hundred_before_hundred() -> Graph<Int> {
  Graph.biclique(List.filled_by(100, i => i), List.filled_by(100, i => 100 + i))
}

test "an edit to one edge of a dense graph splits it once, and writes out one end's edges" {
  graph = hundred_before_hundred()

  // 67 of the sources are split off, and the other 66 of those keep an edge to 100.
  rest = (33 + 100) + (67 + 99) + (66 + 1)
  expect graph.remove_edge(0, 100).size() == rest
  expect graph.contract_edge(0, 100).size() == rest
  expect graph.reverse_edge(0, 100).size() == rest + 2
  expect graph.replace_edge(0, 100, Graph.edge(200, 201)).size() == rest + 6
}

test "turning an edge back and forth doesn't keep growing the expression" {
  var graph = hundred_before_hundred(), sizes = List<Int>()
  for _ in 0..20 {
    graph = graph.reverse_edge(0, 100).reverse_edge(100, 0)
    sizes.push(graph.size())
  }

  expect graph == hundred_before_hundred()
  expect sizes == List.filled(20, hundred_before_hundred().remove_edge(0, 100).size() + 2)
}

test "filtering edges agrees with the model" (seed: u32) {
  var rng = random.new(seed)
  (graph, model) = random_graph(edit rng, 1 + rng.below(30), 10)
  rarity = 1 + rng.below(20)
  is_kept = List.filled_by(100, _ => rng.below(rarity) > 0)
  expect observe(graph.filter_edges((from, to) => is_kept[10 * from + to]), 10)
    == Model { ..model, edges: model.edges.filter(((from, to)) => is_kept[10 * from + to]) }
}

test "filtering edges keeps a dense graph compact" {
  clique = Graph.clique(List.filled_by(100, i => i))
  expect "{clique.filter_edges((_, _) => true)}" == "{clique}"
  expect clique.filter_edges((_, _) => false).size() == 100
  expect clique.filter_edges((from, to) => from != 50 and to != 50).size() == 100

  expect hundred_before_hundred().filter_edges((from, to) => from % 2 == to % 2).size() <= 300
}

// These have enough edges that their pieces have to be split again.
test "filtering a dense graph's edges agrees with the model" (seed: u32) {
  var rng = random.new(seed)
  (left, left_model) = random_graph(edit rng, 20 + rng.below(20), 100)
  (right, right_model) = random_graph(edit rng, 20 + rng.below(20), 100)
  model = left_model.connect(right_model)
  rarity = 2 + rng.below(50)
  kept = Set.of(model.edges.keys().filter(_ => rng.below(rarity) > 0))
  filtered = left.connect(right).filter_edges((from, to) => kept.has((from, to)))
  expect filtered.vertices() == model.vertices and Set.of(filtered.edges()) == kept
}
