import random
import ./tests/model { Model, Recipe, Vertex, observe, random_graph }

// `simplified` only checks the rewrites that it accepts, and only at the end. A rule's mistake
// could hide in a larger result until some user's graph made it a smaller one.
fn check_rules(graph: Graph<Int>, limit: Int) {
  for rule in Rule.all {
    expect observe(graph.rewritten(rule), limit) == observe(graph, limit)
  }
}

test "each rule keeps a small graph, whether or not its rewrite is accepted" (recipe: Recipe) {
  check_rules(recipe.graph(), 6)
}

test "each rule keeps a sum of overlapping products" (seed: u32) {
  var rng = random.new(seed), graph = Graph<Int>.empty()
  for _ in 0..2 + rng.below(8) {
    (left, _) = random_graph(edit rng, 1 + rng.below(8), 8)
    (right, _) = random_graph(edit rng, 1 + rng.below(4), 16)
    graph = graph.overlay(left.connect(right))
  }

  check_rules(graph, 16)
  check_rules(graph.reversed(), 16)
  expect observe(graph.simplified(), 16) == observe(graph, 16)
}

test "a sum is taken apart however it's grouped, but not inside a product" {
  graph = Graph<Int>.vertex(1)
    .overlay(Graph.biclique([2, 3], [4]).overlay(Graph<Int>.vertex(5)))
    .overlay(Graph<Int>.edge(6, 7))

  expect graph.summands().map(summand => "{summand}") == ["1", "(2 + 3) * 4", "5", "6 * 7"]
  (products, alone) = graph.partition(summand => summand.size() > 1)
  expect "{products}" == "(2 + 3) * 4 + 6 * 7"
  expect "{alone}" == "1 + 5"
}

test "the summands add up to the expression that they came from" (recipe: Recipe) {
  (chosen, others) = recipe.graph().partition(_ => true)
  expect "{chosen}" == "{recipe.graph()}" and others.is_empty()
}

test "a biclique is split across its longer side" {
  wide = Graph.biclique([1, 2], [3, 4, 5, 6])
  expect "{wide.split()}" == "(1 + 2) * (5 + 6) + (1 + 2) * (3 + 4)"
  expect "{wide.reversed().split()}" == "(5 + 6) * (1 + 2) + (3 + 4) * (1 + 2)"
}

test "only the largest product is split" {
  graph = Graph.clique([7, 8, 9]).overlay(Graph.clique([1, 2, 3, 4, 5, 6]))
  expect "{graph.split()}" == "7 * 8 * 9 + 3 * 4 * 5 * 6 + 1 * 2 * (3 + 4 + 5 + 6)"
  expect "{Graph.of_vertices([1, 2, 3]).split()}" == "1 + 2 + 3"
}

test "splitting keeps the graph" (recipe: Recipe) {
  expect observe(recipe.graph().split()) == recipe.model()
}

test "rebuilding the edges at some vertices agrees with the model" (
  recipe: Recipe,
  ends: [Vertex],
) {
  model = recipe.model()
  chosen = Set.of(ends.map(end => Int(end)))
  outgoing = recipe.graph().rebuilt_outgoing(chosen, limit: 100) else panic("36 edges fit")
  incoming = recipe.graph().rebuilt_incoming(chosen, limit: 100) else panic("36 edges fit")
  expect observe(outgoing)
    == Model { ..model, edges: model.edges.filter(edge => chosen.has(edge.0)) }
  expect observe(incoming)
    == Model { ..model, edges: model.edges.filter(edge => chosen.has(edge.1)) }
}

test "a listed biclique is rebuilt as one product, if the limit allows" {
  listed = Graph.of_edges(Graph.biclique([1, 2, 3], [4, 5, 6]).edges())
  expect listed.rebuilt_outgoing(listed.vertices(), limit: 6)?.size() == 6
  expect listed.rebuilt_outgoing(listed.vertices(), limit: 5) is none
}

test "rebuilding is given up if it would take as long as the edges" {
  var rng = random.new(1), order = List.filled_by(1000, i => i), graph = Graph<Int>.empty()
  for _ in 0..20 {
    rng.shuffle(edit order)
    graph = graph.overlay(Graph.clique(order))
  }

  expect graph.rebuilt_outgoing(graph.vertices(), limit: Int.max_value()) is none
}

test "summands are in one component if shared vertices link them" {
  graph = Graph.of_edges([(1, 2), (7, 8), (3, 4), (2, 3)]).overlay(Graph.of_vertices([9, 8]))
  expect graph.components().map(each => "{each}") == ["1 * 2 + 3 * 4 + 2 * 3", "7 * 8 + 8", "9"]
}

test "components share no vertex, and add up to the graph" (recipe: Recipe) {
  components = recipe.graph().components()
  expect components.sum(each => each.vertices().size) == recipe.model().vertices.size
  expect observe(Graph.sum_of(components)) == recipe.model()
}

test "a hub is connected with a long list, on either side" {
  list = Graph.of_vertices(List.filled_by(20, i => 10 + i))
  graph = list.connect(Graph<Int>.edge(1, 2)).overlay(Graph<Int>.vertex(3).connect(list))
  expect find_hubs(graph.tokens, long_list: 20) == Set<Int>.of([1, 2, 3])
  expect find_hubs(graph.tokens, long_list: 21).is_empty()
  expect find_hubs(Graph.clique(list.vertices().keys()).tokens, long_list: 1).is_empty()
}
