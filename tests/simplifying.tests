import random
import sumgraph { Graph }
import ../test/support/building { numbers }
import ./model { Recipe, observe, random_graph }

test "shared sources and shared targets are factored out" {
  expect "{Graph.of_edges([(1, 2), (1, 3)]).simplified()}" == "1 * (2 + 3)"
  expect "{Graph.of_edges([(1, 3), (2, 3)]).simplified()}" == "(1 + 2) * 3"
  expect "{Graph.clique([1, 2, 3]).overlay(Graph.clique([1, 2, 4])).simplified()}"
    == "1 * 2 * (3 + 4)"
}

test "repeats are dropped, but a loop isn't a repeat" {
  expect "{Graph.of_vertices([1, 2, 1]).simplified()}" == "1 + 2"
  expect "{Graph.vertex(2).overlay(Graph.edge(1, 2)).simplified()}" == "1 * 2"
  expect Graph.biclique([1, 2], [3]).overlay(Graph.biclique([2, 1], [3])).simplified().size() == 3
  expect "{Graph.edge(1, 1).simplified()}" == "1 * 1"
}

test "a biclique that's listed in any order becomes one product" {
  var edges = Graph.biclique(numbers(0, 30), numbers(30, 20)).edges(), rng = random.new(1)
  rng.shuffle(edit edges)
  expect Graph.of_edges(edges).simplified().size() == 50
}

test "a clique that's listed in any order becomes one product" {
  var edges = Graph.clique(numbers(0, 30)).edges(), rng = random.new(1)
  rng.shuffle(edit edges)
  expect "{Graph.of_edges(edges).simplified()}" == "{Graph.clique(numbers(0, 30))}"
}

test "layers that each precede all the later ones become a product of sums" {
  layers = Graph.biclique([1, 2], [3, 4, 5]).connect(Graph.of_vertices([6, 7]))
  expect Graph.of_edges(layers.edges()).simplified().size() == 7
}

test "an edge that a larger product already has is dropped" {
  biclique = Graph.biclique([1, 2, 3], [4, 5, 6])
  expect "{biclique.overlay(Graph.edge(2, 5)).simplified()}" == "{biclique}"
  expect "{biclique.overlay(Graph.biclique([2], [5, 7])).simplified()}" == "2 * 7 + {biclique}"
}

fn two_stars(shared_count: Size) -> Graph<Int> {
  Graph.biclique([1], numbers(10, shared_count) + [3])
    .overlay(Graph.biclique([2], numbers(10, shared_count) + [4]))
}

test "some shared neighbors are factored out only if that's smaller" {
  expect "{two_stars(2).simplified()}" == "{two_stars(2)}"
  expect two_stars(3).simplified().size() == two_stars(3).size() - 1
  expect two_stars(50).simplified().size() == 52 + 2 + 2
  expect two_stars(50).reversed().simplified().size() == 52 + 2 + 2
}

test "a biclique that lacks its diagonal takes about n log n entries" {
  var graph = Graph<Int>.empty()
  for from in 0..64 {
    graph = graph.overlay(Graph.biclique([from], numbers(64, 64).filter(to => to != from + 64)))
  }

  expect graph.size() == 64 * 64
  expect graph.simplified().size() <= 2 * 64 * 7
}

fn check_simplified(graph: Graph<Int>, limit: Int) {
  simpler = graph.simplified()
  expect observe(simpler, limit) == observe(graph, limit)
  expect simpler.size() < graph.size() or "{simpler}" == "{graph}"
  expect "{simpler.simplified()}" == "{simpler}"
}

test "a small graph is kept, and its expression shrinks or stays as it is" (recipe: Recipe) {
  check_simplified(recipe.graph(), 6)
}

test "a larger graph is kept and never grows, whether it's nested or listed" (seed: u32) {
  var rng = random.new(seed)
  (graph, model) = random_graph(edit rng, 1 + rng.below(40), 12)
  check_simplified(graph, 12)
  check_simplified(model.listed(), 12)
}

test "graphs that share no vertex are each simplified as they would be alone" (
  a: Recipe,
  b: Recipe,
) {
  other = b.graph().map(vertex => vertex + 6)
  expect a.graph().overlay(other).simplified().size()
    == a.graph().simplified().size() + other.simplified().size()
}

test "graphs that share no vertex are only gathered if that shortens the expression" {
  shared = Graph.of_edges([(1, 2), (7, 8), (1, 3)]).overlay(Graph.vertex(9))
  expect "{shared.simplified()}" == "1 * (2 + 3) + 7 * 8 + 9"
  expect "{Graph.of_edges([(1, 2), (7, 8), (2, 3)]).simplified()}" == "1 * 2 + 7 * 8 + 2 * 3"
}
