import random
import sumgraph { Graph }
import ./model { Model, Recipe, dinner, random_graph, roundabout }

test "a task holds up what follows it, and waits for what precedes it" {
  expect dinner().descendants("wash") == Set<Text>.of(["cook", "eat"])
  expect dinner().ancestors("eat") == Set<Text>.of(["wash", "chop", "cook"])
  expect dinner().descendants("nap").is_empty() and dinner().ancestors("nap").is_empty()
}

test "a vertex has a route to itself only if it's on a cycle" {
  expect roundabout().descendants(each(1, 5)) == Set<Int>.of([1, 2, 3, 4])
  expect roundabout().ancestors(each(1, 4)) == Set<Int>.of([1, 2, 3, 5])
}

test "the shortest route takes the direct edge, and doesn't go backward" {
  expect dinner().shortest_route("wash", "eat") == ["wash", "eat"]
  expect dinner().shortest_route("eat", "wash") is none
  expect dinner().shortest_route("wash", "wash") is none
}

test "a route can go round a cycle, or through one" {
  expect roundabout().shortest_route(2, 2) == [2, 3, 1, 2]
  expect roundabout().shortest_route(5, 4) == [5, 1, 2, 3, 4]
  expect Graph<Int>.edge(7, 7).shortest_route(7, 7) == [7, 7]
}

test "a vertex that isn't in the graph has no routes" {
  graph = each(roundabout(), Graph<Int>.empty())
  other = each(1, 2, 3, 4, 5, 9)
  expect graph.shortest_route(9, other) is none and graph.shortest_route(other, 9) is none
  expect graph.descendants(9).is_empty() and graph.ancestors(9).is_empty()
}

// Tries every pair of vertices below the limit.
fn check_routes(graph: Graph<Int>, model: Model, limit: Int) {
  for from in 0..limit {
    distances = model.distances_from(from)
    expect graph.descendants(from) == Set.of(distances.keys())
    for to in 0..limit {
      expect graph.ancestors(to).has(from) == distances.has(to)
      found = graph.shortest_route(from, to)
      expect found.map(route => route.size - 1) == distances.get(to)
      if found is some(route) {
        expect route.first() == from and route.last() == to and model.has_chain(route)
      }
    }
  }
}

test "routes agree with the model" (recipe: Recipe) {
  check_routes(recipe.graph(), recipe.model(), 6)
}

test "routes through a sparser graph agree with the model, however it's written" (seed: u32) {
  var rng = random.new(seed)
  (graph, model) = random_graph(edit rng, 1 + rng.below(24), 12)
  check_routes(graph, model, 12)
  check_routes(model.listed(), model, 12)
}
