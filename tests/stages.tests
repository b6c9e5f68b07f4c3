import random
import sumgraph { Cycle, Graph }
import ./model { Model, Recipe, dinner, random_graph, random_plan, roundabout }

test "a task is in the stage after its latest predecessor's" {
  expect dinner().stages() == [["wash", "chop", "nap"], ["cook"], ["eat"]]
}

test "the empty graph has no stages" { expect Graph<Int>.empty().stages().is_empty() }

test "a cycle is refused, and listed without what leads in or out" {
  expect roundabout().stages() fails Cycle { vertices: [1, 2, 3] | [2, 3, 1] | [3, 1, 2] }
}

test "merging the ends of an edge makes a cycle, and contracting it doesn't" {
  graph = Graph<Int>.of_edges([(1, 2), (2, 3)])
  expect graph.merge_vertices(vertex => vertex <= 2, into: 1).stages() fails Cycle { vertices: [1] }
  expect graph.contract_edge(1, 2).stages() == [[1], [3]]
}

test "a task whose edges were all removed is in the first stage" {
  var graph = Graph.biclique(List.filled_by(1000, i => i), List.filled_by(1000, i => 1000 + i))
  for source in 0..1000 { graph = graph.remove_edge(source, 1000) }

  expect graph.stages().map(stage => stage.sorted())
    == [List.filled_by(1001, i => i), List.filled_by(999, i => 1001 + i)]
}

// Takes off the vertices that wait for nothing, until there are none left.
fn model_stages(model: Model, order: [Int]) -> List<List<Int>> {
  var stages = List<List<Int>>(), left = copy order
  while not left.is_empty() {
    stage = left.filter(to => not left.any(from => model.edges.has((from, to))))
    left.retain(vertex => not stage.has(vertex))
    stages.push(stage)
  }

  stages
}

fn check_stages(graph: Graph<Int>, model: Model) {
  stages = graph.stages() catch cycle {
    expect model.has_shortest_cycle(cycle.vertices)
    return
  }

  expect not model.has_cycle()
  expect stages == model_stages(model, graph.vertices().keys())
}

test "stages and cycles agree with the model" (recipe: Recipe) {
  check_stages(recipe.graph(), recipe.model())
}

test "a plan's stages agree with the model, however it's written" (seed: u32) {
  var rng = random.new(seed)
  (graph, model) = random_plan(edit rng, 1 + rng.below(30), 0, 12)
  check_stages(graph, model)
  check_stages(graph.simplified(), model)
  check_stages(model.listed(), model)
}

test "a sparser graph's cycles agree with the model" (seed: u32) {
  var rng = random.new(seed)
  (graph, model) = random_graph(edit rng, 1 + rng.below(24), 16)
  check_stages(graph, model)
}

test "a long cycle with shortcuts is refused with a shortest one" (seed: u32) {
  var rng = random.new(seed), model = Model { vertices: Set.of(List.filled_by(12, i => i)) }
  for from in 0..12 { model.edges.add((from, (from + 1 + rng.below(2)) % 12)) }
  for from in 0..12 { model.edges.add((from, (from + 1) % 12)) }
  check_stages(model.listed(), model)
}
