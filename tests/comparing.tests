import random
import sumgraph { Graph }
import ./model { Model, Recipe, random_graph }

fn is_submodel(a: Model, b: Model) -> Bool {
  b.vertices.has_all(a.vertices) and b.edges.has_all(a.edges)
}

// Every expression with this many mentions of three vertices.
fn all_recipes(size: Int) -> List<Recipe> {
  if size == 1 { return [:vertex(0), :vertex(1), :vertex(2)] }

  var recipes = List<Recipe>()
  for left_size in 1..size {
    for left in all_recipes(left_size) {
      for right in all_recipes(size - left_size) {
        recipes.push(:overlay(left, right))
        recipes.push(:connect(left, right))
      }
    }
  }

  recipes
}

test "every two small expressions compare as their models do" {
  recipes = all_recipes(1) + all_recipes(2) + all_recipes(3) + [Recipe.empty]
  graphs = recipes.map(recipe => recipe.graph())
  models = recipes.map(recipe => recipe.model())
  for i, a in graphs {
    for j, b in graphs {
      expect (a == b) == (models[i] == models[j])
      expect a.is_subgraph_of(b) == is_submodel(models[i], models[j])
    }
  }
}

test "a graph equals its list of edges, until one pair is changed" (seed: u32) {
  var rng = random.new(seed)
  (graph, model) = random_graph(edit rng, 1 + rng.below(40), 12)
  expect graph == model.listed() and model.listed() == graph
  expect graph.edges().sorted() == model.edges.keys().sorted()

  pair = (rng.below(12), rng.below(12))
  var other = copy model
  was_edge = other.edges.swap_remove(pair)
  if not was_edge { other.edges.add(pair) }
  expect graph != other.listed() and other.listed() != graph
  expect graph.is_subgraph_of(other.listed()) == not was_edge
  expect other.listed().is_subgraph_of(graph) == was_edge
}

test "== sees that connecting distributes over overlaying" (x: Recipe, y: Recipe, z: Recipe) {
  (a, b, c) = (x.graph(), y.graph(), z.graph())
  expect a.connect(b.overlay(c)) == a.connect(b).overlay(a.connect(c))
  expect a.overlay(b).connect(c) == a.connect(c).overlay(b.connect(c))
}

test "a vertex with no edges counts" {
  expect Graph.edge(1, 2) != Graph.edge(1, 2).overlay(Graph.vertex(3))
  expect not Graph.vertex(3).is_subgraph_of(Graph.edge(1, 2))
}

data Plan { steps: Graph<Text> }

test "a graph inside a record is compared by its edges too" {
  expect Plan { steps: Graph<Text>.biclique(["a"], ["b", "c"]) }
    == Plan { steps: Graph<Text>.of_edges([("a", "c"), ("a", "b")]) }
}
