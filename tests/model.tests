// A plain model of a graph, which lists every vertex and edge, and recipes that build the same
// graph both ways.
import sumgraph { Graph }

// With so few vertices, generated graphs often have loops and repeated vertices.
pub type Vertex = Int where 0 <= it < 6

pub type Recipe = empty | vertex(Vertex) | overlay(Recipe, Recipe) | connect(Recipe, Recipe)

pub data Model { vertices: Set<Int> = Set(), edges: Set<(Int, Int)> = Set() }

pub fn Model.overlay(self, other: Model) -> Model {
  Model { vertices: @vertices.union(other.vertices), edges: @edges.union(other.edges) }
}

pub fn Model.connect(self, other: Model) -> Model {
  var both = @overlay(other)
  for from in @vertices {
    for to in other.vertices { both.edges.add((from, to)) }
  }

  both
}

pub fn Recipe.model(self) -> Model {
  match self {
    :empty => Model {}
    :vertex(vertex) => Model { vertices: Set<Int>.of([vertex]) }
    :overlay(left, right) => left.model().overlay(right.model())
    :connect(left, right) => left.model().connect(right.model())
  }
}

pub fn Recipe.graph(self) -> Graph<Int> {
  match self {
    :empty => Graph.empty()
    :vertex(vertex) => Graph<Int>.vertex(vertex)
    :overlay(left, right) => left.graph().overlay(right.graph())
    :connect(left, right) => left.graph().connect(right.graph())
  }
}

// Reads a graph whose vertices are below the limit, by asking about each vertex and each pair.
pub fn observe(graph: Graph<Int>, limit: Int = 6) -> Model {
  var model = Model {}
  for from in 0..limit {
    if graph.has_vertex(from) { model.vertices.add(from) }
    for to in 0..limit {
      if graph.has_edge(from, to) { model.edges.add((from, to)) }
    }
  }

  model
}

pub fn Model.map(self, rename: fn(Int) -> Int) -> Model {
  Model {
    vertices: Set.of(@vertices.map(rename)),
    edges: Set.of(@edges.map(((from, to)) => (rename(from), rename(to)))),
  }
}
