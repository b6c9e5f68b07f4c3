// A plain model of a graph, which lists every vertex and edge, and recipes that build the same
// graph both ways.
import random
import sumgraph { Graph }

// With so few vertices, generated graphs often have loops and repeated vertices.
pub type Vertex = Int where 0 <= it < 6

pub type Recipe = empty | vertex(Vertex) | overlay(Recipe, Recipe) | connect(Recipe, Recipe)

pub data Model { vertices: Set<Int> = Set(), edges: Set<(Int, Int)> = Set() }

pub fn Model.overlay(self, other: Model) -> Model {
  Model { vertices: @vertices.union(other.vertices), edges: @edges.union(other.edges) }
}

pub fn Model.connect(self, other: Model) -> Model {
  var both = @overlay(other)
  for from in @vertices {
    for to in other.vertices { both.edges.add((from, to)) }
  }

  both
}

pub fn Recipe.model(self) -> Model {
  match self {
    :empty => Model {}
    :vertex(vertex) => Model { vertices: Set<Int>.of([vertex]) }
    :overlay(left, right) => left.model().overlay(right.model())
    :connect(left, right) => left.model().connect(right.model())
  }
}

pub fn Recipe.graph(self) -> Graph<Int> {
  match self {
    :empty => Graph.empty()
    :vertex(vertex) => Graph<Int>.vertex(vertex)
    :overlay(left, right) => left.graph().overlay(right.graph())
    :connect(left, right) => left.graph().connect(right.graph())
  }
}

// Reads a graph whose vertices are below the limit, by asking about each vertex and each pair.
pub fn observe(graph: Graph<Int>, limit: Int = 6) -> Model {
  var model = Model {}
  for from in 0..limit {
    if graph.has_vertex(from) { model.vertices.add(from) }
    for to in 0..limit {
      if graph.has_edge(from, to) { model.edges.add((from, to)) }
    }
  }

  model
}

pub fn Model.map(self, rename: fn(Int) -> Int) -> Model {
  Model {
    vertices: Set.of(@vertices.map(rename)),
    edges: Set.of(@edges.map(((from, to)) => (rename(from), rename(to)))),
  }
}

// A graph with this many mentions of vertices below the limit. Generated recipes are small, and
// these can be as large and as sparse as a test likes.
pub fn random_graph(edit rng: random.Rng, size: Int, limit: Int) -> (Graph<Int>, Model) {
  if size == 1 {
    vertex = rng.below(limit)
    return (Graph<Int>.vertex(vertex), Model { vertices: Set<Int>.of([vertex]) })
  }

  left_size = 1 + rng.below(size - 1)
  (left, left_model) = random_graph(edit rng, left_size, limit)
  (right, right_model) = random_graph(edit rng, size - left_size, limit)

  // Large products are rare, or nearly every graph would have every edge.
  if rng.below(size + 2) < 3 {
    (left.connect(right), left_model.connect(right_model))
  } else {
    (left.overlay(right), left_model.overlay(right_model))
  }
}

// The model's graph, written an edge at a time.
pub fn Model.listed(self) -> Graph<Int> {
  Graph.of_edges(@edges.keys()).overlay(Graph.of_vertices(@vertices.keys()))
}

// For each vertex that this one has a route to, the fewest edges that such a route has.
pub fn Model.distances_from(self, from: Int) -> Map<Int, Int> {
  var distances = Map<Int, Int>(), ends = Set<Int>.of([from])
  for distance in 1..=@vertices.size {
    ends = Set.of(@edges.keys().filter(edge => ends.has(edge.0)).map(edge => edge.1))
    for end in ends {
      if not distances.has(end) { distances[end] = distance }
    }
  }

  distances
}

// Whether each of these vertices has an edge to the next.
pub fn Model.has_chain(self, chain: [Int]) -> Bool {
  for at in 1..chain.size {
    if not @edges.has((chain[at - 1], chain[at])) { return false }
  }

  chain.all(vertex => @vertices.has(vertex))
}

// (wash + chop) * cook * eat + nap
pub fn dinner() -> Graph<Text> {
  Graph<Text>.of_vertices(["wash", "chop"])
    .connect(Graph<Text>.edge("cook", "eat"))
    .overlay(Graph<Text>.vertex("nap"))
}

pub table minutes(task: Str) -> Int {
  "wash" => 2
  "chop" => 5
  "cook" => 30
  "eat"  => 20
  else   => 10
}

// The cycle 1, 2, 3, with one way in and one way out.
pub fn roundabout() -> Graph<Int> {
  Graph<Int>.of_edges([(1, 2), (2, 3), (3, 1), (3, 4), (5, 1)])
}

pub fn Model.has_cycle(self) -> Bool {
  @vertices.any(vertex => @distances_from(vertex).has(vertex))
}

// Whether these vertices are distinct, and make a shortest cycle through the first of them.
pub fn Model.has_shortest_cycle(self, cycle: [Int]) -> Bool {
  first = cycle.first() else return false
  Set.of(cycle).size == cycle.size
    and @has_chain(cycle + [first])
    and @distances_from(first).get(first) == cycle.size
}

// A graph with no cycles, which may mention a vertex many times. Each product's left operand has
// only smaller vertices than its right one.
pub fn random_plan(edit rng: random.Rng, size: Int, low: Int, high: Int) -> (Graph<Int>, Model) {
  if size == 1 {
    vertex = low + rng.below(high - low)
    return (Graph<Int>.vertex(vertex), Model { vertices: Set<Int>.of([vertex]) })
  }

  left_size = 1 + rng.below(size - 1)
  if high - low >= 2 and rng.below(2) == 0 {
    middle = low + 1 + rng.below(high - low - 1)
    (left, left_model) = random_plan(edit rng, left_size, low, middle)
    (right, right_model) = random_plan(edit rng, size - left_size, middle, high)
    (left.connect(right), left_model.connect(right_model))
  } else {
    (left, left_model) = random_plan(edit rng, left_size, low, high)
    (right, right_model) = random_plan(edit rng, size - left_size, low, high)
    (left.overlay(right), left_model.overlay(right_model))
  }
}
