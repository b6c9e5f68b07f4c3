// Draws large, regular expressions, and checks that the time they take follows their size.
import random
import sumgraph { Graph }
import tasks
import ./layers { Layer }

// A level is a layer that adds a vertex or an edge.
data Level { layer: Layer, is_edge: Bool }
type Pattern = List<Level> where 1 <= it.size <= 6

fn Level.part(self, first: Int) -> Graph<Int> {
  if @is_edge { Graph<Int>.edge(first, first + 1) } else { Graph<Int>.vertex(first) }
}

data Nest { graph: Graph<Int>, edge_count: Int }

// Repeats the pattern around the core, and mentions each of the vertices from 0 up just once.
fn nest(pattern: Pattern, depth: Int, core: Int) -> Nest {
  var graph = Graph<Int>.vertex(core), edge_count = 0
  for at in 0..depth {
    level = pattern[at % pattern.size]
    part = level.part(graph.size() - 1)
    if level.is_edge { edge_count += 1 }
    if level.layer.is_product { edge_count += part.size() * graph.size() }
    graph = level.layer.add(part, graph)
  }

  Nest { graph, edge_count }
}

// A test measures this limit in steps, so it doesn't depend on the machine.
fn is_quickly_true(holds: concurrent fn() -> Bool) -> Bool {
  tasks.isolated(limits: tasks.Limits { cpu: :total(2s) }, holds)
}

type Stride = Int where 1 <= it <= 5
type Strides = List<Stride> where it.size <= 2

// For each stride, one more product leads from every so many of the vertices to new ones.
test "counting and comparing don't take as long as the edges" (pattern: Pattern, strides: Strides) {
  set_time_limit(120s)
  n = 20_000
  Nest { graph: nested, edge_count } = nest(pattern, n, core: -1)
  var products = Graph<Int>.empty(), count = edge_count
  for at, stride in strides {
    sources = nested.vertices().keys().filter(vertex => vertex % stride == 0)
    products = products.overlay(Graph.biclique(sources, List.filled_by(n, i => (2 + at) * n + i)))
    count += sources.size * n
  }

  graph = nested.overlay(products)
  swapped = products.overlay(nested)
  expect is_quickly_true(() => graph.edge_count() == count)
  expect is_quickly_true(() => graph == swapped)
  expect is_quickly_true(() => nested.is_subgraph_of(graph))
}

// The two have all but their cores in common, so their sum needs just one more entry than either.
test "two versions of a deep expression are quickly simplified to one" (pattern: Pattern) {
  set_time_limit(120s)
  one = nest(pattern, 5000, core: -1).graph
  both = one.overlay(nest(pattern, 5000, core: -2).graph)
  expect is_quickly_true(() => both.simplified().size() == one.size() + 1)
}

test "a deep expression whose branches all end alike is quickly factored" (pattern: Pattern) {
  set_time_limit(120s)
  end = Graph<Int>.vertex(-2)
  var graph = Graph<Int>.edge(-1, -2), factored_size = 2
  for at in 0..5000 {
    level = pattern[at % pattern.size]
    part = level.part(2 * at)
    factored_size += part.size()
    graph = if level.layer.is_product {
      part.connect(graph)
    } else {
      graph.overlay(part.connect(end))
    }
  }

  if pattern[0].layer.is_on_left { graph = graph.reversed() }
  expect is_quickly_true(() => graph.simplified().size() == factored_size)
}

// The random edges take many rounds, and the large graphs take one, so they shouldn't be read in
// each.
test "graphs that share no vertex are simplified as quickly as each alone" (
  pattern: Pattern,
  seed: u32,
) {
  set_time_limit(120s)
  var rng = random.new(seed)
  tangle = Graph.of_edges(List.filled_by(800, _ => (-2 - rng.below(40), -100 - rng.below(40))))
  path = Graph.path(List.filled_by(10_000, i => -1000 - i))
  deep = nest(pattern, 5000, core: -1).graph
  all = deep.overlay(tangle).overlay(path)
  size = tasks.isolated(limits: tasks.Limits { cpu: :total(600ms) }, () => all.simplified().size())
  expect 100 * size <= 101 * (tangle.simplified().size() + path.size() + deep.size())
}
