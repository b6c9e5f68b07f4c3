// Draws dense graphs and exceptions to them, and checks that the size follows the exceptions and
// not the edges.
import random
import sumgraph { Graph }
import ./layers { Layer }

const vertex_count = 600

// These follow a product and are repeated with it. Each adds some lone vertices.
type ExtraLayers = List<Layer> where it.size <= 3

// Wide layers make a biclique, and narrow ones a clique or a deeply nested product.
table Width | vertices: Int {
  wide      | 300
  medium    | 60
  narrow    | 1
}

data Shape { extra_layers: ExtraLayers, width: Width, has_repeats: Bool }

fn Shape.level_count(self) -> Int { vertex_count / @width.vertices }

fn Shape.vertices_at(self, level: Int) -> List<Int> {
  distinct = if @has_repeats { vertex_count * 2 / 3 } else { vertex_count }
  List.filled_by(@width.vertices, i => (level * @width.vertices + i) % distinct)
}

fn Shape.with_level(self, take graph: Graph<Int>, level: Int) -> Graph<Int> {
  part = Graph.of_vertices(@vertices_at(level))
  if level == 0 { return part }

  var layers = copy @extra_layers
  layers.insert(0, Layer { is_product: true, is_on_left: false })
  layers[(level - 1) % layers.size].add(part, graph)
}

fn Shape.graph(self) -> Graph<Int> {
  var graph = Graph<Int>.empty()
  for level in 0..@level_count() { graph = @with_level(graph, level) }
  graph
}

type Spread = scattered | in_step | few_sources | few_targets

// Up to this many of the graph's edges.
fn Spread.edges(self, graph: Graph<Int>, count: Int, seed: u32) -> List<(Int, Int)> {
  var rng = random.new(seed), edges = List<(Int, Int)>()
  for i in 0..count {
    vertex = match self {
      :scattered => rng.below(vertex_count / 2)
      :in_step => i
      :few_sources => i % 3
      :few_targets => vertex_count / 2 + i % 3
    }

    others = if self == :few_targets {
      graph.predecessors(vertex)
    } else {
      graph.successors(vertex)
    }

    if others.is_empty() { continue }
    other = others.key_at(if self == :in_step { i % others.size } else { rng.below(others.size) })
    edges.push(if self == :few_targets { (other, vertex) } else { (vertex, other) })
  }

  edges
}

// README.md tells users to expect this. An edge that the expression makes twice counts twice.
fn Shape.allows(self, graph: Graph<Int>, exception_count: Int) -> Bool {
  count = if @has_repeats { 2 * exception_count } else { exception_count }
  F64(graph.size()) <= F64(vertex_count) * (1.0 + 3.0 * F64(count).sqrt())
}

type Edit = remove | reverse | replace | contract

fn Edit.apply(self, graph: Graph<Int>, from: Int, to: Int, new_vertex: Int) -> Graph<Int> {
  match self {
    :remove => graph.remove_edge(from, to)
    :reverse => graph.reverse_edge(from, to)
    :replace => graph.replace_edge(from, to, Graph<Int>.vertex(new_vertex))
    :contract => graph.contract_edge(from, to)
  }
}

test "a run of edits to edges keeps a dense graph compact" (
  shape: Shape,
  spread: Spread,
  change: Edit,
  seed: u32,
) {
  set_time_limit(120s)
  var graph = shape.graph()
  edges = spread.edges(graph, 120, seed)
  for at, (from, to) in edges {
    graph = change.apply(graph, from, to, new_vertex: -1 - at)
    expect shape.allows(graph, at + 1)
  }
}

// Any one of a vertex's edges.
fn edge_at(graph: Graph<Int>, vertex: Int, edit rng: random.Rng) -> (Int, Int)? {
  incoming = graph.predecessors(vertex).map(from => (from, vertex))
  rng.choice(incoming + graph.successors(vertex).map(to => (vertex, to)))
}

// Each exception is at a vertex that was just added, which is where one costs the most. With no
// edit, it's made by a filter.
fn check_while_building(shape: Shape, change: Edit?, seed: u32) {
  var graph = Graph<Int>.empty(), rng = random.new(seed), count = 0
  for level in 0..shape.level_count() {
    graph = shape.with_level(graph, level)
    for vertex in shape.vertices_at(level).filter(vertex => vertex % 8 == 0) {
      (from, to) = edge_at(graph, vertex, edit rng) else continue
      count += 1
      graph = if change is some(edit_made) {
        edit_made.apply(graph, from, to, new_vertex: -count)
      } else {
        graph.filter_edges((a, b) => a != from or b != to)
      }

      expect shape.allows(graph, count)
    }
  }
}

test "exceptions made while a graph is built keep it as compact as those made afterward" (
  shape: Shape,
  change: Edit?,
  seed: u32,
) {
  set_time_limit(120s)
  check_while_building(shape, change, seed)
}

test "a graph that's being built stays compact if its size passes a milestone between two edits" {
  check_while_building(Shape { extra_layers: [], width: :narrow, has_repeats: false }, :replace, 16)
}

table Batch    | edges: Int {
  single       | 1
  some_at_once | 8
  all_at_once  | 120
}

test "filtering out edges keeps a dense graph compact, in batches of any size" (
  shape: Shape,
  spread: Spread,
  batch: Batch,
  seed: u32,
) {
  set_time_limit(120s)
  var graph = shape.graph(), count = 0
  edges = spread.edges(graph, 120, seed)
  for rejected in edges.chunks(batch.edges) {
    var lost = List.filled(vertex_count, List<Int>())
    for (from, to) in rejected { lost[from].push(to) }
    graph = graph.filter_edges((from, to) => not lost[from].has(to))

    // Each of these filters may regroup a piece around several exceptions, for only one split.
    count += if batch == :some_at_once { 2 * rejected.size } else { rejected.size }
    expect shape.allows(graph, count)
  }
}

type Rule = same_side | same_parity | nearby

// These reject a large share of the edges, but their results are only as large as that of a few
// dozen scattered exceptions.
test "a filter with a simple pattern keeps a dense graph compact" (shape: Shape, rule: Rule) {
  set_time_limit(120s)
  filtered = shape.graph().filter_edges((from, to) => match rule {
    :same_side => (from < 250) == (to < 250)
    :same_parity => from % 2 == to % 2
    :nearby => (from - to).abs() < 250
  })

  expect shape.allows(filtered, 50)
}

type GroupCount = Int where 2 <= it <= 12

// Which pairs of groups keep their edges.
type Policy = different_groups | same_group | drawn_pairs

// README.md tells users to expect it to grow by at most the number of groups times log₂ of its
// size.
test "a filter that goes by a few groups keeps a dense graph compact, however they're mixed" (
  shape: Shape,
  groups: GroupCount,
  is_in_turn: Bool,
  policy: Policy,
  seed: u32,
) {
  set_time_limit(120s)
  var rng = random.new(seed)
  group_of =
    List.filled_by(vertex_count, i => if is_in_turn { i % groups } else { rng.below(groups) })
  is_drawn = List.filled_by(groups * groups, _ => rng.chance(0.5))
  filtered = shape.graph().filter_edges((from, to) => match policy {
    :different_groups => group_of[from] != group_of[to]
    :same_group => group_of[from] == group_of[to]
    :drawn_pairs => is_drawn[group_of[from] * groups + group_of[to]]
  })

  expect filtered.size() <= vertex_count * groups * 9
}

type ListCount = Int where 1 <= it <= 6

// Each filter leaves one more vertex with one of a few lists of neighbors.
test "a run of filters that leaves many vertices with the same neighbors stays compact" (
  lists: ListCount,
  is_by_target: Bool,
  seed: u32,
) {
  set_time_limit(120s)
  side = vertex_count / 4
  var rng = random.new(seed), order = List.filled_by(side, i => i)
  var graph = Graph.biclique(order, List.filled_by(side, i => side + i))
  if is_by_target { graph = graph.reversed() }
  is_listed = List.filled_by(lists, _ => List.filled_by(2 * side, _ => rng.chance(0.5)))
  rng.shuffle(edit order)
  for vertex in order {
    keeps = is_listed[rng.below(lists)]
    graph = graph.filter_edges((from, to) => if is_by_target {
      to != vertex or keeps[from]
    } else {
      from != vertex or keeps[to]
    })

    expect graph.size() <= 8 * 2 * side
  }
}

// Rebuilding the grid would list its 62,400 edges, so only the added tasks' edges should be.
test "a plan that's built onto row and column cliques stays compact" {
  set_time_limit(120s)
  var grid = Graph<Int>.empty()
  for line in 0..40 {
    grid = grid
      .overlay(Graph.clique(List.filled_by(40, i => 40 * line + i)))
      .overlay(Graph.clique(List.filled_by(40, i => 40 * i + line)))
  }

  is_after = each(true, false)
  var graph = copy grid
  for task in 1600..1660 {
    graph = if is_after {
      graph.connect(Graph.vertex(task)).remove_edge(task - 1, task)
    } else {
      Graph.vertex(task).connect(graph).remove_edge(task, task - 1)
    }

    expect graph.size() <= 8 * grid.size()
  }

  expect graph.edge_count() == 62_400 + 60 * 1600 + 60 * 59 / 2 - 60
}
