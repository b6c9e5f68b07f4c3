// Questions about all of a graph's edges. Only `edges` holds them all at once.

part of sumgraph

// Counts an edge once, however many times the expression makes it.
pub fn Graph.edge_count(self) -> Int {
  var count = 0
  @each_source(@vertices(), (_, targets) => { count += targets.size })
  count
}

// Calls `visit` once for each edge, in no particular order. It stops at the first call that fails.
pub fn Graph.each_edge<V, E>(self, visit: fn(V, V) fails E) fails E {
  vertices = @vertices()
  @each_source(vertices, (source, targets) => {
    for target in targets { visit(vertices.key_at(source), vertices.key_at(target)) }
  })
}

// Lists each edge once, in no particular order. A dense graph's list is far larger than the graph.
pub fn Graph.edges(self) -> List<(V, V)> {
  var edges = List<(V, V)>()
  @each_edge((from, to) => edges.push((from, to)))
  edges
}

// Calls `visit` with each vertex and its successors, as positions in `vertices`.
fn Graph.each_source<V, E>(self, vertices: Set<V>, visit: fn(Int, Set<Int>) fails E) fails E {
  var cursor = @sweep(vertices)
  for source in sweep.visiting_order([cursor], vertices.size) {
    cursor.move_to(source)
    visit(source, cursor.targets)
  }
}

// A vertex's number is its position in `vertices`, which has to have all of this graph's.
fn Graph.sweep(self, vertices: Set<V>) -> Sweep {
  claim @is_swept_by(result, vertices) and result.is_settled() and result.targets.is_empty()

  Sweep.new(Network.new(@tokens, @tree, vertices))
}

spec fn Graph.is_swept_by(self, cursor: Sweep, vertices: Set<V>) -> Bool {
  cursor.network.vertex_count == vertices.size and every x in 0..vertices.size {
    every y in 0..vertices.size {
      cursor.network.has_path(x, y) == @is_edge(vertices.key_at(x), vertices.key_at(y))
    }
  }
}
