// Questions about all of a graph's edges. Only `edges` holds them all at once.

part of sumgraph

// Counts an edge once, however many times the expression makes it.
pub fn Graph.edge_count(self) -> Int {
  spec all = @vertices().keys()

  claim result == all.sum(x => all.count(y => @is_edge(x, y)))

  vertices = @vertices()
  cursor = @sweep(vertices)
  proof paths_are_counted(self, cursor, vertices)
  cursor.path_count(visiting_order([self], vertices))
}

// Calls `visit` once for each edge, in no particular order. It stops at the first call that fails.
pub fn Graph.each_edge<V, E>(self, visit: fn(V, V) fails E) fails E {
  claim before visit_edge<V>(from, to, _) {
    @is_edge(from, to) and not visit_edge<V>(from, to) called
  }

  claim if succeeds {
    every x: V {
      every y: V { not @is_edge(x, y) or visit_edge<V>(x, y) called }
    }
  }

  vertices = @vertices()
  var cursor = @sweep(vertices)
  order = visiting_order([self], vertices)
  for at, source in order {
    invariant every x in 0..vertices.size {
      every y in 0..vertices.size {
        (visit_edge<V>(vertices.key_at(x), vertices.key_at(y)) called)
          == (order[..at].has(x) and cursor.network.has_path(x, y))
      }
    }

    cursor.move_to(source)
    for target in cursor.targets {
      invariant every x in 0..vertices.size {
        every y in 0..vertices.size {
          (visit_edge<V>(vertices.key_at(x), vertices.key_at(y)) called)
            == ((order[..at].has(x) or (x == source and not _rest.has(y)))
              and cursor.network.has_path(x, y))
        }
      }

      visit_edge(vertices.key_at(source), vertices.key_at(target), visit)
    }
  }

  prove every x in vertices {
    every y in vertices { (visit_edge<V>(x, y) called) == @is_edge(x, y) }
  }
}

// A claim can't name the calls of a closure, but it can name these.
fn visit_edge<V, E>(from: V, to: V, visit: fn(V, V) fails E) fails E { visit(from, to) }

// Lists each edge once, in no particular order. A dense graph's list is far larger than the graph.
pub fn Graph.edges(self) -> List<(V, V)> {
  claim result.all_distinct(edge => edge)
  claim every x: V {
    every y: V { result.has((x, y)) == @is_edge(x, y) }
  }

  // This repeats `each_edge`'s loop for the sake of the proof. A closure's invariant can't say
  // which edges have been visited, so a list that's built by `each_edge` couldn't be proved right.
  vertices = @vertices()
  var edges = List<(V, V)>(), cursor = @sweep(vertices)
  order = visiting_order([self], vertices)
  for at, source in order {
    invariant cursor.is_settled() and @is_swept_by(cursor, vertices)
    invariant edges.all_distinct(edge => edge)
    invariant every edge in edges { @is_edge(edge.0, edge.1) }
    invariant every x in 0..vertices.size {
      every y in 0..vertices.size {
        edges.has((vertices.key_at(x), vertices.key_at(y)))
          == (order[..at].has(x) and cursor.network.has_path(x, y))
      }
    }

    cursor.move_to(source)
    for target in cursor.targets {
      invariant edges.all_distinct(edge => edge)
      invariant every edge in edges { @is_edge(edge.0, edge.1) }
      invariant every x in 0..vertices.size {
        every y in 0..vertices.size {
          edges.has((vertices.key_at(x), vertices.key_at(y)))
            == ((order[..at].has(x) or (x == source and not _rest.has(y)))
              and cursor.network.has_path(x, y))
        }
      }

      edges.push((vertices.key_at(source), vertices.key_at(target)))
    }
  }

  prove every x in vertices {
    every y in vertices { edges.has((x, y)) == @is_edge(x, y) }
  }

  edges
}

// A vertex's number is its position in `vertices`, which has to have all of this graph's.
fn Graph.sweep(self, vertices: Set<V>) -> Sweep {
  claim @is_swept_by(result, vertices) and result.is_settled() and result.targets.is_empty()

  Sweep.new(Network.new(@tokens, @tree, vertices))
}

spec fn Graph.is_swept_by(self, cursor: Sweep, vertices: Set<V>) -> Bool {
  cursor.network.vertex_count == vertices.size and every x in 0..vertices.size {
    every y in 0..vertices.size {
      cursor.network.has_path(x, y) == @is_edge(vertices.key_at(x), vertices.key_at(y))
    }
  }
}

proof fn paths_are_counted<V: Key + Copy + Owned>(
  graph: Graph<V>,
  cursor: Sweep,
  vertices: Set<V>,
) {
  require graph.is_swept_by(cursor, vertices)

  spec all = vertices.keys()
  spec numbers = range_list(0, vertices.size)

  claim all.sum(x => all.count(y => graph.is_edge(x, y)))
    == numbers.sum(x => cursor.network.paths_from(x))

  prove every x in 0..vertices.size {
    all.count(y => graph.is_edge(all[x], y)) == cursor.network.paths_from(x)
  }
}
