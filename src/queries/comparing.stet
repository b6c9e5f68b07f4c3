// Comparing graphs by their vertices and edges, without listing the edges.

part of sumgraph

// Claims compare graphs by these two. Code asks `is_subgraph_of` and `==`.
pub spec fn Graph.is_within(self, other: Graph<V>) -> Bool {
  (every x: V {
    if @is_vertex(x) { other.is_vertex(x) }
  })
    and every x: V {
      every y: V {
        if @is_edge(x, y) { other.is_edge(x, y) }
      }
    }
}

pub spec fn Graph.is_same(self, other: Graph<V>) -> Bool {
  (every x: V { @is_vertex(x) == other.is_vertex(x) }) and every x: V {
    every y: V { @is_edge(x, y) == other.is_edge(x, y) }
  }
}

// Two graphs are equal when they have the same vertices and edges, however they were written.
Graph<V> is Equal {
  fn equals(self, other: Self) -> Bool {
    claim result == @is_same(other)

    vertices = @vertices()
    vertices == other.vertices() and all_pairs(self, other, vertices, (a, b) => a == b)
  }
}

// Whether the other graph has all of this one's vertices and edges.
pub fn Graph.is_subgraph_of(self, other: Graph<V>) -> Bool {
  claim result == @is_within(other)

  vertices = other.vertices()
  vertices.has_all(@vertices()) and all_pairs(self, other, vertices, (a, b) => b or not a)
}

// Whether every pair of vertices passes a test, which is told whether the pair is an edge in each
// graph.
fn all_pairs<V: Key + Copy + Owned>(
  a: Graph<V>,
  b: Graph<V>,
  vertices: Set<V>,
  passes: pure fn(Bool, Bool) -> Bool,
) -> Bool {
  proved require passes(false, false)

  claim result == every x in vertices {
    every y in vertices { passes(a.is_edge(x, y), b.is_edge(x, y)) }
  }

  order = visiting_order([a, b], vertices)
  sweeps_agree(a.sweep(vertices), b.sweep(vertices), order, passes)
}

// The same test, on the vertices' numbers.
fn sweeps_agree(
  take a: Sweep,
  take b: Sweep,
  order: [Int],
  passes: pure fn(Bool, Bool) -> Bool,
) -> Bool {
  spec count = order.size

  proved require is_permutation(order, range_list(0, count))
  proved require a.is_settled(), a.targets.is_empty(), a.network.vertex_count == count
  proved require b.is_settled(), b.targets.is_empty(), b.network.vertex_count == count
  proved require passes(false, false)

  claim result == every x in 0..count {
    every y in 0..count { passes(a.network.has_path(x, y), b.network.has_path(x, y)) }
  }

  for at, source in order {
    invariant every y: Int { passes(a.targets.has(y), b.targets.has(y)) }
    invariant every x in order[..at] {
      every y in 0..count { passes(a.network.has_path(x, y), b.network.has_path(x, y)) }
    }

    a.move_to(source)
    b.move_to(source)

    // A target that changed in neither graph passes, as it did for the last source.
    if not a.changed.all(target => passes(a.targets.has(target), b.targets.has(target))) {
      return false
    }

    if not b.changed.all(target => passes(a.targets.has(target), b.targets.has(target))) {
      return false
    }

    prove every y: Int { passes(a.targets.has(y), b.targets.has(y)) }
  }

  true
}
