// Comparing graphs by their vertices and edges, without listing the edges.

part of sumgraph

// Two graphs are equal when they have the same vertices and edges, however they were written.
Graph<V> is Equal {
  fn equals(self, other: Self) -> Bool {
    vertices = @vertices()
    vertices == other.vertices() and all_pairs(self, other, vertices, (a, b) => a == b)
  }
}

// Whether the other graph has all of this one's vertices and edges.
pub fn Graph.is_subgraph_of(self, other: Graph<V>) -> Bool {
  vertices = other.vertices()
  vertices.has_all(@vertices()) and all_pairs(self, other, vertices, (a, b) => b or not a)
}

// Whether every pair of vertices passes a test, which is told whether the pair is an edge in each
// graph. It has to pass a pair that's an edge in neither.
fn all_pairs<V: Key + Copy + Owned>(
  a: Graph<V>,
  b: Graph<V>,
  vertices: Set<V>,
  passes: fn(Bool, Bool) -> Bool,
) -> Bool {
  var in_a = a.sweep(vertices), in_b = b.sweep(vertices)
  for source in sweep.visiting_order([in_a, in_b], vertices.size) {
    in_a.move_to(source)
    in_b.move_to(source)

    // A target that changed in neither graph passes, as it did for the last source.
    for changed in [in_a.changed[..], in_b.changed[..]] {
      if not changed.all(target => passes(in_a.targets.has(target), in_b.targets.has(target))) {
        return false
      }
    }
  }

  true
}
