// Common graphs, made from lists.

part of sumgraph

pub fn Graph.edge(take from: V, take to: V) -> Graph<V> {
  claim every x: V { result.is_vertex(x) == (x == from or x == to) }
  claim every x: V {
    every y: V { result.is_edge(x, y) == (x == from and y == to) }
  }

  Graph.vertex(from).connect(Graph.vertex(to))
}

// These vertices, with no edges.
pub fn Graph.of_vertices(vertices: [V]) -> Graph<V> {
  claim result.size() == vertices.size
  claim every x: V { result.is_vertex(x) == vertices.has(x) }
  claim every x: V {
    every y: V { not result.is_edge(x, y) }
  }

  var graph = Graph<V>.empty()
  for vertex in vertices { graph = graph.overlay(Graph<V>.vertex(vertex)) }
  graph
}

// These edges, and the vertices at their ends.
pub fn Graph.of_edges(edges: [(V, V)]) -> Graph<V> {
  claim every x: V {
    result.is_vertex(x) == any edge in edges { edge.0 == x or edge.1 == x }
  }

  claim every x: V {
    every y: V { result.is_edge(x, y) == edges.has((x, y)) }
  }

  var graph = Graph<V>.empty()
  for (from, to) in edges { graph = graph.overlay(Graph<V>.edge(from, to)) }
  graph
}

// An edge from each of the sources to each of the targets.
pub fn Graph.biclique(sources: [V], targets: [V]) -> Graph<V> {
  claim result.size() == sources.size + targets.size
  claim every x: V { result.is_vertex(x) == (sources.has(x) or targets.has(x)) }
  claim every x: V {
    every y: V { result.is_edge(x, y) == (sources.has(x) and targets.has(y)) }
  }

  Graph<V>.of_vertices(sources).connect(Graph<V>.of_vertices(targets))
}

// An edge from each vertex to every one that's later in the list.
pub fn Graph.clique(vertices: [V]) -> Graph<V> {
  claim result.size() == vertices.size
  claim every x: V { result.is_vertex(x) == vertices.has(x) }
  claim every x: V {
    every y: V {
      result.is_edge(x, y) == any at, each in vertices { each == y and vertices[..at].has(x) }
    }
  }

  var graph = Graph<V>.empty()
  for vertex in vertices { graph = graph.connect(Graph<V>.vertex(vertex)) }
  graph
}

// An edge from each vertex to the next one in the list.
pub fn Graph.path(vertices: [V]) -> Graph<V> {
  claim every x: V { result.is_vertex(x) == vertices.has(x) }
  claim every x: V {
    every y: V {
      result.is_edge(x, y)
        == any at in 1..vertices.size { vertices[at - 1] == x and vertices[at] == y }
    }
  }

  if vertices.size < 2 { return Graph<V>.of_vertices(vertices) }

  var graph = Graph<V>.empty()
  for at in 1..vertices.size {
    graph = graph.overlay(Graph<V>.edge(vertices[at - 1], vertices[at]))
  }

  graph
}
