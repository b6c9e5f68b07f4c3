// Linking a graph to the neighbors of what an edit has taken out.

part of sumgraph

// This graph, with an edge from each of the sources to each of its vertices, and from each of those
// to each of the targets.
fn Graph.linked(take self, sources: [V], targets: [V]) -> Graph<V> {
  claim result.size() <= sources.size + @size() + @vertices().size + targets.size
  claim every x: V {
    result.is_vertex(x) == (sources.has(x) or @is_vertex(x) or targets.has(x))
  }

  claim every x: V {
    every y: V {
      result.is_edge(x, y)
        == (@is_edge(x, y)
          or (sources.has(x) and @is_vertex(y))
          or (@is_vertex(x) and targets.has(y)))
    }
  }

  if sources.is_empty() { return @connect(Graph<V>.of_vertices(targets)) }
  if targets.is_empty() { return Graph<V>.of_vertices(sources).connect(self) }

  outgoing = Graph<V>.biclique(@vertices().keys(), targets)
  Graph<V>.of_vertices(sources).connect(self).overlay(outgoing)
}
