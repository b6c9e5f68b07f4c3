// The last step of regrouping, and of rebuilding around hubs. Each chooses some vertices and writes
// their edges again in its own way.

part of sumgraph

// Takes some vertices out of the expression, and adds the rewritten parts to what's left, in turn.
// Returns none if that's larger than the limit.
fn Graph.with_rewritten(
  self,
  taken_out: Set<V>,
  take parts: List<Graph<V>>,
  limit: Int,
) -> Graph<V>? {
  claim if result is some(graph) {
    every x: V {
      graph.is_vertex(x)
        == ((@is_vertex(x) and not taken_out.has(x)) or any each in parts { each.is_vertex(x) })
    }
  }

  claim if result is some(graph) {
    every x: V {
      every y: V {
        graph.is_edge(x, y)
          == ((@is_edge(x, y) and not taken_out.has(x) and not taken_out.has(y))
            or any each in parts { each.is_edge(x, y) })
      }
    }
  }

  parts.insert(0, @filter_vertices(vertex => not taken_out.has(vertex)))
  graph = Graph.sum_of(parts).absorb_vertices()
  if graph.size() <= limit { graph } else { none }
}
