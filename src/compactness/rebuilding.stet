// Writing a graph's edges afresh, as a sum of bicliques. That doesn't list the edges, and takes no
// account of how they were written.

part of sumgraph

// Sweeping a graph that's worth rebuilding takes up to about half this many steps for each entry.
// Large products in unrelated orders can take as many as they have edges, and are given up.
const steps_per_entry = 32

// All the vertices, and the edges from these sources. It's best at targets that have nearly the
// same sources. Returns none if the edges would take more entries than the limit.
fn Graph.rebuilt_outgoing(self, sources: Set<V>, limit: Int) -> Graph<V>? {
  claim if result is some(graph) {
    (every x: V { graph.is_vertex(x) == @is_vertex(x) }) and every x: V {
      every y: V { graph.is_edge(x, y) == (@is_edge(x, y) and sources.has(x)) }
    }
  }

  vertices = @vertices()
  order = visiting_order([self], vertices).filter(at => sources.has(vertices.key_at(at)))
  columns = try block_per_target(@sweep(vertices), order, steps_per_entry * @size())
  merged = merge_blocks(columns, order.size)
  if merged.sum(block => block.size()) > limit { return none }

  products = Graph<V>.of_blocks(merged, order, vertices)
  prove every x in 0..vertices.size { order.has(x) == sources.has(vertices.key_at(x)) }
  prove every x in order {
    every y in 0..vertices.size {
      products.is_edge(vertices.key_at(x), vertices.key_at(y))
        == @is_edge(vertices.key_at(x), vertices.key_at(y))
    }
  }

  prove every x in vertices {
    every y in vertices {
      products.is_edge(x, y) == (@is_edge(x, y) and sources.has(x))
    }
  }

  products.overlay(Graph<V>.of_vertices(vertices.keys())).absorb_vertices()
}

// The same for the edges into these targets. It's best at sources that have nearly the same
// targets.
fn Graph.rebuilt_incoming(self, targets: Set<V>, limit: Int) -> Graph<V>? {
  claim if result is some(graph) {
    (every x: V { graph.is_vertex(x) == @is_vertex(x) }) and every x: V {
      every y: V { graph.is_edge(x, y) == (@is_edge(x, y) and targets.has(y)) }
    }
  }

  (try @reversed().rebuilt_outgoing(targets, limit)).reversed()
}

// A product for each block. Its sources are places in `order`, and its targets in `vertices`.
fn Graph.of_blocks(blocks: [Block], order: [Int], vertices: Set<V>) -> Graph<V> {
  spec is_order = order.all_distinct(x => x) and every x in order { 0 <= x < vertices.size }

  claim every x: V {
    if result.is_vertex(x) { vertices.has(x) }
  }

  claim every x: V {
    every y: V {
      if result.is_edge(x, y) { names(order, x, vertices) }
    }
  }

  claim if is_order {
    every place, x in order {
      every y in 0..vertices.size {
        result.is_edge(vertices.key_at(x), vertices.key_at(y)) == any_has_edge(blocks, place, y)
      }
    }
  }

  var graph = Graph<V>.empty()
  for at, block in blocks {
    invariant if is_order {
      every place, x in order {
        every y in 0..vertices.size {
          graph.is_edge(vertices.key_at(x), vertices.key_at(y))
            == any_has_edge(blocks[..at], place, y)
        }
      }
    }

    sources = list_numbers(block.sources).map(place => copy vertices.key_at(order[place]))
    targets = block.targets.map(y => copy vertices.key_at(y))
    prove if is_order {
      every place, x in order {
        sources.has(vertices.key_at(x)) == covers(block.sources, place)
      }
    }

    prove every y in 0..vertices.size { targets.has(vertices.key_at(y)) == block.targets.has(y) }
    graph = graph.overlay(Graph<V>.biclique(sources, targets))
  }

  graph
}
