// Filtering edges. A product that loses some is split until each piece is simple to write.

part of sumgraph

// Keeps the edges that pass the test, and all the vertices. It has to ask about every edge, and may
// ask more than once. It rewrites the products that lose edges, and if that makes the graph larger,
// compacting may rewrite any of the others.
pub fn Graph.filter_edges(self, keep: pure fn(V, V) -> Bool) -> Graph<V> {
  claim every x: V { result.is_vertex(x) == @is_vertex(x) }
  claim every x: V {
    every y: V { result.is_edge(x, y) == (@is_edge(x, y) and keep(x, y)) }
  }

  (products, others) = @partition(summand => not summand.keeps_all(keep))
  if products.is_empty() { return self }

  filtered = others.overlay(products.filter_products(keep)).absorb_vertices()
  filtered.compacted_since(input_size: @size())
}

spec fn Graph.is_filtered(self, graph: Graph<V>, keep: pure fn(V, V) -> Bool) -> Bool {
  (every x: V { @is_vertex(x) == graph.is_vertex(x) }) and every x: V {
    every y: V { @is_edge(x, y) == (graph.is_edge(x, y) and keep(x, y)) }
  }
}

// Filters a sum of products that each lose an edge.
fn Graph.filter_products(self, keep: pure fn(V, V) -> Bool) -> Graph<V> {
  claim result.is_filtered(self, keep)

  vertices = @vertices()
  cover = @cover_rejected(vertices, keep)
  if @regrouped(cover, vertices, keep, limit: @size()) is some(whole) { return whole }

  // A filter that adds to the size splits each product, even if it would add less without that.
  // Otherwise a run of filters could write out all of a product's edges, a few vertices at a time.
  @split_each().filter_in_pieces(cover, vertices, keep)
}

// Splits pieces until each can be filtered. Where products overlap or the filter has no pattern,
// regrouping the whole can do better. So that's tried now and then, and once more at the end.
fn Graph.filter_in_pieces(
  self,
  cover: Set<Int>,
  vertices: Set<V>,
  keep: pure fn(V, V) -> Bool,
) -> Graph<V> {
  claim if @is_covered(cover, vertices, keep) { result.is_filtered(self, keep) }

  var done = Graph<V>.empty(), pending = @summands(), budget = Budget.new(@size())
  while pending.pop_front() is some(piece) {
    invariant every x: V {
      @is_vertex(x) == (done.is_vertex(x) or any each in pending.items() { each.is_vertex(x) })
    }

    invariant every x: V {
      every y: V {
        (@is_edge(x, y) and keep(x, y))
          == (done.is_edge(x, y)
            or (keep(x, y) and any each in pending.items() { each.is_edge(x, y) }))
      }
    }

    if budget.next_limit_for_whole(done.size()) is some(limit)
        and @regrouped(cover, vertices, keep, limit) is some(whole) {
      return whole
    }

    if piece.filter_piece(keep, budget.limit_for_piece(piece.size(), done.size()))
        is some(filtered) {
      done = done.overlay(filtered)
    } else {
      pending = concatenate(piece.split().summands(), pending)
    }
  }

  pieces = done.absorb_vertices()
  @regrouped(cover, vertices, keep, limit: pieces.size()) else pieces
}

// Returns none if the piece should be split first. A small one never has edges enough for that.
fn Graph.filter_piece(self, keep: pure fn(V, V) -> Bool, limit: Int) -> Graph<V>? {
  claim if result is some(filtered) { filtered.is_filtered(self, keep) }

  if @keeps_all(keep) { return self }

  // Finding a smaller cover would visit all of a piece's edges, each time that it's split.
  vertices = @vertices()
  cover = Set.of(List.filled_by(vertices.size, at => at))
  @regrouped(cover, vertices, keep, limit)
}

fn Graph.keeps_all(self, keep: pure fn(V, V) -> Bool) -> Bool {
  claim if result {
    every x: V {
      every y: V { not @is_edge(x, y) or keep(x, y) }
    }
  }

  if @is_empty() { return true }
  proof postfix.reads_back([], @tree)

  var stack = List<Set<V>>()
  for at, token in @tokens {
    spec trees = operands_after(@tokens.items()[..at])

    invariant stack.size == trees.size
    invariant every i, tree in trees {
      every x: V { stack[i].has(x) == tree.is_vertex(x) }
    }

    invariant every tree in trees {
      every x: V {
        every y: V { not tree.is_edge(x, y) or keep(x, y) }
      }
    }

    match token {
      :vertex(vertex) => stack.push(Set<V>.of([vertex]))
      :join(operator) => {
        (left, right) = pop_operands(edit stack)
        if operator == :connect and not left.all(from => right.all(to => keep(from, to))) {
          return false
        }

        stack.push(if left.size >= right.size { left.union(right) } else { right.union(left) })
      }
    }
  }

  true
}
