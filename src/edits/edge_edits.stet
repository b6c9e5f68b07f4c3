// Edits to edges. Those that name one edge leave the graph as it is if it has no such edge.

part of sumgraph

// How many edges a vertex has, counting a loop twice.
pub spec fn Graph.degree(self, x: V) -> Int {
  claim result <= 2 * @size()

  @predecessors(x).size + @successors(x).size
}

fn Graph.count_degree(self, vertex: V) -> Int {
  @predecessors(vertex).size + @successors(vertex).size
}

// Turns every edge around.
pub fn Graph.reversed(self) -> Graph<V> {
  claim result.size() == @size()
  claim every x: V { result.is_vertex(x) == @is_vertex(x) }
  claim every x: V {
    every y: V { result.is_edge(x, y) == @is_edge(y, x) }
  }

  if @is_empty() { return Graph.empty() }
  proof postfix.reads_back([], @tree)

  var stack = List<Graph<V>>()
  for at, token in @tokens {
    spec trees = operands_after(@tokens.items()[..at])

    invariant stack.size == trees.size
    invariant every i, tree in trees { stack[i].size() == tree.size() }
    invariant every i, tree in trees {
      every x: V { stack[i].is_vertex(x) == tree.is_vertex(x) }
    }

    invariant every i, tree in trees {
      every x: V {
        every y: V { stack[i].is_edge(x, y) == tree.is_edge(y, x) }
      }
    }

    match token {
      :vertex(vertex) => stack.push(Graph<V>.vertex(vertex))
      :join(operator) => {
        (left, right) = pop_operands(edit stack)
        stack.push(match operator {
          :overlay => left.overlay(right)
          :connect => right.connect(left)
        })
      }
    }
  }

  pop_operand(edit stack)
}

// Removes an edge, and keeps its ends.
pub fn Graph.remove_edge(self, from: V, to: V) -> Graph<V> {
  claim result.size() <= 4 * @size()
  claim if not @is_edge(from, to) { identical(result, self) }
  claim every x: V { result.is_vertex(x) == @is_vertex(x) }
  claim every x: V {
    every y: V {
      result.is_edge(x, y) == (@is_edge(x, y) and (x != from or y != to))
    }
  }

  if not @has_edge(from, to) { return self }

  (piece, rest) = @piece_with_edge(from, to)
  center = piece.end_to_take_out(from, to)

  // What was written out for it before is written again, so that no edge gets there twice.
  (stars, others) = rest.partition(summand => summand.is_star_of(center))
  around = piece.overlay(stars)
  var edited = around.rewrite_around(center, from, to)
  prove around.is_edge(from, to)
  prove around.degree(center) <= 2 * @size() by {
    postfix.vertices_are_within_size(@tree, around.predecessors(center))
    postfix.vertices_are_within_size(@tree, around.successors(center))
  }

  // An end that's left alone would stay behind each time an edge was added and removed again.
  if others.has_vertex(from) { edited = edited.remove_if_alone(from) }
  if others.has_vertex(to) { edited = edited.remove_if_alone(to) }
  others.overlay(edited).compacted_since(input_size: @size())
}

// Writing out this many edges costs too little to be worth splitting a product.
const few_edges = 8

// Writes the graph as the sum of two, and only the first has the edge.
//
// Removing the edge writes out the other edges that one of its ends has in that piece. So each
// removal also splits a product. Where exceptions gather the pieces get small, and the next
// exception costs less.
fn Graph.piece_with_edge(self, from: V, to: V) -> (Graph<V>, Graph<V>) {
  claim result.0.size() + result.1.size() <= 2 * @size()
  claim @is_overlay_of(result.0, result.1) and not result.1.is_edge(from, to)

  (products, others) = @partition(summand => summand.has_edge(from, to))
  if products.count_degree(from) <= few_edges or products.count_degree(to) <= few_edges {
    return (products, others)
  }

  (piece, other_pieces) = products.split().partition(summand => summand.has_edge(from, to))
  (piece, others.overlay(other_pieces))
}

// The end with fewer edges for each of its mentions. A vertex that many were merged into has more
// edges than its neighbors, but if it stayed, each of those might be written out in turn.
fn Graph.end_to_take_out(self, from: V, to: V) -> V {
  if @count_degree(from) * @count_mentions(to) <= @count_degree(to) * @count_mentions(from) {
    from
  } else {
    to
  }
}

// Whether this vertex is mentioned, and there's no product without it.
fn Graph.is_star_of(self, center: V) -> Bool {
  @has_vertex(center) and not @remove_vertex(center).tokens.any(token => token is :join(:connect))
}

// Takes one end of an edge out of the expression, and writes its other edges separately.
fn Graph.rewrite_around(self, center: V, from: V, to: V) -> Graph<V> {
  require center == from or center == to

  claim if @is_edge(from, to) { result.size() <= @size() + @degree(center) }
  claim every x: V { result.is_vertex(x) == (@is_vertex(x) or x == center) }
  claim every x: V {
    every y: V {
      result.is_edge(x, y) == (@is_edge(x, y) and (x != from or y != to))
    }
  }

  var sources = @predecessors(center), targets = @successors(center)
  if center == from { targets.swap_remove(to) } else { sources.swap_remove(from) }

  // A loop is written among the outgoing edges.
  sources.swap_remove(center)
  star = Graph<V>.vertex(center).linked(sources.keys(), targets.keys())
  @remove_vertex(center).overlay(star).absorb_vertices()
}

fn Graph.remove_if_alone(take self, vertex: V) -> Graph<V> {
  claim result.size() <= @size()
  claim every x: V {
    if result.is_vertex(x) { @is_vertex(x) } else { x == vertex or not @is_vertex(x) }
  }

  claim every x: V {
    every y: V { result.is_edge(x, y) == @is_edge(x, y) }
  }

  if @successors(vertex).is_empty() and @predecessors(vertex).is_empty() {
    @remove_vertex(vertex)
  } else {
    self
  }
}

// Turns one edge around.
pub fn Graph.reverse_edge(self, from: V, to: V) -> Graph<V> {
  claim result.size() <= 4 * @size() + 2
  claim if not @is_edge(from, to) { identical(result, self) }
  claim every x: V { result.is_vertex(x) == @is_vertex(x) }
  claim every x: V {
    every y: V {
      result.is_edge(x, y)
        == ((@is_edge(x, y) and (x != from or y != to))
          or (@is_edge(from, to) and x == to and y == from))
    }
  }

  if not @has_edge(from, to) { return self }
  @remove_edge(from, to).overlay(Graph<V>.edge(to, from))
}

// Puts a graph in place of an edge, with an edge from `from` to each of its vertices, and from each
// of those to `to`.
pub fn Graph.replace_edge(self, from: V, to: V, between: Graph<V>) -> Graph<V> {
  claim result.size()
    <= @remove_edge(from, to).size() + 2 + between.size() + between.vertices().size
  claim if not @is_edge(from, to) { identical(result, self) }
  claim every x: V {
    result.is_vertex(x) == (@is_vertex(x) or (@is_edge(from, to) and between.is_vertex(x)))
  }

  claim if @is_edge(from, to) {
    every x: V {
      every y: V {
        result.is_edge(x, y)
          == ((@is_edge(x, y) and (x != from or y != to))
            or between.is_edge(x, y)
            or (x == from and between.is_vertex(y))
            or (between.is_vertex(x) and y == to))
      }
    }
  }

  if not @has_edge(from, to) { return self }

  // Removing has had its own turn to compact, so only what's added after it counts here.
  removed = @remove_edge(from, to)
  replaced = removed.overlay(between.linked([from], [to]))
  replaced.compacted_since(input_size: removed.size() + between.size())
}

// Removes an edge, and merges `to` into `from`. An edge in the other direction becomes a loop.
pub fn Graph.contract_edge(self, from: V, to: V) -> Graph<V> {
  claim result.size() <= 4 * @size()
  claim if not @is_edge(from, to) { identical(result, self) }
  claim if @is_edge(from, to) {
    every x: V {
      result.is_vertex(x) == (x == from or (@is_vertex(x) and x != to))
    }
  }

  claim if @is_edge(from, to) {
    every x: V {
      every y: V {
        result.is_edge(x, y) == any a: V {
          any b: V {
            @is_edge(a, b)
              and (a != from or b != to)
              and x == (if a == to { from } else { a })
              and y == (if b == to { from } else { b })
          }
        }
      }
    }
  }

  if not @has_edge(from, to) { return self }
  @remove_edge(from, to).merge_vertices(vertex => vertex == to, into: from)
}
