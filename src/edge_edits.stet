// Edits to edges. Those that name one edge leave the graph as it is if it has no such edge.

part of sumgraph

// How many edges a vertex has, counting a loop twice. It's what an edit to one of those can add to
// the size, so however dense the graph is, the edit can't write out all of its edges.
pub spec fn Graph.degree(self, x: V) -> Int {
  claim result <= 2 * @size()

  @predecessors(x).size + @successors(x).size
}

// Turns every edge around.
pub fn Graph.reversed(self) -> Graph<V> {
  claim result.size() == @size()
  claim every x: V { result.is_vertex(x) == @is_vertex(x) }
  claim every x: V {
    every y: V { result.is_edge(x, y) == @is_edge(y, x) }
  }

  if @is_empty() { return Graph.empty() }
  proof postfix.reads_back([], @tree)

  var stack = List<Graph<V>>()
  for at, token in @tokens {
    spec trees = operands_after(@tokens.items()[..at])

    invariant stack.size == trees.size
    invariant every i, tree in trees { stack[i].size() == tree.size() }
    invariant every i, tree in trees {
      every x: V { stack[i].is_vertex(x) == tree.is_vertex(x) }
    }

    invariant every i, tree in trees {
      every x: V {
        every y: V { stack[i].is_edge(x, y) == tree.is_edge(y, x) }
      }
    }

    match token {
      :vertex(vertex) => stack.push(Graph<V>.vertex(vertex))
      :join(operator) => {
        (left, right) = pop_operands(edit stack)
        stack.push(match operator {
          :overlay => left.overlay(right)
          :connect => right.connect(left)
        })
      }
    }
  }

  pop_operand(edit stack)
}

// Removes an edge, and keeps its ends. It takes `from` out of the expression and writes that
// vertex's other edges separately, so the size grows by at most their number and one more.
pub fn Graph.remove_edge(self, from: V, to: V) -> Graph<V> {
  claim result.size() <= @size() + @degree(from)
  claim if not @is_edge(from, to) { identical(result, self) }
  claim every x: V { result.is_vertex(x) == @is_vertex(x) }
  claim every x: V {
    every y: V {
      result.is_edge(x, y) == (@is_edge(x, y) and (x != from or y != to))
    }
  }

  if not @has_edge(from, to) { return self }

  // A loop is written among the outgoing edges, and so not among these.
  sources = @predecessors(from).keys().filter(source => source != from)
  targets = @successors(from).keys().filter(target => target != to)
  incoming = Graph<V>.of_vertices(sources).connect(Graph<V>.vertex(from))
  outgoing = Graph<V>.vertex(from).connect(Graph<V>.of_vertices(targets))

  // Otherwise each removal would leave the last one's neighbors behind, standing alone.
  @remove_vertex(from).overlay(incoming).overlay(outgoing).absorb_vertices()
}

// Turns one edge around.
pub fn Graph.reverse_edge(self, from: V, to: V) -> Graph<V> {
  claim result.size() <= @size() + @degree(from) + 2
  claim if not @is_edge(from, to) { identical(result, self) }
  claim every x: V { result.is_vertex(x) == @is_vertex(x) }
  claim every x: V {
    every y: V {
      result.is_edge(x, y)
        == ((@is_edge(x, y) and (x != from or y != to))
          or (@is_edge(from, to) and x == to and y == from))
    }
  }

  if not @has_edge(from, to) { return self }
  @remove_edge(from, to).overlay(Graph<V>.edge(to, from))
}

// Puts a graph in place of an edge, with an edge from `from` to each of its vertices, and from each
// of those to `to`.
pub fn Graph.replace_edge(self, from: V, to: V, between: Graph<V>) -> Graph<V> {
  claim result.size() <= @size() + @degree(from) + 2 + 2 * between.size()
  claim if not @is_edge(from, to) { identical(result, self) }
  claim every x: V {
    result.is_vertex(x) == (@is_vertex(x) or (@is_edge(from, to) and between.is_vertex(x)))
  }

  claim if @is_edge(from, to) {
    every x: V {
      every y: V {
        result.is_edge(x, y)
          == ((@is_edge(x, y) and (x != from or y != to))
            or between.is_edge(x, y)
            or (x == from and between.is_vertex(y))
            or (between.is_vertex(x) and y == to))
      }
    }
  }

  if not @has_edge(from, to) { return self }
  @remove_edge(from, to)
    .overlay(Graph<V>.vertex(from).connect(between))
    .overlay(between.connect(Graph<V>.vertex(to)))
}

// Removes an edge, and merges `to` into `from`. An edge in the other direction becomes a loop.
pub fn Graph.contract_edge(self, from: V, to: V) -> Graph<V> {
  claim result.size() <= @size() + @degree(from)
  claim if not @is_edge(from, to) { identical(result, self) }
  claim if @is_edge(from, to) {
    every x: V {
      result.is_vertex(x) == (x == from or (@is_vertex(x) and x != to))
    }
  }

  claim if @is_edge(from, to) {
    every x: V {
      every y: V {
        result.is_edge(x, y) == any a: V {
          any b: V {
            @is_edge(a, b)
              and (a != from or b != to)
              and x == (if a == to { from } else { a })
              and y == (if b == to { from } else { b })
          }
        }
      }
    }
  }

  if not @has_edge(from, to) { return self }
  @remove_edge(from, to).merge_vertices(vertex => vertex == to, into: from)
}
