// Edits to vertices. They're made by substituting a graph for each mention of one, except that
// `replace_vertex` turns to `replace_apart` where that many copies would be too large.
//
// The closures have to be pure, since a vertex can be mentioned many times, and every mention must
// get the same answer.

part of sumgraph

// Replaces each vertex with a graph. An edge between two vertices becomes an edge from everything
// in the first one's graph to everything in the second one's.
pub fn Graph.substitute<V, W: Key + Copy + Owned>(
  self,
  graph_for: pure fn(V) -> Graph<W>,
) -> Graph<W> {
  claim result.size() == substituted_size(@tree, graph_for)
  claim every x: W {
    result.is_vertex(x) == any a: V { @is_vertex(a) and graph_for(a).is_vertex(x) }
  } by {
    substituted_vertices(@tree, graph_for, x)
  }

  claim every x: W {
    every y: W {
      result.is_edge(x, y) == is_substituted_edge(@tree, graph_for, x, y)
    }
  } by {
    substituted_edges(@tree, graph_for, x, y)
  }

  if @is_empty() { return Graph.empty() }
  proof postfix.reads_back([], @tree)

  var stack = List<Graph<W>>()
  for at, token in @tokens {
    spec trees = operands_after(@tokens.items()[..at])

    invariant stack.size == trees.size
    invariant every i, tree in trees { identical(stack[i].tree, substituted(tree, graph_for)) }

    match token {
      :vertex(vertex) => stack.push(graph_for(vertex))
      :join(operator) => {
        (left, right) = pop_operands(edit stack)
        stack.push(left.join(operator, right))
      }
    }
  }

  pop_operand(edit stack)
}

// Each mention of a vertex takes the size of that vertex's graph.
spec fn substituted_size<V: Equal, W: Key + Copy + Owned>(
  tree: Tree<V>,
  graph_for: pure fn(V) -> Graph<W>,
) -> Int {
  claim result == substituted(tree, graph_for).size()

  match tree {
    :empty => 0
    :vertex(vertex) => graph_for(vertex).tree.size()
    :join(_, left, right) => substituted_size(left, graph_for) + substituted_size(right, graph_for)
  }
}

spec fn is_substituted_edge<V: Equal, W: Key + Copy + Owned>(
  tree: Tree<V>,
  graph_for: pure fn(V) -> Graph<W>,
  x: W,
  y: W,
) -> Bool {
  is_inside_one = any a: V { tree.is_vertex(a) and graph_for(a).is_edge(x, y) }
  is_between_two = any a: V {
    any b: V {
      tree.is_edge(a, b) and graph_for(a).is_vertex(x) and graph_for(b).is_vertex(y)
    }
  }

  is_inside_one or is_between_two
}

// Renames each vertex. Those that get the same name are merged.
pub fn Graph.map<V, W: Key + Copy + Owned>(self, rename: pure fn(V) -> W) -> Graph<W> {
  claim result.size() == @size()
  claim every x: W {
    result.is_vertex(x) == any a: V { @is_vertex(a) and rename(a) == x }
  }

  claim every x: W {
    every y: W {
      result.is_edge(x, y) == any a: V {
        any b: V { @is_edge(a, b) and rename(a) == x and rename(b) == y }
      }
    }
  }

  @substitute(vertex => Graph<W>.vertex(rename(vertex)))
}

// Keeps the vertices that pass the test, and the edges between them.
pub fn Graph.filter_vertices(self, keep: pure fn(V) -> Bool) -> Graph<V> {
  claim result.size() <= @size()
  claim every x: V { keep(x) or result.size() <= @size() - @mentions_of(x) }
  claim every x: V { result.is_vertex(x) == (@is_vertex(x) and keep(x)) }
  claim every x: V {
    every y: V {
      result.is_edge(x, y) == (@is_edge(x, y) and keep(x) and keep(y))
    }
  }

  @substitute(vertex => if keep(vertex) { Graph<V>.vertex(vertex) } else { Graph<V>.empty() })
}

// Removes a vertex, and every edge to or from it.
pub fn Graph.remove_vertex(self, vertex: V) -> Graph<V> {
  claim result.size() <= @size() - @mentions_of(vertex)
  claim every x: V { result.is_vertex(x) == (@is_vertex(x) and x != vertex) }
  claim every x: V {
    every y: V {
      result.is_edge(x, y) == (@is_edge(x, y) and x != vertex and y != vertex)
    }
  }

  @filter_vertices(each => each != vertex)
}

// Puts a graph in place of one vertex. Each vertex of that graph gets the old one's edges.
pub fn Graph.replace_vertex(self, vertex: V, replacement: Graph<V>) -> Graph<V> {
  claim result.size() <= @size() + @mentions_of(vertex) * (replacement.size() - 1)
  claim result.size() <= @size() + @degree(vertex) + 3 * replacement.size()
  claim result.size()
    <= @size() + @degree(vertex) + replacement.size() + 3 * replacement.vertices().size
  claim every x: V {
    result.is_vertex(x)
      == ((@is_vertex(x) and x != vertex) or (@is_vertex(vertex) and replacement.is_vertex(x)))
  }

  claim every x: V {
    every y: V {
      result.is_edge(x, y)
        == ((@is_edge(x, y) and x != vertex and y != vertex)
          or (@is_vertex(vertex) and replacement.is_edge(x, y))
          or (@is_edge(x, vertex) and x != vertex and replacement.is_vertex(y))
          or (@is_edge(vertex, y) and y != vertex and replacement.is_vertex(x))
          or (@is_edge(vertex, vertex) and replacement.is_vertex(x) and replacement.is_vertex(y)))
    }
  }

  mentions = @count_mentions(vertex)
  if copies_are_within_limits(mentions, replacement) {
    return @replace_in_place(vertex, replacement)
  }

  // Replacing apart is always within those limits, so the smaller result is too.
  apart = @replace_apart(vertex, replacement)
  if apart.size() > @size() + added_by_copies(mentions, replacement) {
    return @replace_in_place(vertex, replacement)
  }

  apart.compacted_since(input_size: @size() + replacement.size())
}

// Neither of these is tuning. Each is from a limit that `replace_vertex` promises, and raising it
// would break that claim. The first is how many copies of the new graph it may add. The second is
// how many mentions it may add for each vertex of that graph, beyond one copy.
const promised_copies = 3
const promised_mentions_per_vertex = 3

// A few copies are fine if they're little more than lists of their vertices. Copies of a plan that
// was itself made of copies would multiply at each level.
fn copies_are_within_limits<V: Key + Copy + Owned>(mentions: Int, replacement: Graph<V>) -> Bool {
  mentions <= promised_copies
    and added_by_copies(mentions, replacement)
      <= replacement.size() + promised_mentions_per_vertex * replacement.vertices().size
}

fn added_by_copies<V: Key + Copy + Owned>(mentions: Int, replacement: Graph<V>) -> Int {
  mentions * (replacement.size() - 1)
}

// Puts a copy of the replacement at each mention of the vertex.
fn Graph.replace_in_place(self, vertex: V, replacement: Graph<V>) -> Graph<V> {
  @substitute(each => if each == vertex { copy replacement } else { Graph<V>.vertex(each) })
}

// Takes the vertex out of the expression, and links its neighbors to the replacement separately.
// That takes one copy of it, and a list of its vertices for the edges out and another for a loop.
fn Graph.replace_apart(self, vertex: V, replacement: Graph<V>) -> Graph<V> {
  claim result.size()
    <= @size() + @degree(vertex) + replacement.size() + 2 * replacement.vertices().size
  claim every x: V {
    result.is_vertex(x) == ((@is_vertex(x) and x != vertex) or replacement.is_vertex(x))
  }

  claim every x: V {
    every y: V {
      result.is_edge(x, y)
        == ((@is_edge(x, y) and x != vertex and y != vertex)
          or replacement.is_edge(x, y)
          or (@is_edge(x, vertex) and x != vertex and replacement.is_vertex(y))
          or (@is_edge(vertex, y) and y != vertex and replacement.is_vertex(x))
          or (@is_edge(vertex, vertex) and replacement.is_vertex(x) and replacement.is_vertex(y)))
    }
  }

  var sources = @predecessors(vertex), targets = @successors(vertex)
  sources.swap_remove(vertex)
  if targets.swap_remove(vertex) { targets.add_all(replacement.vertices()) }
  prove every x: V {
    sources.keys().has(x) == (@is_edge(x, vertex) and x != vertex)
  }

  prove every y: V {
    targets.keys().has(y)
      == ((@is_edge(vertex, y) and y != vertex)
        or (@is_edge(vertex, vertex) and replacement.is_vertex(y)))
  }

  linked = replacement.linked(sources.keys(), targets.keys())
  @remove_vertex(vertex).overlay(linked).absorb_vertices()
}

// Merges the vertices that pass the test into one, which may be new or already in the graph. It
// gets all of their edges, so an edge between two of them becomes a loop.
pub fn Graph.merge_vertices(self, should_merge: pure fn(V) -> Bool, into: V) -> Graph<V> {
  claim result.size() == @size()
  claim every x: V {
    result.is_vertex(x) == any a: V {
      @is_vertex(a) and x == if should_merge(a) { into } else { a }
    }
  }

  claim every x: V {
    every y: V {
      result.is_edge(x, y) == any a: V {
        any b: V {
          @is_edge(a, b)
            and x == (if should_merge(a) { into } else { a })
            and y == (if should_merge(b) { into } else { b })
        }
      }
    }
  }

  @map(vertex => if should_merge(vertex) { copy into } else { copy vertex })
}
