// A vertex that stands alone in a sum adds nothing if the same sum mentions it elsewhere. So
// `a + a * b` is `a * b`.

part of sumgraph

// A sum, with the vertices that stand alone in it held back until all of it has been read.
// `mentioned` has the vertices of `graph`.
data OpenSum<V: Key + Copy + Owned> { graph: Graph<V>, mentioned: Set<V>, alone: Deque<V> }

fn Graph.absorb_vertices(self) -> Graph<V> {
  claim result.size() <= @size()
  claim result.is_same(self)

  if @is_empty() { return Graph.empty() }
  proof postfix.reads_back([], @tree)

  var stack = List<OpenSum<V>>()
  for at, token in @tokens {
    spec trees = operands_after(@tokens.items()[..at])

    invariant stack.size == trees.size
    invariant every i, tree in trees { stack[i].describes(tree) }
    invariant every i, tree in trees { stack[i].size() <= tree.size() }

    match token {
      :vertex(vertex) =>
        stack.push(OpenSum { graph: Graph.empty(), mentioned: Set(), alone: Deque<V>.of([vertex]) })
      :join(operator) => {
        (left, right) = pop_operands(edit stack)
        stack.push(match operator {
          :overlay => left.join(:overlay, right)
          :connect => left.close().join(:connect, right.close())
        })
      }
    }
  }

  pop_operand(edit stack).close().graph
}

fn OpenSum.join(take self, operator: Operator, take right: OpenSum<V>) -> OpenSum<V> {
  OpenSum {
    graph: @graph.join(operator, right.graph),
    mentioned: if @mentioned.size >= right.mentioned.size {
      @mentioned.union(right.mentioned)
    } else {
      right.mentioned.union(@mentioned)
    },
    alone: concatenate(@alone, right.alone),
  }
}

// Adds the lone vertices that the graph doesn't already have.
fn OpenSum.close(take self) -> OpenSum<V> {
  claim result.alone.is_empty() and result.size() <= @size()
  claim if @is_consistent() { result.is_consistent() }
  claim if @is_consistent() {
    every x: V { result.graph.is_vertex(x) == @is_vertex(x) }
  }

  claim every x: V {
    every y: V { result.graph.is_edge(x, y) == @graph.is_edge(x, y) }
  }

  var graph = take @graph, mentioned = take @mentioned
  for vertex in take @alone.into_list() {
    if mentioned.add(vertex) { graph = graph.overlay(Graph.vertex(vertex)) }
  }

  OpenSum { graph, mentioned, alone: Deque() }
}

spec fn OpenSum.size(self) -> Int { @graph.size() + @alone.size }

spec fn OpenSum.is_vertex(self, x: V) -> Bool { @graph.is_vertex(x) or @alone.items().has(x) }

spec fn OpenSum.is_consistent(self) -> Bool {
  every x: V { @mentioned.has(x) == @graph.is_vertex(x) }
}

spec fn OpenSum.describes(self, tree: Tree<V>) -> Bool {
  @is_consistent() and (every x: V { @is_vertex(x) == tree.is_vertex(x) }) and every x: V {
    every y: V { @graph.is_edge(x, y) == tree.is_edge(x, y) }
  }
}
