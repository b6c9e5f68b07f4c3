// Splitting a product into smaller ones, so that an edit to its edges only has to rewrite a piece.

part of sumgraph

// The same graph, with its largest product written as a sum of two or three. A biclique is cut
// across its longer side, and any other product is worn down to bicliques, however it's nested.
fn Graph.split(self) -> Graph<V> {
  claim result.size() <= 2 * @size()
  claim result.is_same(self)

  place = place_to_cut(@tokens) else return self
  Cut { rest, part, sources, targets } = @cut_at(place)
  rest.overlay(part.linked(sources.keys(), targets.keys()))
}

fn Graph.split_each(self) -> Graph<V> {
  claim result.is_same(self)

  var graph = Graph<V>.empty()
  summands = @summands().into_list()

  // This groups the sum to the right, and that matters for the same reason as in `partition`.
  for at, summand in reverse summands {
    invariant every x: V {
      graph.is_vertex(x) == any each in summands[at..] { each.is_vertex(x) }
    }

    invariant every x: V {
      every y: V {
        graph.is_edge(x, y) == any each in summands[at..] { each.is_edge(x, y) }
      }
    }

    graph = summand.split().overlay(graph)
  }

  graph
}

// The last token of a subexpression that's about a sixth to a third of the largest product. In a
// biclique, that's always some of its longer side, and never all.
fn place_to_cut<V>(tokens: Deque<Token<V>>) -> Int? {
  // How many tokens there are in the subexpression that ends at each one.
  var lengths = List.filled(tokens.size, 1), place = 0
  for at, token in tokens {
    :join(operator) = token else continue
    right = at - 1
    lengths[at] += lengths[right - lengths[right]] + lengths[right]
    if operator == :connect and lengths[at] > lengths[place] { place = at }
  }

  if place == 0 { return none }

  limit = lengths[place] / 3
  while lengths[place] > limit {
    right = place - 1
    left = right - lengths[right]
    place = if lengths[left] >= lengths[right] { left } else { right }
  }

  place
}

// An expression with a part cut out. Every vertex of the part had an edge from each of the sources,
// and to each of the targets.
data Cut<V: Key + Copy + Owned> { rest: Graph<V>, part: Graph<V>, sources: Set<V>, targets: Set<V> }

// Cuts out the subexpression whose last token is at this place.
fn Graph.cut_at(self, place: Int) -> Cut<V> {
  require not @is_empty()

  claim result.describes(@tree)

  proof postfix.reads_back([], @tree)

  var stack = List<Cut<V>>()
  for at, token in @tokens {
    spec trees = operands_after(@tokens.items()[..at])

    invariant stack.size == trees.size
    invariant every i, tree in trees { stack[i].describes(tree) }

    var cut = match token {
      :vertex(vertex) => Cut {
        rest: Graph<V>.vertex(vertex),
        part: Graph.empty(),
        sources: Set(),
        targets: Set(),
      }
      :join(operator) => {
        (left, right) = pop_operands(edit stack)
        left.join(operator, right)
      }
    }

    if at == place { cut.take_out_all() }
    stack.push(cut)
  }

  pop_operand(edit stack)
}

fn Cut.take_out_all(edit self) {
  require @part.is_empty()

  swap(edit @rest, edit @part)
}

fn Cut.join(take self, operator: Operator, take right: Cut<V>) -> Cut<V> {
  require @part.is_empty() or right.part.is_empty()

  if right.part.is_empty() {
    if operator == :connect and not @part.is_empty() { @targets.add_all(right.rest.vertices()) }
    Cut { ..self, rest: @rest.join(operator, right.rest) }
  } else {
    if operator == :connect { right.sources.add_all(@rest.vertices()) }
    Cut { ..right, rest: @rest.join(operator, right.rest) }
  }
}

spec fn Cut.describes(self, tree: Tree<V>) -> Bool {
  @rest.size() + @part.size() == tree.size()
    and @sources.size + @targets.size <= (if @part.is_empty() { 0 } else { @rest.size() })
    and (every x: V {
      tree.is_vertex(x) == (@rest.is_vertex(x) or @part.is_vertex(x))
    })
    and (every x: V {
      if @sources.has(x) or @targets.has(x) { @rest.is_vertex(x) }
    })
    and every x: V {
      every y: V {
        tree.is_edge(x, y)
          == (@rest.is_edge(x, y)
            or @part.is_edge(x, y)
            or (@sources.has(x) and @part.is_vertex(y))
            or (@part.is_vertex(x) and @targets.has(y)))
      }
    }
}
