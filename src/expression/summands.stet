// A graph's summands are the products and lone vertices that its outermost sum is made of.

part of sumgraph

// The sum of the summands that pass the test, and the sum of the others.
fn Graph.partition(self, passes: pure fn(Graph<V>) -> Bool) -> (Graph<V>, Graph<V>) {
  claim result.0.size() + result.1.size() == @size()
  claim @is_overlay_of(result.0, result.1)
  claim every x: V {
    every y: V {
      if result.1.is_edge(x, y) {
        any summand: Graph<V> { summand.is_edge(x, y) and not passes(summand) }
      }
    }
  }

  var chosen = Graph<V>.empty(), others = Graph<V>.empty(), pending = @summands()

  // Going from the back groups each sum to the right. Any grouping gives the same graph, but `fold`
  // shows it, and it steers the order of a sweep and so the sizes that later edits give.
  while pending.pop_back() is some(summand) {
    invariant chosen.size() + others.size() + pending.items().sum(each => each.tree.size())
      == @size()
    invariant every x: V {
      @is_vertex(x)
        == (chosen.is_vertex(x)
          or others.is_vertex(x)
          or any each in pending.items() { each.is_vertex(x) })
    }

    invariant every x: V {
      every y: V {
        @is_edge(x, y)
          == (chosen.is_edge(x, y)
            or others.is_edge(x, y)
            or any each in pending.items() { each.is_edge(x, y) })
      }
    }

    if passes(summand) {
      chosen = summand.overlay(chosen)
    } else {
      others = summand.overlay(others)
    }
  }

  (chosen, others)
}

spec fn Graph.is_overlay_of(self, a: Graph<V>, b: Graph<V>) -> Bool {
  (every x: V { @is_vertex(x) == (a.is_vertex(x) or b.is_vertex(x)) }) and every x: V {
    every y: V { @is_edge(x, y) == (a.is_edge(x, y) or b.is_edge(x, y)) }
  }
}

// In the order that they're written. It reads backward, which meets each operator before its
// operands, so that a product's tokens can be copied whole.
fn Graph.summands(self) -> Deque<Graph<V>> {
  claim @is_sum_of(result.items())

  var summands = Deque<Graph<V>>(), end = @tokens.size
  if @is_empty() { return summands }

  spec var unread: [Tree<V>] = [@tree]
  while end > 0 {
    invariant 0 <= end <= @tokens.size
      and identical(@tokens.items()[..end], postfix.written(unread))
    invariant every tree in unread { tree.has_no_gaps() }
    invariant summands.items().sum(each => each.tree.size()) + unread.sum(tree => tree.size())
      == @size()
    invariant every x: V {
      @is_vertex(x)
        == ((any each in summands.items() { each.is_vertex(x) })
          or any tree in unread { tree.is_vertex(x) })
    }

    invariant every x: V {
      every y: V {
        @is_edge(x, y)
          == ((any each in summands.items() { each.is_edge(x, y) })
            or any tree in unread { tree.is_edge(x, y) })
      }
    }

    spec last = unread[unread.size - 1]
    spec earlier = unread[..unread.size - 1]
    if @tokens[end - 1] is :join(:overlay) {
      spec unread = earlier + last.operands()
      end -= 1
    } else {
      start = postfix.operand_start(@tokens, end, proof_only(last))
      tokens = Deque.of(List.filled_by(end - start, i => copy @tokens[start + i]))
      summands.push_front(Graph { tokens, tree: proof_only(last) })
      spec unread = earlier
      end = start
    }
  }

  summands
}

fn Graph.sum_of(take parts: List<Graph<V>>) -> Graph<V> {
  claim result.is_sum_of(parts)

  var sum = Graph<V>.empty()
  for each in take parts { sum = sum.overlay(each) }

  sum
}

spec fn Graph.is_sum_of(self, parts: [Graph<V>]) -> Bool {
  @size() == parts.sum(each => each.tree.size())
    and (every x: V {
      @is_vertex(x) == any each in parts { each.is_vertex(x) }
    })
    and every x: V {
      every y: V {
        @is_edge(x, y) == any each in parts { each.is_edge(x, y) }
      }
    }
}
