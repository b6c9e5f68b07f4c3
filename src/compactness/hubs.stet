// A hub is a vertex whose neighbors are written out in a long list, as they are after an exception
// at a vertex that was connected to the whole graph.

part of sumgraph

// These three are tuning. A list is long if it has at least the graph's number of vertices divided
// by this.
const long_list_divisor = 16

// The vertices that are connected with a long list are hubs if it's this many times their size.
const list_to_hubs_ratio = 8

// If there are more hubs than the number of vertices divided by this, rebuilding their edges would
// be much the same as rebuilding the whole graph.
const many_hubs_divisor = 4

// Products that overlap in unrelated ways can be far smaller as they were written than they'd be if
// rebuilt. This leaves them alone, and only rebuilds the edges of hubs. Returns none if the result
// would be larger than the limit.
fn Graph.rebuilt_around_hubs(self, vertices: Set<V>, limit: Int) -> Graph<V>? {
  claim if result is some(graph) { graph.is_same(self) }

  hubs = find_hubs(@tokens, long_list: vertices.size / long_list_divisor)
  if hubs.is_empty() or hubs.size > vertices.size / many_hubs_divisor { return none }

  outgoing = try @rebuilt_outgoing(hubs, limit)
  incoming = try @rebuilt_incoming(hubs, limit)
  @with_rewritten(hubs, [outgoing, incoming], limit)
}

// The tokens of a subexpression, and whether it's only a sum of vertices.
data Span { from: Int, to: Int, is_list: Bool }

fn Span.size(self) -> Int { (@to - @from + 1) / 2 }

// The vertices in each operand that's connected with a long list of many times its size.
fn find_hubs<V: Key + Copy + Owned>(tokens: Deque<Token<V>>, long_list: Int) -> Set<V> {
  var hubs = Set<V>(), stack = List<Span>()
  for at, token in tokens {
    :join(operator) = token else {
      stack.push(Span { from: at, to: at + 1, is_list: true })
      continue
    }

    (left, right) = pop_operands(edit stack)
    (short, long) = if left.size() < right.size() { (left, right) } else { (right, left) }
    is_long_enough = long.size() >= max(long_list, list_to_hubs_ratio * short.size())
    if operator == :connect and long.is_list and is_long_enough {
      for place in short.from..short.to {
        if tokens[place] is :vertex(vertex) { hubs.add(vertex) }
      }
    }

    is_list = operator == :overlay and left.is_list and right.is_list
    stack.push(Span { from: left.from, to: at + 1, is_list })
  }

  hubs
}
