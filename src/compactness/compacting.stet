// An edit only rewrites the expression near the edges that it changes, and doesn't see that earlier
// edits wrote out nearly the same neighbors. So now and then, a graph that edits have made larger
// is rebuilt from its edges.

part of sumgraph

// Compacts the result of an edit, if the edit took its size past a milestone. As with a list that
// doubles its capacity, the cost of that is spread over the entries that were added.
//
// `input_size` adds up the graphs that the edit was made from, including one that it put in. So
// only the neighbors that it wrote out count as added, and not what the user asked to add.
fn Graph.compacted_since(take self, input_size: Int) -> Graph<V> {
  claim result.is_same(self) and result.size() <= @size()

  if not passes_milestone(input_size, @size()) { return self }

  compacted = Graph.sum_of(@components().map(component => component.compacted()))
  if compacted.size() < @size() { compacted } else { self }
}

// Looking back a little, by what the edit added divided by this, catches a milestone that was
// passed just before the edit, as by connecting a vertex.
const look_back_divisor = 4

fn passes_milestone(input_size: Int, size: Size) -> Bool {
  added = size - input_size
  added > 0 and last_milestone(size) > input_size - added / look_back_divisor
}

// The milestones are 2, 3, 4, 6, 8, 12, 16 and so on.
fn last_milestone(size: Size) -> Int {
  low_bits = max(0, size.bit_width() - 2)
  (size >> low_bits) << low_bits
}

// A graph with no more than this many mentions for each vertex is compact already.
const few_mentions = 4

// Keeps the expression unless another saves a third of it. One that saved less could be back at the
// same milestone after every edit.
fn Graph.compacted(self) -> Graph<V> {
  claim result.is_same(self)

  vertices = @vertices()
  if @size() <= few_mentions * vertices.size { return self }

  limit = @size() * 2 / 3
  if @rebuilt_outgoing(vertices, limit) is some(smaller) {
    return smaller.rebuilt_incoming(vertices, smaller.size()) else smaller
  }

  @rebuilt_incoming(vertices, limit) else @rebuilt_around_hubs(vertices, limit) else self
}
