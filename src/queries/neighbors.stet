// The vertices of a graph, and the neighbors of one of them.

part of sumgraph

// In the order that the expression first mentions them.
pub fn Graph.vertices(self) -> Set<V> {
  claim every x: V { result.has(x) == @is_vertex(x) } by { postfix.mentions_its_vertices(@tree, x) }
  claim result.size <= @size() by { postfix.vertices_are_within_size(@tree, result) }

  var vertices = Set<V>()
  for at, token in @tokens {
    invariant every x: V {
      vertices.has(x) == any seen in @tokens.items()[..at] { seen is :vertex(each) and each == x }
    }

    if token is :vertex(vertex) { vertices.add(vertex) }
  }

  vertices
}

// Code that works on numbers takes a set of just the graph's vertices, and goes by their positions.
spec fn Graph.is_numbered_by(self, vertices: Set<V>) -> Bool {
  every x: V { vertices.has(x) == @is_vertex(x) }
}

// The vertices that this one has an edge to. There are none if it isn't in the graph.
pub fn Graph.successors(self, vertex: V) -> Set<V> {
  claim result.size <= @size()
  claim every x: V { result.has(x) == @is_edge(vertex, x) }

  @neighbors(vertex, :outgoing)
}

// The vertices that have an edge to this one. There are none if it isn't in the graph.
pub fn Graph.predecessors(self, vertex: V) -> Set<V> {
  claim result.size <= @size()
  claim every x: V { result.has(x) == @is_edge(x, vertex) }

  @neighbors(vertex, :incoming)
}

type Direction = outgoing | incoming

// A subexpression's vertices, in two lists by whether it links them to the center, which is the
// vertex that was asked about. A mention moves to `linked` at most once, however many products link
// it.
data Neighborhood<V> { has_center: Bool, linked: Deque<V>, unlinked: Deque<V> }

fn Graph.neighbors(self, center: V, direction: Direction) -> Set<V> {
  claim result.size <= @size()
  claim every x: V { result.has(x) == is_linked(@tree, center, direction, x) }

  if @is_empty() { return Set() }
  proof postfix.reads_back([], @tree)

  var stack = List<Neighborhood<V>>()
  for at, token in @tokens {
    spec trees = operands_after(@tokens.items()[..at])

    invariant stack.size == trees.size
    invariant every i, tree in trees { stack[i].describes(tree, center, direction) }
    invariant every i, tree in trees {
      stack[i].linked.size + stack[i].unlinked.size == tree.size()
    }

    match token {
      :vertex(vertex) => stack.push(Neighborhood {
        has_center: vertex == center,
        linked: Deque(),
        unlinked: Deque<V>.of([vertex]),
      })
      :join(operator) => {
        (left, right) = pop_operands(edit stack)
        stack.push(left.join(operator, right, direction))
      }
    }
  }

  Set.of(pop_operand(edit stack).linked.into_list())
}

fn Neighborhood.join(
  take self,
  operator: Operator,
  take right: Neighborhood<V>,
  direction: Direction,
) -> Neighborhood<V> {
  if operator == :connect {
    match direction {
      :outgoing => if @has_center { right.link_all() }
      :incoming => if right.has_center { @link_all() }
    }
  }

  Neighborhood {
    has_center: @has_center or right.has_center,
    linked: concatenate(@linked, right.linked),
    unlinked: concatenate(@unlinked, right.unlinked),
  }
}

fn Neighborhood.link_all(edit self) {
  @linked = concatenate(replace(edit @linked, Deque()), replace(edit @unlinked, Deque()))
}

spec fn is_linked<V: Equal>(tree: Tree<V>, center: V, direction: Direction, x: V) -> Bool {
  match direction {
    :outgoing => tree.is_edge(center, x)
    :incoming => tree.is_edge(x, center)
  }
}

spec fn Neighborhood.describes<V: Equal>(
  self,
  tree: Tree<V>,
  center: V,
  direction: Direction,
) -> Bool {
  @has_center == tree.is_vertex(center)
    and (every x: V {
      @linked.items().has(x) == is_linked(tree, center, direction, x)
    })
    and every x: V {
      (@linked.items().has(x) or @unlinked.items().has(x)) == tree.is_vertex(x)
    }
}
