// Cycles, which keep a graph from having stages or a schedule.

part of sumgraph

// Why a graph can't be put in order. The vertices are distinct. Each has an edge to the next, and
// the last has one to the first. No cycle through the first is shorter.
pub data Cycle<V> { vertices: List<V> }

pub Cycle<V: Shown> is Shown {
  fn text(self) -> Text {
    "there's a cycle through {@vertices.map(vertex => "{vertex}").join(", ")}"
  }
}

pub spec fn Graph.is_shortest_cycle(self, cycle: [V]) -> Bool {
  first = cycle.first() else return false
  cycle.all_distinct(x => x)
    and @is_route(cycle + [first], first, first)
    and every other: Sequence<V> {
      if @is_route(other.vertices, first, first) { cycle.size < other.vertices.size }
    }
}

pub spec fn Graph.has_cycle(self) -> Bool {
  any x: V { @has_route(x, x) }
}

fn Graph.cycle_through(self, vertex: V) -> Cycle<V> {
  claim @has_cycle() and @is_shortest_cycle(result.vertices)

  route = @shortest_route(vertex, vertex) else panic("the vertex is on a cycle")
  Cycle { vertices: copy route[..route.size - 1] }
}
