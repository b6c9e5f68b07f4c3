// Putting a graph's vertices in order, as tasks that each wait for their predecessors.

part of sumgraph

// Why a graph can't be put in order. The vertices are distinct. Each has an edge to the next, and
// the last has one to the first. No cycle through the first is shorter.
pub data Cycle<V> { vertices: List<V> }

// The first stage has the vertices with no predecessors, and each other vertex is in the stage just
// after its latest predecessor's. A stage is in the order of first mention.
pub fn Graph.stages(self) -> List<List<V>> fails Cycle<V> {
  vertices = @vertices()

  // A vertex has a stage before it for each other vertex of the longest chain that ends at it.
  chains = @longest_chains(vertices, List.filled(vertices.size, 1), :incoming)
  depths = chains.lengths.map(length => Int(length))
  var stages = List.filled(depths.max() else 0, List<V>())
  for number, depth in depths { stages[depth - 1].push(vertices.key_at(number)) }
  stages
}

// The longest chain that goes out from each vertex, or that comes in to it.
fn Graph.longest_chains(self, vertices: Set<V>, durations: [Int], direction: Direction) -> Chains
    fails Cycle<V> {
  circuit = match direction {
    :outgoing => @circuit(vertices)
    :incoming => @reversed().circuit(vertices)
  }

  Chains.new(circuit, durations) catch found { fail @cycle_through(vertices.key_at(found.vertex)) }
}

fn Graph.cycle_through(self, vertex: V) -> Cycle<V> {
  route = @shortest_route(vertex, vertex) else panic("the vertex is on a cycle")
  Cycle { vertices: copy route[..route.size - 1] }
}
