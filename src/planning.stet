// Putting a graph's vertices in order, as tasks that each wait for their predecessors.

part of sumgraph

// Why a graph can't be put in order. The vertices are distinct. Each has an edge to the next, and
// the last has one to the first. No cycle through the first is shorter.
pub data Cycle<V> { vertices: List<V> }

// The first stage has the vertices with no predecessors, and each other vertex is in the stage just
// after its latest predecessor's. A stage is in the order of first mention.
pub fn Graph.stages(self) -> List<List<V>> fails Cycle<V> {
  vertices = @vertices()

  // A vertex has a stage before it for each other vertex of the longest chain that ends at it.
  chains = @longest_chains(vertices, List.filled(vertices.size, 1), :incoming)
  depths = chains.lengths.map(length => Int(length))
  var stages = List.filled(depths.max() else 0, List<V>())
  for number, depth in depths { stages[depth - 1].push(vertices.key_at(number)) }
  stages
}

pub data Schedule<V: Key + Copy + Owned> {
  // The earliest time that every task can have finished.
  length: Int,
  starts: Map<V, Start>,
  // Tasks that each have an edge to the next, and whose durations add up to the length.
  critical_chain: List<V>,
}

// A task can start at any time from one to the other, without making the plan longer.
pub data Start { earliest: Int, latest: Int }

pub data NegativeDuration<V> { task: V }

// The plan's length would be more than the largest Int.
pub data TooLong {}

// Time begins at 0, any number of tasks can run at once, and a task can start when all its
// predecessors have finished.
pub fn Graph.schedule(self, duration_of: pure fn(V) -> Int) -> Schedule<V>
    fails Cycle<V> | NegativeDuration<V> | TooLong {
  vertices = @vertices()
  durations = vertices.map(duration_of)
  if durations.find_where(duration => duration < 0) is some(number) {
    fail NegativeDuration { task: copy vertices.key_at(number) }
  }

  // A task finishes no earlier than the chains that come in to it, and has to start in time for
  // those that go out.
  incoming = @longest_chains(vertices, durations, :incoming)
  outgoing = @longest_chains(vertices, durations, :outgoing)
  length = Int.of(outgoing.lengths.max() else 0) else fail TooLong {}

  var starts = Map<V, Start>()
  for number, task in vertices.keys() {
    starts[task] = Start {
      earliest: Int(incoming.lengths[number] - durations[number]),
      latest: Int(length - outgoing.lengths[number]),
    }
  }

  critical_chain = outgoing.longest().map(number => copy vertices.key_at(number))
  Schedule { length, starts, critical_chain }
}

// The longest chain that goes out from each vertex, or that comes in to it.
fn Graph.longest_chains(self, vertices: Set<V>, durations: [Int], direction: Direction) -> Chains
    fails Cycle<V> {
  circuit = match direction {
    :outgoing => @circuit(vertices)
    :incoming => @reversed().circuit(vertices)
  }

  Chains.new(circuit, durations) catch found { fail @cycle_through(vertices.key_at(found.vertex)) }
}

fn Graph.cycle_through(self, vertex: V) -> Cycle<V> {
  route = @shortest_route(vertex, vertex) else panic("the vertex is on a cycle")
  Cycle { vertices: copy route[..route.size - 1] }
}
