// Stages and schedules are both read off each vertex's longest chain. chains.stet finds those in a
// circuit, and this says what they mean for the graph.

part of sumgraph

// The longest chain that goes out from each vertex, or that comes in to it.
fn Graph.longest_chains(
  self,
  vertices: Set<V>,
  durations: [Int],
  waits: Map<Int, Wait>,
  direction: Direction,
) -> Chains fails Cycle<V> {
  claim if @is_numbered_by(vertices) { fails == @has_cycle() }
  claim if fails Cycle { vertices: cycle } { @is_shortest_cycle(cycle) }
  claim if succeeds { @has_longest_chains(result, vertices, durations, direction) }
  claim if succeeds { identical(result.waits, waits) }

  circuit = match direction {
    :outgoing => @circuit(vertices)
    :incoming => @reversed().circuit(vertices)
  }

  longest = Chains.new(circuit, durations, waits) catch found {
    fail @cycle_through(vertices.key_at(found.vertex))
  }

  proof if @is_numbered_by(vertices) {
    ranks_rule_out_cycles(self, longest, vertices, durations, direction)
  }

  longest
}
