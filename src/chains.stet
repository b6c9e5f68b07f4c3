// Finds the longest chain that begins at each vertex, where a chain is as long as its vertices'
// durations add up to. Each node of the circuit is visited once, after all that it links to.

import ./circuit { Circuit }

pub data Chains {
  // For each vertex, the length of its longest chain. Durations can add up to more than an Int.
  lengths: List<i128>,
  // For each node, the vertex with the longest chain among those that it leads to. So for a
  // vertex's start, that's the second in its chain.
  next: List<Int?>,
}

// Chains have no longest if they can go round a cycle.
pub data OnCycle { vertex: Int }

pub fn Chains.new(circuit: Circuit, durations: [Int]) -> Chains fails OnCycle {
  order = circuit.links.reverse_toposort() catch cycle {
    vertex = cycle.nodes.first_where(node => node < circuit.vertex_count)
      else panic("a network has no cycles, so one in its circuit goes through a start")

    fail OnCycle { vertex }
  }

  var chains = Chains {
    lengths: List.filled(circuit.vertex_count, i128(0)),
    next: List<Int?>.filled(circuit.links.node_count, none),
  }

  for node in order { chains.visit(circuit, durations, node) }
  chains
}

fn Chains.visit(edit self, circuit: Circuit, durations: [Int], node: Int) {
  next = @best_from(circuit, node)
  @next[node] = next
  if node < circuit.vertex_count { @lengths[node] = durations[node] + @length_from(next) }
}

fn Chains.best_from(self, circuit: Circuit, node: Int) -> Int? {
  if circuit.is_end(node) { return node - circuit.vertex_count }

  var best: Int? = none
  for link in circuit.links.successors(node) {
    if best is none or @length_from(@next[link]) > @length_from(best) { best = @next[link] }
  }

  best
}

fn Chains.length_from(self, first: Int?) -> i128 {
  if first is some(vertex) { @lengths[vertex] } else { 0 }
}

// The longest of all the chains. It's empty only if there are no vertices.
pub fn Chains.longest(self) -> List<Int> {
  var chain = List<Int>(), next = @lengths.find_max_by(length => length)
  while next is some(vertex) {
    chain.push(vertex)
    next = @next[vertex]
  }

  chain
}
