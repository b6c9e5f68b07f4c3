// Finds the longest chain that begins at each vertex, where a chain is as long as its vertices'
// durations add up to. Each node of the circuit is visited once, after all that it links to.

import ./circuit { Circuit, links_lead_on }

pub type Wait = Int where it >= 0

pub data Chains {
  // A chain may stop at one of these vertices, and add that vertex's wait to its length.
  waits: Map<Int, Wait>,
  // For each vertex, the length of its longest chain. Durations can add up to more than an Int.
  lengths: List<i128>,
  // For each node, the vertex with the longest chain among those that it leads to. So for a
  // vertex's start, that's the second in its chain, unless its wait is longer.
  next: List<Int?>,
  // For each node, when it's visited. Ranks fall along each edge, which rules out a cycle.
  ranks: ProofOnly<List<Int>>,
}

// Chains have no longest if they can go round a cycle.
pub data OnCycle { vertex: Int }

pub fn Chains.new(circuit: Circuit, durations: [Int], waits: Map<Int, Wait>) -> Chains
    fails OnCycle {
  require durations.size == circuit.vertex_count, durations.all(duration => duration >= 0)

  claim if succeeds {
    identical(result.waits, waits)
      and result.adds_up(durations)
      and result.follows(circuit, durations)
  }

  order = circuit.links.reverse_toposort() catch cycle {
    vertex = cycle.nodes.first_where(node => node < circuit.vertex_count)
      else panic("a network has no cycles, so one in its circuit goes through a start")

    fail OnCycle { vertex }
  }

  proof ranks_follow_links(circuit, order)
  var chains = Chains {
    waits,
    lengths: List.filled(circuit.vertex_count, i128(0)),
    next: List<Int?>.filled(circuit.links.node_count, none),
    ranks: proof_only(ranks_in(order)),
  }

  for at, node in order {
    invariant chains.ranks == ranks_in(order) and chains.has_visited(circuit, durations, at)

    chains.visit(circuit, durations, node)
  }

  chains
}

fn Chains.visit(edit self, circuit: Circuit, durations: [Int], node: Int) {
  proved require are_durations(durations, circuit.vertex_count), 0 <= node < @ranks.size
  proved require @has_visited(circuit, durations, @ranks[node])

  claim @ranks == old @ranks and @has_visited(circuit, durations, @ranks[node] + 1)
  claim identical(@waits, old @waits)

  next = @best_from(circuit, node)
  @next[node] = next
  if node < circuit.vertex_count {
    @lengths[node] = durations[node] + max(i128(@wait_at(node)), @length_from(next))
  }
}

pub fn Chains.wait_at(self, vertex: Int) -> Wait { @waits.get(vertex) else 0 }

fn Chains.best_from(self, circuit: Circuit, node: Int) -> Int? {
  proved require 0 <= node < @ranks.size and @knows_next(circuit, @ranks[node])

  claim @is_best(circuit, node, result)

  proof links_lead_on(circuit, node)
  if circuit.is_end(node) { return node - circuit.vertex_count }

  var best: Int? = none
  for at, link in circuit.links.successors(node) {
    invariant if best is some(y) { 0 <= y < circuit.vertex_count and circuit.leads_to(node, y) }
    invariant every earlier in circuit.links.successors(node)[..at] {
      if @next[earlier] is some(y) { best is some(longest) and @lengths[y] <= @lengths[longest] }
    }

    if best is none or @length_from(@next[link]) > @length_from(best) { best = @next[link] }
  }

  best
}

fn Chains.length_from(self, first: Int?) -> i128 {
  if first is some(vertex) { @lengths[vertex] } else { 0 }
}

// A vertex's longest chain, if there are no waits.
pub fn Chains.chain_from(self, first: Int?) -> List<Int> {
  claim @is_whole(result) and result.first() == first

  var chain = List<Int>(), next = first
  while next is some(vertex) {
    invariant every at, each in chain {
      0 <= each < @next.size
        and @next[each] == if at + 1 < chain.size { chain.get(at + 1) } else { next }
    }

    invariant first == if chain.is_empty() { next } else { chain.first() }

    chain.push(vertex)
    next = @next[vertex]
  }

  chain
}

// The rest of this file is only for proofs.

pub spec fn are_durations(durations: [Int], count: Int) -> Bool {
  durations.size == count and every duration in durations { duration >= 0 }
}

// Each vertex's length is its own duration, and the longer of its wait and the next one's length.
pub spec fn Chains.adds_up(self, durations: [Int]) -> Bool {
  count = durations.size
  @lengths.size == count and count <= @next.size and count <= @ranks.size and every x in 0..count {
    @adds_up_at(durations, x) and @lengths[x] >= 0 and @ranks[x] >= 0
  }
}

spec fn Chains.adds_up_at(self, durations: [Int], x: Int) -> Bool {
  require 0 <= x < durations.size <= min(@next.size, @lengths.size)

  if @next[x] is some(y) {
    0 <= y < durations.size and @lengths[x] == durations[x] + max(@wait_at(x), @lengths[y])
  } else {
    @lengths[x] == durations[x] + @wait_at(x)
  }
}

// Whether each vertex is followed by the next in its chain, until there's none.
pub spec fn Chains.is_whole(self, chain: [Int]) -> Bool {
  every at, vertex in chain {
    0 <= vertex < @next.size and @next[vertex] == chain.get(at + 1)
  }
}

pub proof fn chain_adds_up(chains: Chains, durations: [Int], chain: [Int]) {
  require chains.adds_up(durations), chains.waits.is_empty(), chains.is_whole(chain)
  require chain.size > 0, chain[0] < durations.size

  claim every vertex in chain { vertex < durations.size }
  claim chain.sum(vertex => durations.get(vertex) else 0) == chains.lengths[chain[0]]

  if chain.size > 1 { chain_adds_up(chains, durations, chain[1..]) }
}

// Each chain follows edges, and no other edge would make it longer.
pub spec fn Chains.follows(self, circuit: Circuit, durations: [Int]) -> Bool {
  require @adds_up(durations)

  every x in 0..durations.size {
    (if @next[x] is some(y) { circuit.leads_to(x, y) }) and every y in 0..durations.size {
      if circuit.leads_to(x, y) {
        @lengths[x] >= durations[x] + @lengths[y] and @ranks[y] < @ranks[x]
      }
    }
  }
}

// Whether this vertex has the longest chain of those that a node leads to, which all come before
// it.
spec fn Chains.is_best(self, circuit: Circuit, node: Int, best: Int?) -> Bool {
  require @has_room(circuit), 0 <= node < @ranks.size

  (if best is some(y) { 0 <= y < circuit.vertex_count and circuit.leads_to(node, y) })
    and every y in 0..circuit.vertex_count {
      if circuit.leads_to(node, y) {
        @ranks[y] < @ranks[node] and best is some(longest) and @lengths[y] <= @lengths[longest]
      }
    }
}

spec fn Chains.has_room(self, circuit: Circuit) -> Bool {
  @lengths.size == circuit.vertex_count
    and @next.size == circuit.links.node_count
    and @ranks.size == circuit.links.node_count
}

// Whether `next` is right for the nodes whose ranks are below the limit.
spec fn Chains.knows_next(self, circuit: Circuit, limit: Int) -> Bool {
  @has_room(circuit)
    and are_ranks(circuit, @ranks)
    and (every length in @lengths { length >= 0 })
    and every node, rank in @ranks {
      if rank < limit { @is_best(circuit, node, @next[node]) }
    }
}

spec fn Chains.has_visited(self, circuit: Circuit, durations: [Int], limit: Int) -> Bool {
  require durations.size == circuit.vertex_count

  @knows_next(circuit, limit) and every x in 0..durations.size {
    if @ranks[x] < limit { @adds_up_at(durations, x) }
  }
}

// Each node has a rank of its own, which is above those of the nodes that it links to.
spec fn are_ranks(circuit: Circuit, ranks: [Int]) -> Bool {
  ranks.size == circuit.links.node_count and every a, rank in ranks {
    0 <= rank < ranks.size and every b, other in ranks {
      (a == b or other != rank) and if circuit.has_link(a, b) { other < rank }
    }
  }
}

spec fn ranks_in(order: [u32]) -> [Int] {
  range_list(0, order.size).map(node => order.find_where(each => each == node) else 0)
}

proof fn ranks_follow_links(circuit: Circuit, order: [u32]) {
  require order.size == circuit.links.node_count, every node in order { node < order.size }
  require every node in 0..order.size {
    any each in order { each == node }
  }

  require every at, node in order { circuit.links.all_successors_in(node, order, at) }

  claim are_ranks(circuit, ranks_in(order))
  claim every at, node in order { ranks_in(order)[node] == at }

  pigeonhole(range_list(0, order.size), node => node, order.map(node => Int(node)))
}
