// What follows from knowing each vertex's longest chain.

part of sumgraph

// What the chains say of a circuit, said of the graph.
spec fn Graph.has_longest_chains(
  self,
  chains: Chains,
  vertices: Set<V>,
  durations: [Int],
  direction: Direction,
) -> Bool {
  are_durations(durations, vertices.size)
    and chains.adds_up(durations)
    and every x in 0..vertices.size {
      (if chains.next[x] is some(y) {
        is_linked(@tree, vertices.key_at(x), direction, vertices.key_at(y))
      })
        and every y in 0..vertices.size {
          if is_linked(@tree, vertices.key_at(x), direction, vertices.key_at(y)) {
            chains.lengths[x] >= durations[x] + chains.lengths[y]
              and chains.ranks[y] < chains.ranks[x]
          }
        }
    }
}

proof fn ranks_rule_out_cycles<V: Key + Copy + Owned>(
  graph: Graph<V>,
  chains: Chains,
  vertices: Set<V>,
  durations: [Int],
  direction: Direction,
) {
  require graph.is_numbered_by(vertices),
    graph.has_longest_chains(chains, vertices, durations, direction)

  claim not graph.has_cycle()

  prove every x in 0..vertices.size {
    every route: Sequence<V> {
      not graph.is_route(route.vertices, vertices.key_at(x), vertices.key_at(x))
    }
  } by {
    route_changes_rank(graph, chains, vertices, durations, direction, route.vertices, x, x)
  }
}

proof fn route_changes_rank<V: Key + Copy + Owned>(
  graph: Graph<V>,
  chains: Chains,
  vertices: Set<V>,
  durations: [Int],
  direction: Direction,
  route: [V],
  x: Int,
  y: Int,
) {
  require graph.is_numbered_by(vertices),
    graph.has_longest_chains(chains, vertices, durations, direction)
  require 0 <= x < vertices.size, 0 <= y < vertices.size

  claim if graph.is_route(route, vertices.key_at(x), vertices.key_at(y)) {
    match direction {
      :outgoing => chains.ranks[y] < chains.ranks[x]
      :incoming => chains.ranks[x] < chains.ranks[y]
    }
  }

  if route.size > 2 and vertices.position(route[route.size - 2]) is some(previous) {
    route_changes_rank(
      graph,
      chains,
      vertices,
      durations,
      direction,
      route[..route.size - 1],
      x,
      previous,
    )
  }
}

// The longest chain through a vertex is no longer than the longest of all.
proof fn chains_fit<V: Key + Copy + Owned>(
  graph: Graph<V>,
  incoming: Chains,
  outgoing: Chains,
  vertices: Set<V>,
  durations: [Int],
  length: Int,
  x: Int,
) {
  require graph.has_longest_chains(incoming, vertices, durations, :incoming)
  require graph.has_longest_chains(outgoing, vertices, durations, :outgoing)
  require every each in outgoing.lengths { each <= length }, 0 <= x < vertices.size
  decreases incoming.ranks[x]

  claim incoming.lengths[x] - durations[x] + outgoing.lengths[x] <= length

  if incoming.next[x] is some(previous) {
    chains_fit(graph, incoming, outgoing, vertices, durations, length, previous)
  }
}

spec fn lists_durations<V: Key + Copy + Owned>(
  durations: [Int],
  vertices: Set<V>,
  duration_of: pure fn(V) -> Int,
) -> Bool {
  durations.size == vertices.size
    and every at, duration in durations { duration == duration_of(vertices.key_at(at)) }
}

proof fn chain_is_critical<V: Key + Copy + Owned>(
  graph: Graph<V>,
  outgoing: Chains,
  vertices: Set<V>,
  durations: [Int],
  numbers: [Int],
  chain: Sequence<V>,
  duration_of: pure fn(V) -> Int,
) {
  require graph.is_numbered_by(vertices), lists_durations(durations, vertices, duration_of)
  require graph.has_longest_chains(outgoing, vertices, durations, :outgoing),
    outgoing.is_whole(numbers)
  require chain.vertices.size == numbers.size
  require every at, number in numbers {
    number < vertices.size and chain.vertices[at] == vertices.key_at(number)
  }

  claim graph.is_chain(chain.vertices)
  claim chain.vertices.sum(duration_of)
    == if numbers.is_empty() { 0 } else { outgoing.lengths[numbers[0]] }

  if not numbers.is_empty() { chain_adds_up(outgoing, durations, numbers) }
}

spec fn are_start_times<V: Key + Copy + Owned>(
  starts: Map<V, Start>,
  vertices: Set<V>,
  durations: [Int],
  incoming: Chains,
  outgoing: Chains,
  length: Int,
) -> Bool {
  require durations.size == vertices.size == incoming.lengths.size == outgoing.lengths.size

  (every x: V { starts.has(x) == vertices.has(x) }) and every at in 0..vertices.size {
    starts.get(vertices.key_at(at)) is some(start)
      and start.earliest == incoming.lengths[at] - durations[at]
      and start.latest == length - outgoing.lengths[at]
  }
}

proof fn starts_are_right<V: Key + Copy + Owned>(
  graph: Graph<V>,
  incoming: Chains,
  outgoing: Chains,
  vertices: Set<V>,
  durations: [Int],
  length: Int,
  starts: Map<V, Start>,
  duration_of: pure fn(V) -> Int,
) {
  require graph.is_numbered_by(vertices), lists_durations(durations, vertices, duration_of)
  require graph.has_longest_chains(incoming, vertices, durations, :incoming)
  require graph.has_longest_chains(outgoing, vertices, durations, :outgoing)
  require every each in outgoing.lengths { each <= length }
  require are_start_times(starts, vertices, durations, incoming, outgoing, length)

  claim graph.is_workable(starts, length, duration_of)
  claim graph.is_tight(starts, length, duration_of)

  prove every x in 0..vertices.size {
    incoming.lengths[x] - durations[x] + outgoing.lengths[x] <= length
  } by {
    chains_fit(graph, incoming, outgoing, vertices, durations, length, x)
  }
}
