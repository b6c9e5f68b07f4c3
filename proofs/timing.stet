// What follows from knowing each vertex's longest chain.

part of sumgraph

// What the chains say of a circuit, said of the graph.
spec fn Graph.has_longest_chains(
  self,
  chains: Chains,
  vertices: Set<V>,
  durations: [Int],
  direction: Direction,
) -> Bool {
  are_durations(durations, vertices.size)
    and chains.adds_up(durations)
    and every x in 0..vertices.size {
      (if chains.next[x] is some(y) {
        is_linked(@tree, vertices.key_at(x), direction, vertices.key_at(y))
      })
        and every y in 0..vertices.size {
          if is_linked(@tree, vertices.key_at(x), direction, vertices.key_at(y)) {
            chains.lengths[x] >= durations[x] + chains.lengths[y]
              and chains.ranks[y] < chains.ranks[x]
          }
        }
    }
}

proof fn ranks_rule_out_cycles<V: Key + Copy + Owned>(
  graph: Graph<V>,
  chains: Chains,
  vertices: Set<V>,
  durations: [Int],
  direction: Direction,
) {
  require graph.is_numbered_by(vertices),
    graph.has_longest_chains(chains, vertices, durations, direction)

  claim not graph.has_cycle()

  prove every x in 0..vertices.size {
    every route: Sequence<V> {
      not graph.is_route(route.vertices, vertices.key_at(x), vertices.key_at(x))
    }
  } by {
    route_changes_rank(graph, chains, vertices, durations, direction, route.vertices, x, x)
  }
}

proof fn route_changes_rank<V: Key + Copy + Owned>(
  graph: Graph<V>,
  chains: Chains,
  vertices: Set<V>,
  durations: [Int],
  direction: Direction,
  route: [V],
  x: Int,
  y: Int,
) {
  require graph.is_numbered_by(vertices),
    graph.has_longest_chains(chains, vertices, durations, direction)
  require 0 <= x < vertices.size, 0 <= y < vertices.size

  claim if graph.is_route(route, vertices.key_at(x), vertices.key_at(y)) {
    match direction {
      :outgoing => chains.ranks[y] < chains.ranks[x]
      :incoming => chains.ranks[x] < chains.ranks[y]
    }
  }

  if route.size > 2 and vertices.position(route[route.size - 2]) is some(previous) {
    route_changes_rank(
      graph,
      chains,
      vertices,
      durations,
      direction,
      route[..route.size - 1],
      x,
      previous,
    )
  }
}
