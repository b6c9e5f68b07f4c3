// What follows from knowing each vertex's longest chain.

part of sumgraph

// What the chains say of a circuit, said of the graph.
spec fn Graph.has_longest_chains(
  self,
  chains: Chains,
  vertices: Set<V>,
  durations: [Int],
  direction: Direction,
) -> Bool {
  are_durations(durations, vertices.size)
    and chains.adds_up(durations)
    and every x in 0..vertices.size {
      (if chains.next[x] is some(y) {
        is_linked(@tree, vertices.key_at(x), direction, vertices.key_at(y))
      })
        and every y in 0..vertices.size {
          if is_linked(@tree, vertices.key_at(x), direction, vertices.key_at(y)) {
            chains.lengths[x] >= durations[x] + chains.lengths[y]
              and chains.ranks[y] < chains.ranks[x]
          }
        }
    }
}

proof fn ranks_rule_out_cycles<V: Key + Copy + Owned>(
  graph: Graph<V>,
  chains: Chains,
  vertices: Set<V>,
  durations: [Int],
  direction: Direction,
) {
  require graph.is_numbered_by(vertices),
    graph.has_longest_chains(chains, vertices, durations, direction)

  claim not graph.has_cycle()

  prove every x in 0..vertices.size {
    every route: Sequence<V> {
      not graph.is_route(route.vertices, vertices.key_at(x), vertices.key_at(x))
    }
  } by {
    route_changes_rank(graph, chains, vertices, durations, direction, route.vertices, x, x)
  }
}

proof fn route_changes_rank<V: Key + Copy + Owned>(
  graph: Graph<V>,
  chains: Chains,
  vertices: Set<V>,
  durations: [Int],
  direction: Direction,
  route: [V],
  x: Int,
  y: Int,
) {
  require graph.is_numbered_by(vertices),
    graph.has_longest_chains(chains, vertices, durations, direction)
  require 0 <= x < vertices.size, 0 <= y < vertices.size

  claim if graph.is_route(route, vertices.key_at(x), vertices.key_at(y)) {
    match direction {
      :outgoing => chains.ranks[y] < chains.ranks[x]
      :incoming => chains.ranks[x] < chains.ranks[y]
    }
  }

  if route.size > 2 and vertices.position(route[route.size - 2]) is some(previous) {
    route_changes_rank(
      graph,
      chains,
      vertices,
      durations,
      direction,
      route[..route.size - 1],
      x,
      previous,
    )
  }
}

// If each vertex's wait on one side leaves room for its longest chain on the other, then so does
// its longest chain on that side.
proof fn chains_fit<V: Key + Copy + Owned>(
  graph: Graph<V>,
  near: Chains,
  far: Chains,
  vertices: Set<V>,
  durations: [Int],
  direction: Direction,
  length: Int,
  x: Int,
) {
  require graph.has_longest_chains(near, vertices, durations, direction)
  require graph.has_longest_chains(far, vertices, durations, opposite(direction))
  require every y, each in far.lengths { near.wait_at(y) + each <= length }, 0 <= x < vertices.size
  decreases near.ranks[x]

  claim near.lengths[x] - durations[x] + far.lengths[x] <= length

  if near.next[x] is some(next) {
    chains_fit(graph, near, far, vertices, durations, direction, length, next)
  }
}

proof fn all_chains_fit<V: Key + Copy + Owned>(
  graph: Graph<V>,
  near: Chains,
  far: Chains,
  vertices: Set<V>,
  durations: [Int],
  direction: Direction,
  length: Int,
) {
  require graph.has_longest_chains(near, vertices, durations, direction)
  require graph.has_longest_chains(far, vertices, durations, opposite(direction))
  require every y, each in far.lengths { near.wait_at(y) + each <= length }

  claim every x in 0..vertices.size {
    near.lengths[x] - durations[x] + far.lengths[x] <= length
  } by {
    chains_fit(graph, near, far, vertices, durations, direction, length, x)
  }

  claim every each in near.lengths { each <= length }
}

spec fn opposite(direction: Direction) -> Direction {
  if direction == :incoming { :outgoing } else { :incoming }
}

spec fn lists_durations<V: Key + Copy + Owned>(
  durations: [Int],
  vertices: Set<V>,
  duration_of: pure fn(V) -> Int,
) -> Bool {
  durations.size == vertices.size
    and every at, duration in durations { duration == duration_of(vertices.key_at(at)) }
}

proof fn chain_is_critical<V: Key + Copy + Owned>(
  graph: Graph<V>,
  outgoing: Chains,
  vertices: Set<V>,
  durations: [Int],
  numbers: [Int],
  chain: Sequence<V>,
  duration_of: pure fn(V) -> Int,
) {
  require graph.is_numbered_by(vertices), lists_durations(durations, vertices, duration_of)
  require graph.has_longest_chains(outgoing, vertices, durations, :outgoing),
    outgoing.waits.is_empty(),
    outgoing.is_whole(numbers)
  require chain.vertices.size == numbers.size
  require every at, number in numbers {
    number < vertices.size and chain.vertices[at] == vertices.key_at(number)
  }

  claim graph.is_chain(chain.vertices)
  claim chain.vertices.sum(duration_of)
    == if numbers.is_empty() { 0 } else { outgoing.lengths[numbers[0]] }

  if not numbers.is_empty() { chain_adds_up(outgoing, durations, numbers) }
}

spec fn are_start_times<V: Key + Copy + Owned>(
  starts: Map<V, Start>,
  vertices: Set<V>,
  durations: [Int],
  incoming: Chains,
  outgoing: Chains,
  length: Int,
) -> Bool {
  require durations.size == vertices.size == incoming.lengths.size == outgoing.lengths.size

  (every x: V { starts.has(x) == vertices.has(x) }) and every at in 0..vertices.size {
    starts.get(vertices.key_at(at)) is some(start)
      and start.earliest == incoming.lengths[at] - durations[at]
      and start.latest == length - outgoing.lengths[at]
  }
}

proof fn starts_are_right<V: Key + Copy + Owned>(
  graph: Graph<V>,
  incoming: Chains,
  outgoing: Chains,
  vertices: Set<V>,
  durations: [Int],
  length: Int,
  starts: Map<V, Start>,
  duration_of: pure fn(V) -> Int,
  bookings: Map<V, Int>,
) {
  require graph.is_numbered_by(vertices), lists_durations(durations, vertices, duration_of)
  require graph.has_longest_chains(incoming, vertices, durations, :incoming)
  require graph.has_longest_chains(outgoing, vertices, durations, :outgoing)
  require lists_bookings(incoming.waits, vertices, bookings)
  require are_waits_after(outgoing.waits, incoming, length)
  require every each in incoming.lengths { each <= length }
  require every x, time in incoming.waits { incoming.lengths[x] - durations[x] <= time }
  require are_start_times(starts, vertices, durations, incoming, outgoing, length)

  claim graph.is_workable(starts, length, duration_of)
  claim graph.is_tight_around(starts, length, duration_of, bookings)
  claim every task, time in bookings {
    starts.get(task) is some(start) and start.earliest == time and start.latest == time
  }

  all_chains_fit(graph, outgoing, incoming, vertices, durations, :outgoing, length)
}

spec fn lists_bookings<V: Key + Copy + Owned>(
  waits: Map<Int, Wait>,
  vertices: Set<V>,
  bookings: Map<V, Int>,
) -> Bool {
  (every task, _ in bookings { vertices.has(task) })
    and (every x, _ in waits { 0 <= x < vertices.size })
    and every x in 0..vertices.size {
      waits.has(x) == bookings.has(vertices.key_at(x))
        and (waits.get(x) else 0) == (bookings.get(vertices.key_at(x)) else 0)
    }
}

spec fn are_waits_after(waits: Map<Int, Wait>, incoming: Chains, length: Int) -> Bool {
  every x, finish in incoming.lengths {
    (waits.get(x) else 0) == if incoming.waits.has(x) { length - finish } else { 0 }
  }
}

// If a task's earliest start is after some time, and it isn't booked for after that time, then some
// chain holds it up.
proof fn chain_holds_up<V: Key + Copy + Owned>(
  graph: Graph<V>,
  incoming: Chains,
  vertices: Set<V>,
  durations: [Int],
  duration_of: pure fn(V) -> Int,
  bookings: Map<V, Int>,
  x: Int,
  time: Int,
) {
  require graph.is_numbered_by(vertices), lists_durations(durations, vertices, duration_of)
  require graph.has_longest_chains(incoming, vertices, durations, :incoming)
  require lists_bookings(incoming.waits, vertices, bookings), 0 <= x < vertices.size
  require incoming.wait_at(x) <= time < incoming.lengths[x] - durations[x]
  decreases incoming.ranks[x]

  spec task = vertices.key_at(x)

  claim graph.is_held_past(task, time, duration_of, bookings)

  if incoming.next[x] is some(y) {
    previous = vertices.key_at(y)
    if incoming.wait_at(y) + durations[y] > time {
      // The predecessor ends too late even if it starts at 0 or its booked time.
      chain_is_found(graph, Sequence<V> { vertices: [previous] }, task, time, duration_of, bookings)
    } else {
      chain_holds_up(
        graph,
        incoming,
        vertices,
        durations,
        duration_of,
        bookings,
        y,
        time - durations[y],
      )
      prove every chain: Sequence<V> {
        if graph.holds_past(chain.vertices, previous, time - durations[y], duration_of, bookings) {
          graph.is_held_past(task, time, duration_of, bookings)
        }
      } by {
        chain_is_found(
          graph,
          Sequence { vertices: chain.vertices + [previous] },
          task,
          time,
          duration_of,
          bookings,
        )
      }
    }
  }
}

proof fn chain_is_found<V: Key + Copy + Owned>(
  graph: Graph<V>,
  chain: Sequence<V>,
  task: V,
  time: Int,
  duration_of: pure fn(V) -> Int,
  bookings: Map<V, Int>,
) {
  require graph.holds_past(chain.vertices, task, time, duration_of, bookings)

  claim graph.is_held_past(task, time, duration_of, bookings)
}
