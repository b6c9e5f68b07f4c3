// Putting a graph's vertices in order, as tasks that each wait for their predecessors.

part of sumgraph

// Why a graph can't be put in order. The vertices are distinct. Each has an edge to the next, and
// the last has one to the first. No cycle through the first is shorter.
pub data Cycle<V> { vertices: List<V> }

pub Cycle<V: Shown> is Shown {
  fn text(self) -> Text {
    "there's a cycle through {@vertices.map(vertex => "{vertex}").join(", ")}"
  }
}

pub spec fn Graph.is_shortest_cycle(self, cycle: [V]) -> Bool {
  first = cycle.first() else return false
  cycle.all_distinct(x => x)
    and @is_route(cycle + [first], first, first)
    and every other: Sequence<V> {
      if @is_route(other.vertices, first, first) { cycle.size < other.vertices.size }
    }
}

pub spec fn Graph.has_cycle(self) -> Bool {
  any x: V { @has_route(x, x) }
}

// The first stage has the vertices with no predecessors, and each other vertex is in the stage just
// after its latest predecessor's. A stage is in the order of first mention.
pub fn Graph.stages(self) -> List<List<V>> fails Cycle<V> {
  claim fails == @has_cycle()
  claim if fails Cycle { vertices: cycle } { @is_shortest_cycle(cycle) }

  // Each vertex is there once.
  claim if succeeds {
    every x: V {
      @is_vertex(x) == any stage in result { stage.has(x) }
    }
  }

  claim if succeeds {
    every i, stage in result {
      stage.all_distinct(x => x) and every j in 0..i {
        every x in stage { not result[j].has(x) }
      }
    }
  }

  // It's after all its predecessors, and just after one of them.
  claim if succeeds {
    every i, stage in result {
      every j, other in result {
        every x in stage {
          every y in other {
            if @is_edge(x, y) { i < j }
          }
        }
      }
    }
  }

  claim if succeeds {
    every i in 1..result.size {
      every y in result[i] {
        any x in result[i - 1] { @is_edge(x, y) }
      }
    }
  }

  // With the claim above, this says that no stage is empty.
  claim if succeeds and result.last() is some(stage) { not stage.is_empty() }

  vertices = @vertices()

  // A vertex has a stage before it for each other vertex of the longest chain that ends at it.
  chains = @longest_chains(vertices, List.filled(vertices.size, 1), Map(), :incoming)
  depths = chains.lengths.map(length => Int(length))
  var stages = List.filled(depths.max() else 0, List<V>())
  for number, depth in depths {
    invariant stages.size == (depths.max() else 0)
    invariant every i, stage in stages {
      stage.all_distinct(x => x) and every x: V {
        stage.has(x) == (vertices.position(x) is some(at) and at < number and depths[at] == i + 1)
      }
    }

    stages[depth - 1].push(vertices.key_at(number))
  }

  prove every number, depth in depths { stages[depth - 1].has(vertices.key_at(number)) }
  prove every number, depth in depths {
    if depth > 1 {
      chains.next[number] is some(previous)
        and depths[previous] == depth - 1
        and stages[depth - 2].has(vertices.key_at(previous))
        and @is_edge(vertices.key_at(previous), vertices.key_at(number))
    }
  }

  stages
}

pub data Schedule<V: Key + Copy + Owned> {
  // The earliest time that every task can have finished.
  length: Int,
  starts: Map<V, Start>,
  // Tasks that each have an edge to the next. It begins at 0 or with a booked task, and their
  // durations add up to the time from then to the plan's end.
  critical_chain: List<V>,
}

// A task can start at any time from one to the other, without making the plan longer or delaying a
// booked task.
pub data Start { earliest: Int, latest: Int }

pub data NegativeDuration<V> { task: V }

pub NegativeDuration<V: Shown> is Shown {
  fn text(self) -> Text { "{@task} has a negative duration" }
}

// The plan's length would be more than the largest Int.
pub data TooLong {}

pub TooLong is Shown {
  fn text(self) -> Text { "the plan's length is beyond the largest whole number" }
}

// Every task is there, fits between 0 and the length, and doesn't start before its predecessors are
// done, whether they all start at their earliest or at their latest.
pub spec fn Graph.is_workable(
  self,
  starts: Map<V, Start>,
  length: Int,
  duration_of: pure fn(V) -> Int,
) -> Bool {
  (every x: V { starts.has(x) == @is_vertex(x) }) and every x, start in starts {
    0 <= start.earliest <= start.latest
      and start.latest + duration_of(x) <= length
      and every y, later in starts {
        if @is_edge(x, y) {
          start.earliest + duration_of(x) <= later.earliest
            and start.latest + duration_of(x) <= later.latest
        }
      }
  }
}

// No task could start any earlier, or any later.
pub spec fn Graph.is_tight(
  self,
  starts: Map<V, Start>,
  length: Int,
  duration_of: pure fn(V) -> Int,
) -> Bool {
  @is_tight_around(starts, length, duration_of, Map())
}

// The same, of the tasks that aren't booked.
pub spec fn Graph.is_tight_around(
  self,
  starts: Map<V, Start>,
  length: Int,
  duration_of: pure fn(V) -> Int,
  bookings: Map<V, Int>,
) -> Bool {
  every task, start in starts {
    (bookings.has(task) or start.earliest == 0 or any x, earlier in starts {
      @is_edge(x, task) and earlier.earliest + duration_of(x) == start.earliest
    })
      and (bookings.has(task)
        or start.latest + duration_of(task) == length
        or any y, later in starts {
          @is_edge(task, y) and start.latest + duration_of(task) == later.latest
        })
  }
}

// Time begins at 0, any number of tasks can run at once, and a task can start when all its
// predecessors have finished.
pub fn Graph.schedule(self, duration_of: pure fn(V) -> Int) -> Schedule<V>
    fails Cycle<V> | NegativeDuration<V> | TooLong {
  // A refusal's reason is true, and a plan that has one isn't scheduled.
  claim if fails Cycle { vertices: cycle } { @is_shortest_cycle(cycle) }
  claim if fails NegativeDuration { task } { @is_vertex(task) and duration_of(task) < 0 }
  claim if fails TooLong {} {
    any chain: Sequence<V> {
      @is_chain(chain.vertices) and chain.vertices.sum(duration_of) > Int.max_value()
    }
  }

  claim if succeeds {
    not @has_cycle() and every task, _ in result.starts { duration_of(task) >= 0 }
  }

  claim if succeeds {
    @is_workable(result.starts, result.length, duration_of)
      and @is_tight(result.starts, result.length, duration_of)
  }

  // The chain shows that the plan can't be shorter.
  claim if succeeds {
    @is_chain(result.critical_chain)
      and result.critical_chain.sum(duration_of) == result.length
      and result.critical_chain.is_empty() == result.starts.is_empty()
  }

  // So asking with no bookings changes nothing.
  claim if succeeds {
    identical(result, @schedule_with_bookings(duration_of, Map()))
  }

  @schedule_with_bookings(duration_of, Map()) catch BadBooking(_) {
    panic("there are no bookings to refuse")
  }
}

// A schedule in which each booked task starts at its time, and no earlier or later. This is a call
// of its own so that `schedule`'s callers have no new failure to handle.
pub fn Graph.schedule_with_bookings(
  self,
  duration_of: pure fn(V) -> Int,
  bookings: Map<V, Int>,
) -> Schedule<V> fails BadBooking<V> | Cycle<V> | NegativeDuration<V> | TooLong {
  // A refusal's reason is true, and a plan that has one isn't scheduled.
  claim if fails Cycle { vertices: cycle } { @is_shortest_cycle(cycle) }
  claim if fails NegativeDuration { task } { @is_vertex(task) and duration_of(task) < 0 }
  claim if fails TooLong {} {
    any chain: Sequence<V> {
      @is_chain(chain.vertices) and end_of(chain.vertices, duration_of, bookings) > Int.max_value()
    }
  }

  claim if fails BadBooking { task, reason } {
    bookings.get(task) is some(time) and match reason {
      :unknown_task => not @is_vertex(task)
      :negative_time => time < 0
      :too_early => @is_held_past(task, time, duration_of, bookings)
    }
  }

  claim if succeeds {
    not @has_cycle() and every task, _ in result.starts { duration_of(task) >= 0 }
  }

  // Each booked task starts exactly at its time.
  claim if succeeds {
    every task, time in bookings {
      result.starts.get(task) is some(start) and start.earliest == time and start.latest == time
    }
  }

  claim if succeeds {
    @is_workable(result.starts, result.length, duration_of)
      and @is_tight_around(result.starts, result.length, duration_of, bookings)
  }

  // The chain shows that the plan can't be shorter.
  claim if succeeds {
    @is_chain(result.critical_chain)
      and end_of(result.critical_chain, duration_of, bookings) == result.length
      and result.critical_chain.is_empty() == result.starts.is_empty()
  }

  vertices = @vertices()
  durations = vertices.map(duration_of)
  if durations.find_where(duration => duration < 0) is some(number) {
    fail NegativeDuration { task: copy vertices.key_at(number) }
  }

  incoming = @longest_chains(vertices, durations, waits_before(bookings, vertices), :incoming)
  if first_delayed(incoming, durations) is some(number) {
    proof chain_holds_up(
      self,
      incoming,
      vertices,
      durations,
      duration_of,
      bookings,
      number,
      incoming.wait_at(number),
    )
    fail BadBooking { task: copy vertices.key_at(number), reason: :too_early }
  }

  // The critical chain runs on to the plan's end, so these chains mustn't stop at a booking.
  var outgoing = @longest_chains(vertices, durations, Map(), :outgoing)
  (first, end) = last_to_end(incoming, outgoing)
  longest = outgoing.chain_from(first)
  critical_chain = longest.map(number => copy vertices.key_at(number))
  proof chain_is_critical(
    self,
    outgoing,
    vertices,
    durations,
    longest,
    Sequence<V> { vertices: critical_chain },
    duration_of,
  )

  length = Int.of(end) else fail TooLong {}
  proof all_chains_fit(self, incoming, outgoing, vertices, durations, :incoming, length)

  // A task also has to start in time for the booked tasks after it.
  if not bookings.is_empty() {
    outgoing = @longest_chains(vertices, durations, waits_after(incoming, length), :outgoing)
  }

  starts = start_times(vertices, durations, incoming, outgoing, length)
  proof starts_are_right(
    self, incoming, outgoing, vertices, durations, length, starts, duration_of, bookings,
  )
  Schedule { length, starts, critical_chain }
}

// Of the chains that begin at 0 or with a booked task, the first task of the one that ends last,
// and when it ends.
fn last_to_end(incoming: Chains, outgoing: Chains) -> (Int?, i128) {
  claim every x, length in outgoing.lengths { incoming.wait_at(x) + length <= result.1 }
  claim if result.0 is some(x) {
    0 <= x < outgoing.lengths.size and incoming.wait_at(x) + outgoing.lengths[x] == result.1
  } else {
    outgoing.lengths.is_empty() and result.1 == 0
  }

  ends = List.filled_by(
    outgoing.lengths.size,
    number => incoming.wait_at(number) + outgoing.lengths[number],
  )
  (ends.find_max_by(end => end), ends.max() else 0)
}

// A task finishes no earlier than the chains that come in to it, and has to start in time for those
// that go out.
fn start_times<V: Key + Copy + Owned>(
  vertices: Set<V>,
  durations: [Int],
  incoming: Chains,
  outgoing: Chains,
  length: Int,
) -> Map<V, Start> {
  require durations.size == vertices.size == incoming.lengths.size == outgoing.lengths.size

  claim are_start_times(result, vertices, durations, incoming, outgoing, length)

  var starts = Map<V, Start>()
  for number, task in vertices.keys() {
    invariant every x: V {
      starts.has(x) == (vertices.position(x) is some(at) and at < number)
    }

    starts[task] = Start {
      earliest: Int(incoming.lengths[number] - durations[number]),
      latest: Int(length - outgoing.lengths[number]),
    }
  }

  starts
}

// The longest chain that goes out from each vertex, or that comes in to it.
fn Graph.longest_chains(
  self,
  vertices: Set<V>,
  durations: [Int],
  waits: Map<Int, Wait>,
  direction: Direction,
) -> Chains fails Cycle<V> {
  claim if @is_numbered_by(vertices) { fails == @has_cycle() }
  claim if fails Cycle { vertices: cycle } { @is_shortest_cycle(cycle) }
  claim if succeeds { @has_longest_chains(result, vertices, durations, direction) }
  claim if succeeds { identical(result.waits, waits) }

  circuit = match direction {
    :outgoing => @circuit(vertices)
    :incoming => @reversed().circuit(vertices)
  }

  longest = Chains.new(circuit, durations, waits) catch found {
    fail @cycle_through(vertices.key_at(found.vertex))
  }

  proof if @is_numbered_by(vertices) {
    ranks_rule_out_cycles(self, longest, vertices, durations, direction)
  }

  longest
}

fn Graph.cycle_through(self, vertex: V) -> Cycle<V> {
  claim @has_cycle() and @is_shortest_cycle(result.vertices)

  route = @shortest_route(vertex, vertex) else panic("the vertex is on a cycle")
  Cycle { vertices: copy route[..route.size - 1] }
}
