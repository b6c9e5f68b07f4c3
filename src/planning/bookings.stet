// Working out a schedule, in which some tasks may be booked to start at a set time. A booking is a
// wait on each side of its task: one from time 0 until it starts, and one from when it finishes
// until the plan's end.

part of sumgraph

pub data BadBooking<V> { task: V, reason: BookingProblem }

// A booking is too early if the task's predecessors can't all have finished by then.
pub type BookingProblem = unknown_task | negative_time | too_early

pub BadBooking<V: Shown> is Shown {
  fn text(self) -> Text {
    match @reason {
      :unknown_task => "{@task} is booked, but isn't in the graph"
      :negative_time => "{@task} is booked for a negative time"
      :too_early => "{@task} is booked to start before its predecessors can finish"
    }
  }
}

// The earliest that a chain can end, if it begins at 0 or when its first task is booked.
pub spec fn end_of<V: Key + Copy + Owned>(
  chain: [V],
  duration_of: pure fn(V) -> Int,
  bookings: Map<V, Int>,
) -> Int {
  first = chain.first() else return 0
  (bookings.get(first) else 0) + chain.sum(duration_of)
}

// Whether a task has to wait for a chain that ends after this time.
pub spec fn Graph.is_held_past(
  self,
  task: V,
  time: Int,
  duration_of: pure fn(V) -> Int,
  bookings: Map<V, Int>,
) -> Bool {
  any chain: Sequence<V> {
    @holds_past(chain.vertices, task, time, duration_of, bookings)
  }
}

pub spec fn Graph.holds_past(
  self,
  chain: [V],
  task: V,
  time: Int,
  duration_of: pure fn(V) -> Int,
  bookings: Map<V, Int>,
) -> Bool {
  last = chain.last() else return false
  @is_chain(chain) and @is_edge(last, task) and end_of(chain, duration_of, bookings) > time
}

// A schedule in which each booked task starts at its time, and no earlier or later. This is a call
// of its own so that `schedule`'s callers have no new failure to handle.
pub fn Graph.schedule_with_bookings(
  self,
  duration_of: pure fn(V) -> Int,
  bookings: Map<V, Int>,
) -> Schedule<V> fails BadBooking<V> | Cycle<V> | NegativeDuration<V> | TooLong {
  // A refusal's reason is true, and a plan that has one isn't scheduled.
  claim if fails Cycle { vertices: cycle } { @is_shortest_cycle(cycle) }
  claim if fails NegativeDuration { task } { @is_vertex(task) and duration_of(task) < 0 }
  claim if fails TooLong {} {
    any chain: Sequence<V> {
      @is_chain(chain.vertices) and end_of(chain.vertices, duration_of, bookings) > Int.max_value()
    }
  }

  claim if fails BadBooking { task, reason } {
    bookings.get(task) is some(time) and match reason {
      :unknown_task => not @is_vertex(task)
      :negative_time => time < 0
      :too_early => @is_held_past(task, time, duration_of, bookings)
    }
  }

  claim if succeeds {
    not @has_cycle() and every task, _ in result.starts { duration_of(task) >= 0 }
  }

  // Each booked task starts exactly at its time.
  claim if succeeds {
    every task, time in bookings {
      result.starts.get(task) is some(start) and start.earliest == time and start.latest == time
    }
  }

  claim if succeeds {
    @is_workable(result.starts, result.length, duration_of)
      and @is_tight_around(result.starts, result.length, duration_of, bookings)
  }

  // The chain shows that the plan can't be shorter.
  claim if succeeds {
    @is_chain(result.critical_chain)
      and end_of(result.critical_chain, duration_of, bookings) == result.length
      and result.critical_chain.is_empty() == result.starts.is_empty()
  }

  vertices = @vertices()
  durations = checked_durations(vertices, duration_of)
  incoming = @checked_incoming(vertices, durations, bookings, duration_of)

  // The critical chain runs on to the plan's end, so these chains mustn't stop at a booking.
  to_end = @longest_chains(vertices, durations, Map(), :outgoing)
  (critical_chain, length) =
    @find_critical(vertices, durations, incoming, to_end, bookings, duration_of)

  // A task also has to start in time for the booked tasks after it.
  to_booking_or_end = if bookings.is_empty() {
    to_end
  } else {
    @longest_chains(vertices, durations, waits_after(incoming, length), :outgoing)
  }

  starts = start_times(vertices, durations, incoming, to_booking_or_end, length)
  proof starts_are_right(
    self, incoming, to_booking_or_end, vertices, durations, length, starts, duration_of, bookings,
  )
  Schedule { length, starts, critical_chain }
}

// Each task's duration, by its position in `vertices`.
fn checked_durations<V: Key + Copy + Owned>(
  vertices: Set<V>,
  duration_of: pure fn(V) -> Int,
) -> List<Int> fails NegativeDuration<V> {
  claim if succeeds {
    lists_durations(result, vertices, duration_of) and are_durations(result, vertices.size)
  }

  claim if fails NegativeDuration { task } { vertices.has(task) and duration_of(task) < 0 }

  durations = vertices.map(duration_of)
  if durations.find_where(duration => duration < 0) is some(number) {
    fail NegativeDuration { task: copy vertices.key_at(number) }
  }

  durations
}

// The chains that come in to each task, whose lengths are the earliest that the tasks can finish.
// Only the claims use `duration_of`.
fn Graph.checked_incoming(
  self,
  vertices: Set<V>,
  durations: [Int],
  bookings: Map<V, Int>,
  duration_of: pure fn(V) -> Int,
) -> Chains fails BadBooking<V> | Cycle<V> {
  spec is_listed = @is_numbered_by(vertices) and lists_durations(durations, vertices, duration_of)

  claim if fails Cycle { vertices: cycle } { @is_shortest_cycle(cycle) }
  claim if is_listed and fails BadBooking { task, reason } {
    bookings.get(task) is some(time) and match reason {
      :unknown_task => not @is_vertex(task)
      :negative_time => time < 0
      :too_early => @is_held_past(task, time, duration_of, bookings)
    }
  }

  claim if succeeds {
    @has_longest_chains(result, vertices, durations, :incoming)
      and lists_bookings(result.waits, vertices, bookings)
      and every x, time in result.waits { result.lengths[x] - durations[x] <= time }
  }

  incoming = @longest_chains(vertices, durations, waits_before(bookings, vertices), :incoming)
  number = first_delayed(incoming, durations) else return incoming
  proof if is_listed {
    chain_holds_up(
      self,
      incoming,
      vertices,
      durations,
      duration_of,
      bookings,
      number,
      incoming.wait_at(number),
    )
  }

  fail BadBooking { task: copy vertices.key_at(number), reason: :too_early }
}

// Each booked task's time, by its position in `vertices`.
fn waits_before<V: Key + Copy + Owned>(bookings: Map<V, Int>, vertices: Set<V>) -> Map<Int, Wait>
    fails BadBooking<V> {
  claim if succeeds { lists_bookings(result, vertices, bookings) }
  claim if fails BadBooking { task, reason } {
    bookings.get(task) is some(time)
      and ((reason == :unknown_task and not vertices.has(task))
        or (reason == :negative_time and time < 0))
  }

  var waits = Map<Int, Wait>()
  for task, time in bookings {
    number = vertices.position(task) else fail BadBooking { task: copy task, reason: :unknown_task }
    waits[number] = Wait.of(time) else fail BadBooking { task: copy task, reason: :negative_time }
  }

  waits
}

// A booked task that its predecessors keep from starting at its time.
fn first_delayed(incoming: Chains, durations: [Int]) -> Int? {
  claim if result is some(x) {
    incoming.waits.get(x) is some(time) and incoming.lengths[x] - durations[x] > time
  } else {
    every x, time in incoming.waits { incoming.lengths[x] - durations[x] <= time }
  }

  for number, time in incoming.waits {
    if incoming.lengths[number] - durations[number] > time { return number }
  }

  none
}

// The critical chain, and the plan's length. Only the claims use `bookings` and `duration_of`.
fn Graph.find_critical(
  self,
  vertices: Set<V>,
  durations: [Int],
  incoming: Chains,
  to_end: Chains,
  bookings: Map<V, Int>,
  duration_of: pure fn(V) -> Int,
) -> (List<V>, Int) fails TooLong {
  spec is_ready = @is_numbered_by(vertices)
    and lists_durations(durations, vertices, duration_of)
    and @has_longest_chains(incoming, vertices, durations, :incoming)
    and lists_bookings(incoming.waits, vertices, bookings)
    and @has_longest_chains(to_end, vertices, durations, :outgoing)
    and to_end.waits.is_empty()

  claim if is_ready and fails {
    any chain: Sequence<V> {
      @is_chain(chain.vertices) and end_of(chain.vertices, duration_of, bookings) > Int.max_value()
    }
  }

  claim if is_ready and succeeds {
    @is_chain(result.0)
      and end_of(result.0, duration_of, bookings) == result.1
      and result.0.is_empty() == vertices.is_empty()
      and every finish in incoming.lengths { finish <= result.1 }
  }

  (first, end) = last_to_end(incoming, to_end)
  numbers = to_end.chain_from(first)
  chain = numbers.map(number => copy vertices.key_at(number))
  proof if is_ready {
    chain_is_critical(
      self,
      to_end,
      vertices,
      durations,
      numbers,
      Sequence<V> { vertices: chain },
      duration_of,
    )
  }

  length = Int.of(end) else fail TooLong {}
  proof if is_ready {
    all_chains_fit(self, incoming, to_end, vertices, durations, :incoming, length)
  }

  (chain, length)
}

// Of the chains that begin at 0 or with a booked task, the first task of the one that ends last,
// and when it ends.
fn last_to_end(incoming: Chains, outgoing: Chains) -> (Int?, i128) {
  claim every x, length in outgoing.lengths { incoming.wait_at(x) + length <= result.1 }
  claim if result.0 is some(x) {
    0 <= x < outgoing.lengths.size and incoming.wait_at(x) + outgoing.lengths[x] == result.1
  } else {
    outgoing.lengths.is_empty() and result.1 == 0
  }

  ends = List.filled_by(
    outgoing.lengths.size,
    number => incoming.wait_at(number) + outgoing.lengths[number],
  )
  (ends.find_max_by(end => end), ends.max() else 0)
}

// How long the plan goes on after each booked task has finished.
fn waits_after(incoming: Chains, length: Int) -> Map<Int, Wait> {
  claim are_waits_after(result, incoming, length)

  var waits = Map<Int, Wait>()
  for number, _ in incoming.waits { waits[number] = Int(length - incoming.lengths[number]) }
  waits
}

// A task finishes no earlier than the chains that come in to it, and has to start in time for those
// that go out.
fn start_times<V: Key + Copy + Owned>(
  vertices: Set<V>,
  durations: [Int],
  incoming: Chains,
  outgoing: Chains,
  length: Int,
) -> Map<V, Start> {
  require durations.size == vertices.size == incoming.lengths.size == outgoing.lengths.size

  claim are_start_times(result, vertices, durations, incoming, outgoing, length)

  var starts = Map<V, Start>()
  for number, task in vertices.keys() {
    invariant every x: V {
      starts.has(x) == (vertices.position(x) is some(at) and at < number)
    }

    starts[task] = Start {
      earliest: Int(incoming.lengths[number] - durations[number]),
      latest: Int(length - outgoing.lengths[number]),
    }
  }

  starts
}
