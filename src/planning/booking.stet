// Tasks that are booked to start at a set time. A booking is a wait on each side of its task: one
// from time 0 until it starts, and one from when it finishes until the plan's end.

part of sumgraph

pub data BadBooking<V> { task: V, reason: BookingProblem }

// A booking is too early if the task's predecessors can't all have finished by then.
pub type BookingProblem = unknown_task | negative_time | too_early

pub BadBooking<V: Shown> is Shown {
  fn text(self) -> Text {
    match @reason {
      :unknown_task => "{@task} is booked, but isn't in the graph"
      :negative_time => "{@task} is booked for a negative time"
      :too_early => "{@task} is booked to start before its predecessors can finish"
    }
  }
}

// The earliest that a chain can end, if it begins at 0 or when its first task is booked.
pub spec fn end_of<V: Key + Copy + Owned>(
  chain: [V],
  duration_of: pure fn(V) -> Int,
  bookings: Map<V, Int>,
) -> Int {
  first = chain.first() else return 0
  (bookings.get(first) else 0) + chain.sum(duration_of)
}

// Whether a task has to wait for a chain that ends after this time.
pub spec fn Graph.is_held_past(
  self,
  task: V,
  time: Int,
  duration_of: pure fn(V) -> Int,
  bookings: Map<V, Int>,
) -> Bool {
  any chain: Sequence<V> {
    @holds_past(chain.vertices, task, time, duration_of, bookings)
  }
}

pub spec fn Graph.holds_past(
  self,
  chain: [V],
  task: V,
  time: Int,
  duration_of: pure fn(V) -> Int,
  bookings: Map<V, Int>,
) -> Bool {
  last = chain.last() else return false
  @is_chain(chain) and @is_edge(last, task) and end_of(chain, duration_of, bookings) > time
}

// Each booked task's time, by its position in `vertices`.
fn waits_before<V: Key + Copy + Owned>(bookings: Map<V, Int>, vertices: Set<V>) -> Map<Int, Wait>
    fails BadBooking<V> {
  claim if succeeds { lists_bookings(result, vertices, bookings) }
  claim if fails BadBooking { task, reason } {
    bookings.get(task) is some(time)
      and ((reason == :unknown_task and not vertices.has(task))
        or (reason == :negative_time and time < 0))
  }

  var waits = Map<Int, Wait>()
  for task, time in bookings {
    number = vertices.position(task) else fail BadBooking { task: copy task, reason: :unknown_task }
    waits[number] = Wait.of(time) else fail BadBooking { task: copy task, reason: :negative_time }
  }

  waits
}

// A booked task that its predecessors keep from starting at its time.
fn first_delayed(incoming: Chains, durations: [Int]) -> Int? {
  claim if result is some(x) {
    incoming.waits.get(x) is some(time) and incoming.lengths[x] - durations[x] > time
  } else {
    every x, time in incoming.waits { incoming.lengths[x] - durations[x] <= time }
  }

  for number, time in incoming.waits {
    if incoming.lengths[number] - durations[number] > time { return number }
  }

  none
}

// How long the plan goes on after each booked task has finished.
fn waits_after(incoming: Chains, length: Int) -> Map<Int, Wait> {
  claim are_waits_after(result, incoming, length)

  var waits = Map<Int, Wait>()
  for number, _ in incoming.waits { waits[number] = Int(length - incoming.lengths[number]) }
  waits
}
