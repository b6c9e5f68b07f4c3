// Tasks that are booked to start at a set time. A booking is a wait on each side of its task: one
// from time 0 until it starts, and one from when it finishes until the plan's end.

part of sumgraph

pub data BadBooking<V> { task: V, reason: BookingProblem }

// A booking is too early if the task's predecessors can't all have finished by then.
pub type BookingProblem = unknown_task | negative_time | too_early

pub BadBooking<V: Shown> is Shown {
  fn text(self) -> Text {
    match @reason {
      :unknown_task => "{@task} is booked, but isn't in the graph"
      :negative_time => "{@task} is booked for a negative time"
      :too_early => "{@task} is booked to start before its predecessors can finish"
    }
  }
}

// Each booked task's time, by its position in `vertices`.
fn waits_before<V: Key + Copy + Owned>(bookings: Map<V, Int>, vertices: Set<V>) -> Map<Int, Wait>
    fails BadBooking<V> {
  var waits = Map<Int, Wait>()
  for task, time in bookings {
    number = vertices.position(task) else fail BadBooking { task: copy task, reason: :unknown_task }
    waits[number] = Wait.of(time) else fail BadBooking { task: copy task, reason: :negative_time }
  }

  waits
}

// A booked task that its predecessors keep from starting at its time.
fn first_delayed(incoming: Chains, durations: [Int]) -> Int? {
  for number, time in incoming.waits {
    if incoming.lengths[number] - durations[number] > time { return number }
  }

  none
}

// How long the plan goes on after each booked task has finished.
fn waits_after(incoming: Chains, length: Int) -> Map<Int, Wait> {
  var waits = Map<Int, Wait>()
  for number, _ in incoming.waits { waits[number] = Int(length - incoming.lengths[number]) }
  waits
}
