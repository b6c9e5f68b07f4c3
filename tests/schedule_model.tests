// A slow, plain way to work out a schedule, and a check that the package agrees with it.
import sumgraph { BadBooking, Cycle, Graph, NegativeDuration, Start, TooLong }
import ./model { Model }

// Begins with each task at 0 or its booked time, and moves it later until it follows all its
// predecessors. If that moves a booked task, its booking is too early.
pub fn earliest_starts(model: Model, durations: [Int], bookings: Map<Int, Int>) -> List<i128> {
  var starts = List.filled_by(durations.size, task => i128(bookings.get(task) else 0))
  for _ in model.vertices {
    for (from, to) in model.edges { starts[to] = max(starts[to], starts[from] + durations[from]) }
  }

  starts
}

// Begins with each task at the end or its booked time, and moves it earlier until it precedes all
// its successors.
fn latest_starts(
  model: Model,
  durations: [Int],
  bookings: Map<Int, Int>,
  length: i128,
) -> List<i128> {
  var starts = durations.map(duration => length - duration)
  for task, time in bookings { starts[task] = time }
  for _ in model.vertices {
    for (from, to) in model.edges {
      starts[from] = min(starts[from], starts[to] - durations[from])
    }
  }

  starts
}

pub fn check_schedule(
  graph: Graph<Int>,
  model: Model,
  durations: [Int],
  bookings: Map<Int, Int> = Map(),
) {
  earliest = earliest_starts(model, durations, bookings)
  length = model.vertices.map(task => earliest[task] + durations[task]).max() else 0
  schedule = (if bookings.is_empty() {
    graph.schedule(task => durations[task])
  } else {
    graph.schedule_with_bookings(task => durations[task], bookings)
  }) catch refusal {
    match refusal {
      BadBooking(bad) => {
        time = bookings[bad.task]
        match bad.reason {
          :unknown_task => expect not model.vertices.has(bad.task)
          :negative_time => expect time < 0
          :too_early => expect earliest[bad.task] > time
        }
      }
      Cycle(cycle) => expect model.has_shortest_cycle(cycle.vertices)
      NegativeDuration(negative) =>
        expect model.vertices.has(negative.task) and durations[negative.task] < 0
      TooLong(_) => expect length > Int.max_value()
    }

    return
  }

  expect not model.has_cycle() and model.vertices.all(task => durations[task] >= 0)
  expect schedule.length == length

  latest = latest_starts(model, durations, bookings, length)
  expect Set.of(schedule.starts.keys()) == model.vertices
  for task, start in schedule.starts {
    expect start.earliest == earliest[task] and start.latest == latest[task]
  }

  for task, time in bookings {
    expect time >= 0 and schedule.starts.get(task) == Start { earliest: time, latest: time }
  }

  chain = schedule.critical_chain
  expect model.has_chain(chain) and chain.is_empty() == model.vertices.is_empty()
  beginning = if chain.first() is some(first) { bookings.get(first) else 0 } else { 0 }
  expect beginning + chain.sum(task => durations[task]) == length
}
