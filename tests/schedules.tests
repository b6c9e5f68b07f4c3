import random
import sumgraph { BadBooking, Cycle, Graph, NegativeDuration, Schedule, Start, TooLong }
import ./model { Model, Recipe, Vertex, dinner, minutes, random_plan, roundabout }

test "only the tasks off the critical chain can start late" {
  schedule = dinner().schedule(task => minutes(task))
  expect schedule.length == 55
  expect schedule.critical_chain == ["chop", "cook", "eat"]
  starts = ["wash", "chop", "cook", "eat", "nap"].map(task => schedule.starts[task])
  expect starts.map(start => start.earliest) == [0, 0, 5, 35, 0]
  expect starts.map(start => start.latest) == [3, 0, 5, 35, 45]
}

test "a negative duration is refused, naming its task" {
  expect dinner()
    .schedule(task => if task == "cook" { -1 } else { minutes(task) }) fails NegativeDuration {
      task: "cook",
    }

  expect Graph<Int>.vertex(1).schedule(_ => Int.min_value()) fails NegativeDuration { task: 1 }
}

test "a cycle is refused, even if its tasks take no time" {
  duration = each(0, 1)
  expect roundabout().schedule(_ => duration) fails Cycle {
    vertices: [1, 2, 3] | [2, 3, 1] | [3, 1, 2],
  }
}

test "a length can be the largest whole number, and no more" {
  largest = Int.max_value()
  apart = Graph<Text>.of_vertices(["a", "b"])
  linked = Graph<Text>.edge("a", "b")
  expect apart.schedule(_ => largest).length == largest
  expect linked.schedule(_ => largest) fails TooLong {}
  expect linked.schedule(task => if task == "a" { largest } else { 1 }) fails TooLong {}
  expect linked.schedule(task => if task == "a" { largest } else { 0 }).starts["b"]
    == Start { earliest: largest, latest: largest }
}

test "a refusal can be printed" {
  expect "{Cycle<Text> { vertices: ["cook", "eat"] }}" == "there's a cycle through cook, eat"
  expect "{NegativeDuration<Int> { task: 7 }}" == "7 has a negative duration"
  expect "{TooLong {}}" == "the plan's length is beyond the largest whole number"
}

test "a plan of milestones takes no time, and still has a chain" {
  schedule = each(Graph<Text>.of_vertices(["a", "b"]), Graph<Text>.edge("a", "b")).schedule(_ => 0)
  expect schedule.length == 0 and not schedule.critical_chain.is_empty()
  expect schedule.starts[each("a", "b")] == Start { earliest: 0, latest: 0 }
}

// Any of the tied chains is right, but bookings mustn't change which one a plan without them gets.
test "where chains tie, a schedule keeps giving the same one" {
  expect Graph.of_vertices([1, 2, 3]).schedule(_ => 1).critical_chain == [1]
  expect Graph.biclique([1, 2], [3, 4]).schedule(_ => 1).critical_chain == [1, 3]
  crossed = Graph.of_vertices([1, 2, 3, 4]).overlay(Graph<Int>.of_edges([(1, 4), (2, 3)]))
  expect crossed.schedule(_ => 1).critical_chain == [1, 4]
  expect Graph<Int>.of_edges([(2, 3), (1, 2)]).schedule(_ => 0).critical_chain == [2, 3]
}

test "the empty graph's schedule is empty" {
  expect Graph<Int>.empty().schedule(_ => 1)
    == Schedule<Int> { length: 0, starts: Map(), critical_chain: [] }
}

// Begins with each task at 0 or its booked time, and moves it later until it follows all its
// predecessors. If that moves a booked task, its booking is too early.
fn earliest_starts(model: Model, durations: [Int], bookings: Map<Int, Int>) -> List<i128> {
  var starts = List.filled_by(durations.size, task => i128(bookings.get(task) else 0))
  for _ in model.vertices {
    for (from, to) in model.edges { starts[to] = max(starts[to], starts[from] + durations[from]) }
  }

  starts
}

// Begins with each task at the end or its booked time, and moves it earlier until it precedes all
// its successors.
fn latest_starts(
  model: Model,
  durations: [Int],
  bookings: Map<Int, Int>,
  length: i128,
) -> List<i128> {
  var starts = durations.map(duration => length - duration)
  for task, time in bookings { starts[task] = time }
  for _ in model.vertices {
    for (from, to) in model.edges {
      starts[from] = min(starts[from], starts[to] - durations[from])
    }
  }

  starts
}

fn check_schedule(
  graph: Graph<Int>,
  model: Model,
  durations: [Int],
  bookings: Map<Int, Int> = Map(),
) {
  earliest = earliest_starts(model, durations, bookings)
  length = model.vertices.map(task => earliest[task] + durations[task]).max() else 0
  schedule = (if bookings.is_empty() {
    graph.schedule(task => durations[task])
  } else {
    graph.schedule_with_bookings(task => durations[task], bookings)
  }) catch refusal {
    match refusal {
      BadBooking(bad) => {
        time = bookings[bad.task]
        match bad.reason {
          :unknown_task => expect not model.vertices.has(bad.task)
          :negative_time => expect time < 0
          :too_early => expect earliest[bad.task] > time
        }
      }
      Cycle(cycle) => expect model.has_shortest_cycle(cycle.vertices)
      NegativeDuration(negative) =>
        expect model.vertices.has(negative.task) and durations[negative.task] < 0
      TooLong(_) => expect length > Int.max_value()
    }

    return
  }

  expect not model.has_cycle() and model.vertices.all(task => durations[task] >= 0)
  expect schedule.length == length

  latest = latest_starts(model, durations, bookings, length)
  expect Set.of(schedule.starts.keys()) == model.vertices
  for task, start in schedule.starts {
    expect start.earliest == earliest[task] and start.latest == latest[task]
  }

  for task, time in bookings {
    expect time >= 0 and schedule.starts.get(task) == Start { earliest: time, latest: time }
  }

  chain = schedule.critical_chain
  expect model.has_chain(chain) and chain.is_empty() == model.vertices.is_empty()
  beginning = if chain.first() is some(first) { bookings.get(first) else 0 } else { 0 }
  expect beginning + chain.sum(task => durations[task]) == length
}

test "schedules and refusals agree with the model" (recipe: Recipe, durations: [Int; 6]) {
  check_schedule(recipe.graph(), recipe.model(), durations)
}

// Few durations make many ties and milestones, and a large unit makes some plans too long.
test "a plan's schedule agrees with the model, however it's written" (seed: u32, is_long: Bool) {
  var rng = random.new(seed)
  (graph, model) = random_plan(edit rng, 1 + rng.below(30), 0, 12)
  unit = if is_long { Int.max_value() / 7 } else { 1 }
  durations = List.filled_by(12, _ => rng.below(4) * unit)
  check_schedule(graph, model, durations)
  check_schedule(graph.simplified(), model, durations)
  check_schedule(model.listed(), model, durations)
}

test "any bookings are kept or refused as the model says" (
  recipe: Recipe,
  durations: [u8; 6],
  bookings: List<(Vertex, Int)>,
) {
  check_schedule(
    recipe.graph(),
    recipe.model(),
    durations.map(duration => Int(duration)),
    Map<Int, Int>.of(bookings, booking => booking),
  )
}

// Each booking is close to its task's earliest start, so most can be kept, many only just, and some
// are just too early.
test "a plan with bookings agrees with the model, however it's written" (seed: u32, is_long: Bool) {
  var rng = random.new(seed), bookings = Map<Int, Int>()
  (graph, model) = random_plan(edit rng, 1 + rng.below(30), 0, 12)
  unit = if is_long { Int.max_value() / 15 } else { 1 }
  durations = List.filled_by(12, _ => rng.below(4) * unit)
  for task in model.vertices {
    if rng.below(3) > 0 { continue }
    delay = [-1, 0, 0, 0, unit, unit, 2 * unit, 5 * unit][rng.below(8)]
    if Int.of(earliest_starts(model, durations, bookings)[task] + delay) is some(time) {
      bookings[task] = time
    }
  }

  check_schedule(graph, model, durations, bookings)
  check_schedule(graph.simplified(), model, durations, bookings)
  check_schedule(model.listed(), model, durations, bookings)
}

test "an empty list of bookings changes nothing" (seed: u32) {
  var rng = random.new(seed)
  (graph, _) = random_plan(edit rng, 1 + rng.below(30), 0, 12)
  durations = List.filled_by(12, _ => rng.below(3))
  expect graph.schedule_with_bookings(task => durations[task], Map())
    == graph.schedule(task => durations[task])
}
