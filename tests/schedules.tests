import random
import sumgraph { Cycle, Graph, NegativeDuration, Schedule, Start, TooLong }
import ./model { Recipe, dinner, minutes, random_plan, roundabout }
import ./schedule_model { check_schedule }

test "only the tasks off the critical chain can start late" {
  schedule = dinner().schedule(task => minutes(task))
  expect schedule.length == 55
  expect schedule.critical_chain == ["chop", "cook", "eat"]
  starts = ["wash", "chop", "cook", "eat", "nap"].map(task => schedule.starts[task])
  expect starts.map(start => start.earliest) == [0, 0, 5, 35, 0]
  expect starts.map(start => start.latest) == [3, 0, 5, 35, 45]
}

test "a negative duration is refused, naming its task" {
  expect dinner()
    .schedule(task => if task == "cook" { -1 } else { minutes(task) }) fails NegativeDuration {
      task: "cook",
    }

  expect Graph<Int>.vertex(1).schedule(_ => Int.min_value()) fails NegativeDuration { task: 1 }
}

test "a cycle is refused, even if its tasks take no time" {
  duration = each(0, 1)
  expect roundabout().schedule(_ => duration) fails Cycle {
    vertices: [1, 2, 3] | [2, 3, 1] | [3, 1, 2],
  }
}

test "a length can be the largest whole number, and no more" {
  largest = Int.max_value()
  apart = Graph<Text>.of_vertices(["a", "b"])
  linked = Graph<Text>.edge("a", "b")
  expect apart.schedule(_ => largest).length == largest
  expect linked.schedule(_ => largest) fails TooLong {}
  expect linked.schedule(task => if task == "a" { largest } else { 1 }) fails TooLong {}
  expect linked.schedule(task => if task == "a" { largest } else { 0 }).starts["b"]
    == Start { earliest: largest, latest: largest }
}

test "a refusal can be printed" {
  expect "{Cycle<Text> { vertices: ["cook", "eat"] }}" == "there's a cycle through cook, eat"
  expect "{NegativeDuration<Int> { task: 7 }}" == "7 has a negative duration"
  expect "{TooLong {}}" == "the plan's length is beyond the largest whole number"
}

test "a plan of milestones takes no time, and still has a chain" {
  schedule = each(Graph<Text>.of_vertices(["a", "b"]), Graph<Text>.edge("a", "b")).schedule(_ => 0)
  expect schedule.length == 0 and not schedule.critical_chain.is_empty()
  expect schedule.starts[each("a", "b")] == Start { earliest: 0, latest: 0 }
}

// Any of the tied chains is right, but bookings mustn't change which one a plan without them gets.
test "where chains tie, a schedule keeps giving the same one" {
  expect Graph.of_vertices([1, 2, 3]).schedule(_ => 1).critical_chain == [1]
  expect Graph.biclique([1, 2], [3, 4]).schedule(_ => 1).critical_chain == [1, 3]
  crossed = Graph.of_vertices([1, 2, 3, 4]).overlay(Graph<Int>.of_edges([(1, 4), (2, 3)]))
  expect crossed.schedule(_ => 1).critical_chain == [1, 4]
  expect Graph<Int>.of_edges([(2, 3), (1, 2)]).schedule(_ => 0).critical_chain == [2, 3]
}

test "the empty graph's schedule is empty" {
  expect Graph<Int>.empty().schedule(_ => 1)
    == Schedule<Int> { length: 0, starts: Map(), critical_chain: [] }
}

test "schedules and refusals agree with the model" (recipe: Recipe, durations: [Int; 6]) {
  check_schedule(recipe.graph(), recipe.model(), durations)
}

// Few durations make many ties and milestones, and a large unit makes some plans too long.
test "a plan's schedule agrees with the model, however it's written" (seed: u32, is_long: Bool) {
  var rng = random.new(seed)
  (graph, model) = random_plan(edit rng, 1 + rng.below(30), 0, 12)
  unit = if is_long { Int.max_value() / 7 } else { 1 }
  durations = List.filled_by(12, _ => rng.below(4) * unit)
  check_schedule(graph, model, durations)
  check_schedule(graph.simplified(), model, durations)
  check_schedule(model.listed(), model, durations)
}
