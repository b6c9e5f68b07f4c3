import random
import sumgraph { BadBooking, Cycle, Graph, NegativeDuration, Schedule, Start, TooLong }
import ./model { Recipe, Vertex, dinner, minutes, random_plan, roundabout }
import ./schedule_model { check_schedule, earliest_starts }

fn book_dinner(take bookings: List<(Text, Int)>) -> Schedule<Text> {
  dinner().schedule_with_bookings(task => minutes(task), Map.of_pairs(bookings))
}

const courses: List<Text> = ["wash", "chop", "cook", "eat", "nap"]

fn earliest(schedule: Schedule<Text>) -> List<Int> {
  courses.map(task => schedule.starts[task].earliest)
}

fn latest(schedule: Schedule<Text>) -> List<Int> {
  courses.map(task => schedule.starts[task].latest)
}

test "the tasks before a booking can start as late as it allows" {
  schedule = book_dinner([("eat", 60)])
  expect schedule.length == 80 and schedule.critical_chain == ["eat"]
  expect earliest(schedule) == [0, 0, 5, 60, 0]
  expect latest(schedule) == [28, 25, 30, 60, 70]
}

test "the tasks after a booking wait for it" {
  schedule = book_dinner([("cook", 10)])
  expect schedule.length == 60 and schedule.critical_chain == ["cook", "eat"]
  expect earliest(schedule) == [0, 0, 10, 40, 0]
  expect latest(schedule) == [8, 5, 10, 40, 50]
}

test "a booking off the critical chain can't start late" {
  schedule = book_dinner([("nap", 20)])
  expect schedule.length == 55 and schedule.critical_chain == ["chop", "cook", "eat"]
  expect earliest(schedule) == [0, 0, 5, 35, 20]
  expect latest(schedule) == [3, 0, 5, 35, 20]
}

test "a late booking gives the other tasks more time" {
  schedule = book_dinner([("nap", 100)])
  expect schedule.length == 110 and schedule.critical_chain == ["nap"]
  expect latest(schedule) == [58, 55, 60, 90, 100]
}

test "several tasks can be booked, and one at time 0" {
  schedule = book_dinner([("wash", 10), ("nap", 0)])
  expect schedule.length == 62 and schedule.critical_chain == ["wash", "cook", "eat"]
  expect earliest(schedule) == [10, 0, 12, 42, 0]
  expect latest(schedule) == [10, 7, 12, 42, 0]
}

test "with no bookings, the schedule is the usual one" {
  schedule = book_dinner([])
  expect schedule.length == 55 and schedule.critical_chain == ["chop", "cook", "eat"]
  expect earliest(schedule) == [0, 0, 5, 35, 0]
  expect latest(schedule) == [3, 0, 5, 35, 45]
  expect schedule == dinner().schedule(task => minutes(task))
}

test "a booking for a negative time or an unknown task is refused, naming the task" {
  time = each(-1, Int.min_value())
  expect book_dinner([("nap", time)]) fails BadBooking { task: "nap", reason: :negative_time }
  expect book_dinner([("shop", 5)]) fails BadBooking { task: "shop", reason: :unknown_task }
  expect Graph<Int>.empty()
    .schedule_with_bookings(_ => 1, Map.of_pairs([(1, 0)])) fails BadBooking {
      task: 1,
      reason: :unknown_task,
    }
}

test "a task can be booked for when its predecessors finish, and no earlier" {
  expect book_dinner([("eat", 35)]).length == 55
  expect book_dinner([("eat", 34)]) fails BadBooking { task: "eat", reason: :too_early }
  expect book_dinner([("cook", 0)]) fails BadBooking { task: "cook", reason: :too_early }
}

test "if one booking leaves no time for another, the one further along is refused" {
  expect book_dinner([("wash", 10), ("eat", 42)]).length == 62
  expect book_dinner([("wash", 10), ("eat", 41)]) fails BadBooking {
    task: "eat",
    reason: :too_early,
  }

  expect book_dinner([("eat", 50), ("cook", 100)]) fails BadBooking {
    task: "eat",
    reason: :too_early,
  }
}

test "a chain that's only just in time for a booking isn't critical" {
  schedule = book_dinner([("cook", 5), ("nap", 100)])
  expect schedule.length == 110 and schedule.critical_chain == ["nap"]
  expect latest(schedule) == [3, 0, 5, 90, 100]
}

test "a negative duration or a cycle is still refused" {
  expect dinner()
    .schedule_with_bookings(
      task => if task == "cook" { -1 } else { minutes(task) },
      Map<Text, Int>.of_pairs([("nap", 20)]),
    ) fails NegativeDuration { task: "cook" }

  expect roundabout().schedule_with_bookings(_ => 1, Map.of_pairs([(5, 0)])) fails Cycle { .. }
}

test "a booking can make the length the largest whole number, and no more" {
  largest = Int.max_value()
  lone = Graph<Int>.vertex(1)
  expect lone.schedule_with_bookings(_ => 1, Map.of_pairs([(1, largest - 1)])).length == largest
  expect lone.schedule_with_bookings(_ => 1, Map.of_pairs([(1, largest)])) fails TooLong {}
  expect lone.schedule_with_bookings(_ => 0, Map.of_pairs([(1, largest)])).starts[1]
    == Start { earliest: largest, latest: largest }
}

test "a refused booking can be printed" {
  expect "{BadBooking<Int> { task: 7, reason: :unknown_task }}"
    == "7 is booked, but isn't in the graph"
  expect "{BadBooking<Int> { task: 7, reason: :negative_time }}"
    == "7 is booked for a negative time"
  expect "{BadBooking<Int> { task: 7, reason: :too_early }}"
    == "7 is booked to start before its predecessors can finish"
}

test "any bookings are kept or refused as the model says" (
  recipe: Recipe,
  durations: [u8; 6],
  bookings: List<(Vertex, Int)>,
) {
  check_schedule(
    recipe.graph(),
    recipe.model(),
    durations.map(duration => Int(duration)),
    Map<Int, Int>.of(bookings, booking => booking),
  )
}

// Each booking is close to its task's earliest start, so most can be kept, many only just, and some
// are just too early.
test "a plan with bookings agrees with the model, however it's written" (seed: u32, is_long: Bool) {
  var rng = random.new(seed), bookings = Map<Int, Int>()
  (graph, model) = random_plan(edit rng, 1 + rng.below(30), 0, 12)
  unit = if is_long { Int.max_value() / 15 } else { 1 }
  durations = List.filled_by(12, _ => rng.below(4) * unit)
  for task in model.vertices {
    if rng.below(3) > 0 { continue }
    delay = [-1, 0, 0, 0, unit, unit, 2 * unit, 5 * unit][rng.below(8)]
    if Int.of(earliest_starts(model, durations, bookings)[task] + delay) is some(time) {
      bookings[task] = time
    }
  }

  check_schedule(graph, model, durations, bookings)
  check_schedule(graph.simplified(), model, durations, bookings)
  check_schedule(model.listed(), model, durations, bookings)
}

test "an empty list of bookings changes nothing" (seed: u32) {
  var rng = random.new(seed)
  (graph, _) = random_plan(edit rng, 1 + rng.below(30), 0, 12)
  durations = List.filled_by(12, _ => rng.below(3))
  expect graph.schedule_with_bookings(task => durations[task], Map())
    == graph.schedule(task => durations[task])
}
