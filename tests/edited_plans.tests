// Asks for routes, stages and schedules of plans that edits have split and compacted. Each task
// takes 1.
import sumgraph { BadBooking, Graph, Schedule, Start }

fn book(plan: Graph<Int>, task: Int, time: Int) -> Schedule<Int> {
  plan.schedule_with_bookings(_ => 1, Map.of_pairs([(task, time)]))
}

test "tasks that wait for all but the one just before them run in pairs" {
  var plan = Graph<Int>.empty()
  for i in 0..100 {
    plan = plan.connect(Graph.vertex(i))
    if i > 0 { plan = plan.remove_edge(i - 1, i) }
  }

  expect plan.stages().map(stage => stage.sorted())
    == List<List<Int>>.filled_by(50, k => [2 * k, 2 * k + 1])
  expect plan.shortest_route(0, 1) is none
  expect plan.schedule(_ => 1).length == 50

  booked = book(plan, task: 1, time: 10)
  expect booked.length == 60
  expect booked.starts[0] == Start { earliest: 0, latest: 10 }
  expect booked.starts[2] == Start { earliest: 1, latest: 11 }
  expect booked.starts[3] == Start { earliest: 11, latest: 11 }
}

test "a task that's wrapped 23 times waits for each setup, and holds up each cleanup" {
  var plan = Graph<Int>.vertex(0)
  for i in 1..=23 {
    plan = Graph<Int>.path([2 * i - 1, -1, 2 * i]).replace_vertex(-1, plan)
  }

  setups = List.filled_by(23, i => 45 - 2 * i)
  core_and_cleanups = List.filled_by(24, i => 2 * i)
  schedule = plan.schedule(_ => 1)
  expect schedule.length == 47 and schedule.critical_chain == setups + core_and_cleanups
  expect book(plan, task: 0, time: 22) fails BadBooking { task: 0, reason: :too_early }
  expect book(plan, task: 0, time: 23).length == 47

  late = book(plan, task: 0, time: 30)
  expect late.length == 54 and late.critical_chain == core_and_cleanups
  expect late.starts[1] == Start { earliest: 22, latest: 29 }
}

test "a clique without the edges within ten teams keeps its order, by way of other teams" {
  set_time_limit(120s)
  tasks = List.filled_by(2000, i => i)
  plan = Graph.clique(tasks).filter_edges((from, to) => from % 10 != to % 10)
  expect plan.stages() == List<List<Int>>.filled_by(2000, task => [task])
  expect plan.shortest_route(0, 11) == [0, 11]
  expect plan.shortest_route(0, 10) is some([0, 1..=9, 10])
  expect plan.shortest_route(10, 0) is none
}
